"""What the scripts in this folder share: they run the built server, and add many issues by psql."""
import contextlib
import http.client
import json
import os
import subprocess
import time

ADMIN = "the-admins-token-for-this-script"


def call(method, path, body=None, status=None, token=ADMIN):
    connection = http.client.HTTPConnection("127.0.0.1", int(os.environ["PORT"]), timeout=180)
    with contextlib.closing(connection):
        headers = {"authorization": f"Bearer {token}", "content-type": "application/json"}
        connection.request(method, path, body and json.dumps(body, ensure_ascii=False).encode(), headers)
        reply = connection.getresponse()
        text = reply.read()
    is_expected = reply.status == status if status else reply.status < 300
    assert is_expected, (method, path, reply.status, text[:300])
    return json.loads(text) if text.startswith(b"{") else None


def sql(statement):
    command = ["psql", os.environ["DATABASE_URL"], "-XqAtc", statement]
    return subprocess.check_output(command, text=True)


@contextlib.contextmanager
def server(**settings):
    env = {**os.environ, "ADMIN_TOKEN": ADMIN, **settings}
    with open("server.log", "w") as log:
        process = subprocess.Popen([os.environ["PROGRAM"]], env=env, stdout=log, stderr=log)
    try:
        for _ in range(300):
            with contextlib.suppress(OSError):
                call("GET", "/healthz")
                break
            time.sleep(0.1)
        yield
    finally:
        process.terminate()
        process.wait()


def add_project(prefix, labels):
    statuses = [{"name": labels[0] if labels else "Inbox", "kind": "todo"}]
    call("POST", "/projects", {"prefix": prefix, "name": prefix, "statuses": statuses})
    for name in labels:
        call("POST", f"/projects/{prefix}/labels", {"name": name})


def add_issues(prefix, count, parent="null"):
    """Each gets all of the project's labels. `parent` says which of them the nth is under."""
    sql(f"""
      with counted as (
          update project set last_number = last_number + {count} where prefix = '{prefix}'
          returning prefix, last_number - {count} as last_number,
            (select coalesce(max(id), 0) from issue) as last_id,
            (select min(id) from status where project = prefix) as status_id),
        filed as (
          insert into issue (id, project, number, parent_id, title, description, status_id, reporter)
          select last_id + n, prefix, last_number + n, last_id + {parent}, 'Work', '', status_id, 'admin'
          from counted, generate_series(1, {count}) n returning project, number, id),
        keys as (insert into issue_key select * from filed)
      insert into issue_label select project, filed.id, label.id from filed join label using (project);
      select setval('issue_id_seq', max(id)) from issue
    """)


def preview(source, target, numbers):
    """Returns the body that commits the move."""
    move = {"to": target, "issues": [f"{source}-{number}" for number in numbers]}
    return {**move, "digest": call("POST", f"/projects/{source}/moves/preview", move)["digest"]}


def rows_read():
    time.sleep(1)  # Postgres adds a connection's counts as it closes.
    return int(sql("select sum(seq_tup_read + idx_tup_fetch) from pg_stat_user_tables"))
