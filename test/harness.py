"""What the scripts here and in slow/ share. They run the built server, and add many issues by psql."""
import contextlib
import http.client
import json
import os
import subprocess
import time

ADMIN = "the-admins-token-for-this-script"


def port_of(copy):
    """Several copies of the server can run at once, numbered from 0."""
    return int(os.environ["PORT"]) + copy


def call(method, path, body=None, status=None, token=ADMIN, copy=0):
    """Returns the reply's JSON. Fails unless it has `status`, or with none, unless it's a success."""
    connection = http.client.HTTPConnection("127.0.0.1", port_of(copy), timeout=180)
    with contextlib.closing(connection):
        headers = {"authorization": f"Bearer {token}", "content-type": "application/json"}
        connection.request(method, path, body and json.dumps(body, ensure_ascii=False).encode(), headers)
        reply = connection.getresponse()
        text = reply.read()
    is_expected = reply.status == status if status else reply.status < 300
    assert is_expected, (method, path, reply.status, text[:300])
    return json.loads(text) if text.startswith(b"{") else None


def sql(statement):
    command = ["psql", os.environ["DATABASE_URL"], "-XqAtc", statement]
    return subprocess.check_output(command, text=True)


def wait_until_ready(copy):
    for _ in range(300):
        with contextlib.suppress(OSError):
            return call("GET", "/healthz", status=200, copy=copy)
        time.sleep(0.1)
    raise TimeoutError("the server didn't start")


@contextlib.contextmanager
def server(copy=0, **settings):
    """Runs a copy of the server during the block, and prints the end of its log if that fails."""
    env = {**os.environ, "PORT": str(port_of(copy)), "ADMIN_TOKEN": ADMIN, **settings}
    log_name = f"server{copy}.log"
    with open(log_name, "w") as log:
        process = subprocess.Popen([os.environ["PROGRAM"]], env=env, stdout=log, stderr=log)
    try:
        wait_until_ready(copy)
        yield
    except BaseException:
        subprocess.run(f"grep -v audit {log_name} | tail -20", shell=True)
        raise
    finally:
        process.terminate()
        process.wait()


def rows_read():
    time.sleep(1)  # Postgres adds a connection's counts as it closes.
    return int(sql("select sum(seq_tup_read + idx_tup_fetch) from pg_stat_user_tables"))


@contextlib.contextmanager
def metered_server(what, issues, least, most, **settings):
    """Like `server`, but fails unless Postgres reads `least` to `most` rows for each of `issues`."""
    before = rows_read()
    with server(**settings):
        yield
    each = (rows_read() - before) // issues
    print(f"{what}: {each} rows read for each issue", flush=True)
    assert least <= each <= most


def add_project(prefix, labels=(), status="Inbox"):
    """The admin leads it, and `status` is its only one."""
    statuses = [{"name": status, "kind": "todo"}]
    call("POST", "/projects", {"prefix": prefix, "name": prefix, "statuses": statuses})
    for name in labels:
        call("POST", f"/projects/{prefix}/labels", {"name": name})


def add_issues(prefix, count, parent="null"):
    """Each gets all of the project's labels. `parent` says which of them the nth is under."""
    sql(f"""
      with counted as (
          update project set last_number = last_number + {count} where prefix = '{prefix}'
          returning prefix, last_number - {count} as last_number,
            (select coalesce(max(id), 0) from issue) as last_id,
            (select min(id) from status where project = prefix) as status_id),
        filed as (
          insert into issue (id, project, number, parent_id, title, description, status_id, reporter)
          select last_id + n, prefix, last_number + n, last_id + {parent}, 'Work', '', status_id, 'admin'
          from counted, generate_series(1, {count}) n returning project, number, id),
        keys as (insert into issue_key select * from filed)
      insert into issue_label select project, filed.id, label.id from filed join label using (project);
      select setval('issue_id_seq', max(id)) from issue
    """)


def keys(prefix, numbers):
    return [f"{prefix}-{number}" for number in numbers]


def preview(source, move, status=200, **caller):
    """Returns the preview of the move whose body is `move`. `caller` may have a token and a copy."""
    return call("POST", f"/projects/{source}/moves/preview", move, status, **caller)


def commit(source, move, shown, **caller):
    """Commits the move with the digest of the preview `shown`, and returns the issues it moved."""
    body = {**move, "digest": shown["digest"]}
    return call("POST", f"/projects/{source}/moves", body, 200, **caller)["issues"]
