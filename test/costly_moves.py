#!/usr/bin/env python3
"""Makes the moves that cost the most for their size. It adds their issues by psql, to be quick."""
import contextlib
import http.client
import json
import os
import subprocess
import time
from concurrent.futures import ThreadPoolExecutor

ADMIN = "the-admins-token-for-this-script"
ISSUES = 5000


def call(method, path, body=None, status=None):
    connection = http.client.HTTPConnection("127.0.0.1", int(os.environ["PORT"]), timeout=180)
    with contextlib.closing(connection):
        headers = {"authorization": f"Bearer {ADMIN}", "content-type": "application/json"}
        connection.request(method, path, body and json.dumps(body), headers)
        reply = connection.getresponse()
        text = reply.read()
    is_expected = reply.status == status if status else reply.status < 300
    assert is_expected, (method, path, reply.status, text[:300])
    return json.loads(text) if text.startswith(b"{") else None


def sql(statement):
    command = ["psql", os.environ["DATABASE_URL"], "-XqAtc", statement]
    return subprocess.check_output(command, text=True)


@contextlib.contextmanager
def server(**settings):
    env = {**os.environ, "ADMIN_TOKEN": ADMIN, **settings}
    with open("server.log", "w") as log:
        process = subprocess.Popen([os.environ["PROGRAM"]], env=env, stdout=log, stderr=log)
    try:
        for _ in range(300):
            with contextlib.suppress(OSError):
                call("GET", "/healthz")
                break
            time.sleep(0.1)
        yield
    finally:
        process.terminate()
        process.wait()


def add_project(prefix, labels):
    statuses = [{"name": labels[0], "kind": "todo"}]
    call("POST", "/projects", {"prefix": prefix, "name": prefix, "statuses": statuses})
    for name in labels:
        call("POST", f"/projects/{prefix}/labels", {"name": name})


def add_issues(prefix, count, parent="null"):
    """Each gets all of the project's labels. `parent` says which of them the nth is under."""
    sql(f"""
      with counted as (
          update project set last_number = last_number + {count} where prefix = '{prefix}'
          returning prefix, last_number - {count} as last_number,
            (select coalesce(max(id), 0) from issue) as last_id,
            (select min(id) from status where project = prefix) as status_id),
        filed as (
          insert into issue (id, project, number, parent_id, title, description, status_id, reporter)
          select last_id + n, prefix, last_number + n, last_id + {parent}, 'Work', '', status_id, 'admin'
          from counted, generate_series(1, {count}) n returning project, number, id),
        keys as (insert into issue_key select * from filed)
      insert into issue_label select project, filed.id, label.id from filed join label using (project)
    """)


def preview(source, target, numbers):
    """Returns the body that commits the move."""
    move = {"to": target, "issues": [f"{source}-{number}" for number in numbers]}
    return {**move, "digest": call("POST", f"/projects/{source}/moves/preview", move)["digest"]}


def commit(source, move):
    assert len(call("POST", f"/projects/{source}/moves", move)["issues"]) == ISSUES


def longest_names():
    # This note takes 4 bytes, and 12 once it's folded.
    labels = [chr(ord("a") + n) + "\N{MUSICAL SYMBOL EIGHTH NOTE}" * 99 for n in range(20)]
    numbers = range(1, ISSUES + 1)

    # A preview takes up to 25 MB. With a copy of each issue's names, it would take over 160.
    with server(STET_MEMORY="128M"):
        add_project("WEB", labels)
        add_project("APP", labels)
        add_issues("WEB", ISSUES)
        with ThreadPoolExecutor(2) as pool:
            moves = list(pool.map(lambda _: preview("WEB", "APP", numbers), range(2)))
        commit("WEB", moves[0])


def rows_read():
    time.sleep(1)  # Postgres adds a connection's counts as it closes.
    return int(sql("select sum(seq_tup_read + idx_tup_fetch) from pg_stat_user_tables"))


def deepest_chain(source, target, is_analyzed):
    """Moves a chain of subtasks from a project where each other parent has 1,000 of them."""
    with server():
        sql("alter table issue set (autovacuum_enabled = false)")
        add_project(source, ["bug"])
        add_project(target, ["bug"])
        add_issues(source, 10_000, parent="case when n > 10 then 1 + n % 10 end")
        if is_analyzed:
            sql("analyze issue")
        add_issues(source, ISSUES, parent="nullif(n - 1, 0)")
        one_more = {"to": target, "issues": [f"{source}-10000", f"{source}-10001"]}
        assert call("POST", f"/projects/{source}/moves/preview", one_more, 409)["code"] == "too_many"

    before = rows_read()
    with server():
        commit(source, preview(source, target, [10_001]))
    each = (rows_read() - before) // ISSUES
    print(f"{source}: {each} rows read for each issue", flush=True)
    assert 1 <= each <= 200


# Postgres plans by its statistics. It has none, then this project's, and then only other projects'.
deepest_chain("AA", "AB", is_analyzed=False)
deepest_chain("BA", "BB", is_analyzed=True)
deepest_chain("CA", "CB", is_analyzed=False)
longest_names()
