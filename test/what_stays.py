#!/usr/bin/env python3
"""Checks that a move's cost doesn't depend on the issues that stay, or on other projects."""
import os
import time
from concurrent.futures import ThreadPoolExecutor

from harness import add_issues, add_project, call, commit, keys, metered_server, preview, server, sql

URL = os.environ["DATABASE_URL"]
STAYING = 20_000
MOVING = 5


def url_with(option):
    return URL + ("&" if "?" in URL else "?") + option


def add_small_projects(count, issues_each):
    sql(f"""
      with projects as (
          insert into project (prefix, name, last_number)
          select 'P' || n, 'Small', {issues_each} from generate_series(1, {count}) n returning prefix),
        leads as (insert into member select prefix, 'admin', 'lead' from projects),
        statuses as (
          insert into status (project, name, folded, kind)
          select prefix, 'new', 'new', 'todo' from projects returning project, id),
        filed as (
          insert into issue (project, number, title, description, status_id, reporter)
          select project, n, 'Work', '', id, 'admin' from statuses, generate_series(1, {issues_each}) n
          returning project, number, id)
      insert into issue_key select * from filed
    """)


def large_families():
    """Moves five issues with 999 subtasks each out of a big project, among many small ones."""
    with server(), ThreadPoolExecutor() as pool:
        add_small_projects(1000, 10)
        add_project("WEB")
        add_project("APP")
        add_issues("WEB", 300_000)
        add_issues("WEB", 5000, parent="case when n > 5 then 1 + n % 5 end")
        sql("analyze issue, issue_key")

        move = {"to": "APP", "issues": keys("WEB", range(300_001, 300_006))}
        shown = preview("WEB", move)
        start = time.monotonic()
        committing = pool.submit(commit, "WEB", move, shown)
        time.sleep(0.5)
        filing = pool.submit(call, "POST", "/projects/WEB/issues", {"title": "Meanwhile"}, 201)
        moved = committing.result()
        took = time.monotonic() - start
        print(f"five families: {took:.1f} s", flush=True)
        assert took < 10
        assert [issue["to_key"] for issue in moved] == keys("APP", range(1, 5001))
        assert filing.result()["key"] == "WEB-305001"
        for n in range(1, 6):
            subtasks = [f"APP-{child}" for child in range(6, 5001) if 1 + child % 5 == n]
            assert call("GET", f"/issues/APP-{n}")["subtasks"] == subtasks
        assert sql("select count(distinct moved_at) from move") == "1\n"


def ways_to_move(name):
    """Files MOVING issues in WEB for each way of saying what moves, and returns those ways."""

    def file(**fields):
        return call("POST", "/projects/WEB/issues", {"title": "Leaving", **fields})["key"]

    def several(**fields):
        return [file(**fields) for _ in range(MOVING)]

    call("POST", "/accounts", {"name": name})
    call("PUT", f"/projects/WEB/members/{name}", {"role": "member"})
    for sort, new in [("labels", name), ("labels", f"{name} 2"), ("milestones", name)]:
        call("POST", f"/projects/WEB/{sort}", {"name": new})
    for kind in ["todo", "done"]:
        call("POST", "/projects/WEB/statuses", {"name": f"{name} {kind}", "kind": kind})

    parent = file()
    for _ in range(MOVING - 1):
        file(parent=parent)
    several(labels=[name])
    several(labels=[f"{name} 2"])
    several(milestone=name)
    several(assignee=name)
    several(status=f"{name} todo")
    several(status=f"{name} done")
    return [
        {"issues": [parent]},
        {"issues": several()},
        {"issues": several(), "keep_numbers": True},
        {"select": {"labels": [name]}},
        {"select": {"labels": [f"{name} 2"], "kinds": ["todo"]}},
        {"select": {"milestones": [name]}},
        {"select": {"assignees": [name]}},
        {"select": {"statuses": [f"{name} todo"]}},
        {"select": {"kinds": ["done"]}, "bring": ["statuses"]},
    ]


def small_moves(schema, plans):
    """Makes a small move in each way. Postgres may keep one plan for a statement, or not."""
    url = url_with(f"schema={schema}&options=-c%20plan_cache_mode%3Dforce_{plans}_plan")
    with server(DATABASE_URL=url):
        moves = [{"to": "APP", **way} for way in ways_to_move(plans)]

    # Reading either project just once, in any of the moves, would add over 400.
    what = f"analyzed {schema}, {plans} plans"
    with metered_server(what, MOVING * len(moves), least=1, most=300, DATABASE_URL=url):
        for move in moves:
            assert len(commit("WEB", move, preview("WEB", move))) == MOVING


def small_moves_when_analyzed(when):
    """Two big projects grow among small ones, and Postgres gathers its statistics at `when`."""
    sql(f"create schema {when}")
    os.environ["PGOPTIONS"] = f"-c search_path={when}"
    tables = ["issue", "issue_key", "issue_label"]

    def reach(stage):
        if stage == when:
            sql(f"analyze {', '.join(tables)}")

    with server(DATABASE_URL=url_with(f"schema={when}")):
        for table in tables:
            sql(f"alter table {table} set (autovacuum_enabled = false)")
        add_small_projects(5000, 1)
        reach("early")
        for prefix in ["WEB", "APP"]:
            add_project(prefix, ["bug"])
            add_issues(prefix, STAYING - 5000)
            add_issues(prefix, 5000, parent="case when n > 5 then 1 + n % 5 end")
        sql("analyze project, member, status")
        reach("late")
    for plans in ["custom", "generic"]:
        small_moves(when, plans)


large_families()
for when in ["never", "early", "late"]:
    small_moves_when_analyzed(when)
