#!/usr/bin/env python3
"""Checks that a move's cost doesn't depend on the issues that stay, or on other projects."""
import time
from concurrent.futures import ThreadPoolExecutor

from harness import add_issues, add_project, call, preview, server, sql


def add_small_projects(count, issues_each):
    sql(f"""
      with projects as (
          insert into project (prefix, name, last_number)
          select 'P' || n, 'Small', {issues_each} from generate_series(1, {count}) n returning prefix),
        leads as (insert into member select prefix, 'admin', 'lead' from projects),
        statuses as (
          insert into status (project, name, folded, kind)
          select prefix, 'new', 'new', 'todo' from projects returning project, id),
        filed as (
          insert into issue (project, number, title, description, status_id, reporter)
          select project, n, 'Work', '', id, 'admin' from statuses, generate_series(1, {issues_each}) n
          returning project, number, id)
      insert into issue_key select * from filed
    """)


def large_families():
    """Moves five issues with 999 subtasks each out of a big project, among many small ones."""
    with server(), ThreadPoolExecutor() as pool:
        add_small_projects(1000, 10)
        add_project("WEB", [])
        add_project("APP", [])
        add_issues("WEB", 300_000)
        add_issues("WEB", 5000, parent="case when n > 5 then 1 + n % 5 end")
        sql("analyze issue, issue_key")

        move = preview("WEB", "APP", range(300_001, 300_006))
        start = time.monotonic()
        commit = pool.submit(call, "POST", "/projects/WEB/moves", move, 200)
        time.sleep(0.5)
        filing = pool.submit(call, "POST", "/projects/WEB/issues", {"title": "Meanwhile"}, 201)
        moved = commit.result()["issues"]
        took = time.monotonic() - start
        print(f"five families: {took:.1f} s", flush=True)
        assert took < 10
        assert [issue["to_key"] for issue in moved] == [f"APP-{n}" for n in range(1, 5001)]
        assert filing.result()["key"] == "WEB-305001"
        for n in range(1, 6):
            subtasks = [f"APP-{child}" for child in range(6, 5001) if 1 + child % 5 == n]
            assert call("GET", f"/issues/APP-{n}")["subtasks"] == subtasks


large_families()
