#!/usr/bin/env python3
"""Makes the moves that cost the most for their size. It adds their issues by psql, to be quick."""
import time
from concurrent.futures import ThreadPoolExecutor

from harness import add_issues, add_project, call, commit, keys, metered_server, preview, server, sql

ISSUES = 5000


def longest_names():
    # This note takes 4 bytes, and 12 once it's folded.
    labels = [chr(ord("a") + n) + "\N{MUSICAL SYMBOL EIGHTH NOTE}" * 99 for n in range(20)]
    move = {"to": "APP", "issues": keys("WEB", range(1, ISSUES + 1))}

    # A preview takes up to 25 MB. With a copy of each issue's names, it would take over 160.
    with server(STET_MEMORY="128M"):
        for prefix in ["WEB", "APP"]:
            add_project(prefix, labels, status=labels[0])  # The status has as long a name.
        add_issues("WEB", ISSUES)
        with ThreadPoolExecutor(2) as pool:
            shown = list(pool.map(lambda _: preview("WEB", move), range(2)))
        assert len(commit("WEB", move, shown[0])) == ISSUES


def deepest_chain(source, target, is_analyzed):
    """Moves a chain of subtasks from a project where each other parent has 1,000 of them."""
    with server():
        sql("alter table issue set (autovacuum_enabled = false)")
        add_project(source, ["bug"])
        add_project(target, ["bug"])
        add_issues(source, 10_000, parent="case when n > 10 then 1 + n % 10 end")
        if is_analyzed:
            sql("analyze issue")
        add_issues(source, ISSUES, parent="nullif(n - 1, 0)")
        one_more = {"to": target, "issues": keys(source, [10_000, 10_001])}
        assert preview(source, one_more, 409)["code"] == "too_many"

    with metered_server(source, ISSUES, least=1, most=200):
        chain = {"to": target, "issues": keys(source, [10_001])}
        assert len(commit(source, chain, preview(source, chain))) == ISSUES
        back = {"to": source, "select": {"labels": ["bug"]}}
        assert len(preview(target, back)["issues"]) == ISSUES
        assert preview(source, {**back, "to": target}, 409)["code"] == "too_many"


def long_name(n):
    return f"{n:04}" + "\N{MUSICAL SYMBOL EIGHTH NOTE}" * 96


def add_full_project(prefix):
    """Its issues use 99 statuses, 1,000 labels, 1,000 milestones and an assignee each."""
    add_project(prefix, [long_name(0)], status=long_name(0))
    add_issues(prefix, ISSUES)
    name = "lpad(n::text, 4, '0') || repeat(chr(119136), 96)"
    named = f"'{prefix}', {name}, normalize({name}, nfd)"

    def ids(table):
        return f"(select array_agg(id order by id) from {table} where project = '{prefix}')"

    sql(f"""
      insert into status (project, name, folded, kind)
        select {named}, 'done' from generate_series(1, 98) n;
      insert into label (project, name, folded) select {named} from generate_series(1, 999) n;
      insert into milestone (project, name, folded) select {named} from generate_series(0, 999) n;
      insert into account (name) select lpad(n::text, 40, 'a') from generate_series(1, {ISSUES}) n;
      insert into member select '{prefix}', name, 'member' from account where name <> 'admin';
      update issue set status_id = {ids("status")}[1 + number % 99],
        milestone_id = {ids("milestone")}[1 + number % 1000], assignee = lpad(number::text, 40, 'a')
      where project = '{prefix}';
      insert into issue_label select project, id, {ids("label")}[2 + (number + n) % 999]
      from issue, generate_series(1, 19) n where project = '{prefix}'
    """)


def largest_handover():
    names = [long_name(n) for n in range(1000)]
    members = sorted(str(n).rjust(40, "a") for n in range(1, ISSUES + 1))
    lists = {"statuses": names[:99], "labels": names, "milestones": names}
    move = {"to": "NEW", "select": {**lists, "assignees": members}, "bring": [*lists, "members"]}
    with server():
        add_full_project("OLD")
        add_project("NEW")
        samples = [call("GET", f"/issues/OLD-{n}") for n in range(1, ISSUES, 499)]

    with metered_server("OLD", ISSUES, least=20, most=1000):  # Each has 20 labels.
        start = time.monotonic()
        shown = preview("OLD", move)
        assert shown["adds"] == {**lists, "members": members}
        previewed = time.monotonic()
        assert len(commit("OLD", move, shown)) == ISSUES
        print(f"preview: {previewed - start:.1f} s, commit: {time.monotonic() - previewed:.1f} s")
        for issue in samples:
            moved = call("GET", f"/issues/{issue['key']}")
            assert moved["project"] == "NEW"
            for field in ["status", "labels", "milestone", "assignee"]:
                assert moved[field] == issue[field]


def most_numbers_kept():
    """The target has given out half of the numbers, and 20,000 more after a gap for the rest."""
    half, highest = ISSUES // 2, ISSUES + 20_000
    move = {"to": "KB", "select": {}, "keep_numbers": True}
    with server():
        add_project("KA")
        add_project("KB")
        add_issues("KA", ISSUES, parent="nullif(n - 1, 0)")
        add_issues("KB", half)
        sql(f"update project set last_number = {ISSUES} where prefix = 'KB'")
        add_issues("KB", highest - ISSUES)

    with metered_server("KA", ISSUES, least=1, most=200):
        shown = preview("KA", move)
        assert shown["numbers_kept"] == keys("KA", range(half + 1, ISSUES + 1))
        moved = commit("KA", move, shown)
        assert [(issue["from_key"], issue["to_key"]) for issue in moved] == [
            (f"KA-{n}", f"KB-{n if n > half else highest + n}") for n in range(1, ISSUES + 1)
        ]


# Postgres plans by its statistics. It has none, then this project's, and then only other projects'.
deepest_chain("AA", "AB", is_analyzed=False)
deepest_chain("BA", "BB", is_analyzed=True)
deepest_chain("CA", "CB", is_analyzed=False)
longest_names()
largest_handover()
most_numbers_kept()
