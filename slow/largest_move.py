#!/usr/bin/env python3
"""Makes the largest move that's allowed, on two copies of the built server that share a database."""
import contextlib
import pathlib
import sys
import threading
import time
from concurrent.futures import ThreadPoolExecutor

sys.path.insert(0, str(pathlib.Path(__file__).resolve().parent.parent / "test"))
from harness import call, commit, preview, server

COPIES = 2
ISSUES, STATUSES, LABELS, LABELS_EACH, SUBTASKS = 5000, 100, 1000, 20, 1000
WAITING = 600  # More than a server has connections, or slots for requests.
KINDS = ["todo", "in_progress", "done", "canceled"]


@contextlib.contextmanager
def timed(what):
    start = time.monotonic()
    yield
    print(f"{what}: {time.monotonic() - start:.2f} s", flush=True)


def at_once(count, task):
    with ThreadPoolExecutor(8) as pool:
        return list(pool.map(task, range(count)))


def label(n):
    return f"label {n % LABELS}".ljust(100, "🙂")


def add_full_project(ann, prefix):
    statuses = [{"name": f"{prefix} {n}", "kind": KINDS[n % 4]} for n in range(STATUSES)]
    call("POST", "/projects", {"prefix": prefix, "name": prefix, "statuses": statuses}, 201, ann)
    path = f"/projects/{prefix}/labels"
    at_once(LABELS, lambda n: call("POST", path, {"name": label(n)}, 201, ann, copy=n % COPIES))
    assert call("POST", path, {"name": "one more"}, 409, ann)["code"] == "too_many"


def file_issue(ann, n, parent=None, status=201):
    issue = {
        "title": f"Issue {n}",
        "status": f"WEB {n % STATUSES}",
        "labels": [label(n + i) for i in range(LABELS_EACH)],
        "assignee": "ann",
        "parent": parent,
    }
    return call("POST", "/projects/WEB/issues", issue, status, ann, copy=n % COPIES)


@contextlib.contextmanager
def others_filing(ann):
    """Keeps filing issues in both projects, and fails if one is refused."""
    is_done = threading.Event()

    def keep_filing(prefix):
        while not is_done.wait(0.02):
            call("POST", f"/projects/{prefix}/issues", {"title": "Meanwhile"}, 201, ann)

    with ThreadPoolExecutor(2) as pool:
        filers = [pool.submit(keep_filing, prefix) for prefix in ["WEB", "APP"]]
        try:
            yield
        finally:
            is_done.set()
    for filer in filers:
        filer.result()


def commit_in_a_crowd(ann, bo, move, shown, in_target):
    """Commits while many writes wait on the same server, and fails if others have to wait too."""

    def write_late():
        time.sleep(0.3)
        call("DELETE", f"/issues/{in_target}/parent", None, 204, ann, copy=1)

    others = [
        ("GET", "/projects/OPS", None, 200, bo),
        ("GET", f"/issues/{in_target}", None, 200, ann),
        ("GET", "/issues/WEB-2", None, 200, ann),
        ("POST", "/projects/APP/moves/preview", {"to": "WEB", "issues": [in_target]}, 200, ann),
        ("POST", "/projects/OPS/issues", {"title": "Elsewhere"}, 201, bo),
    ]
    start, slowest = time.monotonic(), 0
    with ThreadPoolExecutor(1 + WAITING) as pool:
        committing = pool.submit(commit, "WEB", move, shown, token=ann, copy=1)
        writes = [pool.submit(write_late) for _ in range(WAITING)]
        while not committing.done():
            for other in others:
                sent = time.monotonic()
                call(*other, copy=1)
                slowest = max(slowest, time.monotonic() - sent)
            time.sleep(0.02)
        took = time.monotonic() - start
    for write in writes:
        write.result()

    # One that waited for the move would take nearly as long as it, on a machine of any speed.
    print(f"commit: {took:.2f} s, and the slowest other call meanwhile: {slowest:.2f} s", flush=True)
    assert slowest < took / 2
    return committing.result()


def check():
    ann = call("POST", "/accounts", {"name": "ann"}, 201)["token"]
    with timed("add two full projects"):
        add_full_project(ann, "WEB")
        add_full_project(ann, "APP")
    bo = call("POST", "/accounts", {"name": "bo"}, 201)["token"]
    call("POST", "/projects", {"prefix": "OPS", "name": "Bystanders"}, 201, bo)
    in_target = call("POST", "/projects/APP/issues", {"title": "Already here"}, 201, ann)["key"]

    # WEB-1 has all the subtasks that it may, and under the last of those is a long chain.
    with timed(f"file {ISSUES} issues"):
        filed = [file_issue(ann, 0)]
        filed += at_once(SUBTASKS, lambda n: file_issue(ann, n, "WEB-1"))
        assert file_issue(ann, 0, "WEB-1", status=409)["code"] == "too_many"
        for n in range(200):
            filed.append(file_issue(ann, n, filed[-1]["key"]))
        filed += at_once(ISSUES - len(filed), lambda n: file_issue(ann, n))
    filed.sort(key=lambda issue: issue["number"])
    assert [issue["number"] for issue in filed] == list(range(1, ISSUES + 1))

    move = {"to": "APP", "issues": [issue["key"] for issue in filed]}
    extra = file_issue(ann, 0, "WEB-2")
    assert preview("WEB", move, 409, token=ann)["code"] == "too_many"
    call("DELETE", f"/issues/{extra['key']}/parent", None, 204, ann)

    move["labels"] = {label(n): label(n) for n in range(LABELS)}
    with others_filing(ann):
        with timed("preview"):
            shown = preview("WEB", move, token=ann)
        moved = commit_in_a_crowd(ann, bo, move, shown, in_target)
    new_keys = {issue["from_key"]: issue["to_key"] for issue in moved}
    first = int(new_keys["WEB-1"].removeprefix("APP-"))
    assert new_keys == {f"WEB-{1 + n}": f"APP-{first + n}" for n in range(ISSUES)}

    with timed("look up some former keys"):
        for before in filed[::25]:
            after = call("GET", f"/issues/{before['key']}", None, 200, ann)
            assert after["key"] == new_keys[before["key"]]
            assert after["parent"] == new_keys.get(before["parent"])
            assert after["status_kind"] == before["status_kind"]
            assert sorted(after["labels"]) == sorted(before["labels"])
            assert [past["from_key"] for past in after["moves"]] == [before["key"]]
    with timed("list a page"):
        assert len(call("GET", "/projects/APP/issues", None, 200, ann)["items"]) == 100

    longest = {"title": "🙂" * 255, "description": "🙂" * 20_000}
    assert call("POST", "/projects/WEB/issues", longest, 201, ann)["number"] > ISSUES + 1


with server(copy=0), server(copy=1):
    check()
