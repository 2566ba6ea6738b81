#!/usr/bin/env python3
"""Makes the largest move that's allowed, on two copies of the built server that share a database."""
import contextlib
import http.client
import json
import os
import subprocess
import threading
import time
from concurrent.futures import ThreadPoolExecutor

ADMIN = "the-admins-token-for-this-script"
PORTS = [int(os.environ["PORT"]), int(os.environ["PORT"]) + 1]
ISSUES, STATUSES, LABELS, LABELS_EACH, SUBTASKS = 5000, 100, 1000, 20, 1000
WAITING = 600  # More than a server has connections, or slots for requests.
KINDS = ["todo", "in_progress", "done", "canceled"]


def call(token, method, path, body=None, status=200, copy=0):
    connection = http.client.HTTPConnection("127.0.0.1", PORTS[copy % 2], timeout=120)
    with contextlib.closing(connection):
        headers = {"authorization": f"Bearer {token}", "content-type": "application/json"}
        data = None if body is None else json.dumps(body, ensure_ascii=False).encode()
        connection.request(method, path, data, headers)
        reply = connection.getresponse()
        text = reply.read()
    assert reply.status == status, (method, path, reply.status, text[:300])
    return json.loads(text) if text.startswith(b"{") else None


def wait_until_ready(copy):
    for _ in range(300):
        with contextlib.suppress(OSError):
            return call(ADMIN, "GET", "/healthz", copy=copy)
        time.sleep(0.1)
    raise TimeoutError("the server didn't start")


@contextlib.contextmanager
def timed(what):
    start = time.monotonic()
    yield
    print(f"{what}: {time.monotonic() - start:.2f} s", flush=True)


def at_once(count, task):
    with ThreadPoolExecutor(8) as pool:
        return list(pool.map(task, range(count)))


def label(n):
    return f"label {n % LABELS}".ljust(100, "🙂")


def add_project(ann, prefix):
    statuses = [{"name": f"{prefix} {n}", "kind": KINDS[n % 4]} for n in range(STATUSES)]
    call(ann, "POST", "/projects", {"prefix": prefix, "name": prefix, "statuses": statuses}, 201)
    path = f"/projects/{prefix}/labels"
    at_once(LABELS, lambda n: call(ann, "POST", path, {"name": label(n)}, 201, copy=n))
    assert call(ann, "POST", path, {"name": "one more"}, 409)["code"] == "too_many"


def file_issue(ann, n, parent=None, status=201):
    issue = {
        "title": f"Issue {n}",
        "status": f"WEB {n % STATUSES}",
        "labels": [label(n + i) for i in range(LABELS_EACH)],
        "assignee": "ann",
        "parent": parent,
    }
    return call(ann, "POST", "/projects/WEB/issues", issue, status, copy=n)


@contextlib.contextmanager
def others_filing(ann):
    """Keeps filing issues in both projects, and fails if one is refused."""
    is_done = threading.Event()

    def keep_filing(prefix):
        while not is_done.wait(0.02):
            call(ann, "POST", f"/projects/{prefix}/issues", {"title": "Meanwhile"}, 201)

    with ThreadPoolExecutor(2) as pool:
        filers = [pool.submit(keep_filing, prefix) for prefix in ["WEB", "APP"]]
        try:
            yield
        finally:
            is_done.set()
    for filer in filers:
        filer.result()


def commit_in_a_crowd(ann, bo, move, in_target):
    """Commits while many writes wait on the same server, and fails if others have to wait too."""

    def write_late():
        time.sleep(0.3)
        call(ann, "DELETE", f"/issues/{in_target}/parent", status=204, copy=1)

    others = [
        (bo, "GET", "/projects/OPS"),
        (ann, "GET", f"/issues/{in_target}"),
        (ann, "GET", "/issues/WEB-2"),
        (ann, "POST", "/projects/APP/moves/preview", {"to": "WEB", "issues": [in_target]}),
        (bo, "POST", "/projects/OPS/issues", {"title": "Elsewhere"}, 201),
    ]
    start, slowest = time.monotonic(), 0
    with ThreadPoolExecutor(1 + WAITING) as pool:
        commit = pool.submit(call, ann, "POST", "/projects/WEB/moves", move, copy=1)
        writes = [pool.submit(write_late) for _ in range(WAITING)]
        while not commit.done():
            for other in others:
                sent = time.monotonic()
                call(*other, copy=1)
                slowest = max(slowest, time.monotonic() - sent)
            time.sleep(0.02)
        took = time.monotonic() - start
    for write in writes:
        write.result()

    # One that waited for the move would take nearly as long as it, on a machine of any speed.
    print(f"commit: {took:.2f} s, and the slowest other call meanwhile: {slowest:.2f} s", flush=True)
    assert slowest < took / 2
    return commit.result()["issues"]


def check():
    ann = call(ADMIN, "POST", "/accounts", {"name": "ann"}, 201)["token"]
    with timed("add two full projects"):
        add_project(ann, "WEB")
        add_project(ann, "APP")
    bo = call(ADMIN, "POST", "/accounts", {"name": "bo"}, 201)["token"]
    call(bo, "POST", "/projects", {"prefix": "OPS", "name": "Bystanders"}, 201)
    in_target = call(ann, "POST", "/projects/APP/issues", {"title": "Already here"}, 201)["key"]

    # WEB-1 has all the subtasks that it may, and under the last of those is a long chain.
    with timed(f"file {ISSUES} issues"):
        filed = [file_issue(ann, 0)]
        filed += at_once(SUBTASKS, lambda n: file_issue(ann, n, "WEB-1"))
        assert file_issue(ann, 0, "WEB-1", status=409)["code"] == "too_many"
        for n in range(200):
            filed.append(file_issue(ann, n, filed[-1]["key"]))
        filed += at_once(ISSUES - len(filed), lambda n: file_issue(ann, n))
    filed.sort(key=lambda issue: issue["number"])
    assert [issue["number"] for issue in filed] == list(range(1, ISSUES + 1))

    move = {"to": "APP", "issues": [issue["key"] for issue in filed]}
    extra = file_issue(ann, 0, "WEB-2")
    assert call(ann, "POST", "/projects/WEB/moves/preview", move, 409)["code"] == "too_many"
    call(ann, "DELETE", f"/issues/{extra['key']}/parent", status=204)

    move["labels"] = {label(n): label(n) for n in range(LABELS)}
    with others_filing(ann):
        with timed("preview"):
            move["digest"] = call(ann, "POST", "/projects/WEB/moves/preview", move)["digest"]
        moved = commit_in_a_crowd(ann, bo, move, in_target)
    new_keys = {issue["from_key"]: issue["to_key"] for issue in moved}
    first = int(new_keys["WEB-1"].removeprefix("APP-"))
    assert new_keys == {f"WEB-{1 + n}": f"APP-{first + n}" for n in range(ISSUES)}

    with timed("look up some former keys"):
        for before in filed[::25]:
            after = call(ann, "GET", f"/issues/{before['key']}")
            assert after["key"] == new_keys[before["key"]]
            assert after["parent"] == new_keys.get(before["parent"])
            assert after["status_kind"] == before["status_kind"]
            assert sorted(after["labels"]) == sorted(before["labels"])
            assert [past["from_key"] for past in after["moves"]] == [before["key"]]
    with timed("list a page"):
        assert len(call(ann, "GET", "/projects/APP/issues")["items"]) == 100

    longest = {"title": "🙂" * 255, "description": "🙂" * 20_000}
    assert call(ann, "POST", "/projects/WEB/issues", longest, 201)["number"] > ISSUES + 1


servers = []
try:
    for copy, port in enumerate(PORTS):
        env = {**os.environ, "PORT": str(port), "ADMIN_TOKEN": ADMIN}
        with open(f"server{copy}.log", "w") as log:
            servers.append(subprocess.Popen([os.environ["PROGRAM"]], env=env, stdout=log, stderr=log))
        wait_until_ready(copy)
    check()
except BaseException:
    subprocess.run("grep -hv audit server?.log | tail -20", shell=True)
    raise
finally:
    for server in servers:
        server.terminate()
        server.wait()
