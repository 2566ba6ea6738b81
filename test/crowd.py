#!/usr/bin/env python3
"""Sends hundreds of writes to a busy project at once, and checks that other calls don't wait too.

This needs the built server, since the library runs fewer requests while it's short of CPU time.
"""
import contextlib
import os
import subprocess
import time
from concurrent.futures import ThreadPoolExecutor, wait

from harness import add_issues, add_project, call, server


@contextlib.contextmanager
def busy(prefix):
    """Holds the project's lock, as a long move does."""
    command = ["psql", os.environ["DATABASE_URL"], "-XqAt"]
    with subprocess.Popen(command, stdin=subprocess.PIPE, stdout=subprocess.PIPE, text=True) as psql:
        print(f"begin; select 1 from project where prefix = '{prefix}' for no key update;",
              file=psql.stdin, flush=True)
        assert psql.stdout.readline() == "1\n"
        yield


def stalled(count, others):
    """Returns the calls among `others` that aren't answered while `count` writes wait for APP."""
    with ThreadPoolExecutor(2 * count) as pool:
        writes, calls = [], {}
        with busy("APP"):
            for n in range(1, count + 1):
                writes.append(pool.submit(call, "DELETE", "/issues/APP-1/parent", status=204))
                if n % (count // 10) == 0:
                    calls |= {pool.submit(call, *other): other[:2] for other in others}
            time.sleep(1)
            calls |= {pool.submit(call, *other): other[:2] for other in others}
            unanswered = wait(calls, timeout=10).not_done
        for request in [*writes, *calls]:
            request.result()
    return sorted({calls[request] for request in unanswered})


with server():
    for prefix in ["WEB", "APP", "OPS"]:
        add_project(prefix)
        add_issues(prefix, 1)
    gus = call("POST", "/accounts", {"name": "gus"})["token"]
    call("PUT", "/projects/OPS/members/gus", {"role": "member"})
    call("POST", "/accounts", {"name": "eve"})

    # None of these needs APP's lock. All but the last are by the account whose writes wait.
    others = [
        ("GET", "/issues/APP-1"),
        ("POST", "/projects/APP/moves/preview", {"to": "OPS", "issues": ["APP-1"]}),
        ("POST", "/projects/WEB/issues", {"title": "Elsewhere"}),
        ("PATCH", "/issues/WEB-1", {"title": "Elsewhere"}),
        ("POST", "/projects/WEB/moves", {"to": "OPS", "select": {}, "digest": "stale"}, 409),
        ("POST", "/accounts/eve/token"),
        ("POST", "/projects/OPS/issues", {"title": "By another"}, 201, gus),
    ]
    for count in [300, 600, 900]:
        waited = stalled(count, others)
        assert not waited, (count, waited)
