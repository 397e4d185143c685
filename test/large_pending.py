#!/usr/bin/env python3
"""Sends steady checks to the built server while it previews a very large pending file."""
import itertools
import json
import select

from traffic import after, ask, connect, exception, expect_prompt, install, send_checks, serving

SIZE = 1_000_000
ROUTE = "192.0.2.0/24 64500"

versions = itertools.count(1)


def install_anew(name, text):
    install(name, text + " " * next(versions))


def during(request, text, is_right):
    """The request is the first for a new version of the pending file, and is asked alone."""
    install_anew("next.json", text)
    with connect(port) as asker:
        asker.send(request.encode())
        is_late = after(60)
        outcome = send_checks(
            port, ROUTE, "valid", lambda: select.select([asker], [], [], 0)[0] or is_late()
        )
        reply = json.loads(asker.recv(65536))
    assert is_right(reply), reply
    return outcome


def during_impacts():
    """A hundred come each second, of a file that doesn't change."""
    ends = [after(n / 100) for n in reversed(range(300))]
    with connect(port) as flooder:
        def is_over():
            if ends[-1]():
                ends.pop()
                flooder.send(b"impact q")
            return not ends
        return send_checks(port, ROUTE, "valid", is_over)


def has_no_changes(reply):
    return reply.get("changes") == []


def is_still_valid(reply):
    return reply.get("pending", {}).get("verdict") == "valid"


many_filters = json.dumps({"filters": [
    exception(f"{1 + (n >> 16)}.{n >> 8 & 255}.{n & 255}.0/24", comment="contract ended")
    for n in range(SIZE)
]})

with serving() as port:
    expect_prompt("first impact", lambda: during("impact q", many_filters, has_no_changes))
    expect_prompt("first preview", lambda: during(f"preview q {ROUTE}", many_filters, is_still_valid))
    assert has_no_changes(ask(port, "impact q"))
    expect_prompt("later impacts", during_impacts)
