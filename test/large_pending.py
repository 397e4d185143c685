#!/usr/bin/env python3
"""Sends steady checks to the built server while it previews and installs very large files."""
import itertools
import json
import socket
import time

from harness import exception, install_text, ipv4, serving_example
from traffic import expect_prompt, send_checks

SIZE = 1_000_000
ROUTE = "192.0.2.0/24 64500"

versions = itertools.count(1)


def install_anew(name, text):
    install_text(name, text + " " * next(versions))


def during(request, text, is_right):
    """The request is the first for a new version of the pending file, and is asked alone."""
    def work():
        reply = server.ask(request)
        assert is_right(reply), reply
        time.sleep(0.3)  # The old version may be freed after the reply is sent.

    install_anew("next.json", text)
    return send_checks(server, ROUTE, "valid", work)


def during_flood(request, each_second):
    def work():
        with server.connect() as flooder:
            for _ in range(300):
                for _ in range(each_second // 100):
                    flooder.send(request.encode())
                time.sleep(0.01)
        time.sleep(1.5)  # By the end of this, the flood has been answered or refused.

    return send_checks(server, ROUTE, "valid", work)


def during_flood_of_new_file():
    """If these piled up while the file was parsed, checks would wait behind all their refusals."""
    install_anew("next.json", many_filters)
    outcome = during_flood(f"preview q {ROUTE}", 8_000)
    while server.ask(f"preview q {ROUTE}").get("error") == "busy":
        pass
    return outcome


def during_install(text):
    """The file takes the place of the installed exceptions, which are then freed."""
    def has_loaded():
        try:
            return server.ask("status q", timeout=1)["exceptionsLoaded"] != before
        except socket.timeout:
            return False  # Then checks were lost or kept waiting too, and they're counted.

    def work():
        deadline = time.monotonic() + 60
        while not has_loaded():
            assert time.monotonic() < deadline, "the file wasn't reloaded"
            time.sleep(0.1)
        time.sleep(0.3)

    before = server.ask("status q")["exceptionsLoaded"]
    install_anew("local.json", text)
    return send_checks(server, ROUTE, "valid", work)


def has_no_changes(reply):
    return reply.get("changes") == []


def is_still_valid(reply):
    return reply.get("pending", {}).get("verdict") == "valid"


many_filters = json.dumps({"filters": [
    exception(ipv4(n), comment="contract ended") for n in range(SIZE)
]})

# Each is large in another way, and the first two bear on the route that's previewed.
asserting = exception("192.0.0.0/8", asn=1, maxLength=8)
other_files = [
    ("assertions", json.dumps({"assertions": [asserting] * (SIZE // 2)}), is_still_valid),
    ("filters", json.dumps({"filters": [exception("0.0.0.0/0", asn=1)] * (SIZE // 2)}), is_still_valid),
    ("comment", json.dumps({"filters": [exception("::/0", comment="x" * 100 * SIZE)]}), is_still_valid),
    ("damage", many_filters[:-1], lambda reply: reply.get("error") == "bad_pending_file"),
]

with serving_example() as server:
    expect_prompt("first impact", lambda: during("impact q", many_filters, has_no_changes))
    expect_prompt("first preview", lambda: during(f"preview q {ROUTE}", many_filters, is_still_valid))
    assert has_no_changes(server.ask("impact q"))
    expect_prompt("later impacts", lambda: during_flood("impact q", 100))
    expect_prompt("flood of a new file", during_flood_of_new_file)

    for name, text, is_right in other_files:
        expect_prompt(name, lambda: during(f"preview q {ROUTE}", text, is_right))

    during_install(many_filters)
    expect_prompt("install", lambda: during_install(many_filters))
