#!/usr/bin/env python3
"""Changes the built server's files on a real disk, keeping each one's size, time and inode."""
import os
import time

from harness import exception, install, serving_example


def overwrite(name, old, new):
    before = os.stat(name)
    with open(name, "r+") as file:
        text = file.read()
        file.seek(0)
        file.write(text.replace(old, new))
    os.utime(name, ns=(before.st_atime_ns, before.st_mtime_ns))


def verdict(route):
    return server.ask(f"check q {route}")["current"]["verdict"]


def answers():
    verdicts = verdict("192.0.2.0/24 64500"), verdict("2001:db8::/48 64500")
    return *verdicts, server.ask("impact q")["toValid"]


install("next.json", {})
with serving_example([exception("192.0.2.0/24", asn=64501)]) as server:
    time.sleep(2)  # The first look at each file reads it in any case.
    assert answers() == ("valid", "valid", 1)

    overwrite("local.json", "64501", "64500")
    overwrite("roas.json", "48", "47")
    overwrite("routes.json", "64500", "64502")
    deadline = time.monotonic() + 60
    while answers() != ("invalid", "invalid", 0):
        assert time.monotonic() < deadline, answers()
        time.sleep(0.2)
