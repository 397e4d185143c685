#!/usr/bin/env python3
"""Hangs the built server's export for real, with a Linux lease, which blocks any other open."""
import fcntl
import json
import os
import signal
import subprocess
import time

from harness import roa, starting

LONG_HANG = 32  # seconds, which a simulated read wouldn't outlast, and a lease does


def install_hung(count):
    """Installs an export of so many entries, which hangs until the result is closed."""
    file = open("staged", "w")
    json.dump({"roas": [roa("192.0.2.0/24", 1, 24)] * count}, file)
    file.flush()
    fcntl.fcntl(file, fcntl.F_SETLEASE, fcntl.F_WRLCK)
    os.replace("staged", "roas.json")
    return file


def await_status(count, state):
    deadline = time.monotonic() + 30
    while True:
        reply = server.ask("status q", timeout=30)
        if (reply["authorizations"], reply["authorizationsState"]) == (count, state):
            return
        assert time.monotonic() < deadline, reply
        time.sleep(0.1)


signal.signal(signal.SIGIO, signal.SIG_IGN)  # This asks for the lease to be given up.
hung = install_hung(1)
with starting(stderr=subprocess.PIPE) as server:
    time.sleep(LONG_HANG)
    hung.close()
    server.await_listening()
    await_status(1, "ok")

    with install_hung(2):
        await_status(1, "stalled")
    await_status(2, "ok")

    server.stop()
    log = server.process.stderr.read()
    assert log.count("roas.json: stalled") == 2, log
