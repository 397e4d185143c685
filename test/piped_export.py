#!/usr/bin/env python3
"""Gives the built server its export through a pipe, as `--authorizations <(…)` does."""
import json
import os
import signal
import time

from harness import EXAMPLE_ROAS, serving

# By then the server has audited its files once, and mustn't have read the pipe again.
QUIET_SECONDS = 21


def state_and_verdict():
    return (
        server.ask("status q")["authorizationsState"],
        server.ask("check q 192.0.2.0/24 64500")["current"]["verdict"],
    )


pipe, inlet = os.pipe()
with open(inlet, "w") as file:
    json.dump({"roas": EXAMPLE_ROAS}, file)

with serving(export=f"/dev/fd/{pipe}", pass_fds=[pipe]) as server:
    time.sleep(QUIET_SECONDS)
    assert state_and_verdict() == ("ok", "valid")

    server.process.send_signal(signal.SIGHUP)
    time.sleep(3)
    assert state_and_verdict() == ("failed", "valid")
    server.stop()
