#!/usr/bin/env python3
"""Hangs the built server's export for real, with a Linux lease, which blocks any other open."""
import fcntl
import json
import os
import signal
import socket
import subprocess
import time

LONG_HANG = 32  # seconds, which a simulated read wouldn't outlast, and a lease does


def install_hung(count):
    """Installs an export of so many entries, which hangs until the result is closed."""
    file = open("staged", "w")
    entry = {"prefix": "192.0.2.0/24", "asn": 1, "maxLength": 24}
    json.dump({"roas": [entry] * count}, file)
    file.flush()
    fcntl.fcntl(file, fcntl.F_SETLEASE, fcntl.F_WRLCK)
    os.replace("staged", "roas.json")
    return file


def await_status(count, state):
    deadline = time.monotonic() + 30
    while True:
        client.send(b"status q")
        reply = json.loads(client.recv(65536))
        if (reply["authorizations"], reply["authorizationsState"]) == (count, state):
            return
        assert time.monotonic() < deadline, reply
        time.sleep(0.1)


signal.signal(signal.SIGIO, signal.SIG_IGN)  # This asks for the lease to be given up.
hung = install_hung(1)
command = [os.environ["PROGRAM"], "--listen", "127.0.0.1:0", "--authorizations", "roas.json"]
server = subprocess.Popen(command, stdout=subprocess.PIPE, stderr=subprocess.PIPE, text=True)
try:
    time.sleep(LONG_HANG)
    hung.close()
    client = socket.socket(socket.AF_INET, socket.SOCK_DGRAM)
    client.settimeout(30)
    client.connect(("127.0.0.1", int(server.stdout.readline().rpartition(":")[2])))
    await_status(1, "ok")

    with install_hung(2):
        await_status(1, "stalled")
    await_status(2, "ok")

    server.terminate()
    log = server.communicate(timeout=30)[1]
    assert log.count("roas.json: stalled") == 2, log
finally:
    server.kill()
