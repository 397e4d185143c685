"""Runs the built server under steady checks, for the scripts that see whether any is kept waiting."""
import concurrent.futures
import contextlib
import json
import os
import select
import socket
import subprocess
import time

CHECKS_A_SECOND = 5_000
MAX_WAIT = 0.1

# Other scripts share the machine, and can hold up the server. A fault of its own shows every time.
TRIES = 5

ROAS = [
    {"prefix": "192.0.2.0/24", "asn": 64500, "maxLength": 24},
    {"prefix": "192.0.2.0/24", "asn": 64501, "maxLength": 24},
    {"prefix": "2001:db8::/32", "asn": 64500, "maxLength": 48},
]


def exception(prefix, **more):
    return {"id": "F", "prefix": prefix, "expires": "2099-01-01T00:00:00Z", **more}


def install(name, text):
    with open("staged", "w") as file:
        file.write(text)
    os.replace("staged", name)


def connect(port):
    connection = socket.socket(socket.AF_INET, socket.SOCK_DGRAM)
    connection.setsockopt(socket.SOL_SOCKET, socket.SO_RCVBUF, 1 << 20)
    connection.connect(("127.0.0.1", port))
    return connection


def ask(port, request, timeout=60):
    with connect(port) as connection:
        connection.settimeout(timeout)
        connection.send(request.encode())
        return json.loads(connection.recv(65536))


@contextlib.contextmanager
def serving(filters=()):
    """Yields the port. Its socket holds only some 250 checks, as the system chooses the port."""
    install("roas.json", json.dumps({"roas": ROAS}))
    install("routes.json", json.dumps({"routes": ROAS}))
    install("local.json", json.dumps({"filters": filters}))
    options = [
        "--listen", "127.0.0.1:0", "--authorizations", "roas.json", "--exceptions", "local.json",
        "--pending", "next.json", "--routes", "routes.json",
    ]
    server = subprocess.Popen([os.environ["PROGRAM"], *options], stdout=subprocess.PIPE, text=True)
    try:
        yield int(server.stdout.readline().rpartition(":")[2])
    finally:
        server.kill()
        server.wait()


def send_checks(port, route, verdict, work):
    """Checks the route while `work` runs. Returns how many were lost, and the longest wait."""
    unanswered, count, longest = {}, 0, 0
    with connect(port) as checker, concurrent.futures.ThreadPoolExecutor() as threads:
        def receive(timeout):
            nonlocal longest
            while unanswered and select.select([checker], [], [], timeout)[0]:
                reply = json.loads(checker.recv(65536))
                assert reply["current"]["verdict"] == verdict, reply
                longest = max(longest, time.monotonic() - unanswered.pop(reply["id"]))

        running, due = threads.submit(work), time.monotonic()
        while not running.done():
            # If this script was held up itself, it doesn't make up for that in one burst.
            due = max(due, time.monotonic() - 0.01)
            while due <= time.monotonic():
                count += 1
                unanswered[str(count)] = time.monotonic()
                checker.send(f"check {count} {route}".encode())
                due += 1 / CHECKS_A_SECOND
            time.sleep(0.0005)
            receive(0)
        running.result()
        receive(2)
    return len(unanswered), longest


def expect_prompt(name, attempt):
    """`attempt` sets up its case afresh, and returns what `send_checks` does."""
    for _ in range(TRIES):
        lost, longest = attempt()
        print(f"{name}: {lost} lost, and the slowest took {longest * 1000:.0f} ms", flush=True)
        if lost == 0 and longest <= MAX_WAIT:
            return
    raise AssertionError(f"checks were kept waiting: {name}")
