#!/usr/bin/env python3
"""Times the built server on a route that very many authorizations and filters all cover."""
import json
import os
import socket
import subprocess

SIZE = 100_000
CROWDED = "203.0.113.0/24"

# A query takes some 50 ms. Trying every filter on every authorization would take over 10 s.
MAX_SECONDS = 3


def install(name, contents):
    with open("staged", "w") as file:
        file.write(json.dumps(contents))
    os.replace("staged", name)


def roa(prefix, asn):
    return {"prefix": prefix, "asn": asn, "maxLength": 32}


def filter_on(prefix, **origin):
    return {"id": "f", "expires": "9999-01-01T00:00:00Z", "prefix": prefix, **origin}


def expect_verdict(roas, filters, verdict):
    install("roas.json", {"roas": roas})
    install("local.json", {"filters": filters})
    options = ["--listen", "127.0.0.1:0", "--authorizations", "roas.json", "--exceptions", "local.json"]
    server = subprocess.Popen([os.environ["PROGRAM"], *options], stdout=subprocess.PIPE, text=True)
    try:
        with socket.socket(socket.AF_INET, socket.SOCK_DGRAM) as client:
            client.connect(("127.0.0.1", int(server.stdout.readline().rpartition(":")[2])))
            client.settimeout(MAX_SECONDS)
            client.send(f"check q {CROWDED} 1".encode())
            answer = json.loads(client.recv(65536))["current"]
    finally:
        server.kill()
        server.wait()

    assert answer["verdict"] == verdict, answer
    assert 1 + len(answer["others"]) + answer["omitted"] == len(roas), answer


# A hostile holder publishes a crowd, and the operator's script writes a filter for each of them.
expect_verdict(
    [roa(CROWDED, n + 1) for n in range(SIZE)],
    [filter_on(CROWDED, asn=n + 1) for n in range(SIZE)],
    "unknown",
)
