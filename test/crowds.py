#!/usr/bin/env python3
"""Times the built server on a route that very many authorizations and filters all cover."""
import functools
import ipaddress
import json
import os
import socket
import subprocess

SIZE = 100_000
CROWDED = "203.0.113.0/24"

# A query takes some 50 ms. Trying every filter on every authorization would take over 10 s.
MAX_SECONDS = 3


def install(name, contents):
    with open("staged", "w") as file:
        file.write(json.dumps(contents))
    os.replace("staged", name)


@functools.cache
def enclosing(length):
    return str(ipaddress.ip_network(CROWDED).supernet(new_prefix=length))


def roa(prefix, asn):
    return {"prefix": prefix, "asn": asn, "maxLength": 32}


def filter_on(prefix, **more):
    return {"id": "f", "expires": "9999-01-01T00:00:00Z", "prefix": prefix, **more}


def expect_verdict(roas, filters, verdict):
    install("roas.json", {"roas": roas})
    install("local.json", {"filters": filters})
    options = ["--listen", "127.0.0.1:0", "--authorizations", "roas.json", "--exceptions", "local.json"]
    server = subprocess.Popen([os.environ["PROGRAM"], *options], stdout=subprocess.PIPE, text=True)
    try:
        with socket.socket(socket.AF_INET, socket.SOCK_DGRAM) as client:
            client.connect(("127.0.0.1", int(server.stdout.readline().rpartition(":")[2])))
            client.settimeout(MAX_SECONDS)
            client.send(f"check q {CROWDED} 1".encode())
            answer = json.loads(client.recv(65536))["current"]
    finally:
        server.kill()
        server.wait()

    assert answer["verdict"] == verdict, answer
    assert 1 + len(answer["others"]) + answer["omitted"] == len(roas), answer


# A hostile holder could publish any of these. AS1 is authorized in each.
many_origins = [roa(CROWDED, n + 1) for n in range(SIZE)]
one_origin = [roa(CROWDED, 1)] * SIZE
nested = [roa(enclosing(n % 25), n + 1) for n in range(SIZE)]

for roas in [many_origins, one_origin, nested]:
    # These remove every authorization: one by one, by origin, and all at once.
    expect_verdict(roas, [filter_on(each["prefix"], asn=each["asn"]) for each in roas], "unknown")
    expect_verdict(roas, [filter_on("0.0.0.0/0", asn=n + 1) for n in range(SIZE)], "unknown")
    expect_verdict(roas, [filter_on(enclosing(n % 25)) for n in range(SIZE)], "unknown")

    # Copying this comment for each authorization would take a terabyte.
    expect_verdict(roas, [filter_on("0.0.0.0/0", comment="why " * 2_500_000)], "unknown")

    # These remove none.
    expect_verdict(roas, [filter_on(CROWDED, asn=SIZE + n + 1) for n in range(SIZE)], "valid")
