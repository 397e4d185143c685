#!/usr/bin/env python3
"""Times impacts on a million routes, a million authorizations and 2,000 exceptions."""
import json
import os
import select
import socket
import subprocess
import time

IPV4_COUNT = 750_000
IPV6_COUNT = 200_000
CROWD_SIZE = 50_000  # routes in one block, and authorizations for it, each with its own origin
SIZE = IPV4_COUNT + IPV6_COUNT + CROWD_SIZE
CHANGE_COUNT = 10_000
EXPIRING_SECONDS = 600  # Something expires in each of these, and the test is over well before then.

MAX_FIRST_PAGE = 10
MAX_PAGING = 60
MIN_CHECKS = 5  # Dozens are answered during a first page. If they waited for it, one or two would be.

START = int(time.time())


def ipv4(n):
    return f"{1 + (n >> 16)}.{n >> 8 & 255}.{n & 255}.0/24"


def ipv6(n):
    return f"2a00:{n >> 16:x}:{n & 0xffff:x}::"


def route(prefix, asn):
    return {"prefix": prefix, "asn": asn}


def roa(prefix, asn, max_length, **more):
    return {**route(prefix, asn), "maxLength": max_length, **more}


def exception(expires=4_000_000_000, **members):
    return {"id": "e", "expires": time.strftime("%FT%TZ", time.gmtime(expires)), **members}


def install(name, contents):
    with open("staged", "w") as file:
        file.write(json.dumps(contents))
    os.replace("staged", name)


def connect():
    connection = socket.socket(socket.AF_INET, socket.SOCK_DGRAM)
    connection.settimeout(MAX_FIRST_PAGE)
    connection.connect(("127.0.0.1", port))
    return connection


def receive(connection):
    reply = connection.recv(65536)
    assert len(reply) <= 1232, reply
    return json.loads(reply)


def ask(request):
    client.send(request.encode())
    return receive(client)


def counts(page):
    return [page.get(name) for name in ["routes", "toInvalid", "toUnknown", "toValid"]]


def check_filtering_everything():
    """Checks are answered at once meanwhile, though more impacts keep coming."""
    everything = [exception(prefix="0.0.0.0/0"), exception(prefix="::/0")]
    install("next.json", {"filters": kept_filters + everything})
    with connect() as asker, connect() as flooder:
        began = time.monotonic()
        checks = 0
        asker.send(b"impact q")
        while not select.select([asker], [], [], 0.01)[0]:
            assert time.monotonic() - began < MAX_FIRST_PAGE
            for _ in range(20):
                flooder.send(b"impact q")
            assert ask(f"check q {ipv4(0)} 1")["current"]["verdict"] == "valid"
            checks += 1
        page = receive(asker)

    assert checks >= MIN_CHECKS, checks
    assert counts(page) == [SIZE, 0, SIZE, 0], page
    assert page["changes"][0] == {**route(ipv4(0), "AS1"), "current": "valid", "pending": "unknown"}


def check_paging():
    """Authorizations and filters expire every second, and none of that changes the list."""
    # By the end of this, the flood has been answered or refused.
    time.sleep(2)
    install("next.json", {"filters": kept_filters + [exception(prefix="0.0.0.0/0", asn=1)]})
    began = time.monotonic()
    page = ask("impact q")
    changes = []
    while True:
        assert counts(page) == [SIZE, 0, CHANGE_COUNT, 0], page
        assert time.monotonic() - began < MAX_PAGING
        changes += page["changes"]
        if "next" not in page:
            break
        time.sleep(0.005)  # as over a network, so that several seconds pass
        page = ask(f"impact q {page['next']}")

    assert [change["prefix"] for change in changes] == [ipv4(n) for n in range(CHANGE_COUNT)]
    for change in changes[::100]:
        reply = ask(f"preview q {change['prefix']} {change['asn']}")
        assert [reply[side]["verdict"] for side in ["current", "pending"]] == ["valid", "unknown"]


def origin(n):
    """AS1 has the routes that are paged through."""
    return 1 if n < CHANGE_COUNT else n


install("routes.json", {"routes": (
    [route(f"{ipv6(n)}1/128", n + 1) for n in range(IPV6_COUNT)]
    + [route(ipv4(n), origin(n)) for n in reversed(range(IPV4_COUNT))]
    + [route(f"200.0.{n >> 8}.{n & 255}/32", n + 2) for n in range(CROWD_SIZE)]
)})
install("roas.json", {"roas": (
    [roa(ipv4(n), origin(n), 24) for n in range(IPV4_COUNT)]
    + [roa(ipv4(n), 1, 24, expires=START + n) for n in range(EXPIRING_SECONDS)]
    + [roa("200.0.0.0/16", SIZE + n, 32) for n in range(EXPIRING_SECONDS)]
    + [roa(f"{ipv6(n)}/{48 + n % 80}", n + 1, 128) for n in range(IPV6_COUNT)]
    + [roa("200.0.0.0/16", n + 2, 32) for n in range(CROWD_SIZE)]
)})


# Each covers every IPv4 route. The first ones each remove an entry that no route needs.
kept_filters = [exception(START + n, prefix="0.0.0.0/0", asn=SIZE + n) for n in range(2_000)]
install("local.json", {"filters": kept_filters})

options = [
    "--listen", "127.0.0.1:0", "--authorizations", "roas.json", "--exceptions", "local.json",
    "--pending", "next.json", "--routes", "routes.json",
]
server = subprocess.Popen([os.environ["PROGRAM"], *options], stdout=subprocess.PIPE, text=True)
try:
    port = int(server.stdout.readline().rpartition(":")[2])
    client = connect()
    for check in [check_filtering_everything, check_paging]:
        began = time.monotonic()
        check()
        print(f"{check.__name__}: {time.monotonic() - began:.2f} s")

    server.terminate()
    assert server.wait(30) == 0
finally:
    server.kill()
