#!/usr/bin/env python3
"""Runs the built server on a million authorizations, which is about all that the RPKI holds."""
import random
import statistics
import time

from harness import install, ipv4, roa, serving

IPV4_COUNT = 750_000
IPV6_COUNT = 200_000
CROWD_SIZE = 50_000  # authorizations for one block, as a hostile holder could publish
EXCEPTION_COUNT = 1_000  # of each kind
EXPIRED_COUNT = 50_000  # of the IPv4 blocks, the last
FLOOD_SIZE = 100  # status requests that are ahead of a check
CROWDED = "203.0.113.0/24"


def ipv6(n, length=48):
    return f"2a00:{n >> 16:x}:{n & 0xffff:x}::/{length}"


def dated(n):
    """Each IPv4 authorization has an expiry of its own, and they're in no order."""
    earliest = 1_000_000_000 if n >= IPV4_COUNT - EXPIRED_COUNT else 100_000_000_000
    return {**roa(ipv4(n), n + 1, 24), "expires": earliest + n * 7919 % IPV4_COUNT}


def expect_verdict(prefix, asn, verdict):
    reply = client.ask(f"check q {prefix} {asn}")
    assert reply["current"]["verdict"] == verdict, reply
    return reply["current"]


def check_ordinary_routes():
    rng = random.Random(1)
    for _ in range(3_000):
        n = rng.randrange(IPV4_COUNT - EXPIRED_COUNT, IPV4_COUNT)
        expect_verdict(ipv4(n), n + 1, "unknown")
        n = rng.randrange(IPV4_COUNT - EXPIRED_COUNT)
        expect_verdict(ipv4(n), n + 1, "valid")
        expect_verdict(ipv4(n, 25), n + 1, "invalid")
        expect_verdict(ipv4(n + IPV4_COUNT), n + 1, "unknown")
        n = rng.randrange(IPV6_COUNT)
        expect_verdict(ipv6(n, 64), n + 1, "valid")
        expect_verdict(ipv6(n), n + 2, "invalid")
        expect_verdict(ipv6(n + IPV6_COUNT, 128), n + 1, "unknown")


def check_crowded_block():
    answer = expect_verdict(CROWDED, CROWD_SIZE, "valid")
    assert answer["deciding"]["asn"] == f"AS{CROWD_SIZE}", answer
    assert 1 + len(answer["others"]) + answer["omitted"] == CROWD_SIZE, answer
    expect_verdict(CROWDED, CROWD_SIZE + 1, "invalid")


def check_previews():
    terms = {"id": "e" * 64, "expires": "9999-01-01T00:00:00Z"}
    install("next.json", {
        "filters": [{**terms, "prefix": "0.0.0.0/0", "asn": n + 1} for n in range(EXCEPTION_COUNT)],
        "assertions": [{**terms, **roa(ipv4(n), 0, 24)} for n in range(0, 2 * EXCEPTION_COUNT, 2)],
    })
    for n in range(EXCEPTION_COUNT):
        reply = client.ask(f"preview q {ipv4(n)} {n + 1}")
        assert reply["current"]["verdict"] == "valid", reply
        assert reply["pending"]["verdict"] == ("unknown" if n % 2 else "invalid"), reply


def check_largest_request():
    reply = client.ask(f"preview {'q' * 64} {CROWDED} 1".ljust(1232))
    assert reply["current"]["verdict"] == "valid", reply
    assert reply["pending"]["verdict"] == "invalid", reply


def time_checks_behind(request):
    """Returns the median time for a check that's sent right after a flood of this request."""
    times = []
    for _ in range(50):
        began = time.monotonic()
        for _ in range(FLOOD_SIZE):
            client.send(request.encode())
        client.send(f"check last {ipv4(0)} 1".encode())
        for _ in range(FLOOD_SIZE + 1):
            if client.receive()["id"] == "last":
                times.append(time.monotonic() - began)
    return statistics.median(times)


def check_status_flood():
    """A status costs about what a check does, and far less than going through the entries."""
    reply = client.ask("status q")
    assert (reply["authorizations"], reply["authorizationsExpired"]) == (len(roas), EXPIRED_COUNT)
    behind_checks = time_checks_behind(f"check q {ipv4(1)} 2")
    behind_statuses = time_checks_behind("status q")
    assert behind_statuses < 10 * behind_checks, (behind_statuses, behind_checks)


def check_reload():
    """Queries go on throughout, and see the old authorizations until they see the new."""
    install("roas.json", {"roas": roas + [roa("198.51.100.0/24", 7, 24)]})
    deadline = time.monotonic() + 120
    while client.ask("status q")["authorizations"] == len(roas):
        assert time.monotonic() < deadline, "the file wasn't reloaded"
        expect_verdict(ipv6(IPV6_COUNT - 1), IPV6_COUNT, "valid")
    expect_verdict("198.51.100.0/24", 7, "valid")


roas = (
    [dated(n) for n in range(IPV4_COUNT)]
    + [roa(ipv6(n), f"AS{n + 1}", 64) for n in range(IPV6_COUNT)]
    + [roa(CROWDED, n + 1, 24) for n in range(CROWD_SIZE)]
)
install("roas.json", {"roas": roas})
with serving("--pending") as server, server.connect() as client:
    # Neither of these gets a reply, or the first check would read it in place of its own.
    client.send(b"")
    client.send(b"status q".ljust(8000))

    for check in [
        check_ordinary_routes, check_crowded_block, check_previews, check_largest_request,
        check_status_flood, check_reload,
    ]:
        began = time.monotonic()
        check()
        print(f"{check.__name__}: {time.monotonic() - began:.2f} s")

    server.stop()
