#!/usr/bin/env python3
"""Times the built server on a route that very many authorizations and filters all cover."""
import functools
import ipaddress

from harness import exception, install, roa, serving

SIZE = 100_000
CROWDED = "203.0.113.0/24"

# A query takes some 50 ms. Trying every filter on every authorization would take over 10 s.
MAX_SECONDS = 3


@functools.cache
def enclosing(length):
    return str(ipaddress.ip_network(CROWDED).supernet(new_prefix=length))


def expect_verdict(roas, filters, verdict):
    install("roas.json", {"roas": roas})
    install("local.json", {"filters": filters})
    with serving("--exceptions") as server:
        answer = server.ask(f"check q {CROWDED} 1", MAX_SECONDS)["current"]

    assert answer["verdict"] == verdict, answer
    assert 1 + len(answer["others"]) + answer["omitted"] == len(roas), answer


# A hostile holder could publish any of these. AS1 is authorized in each.
many_origins = [roa(CROWDED, n + 1, 32) for n in range(SIZE)]
one_origin = [roa(CROWDED, 1, 32)] * SIZE
nested = [roa(enclosing(n % 25), n + 1, 32) for n in range(SIZE)]

for roas in [many_origins, one_origin, nested]:
    # These remove every authorization: one by one, by origin, and all at once.
    expect_verdict(roas, [exception(each["prefix"], asn=each["asn"]) for each in roas], "unknown")
    expect_verdict(roas, [exception("0.0.0.0/0", asn=n + 1) for n in range(SIZE)], "unknown")
    expect_verdict(roas, [exception(enclosing(n % 25)) for n in range(SIZE)], "unknown")

    # Copying this comment for each authorization would take a terabyte.
    expect_verdict(roas, [exception("0.0.0.0/0", comment="why " * 2_500_000)], "unknown")

    # These remove none.
    expect_verdict(roas, [exception(CROWDED, asn=SIZE + n + 1) for n in range(SIZE)], "valid")
