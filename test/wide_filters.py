#!/usr/bin/env python3
"""Sends steady checks to the built server while very many filters cover their routes."""
import ipaddress
import random
import time

from harness import exception, serving_example
from traffic import expect_prompt, send_checks

EXPIRED = "2020-01-01T00:00:00Z"


def expect_prompt_checks(name, route, verdict, seconds):
    expect_prompt(name, lambda: send_checks(server, route, verdict, lambda: time.sleep(seconds)))


def whole_origins(**more):
    return [
        exception(prefix, asn=asn, **more)
        for asn in range(100_000, 110_000) for prefix in ["0.0.0.0/0", "::/0"]
    ]


for name, filters in [("live", whole_origins()), ("expired", whole_origins(expires=EXPIRED))]:
    with serving_example(filters) as server:
        expect_prompt_checks(f"{name}, uncovered", "198.51.100.0/24 1", "unknown", 4)
        expect_prompt_checks(f"{name}, valid", "192.0.2.0/24 64500", "valid", 4)

with serving_example(whole_origins() + [exception("0.0.0.0/0", asn=64501, id="NOC-45")]) as server:
    answer = server.ask("check q 192.0.2.0/24 64501")["current"]
    assert answer["verdict"] == "invalid", answer
    assert answer["others"][0]["filteredBy"]["id"] == "NOC-45", answer


def drawn_crowd(rng, route):
    """Filters of every length around the route, for no origin, its own ones and any others."""
    block = ipaddress.ip_network(route.split()[0])
    around = [str(block.supernet(new_prefix=length)) for length in range(block.prefixlen + 1)]
    for _ in range(60_000):
        prefix = rng.choice(around)
        yield rng.choice([
            exception(prefix, asn=rng.randrange(100_000, 2**32)),
            exception(prefix, asn=64501),
            exception(prefix, asn=64500, expires=EXPIRED),
            exception(prefix, expires=EXPIRED),
        ])


routes = {
    "192.0.2.0/24 64500": "valid",
    "192.0.2.128/25 64501": "invalid",
    "2001:db8::1/128 64500": "invalid",
    "198.51.100.1/32 1": "unknown",
}
rng = random.Random(1)
with serving_example([each for route in routes for each in drawn_crowd(rng, route)]) as server:
    for route, verdict in routes.items():
        expect_prompt_checks(f"drawn, {route}", route, verdict, 1)
