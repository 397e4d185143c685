#!/usr/bin/env python3
"""Times impacts on a million routes, a million authorizations and 2,000 exceptions."""
import select
import time

from harness import FILES, exception, install, ipv4, roa, serving

IPV4_COUNT = 750_000
IPV6_COUNT = 200_000
CROWD_SIZE = 50_000  # routes in one block, and authorizations for it, each with its own origin
SIZE = IPV4_COUNT + IPV6_COUNT + CROWD_SIZE
CHANGE_COUNT = 10_000
EXPIRING_SECONDS = 600  # Something expires in each of these, and the test is over well before then.

MAX_FIRST_PAGE = 10
MAX_PAGING = 60
MIN_CHECKS = 5  # Dozens are answered during a first page. If they waited for it, one or two would be.

START = int(time.time())


def ipv6(n):
    return f"2a00:{n >> 16:x}:{n & 0xffff:x}::"


def route(prefix, asn):
    return {"prefix": prefix, "asn": asn}


def rfc3339(seconds):
    return time.strftime("%FT%TZ", time.gmtime(seconds))


def counts(page):
    return [page.get(name) for name in ["routes", "toInvalid", "toUnknown", "toValid"]]


def check_filtering_everything():
    """Checks are answered at once meanwhile, though more impacts keep coming."""
    everything = [exception("0.0.0.0/0"), exception("::/0")]
    install("next.json", {"filters": kept_filters + everything})
    with server.connect() as asker, server.connect() as flooder:
        began = time.monotonic()
        checks = 0
        asker.send(b"impact q")
        while not select.select([asker], [], [], 0.01)[0]:
            assert time.monotonic() - began < MAX_FIRST_PAGE
            for _ in range(20):
                flooder.send(b"impact q")
            assert client.ask(f"check q {ipv4(0)} 1")["current"]["verdict"] == "valid"
            checks += 1
        page = asker.receive()

    assert checks >= MIN_CHECKS, checks
    assert counts(page) == [SIZE, 0, SIZE, 0], page
    assert page["changes"][0] == {**route(ipv4(0), "AS1"), "current": "valid", "pending": "unknown"}


def check_paging():
    """Authorizations and filters expire every second, and none of that changes the list."""
    # By the end of this, the flood has been answered or refused.
    time.sleep(2)
    install("next.json", {"filters": kept_filters + [exception("0.0.0.0/0", asn=1)]})
    began = time.monotonic()
    page = client.ask("impact q")
    changes = []
    while True:
        assert counts(page) == [SIZE, 0, CHANGE_COUNT, 0], page
        assert time.monotonic() - began < MAX_PAGING
        changes += page["changes"]
        if "next" not in page:
            break
        time.sleep(0.005)  # as over a network, so that several seconds pass
        page = client.ask(f"impact q {page['next']}")

    assert [change["prefix"] for change in changes] == [ipv4(n) for n in range(CHANGE_COUNT)]
    for change in changes[::100]:
        reply = client.ask(f"preview q {change['prefix']} {change['asn']}")
        assert [reply[side]["verdict"] for side in ["current", "pending"]] == ["valid", "unknown"]


def origin(n):
    """AS1 has the routes that are paged through."""
    return 1 if n < CHANGE_COUNT else n


install("routes.json", {"routes": (
    [route(f"{ipv6(n)}1/128", n + 1) for n in range(IPV6_COUNT)]
    + [route(ipv4(n), origin(n)) for n in reversed(range(IPV4_COUNT))]
    + [route(f"200.0.{n >> 8}.{n & 255}/32", n + 2) for n in range(CROWD_SIZE)]
)})
install("roas.json", {"roas": (
    [roa(ipv4(n), origin(n), 24) for n in range(IPV4_COUNT)]
    + [roa(ipv4(n), 1, 24, expires=START + n) for n in range(EXPIRING_SECONDS)]
    + [roa("200.0.0.0/16", SIZE + n, 32) for n in range(EXPIRING_SECONDS)]
    + [roa(f"{ipv6(n)}/{48 + n % 80}", n + 1, 128) for n in range(IPV6_COUNT)]
    + [roa("200.0.0.0/16", n + 2, 32) for n in range(CROWD_SIZE)]
)})


# Each covers every IPv4 route. The first ones each remove an entry that no route needs.
kept_filters = [
    exception("0.0.0.0/0", asn=SIZE + n, expires=rfc3339(START + n)) for n in range(2_000)
]
install("local.json", {"filters": kept_filters})

with serving(*FILES) as server, server.connect(MAX_FIRST_PAGE) as client:
    for check in [check_filtering_everything, check_paging]:
        began = time.monotonic()
        check()
        print(f"{check.__name__}: {time.monotonic() - began:.2f} s")

    server.stop()
