"""Sends a server steady checks, for the scripts that see whether any is kept waiting."""
import concurrent.futures
import select
import time

CHECKS_A_SECOND = 5_000
MAX_WAIT = 0.1

# Other scripts share the machine, and can hold up the server. A fault of its own shows every time.
TRIES = 5


def send_checks(server, route, verdict, work):
    """Checks the route while `work` runs. Returns how many were lost, and the longest wait."""
    unanswered, count, longest = {}, 0, 0
    with server.connect() as checker, concurrent.futures.ThreadPoolExecutor() as threads:
        def receive(timeout):
            nonlocal longest
            while unanswered and select.select([checker], [], [], timeout)[0]:
                reply = checker.receive()
                assert reply["current"]["verdict"] == verdict, reply
                longest = max(longest, time.monotonic() - unanswered.pop(reply["id"]))

        running, due = threads.submit(work), time.monotonic()
        while not running.done():
            # If this script was held up itself, it doesn't make up for that in one burst.
            due = max(due, time.monotonic() - 0.01)
            while due <= time.monotonic():
                count += 1
                unanswered[str(count)] = time.monotonic()
                checker.send(f"check {count} {route}".encode())
                due += 1 / CHECKS_A_SECOND
            time.sleep(0.0005)
            receive(0)
        running.result()
        receive(2)
    return len(unanswered), longest


def expect_prompt(name, attempt):
    """`attempt` sets up its case afresh, and returns what `send_checks` does."""
    for _ in range(TRIES):
        lost, longest = attempt()
        print(f"{name}: {lost} lost, and the slowest took {longest * 1000:.0f} ms", flush=True)
        if lost == 0 and longest <= MAX_WAIT:
            return
    raise AssertionError(f"checks were kept waiting: {name}")
