"""What the scripts share: writing the server's files, starting the built server, and asking it.

`stet test --scripts` gives each script an empty folder, and the program in PROGRAM. A script that's
run by hand gets a temporary folder from here, and runs what `stet build` last wrote.
"""
import atexit
import contextlib
import json
import os
import pathlib
import shutil
import socket
import subprocess
import sys
import tempfile

LAST_BUILD = pathlib.Path(__file__).resolve().parent.parent / "tmp" / "main"
PROGRAM = os.path.abspath(os.environ.get("PROGRAM", LAST_BUILD))
if not os.path.exists(PROGRAM):
    sys.exit(f"{PROGRAM} isn't there. Run `stet build`, or set PROGRAM to the server's path.")

if os.listdir():
    os.chdir(tempfile.mkdtemp())
    atexit.register(shutil.rmtree, os.getcwd())

MAX_REPLY_SIZE = 1232

# The file that each of the server's options is given.
FILES = {"--exceptions": "local.json", "--pending": "next.json", "--routes": "routes.json"}


def ipv4(n, length=24):
    """Returns a prefix that starts at the nth /24 from 1.0.0.0."""
    return f"{1 + (n >> 16)}.{n >> 8 & 255}.{n & 255}.0/{length}"


def roa(prefix, asn, max_length, **more):
    return {"prefix": prefix, "asn": asn, "maxLength": max_length, **more}


def exception(prefix, **more):
    return {"id": "F", "prefix": prefix, "expires": "2099-01-01T00:00:00Z", **more}


# These are the authorizations in example/.
EXAMPLE_ROAS = [
    roa("192.0.2.0/24", 64500, 24), roa("192.0.2.0/24", 64501, 24), roa("2001:db8::/32", 64500, 48),
]


def install_text(name, text):
    with open("staged", "w") as file:
        file.write(text)
    os.replace("staged", name)


def install(name, value):
    install_text(name, json.dumps(value))


class Client(socket.socket):
    def __init__(self, port, timeout):
        super().__init__(socket.AF_INET, socket.SOCK_DGRAM)
        self.setsockopt(socket.SOL_SOCKET, socket.SO_RCVBUF, 1 << 20)
        self.settimeout(timeout)
        self.connect(("127.0.0.1", port))

    def receive(self):
        reply = self.recv(65536)
        assert len(reply) <= MAX_REPLY_SIZE, reply
        return json.loads(reply)

    def ask(self, request):
        self.send(request.encode())
        return self.receive()


class Server:
    def __init__(self, process):
        self.process = process
        self.port = None

    def await_listening(self):
        ready = self.process.stdout.readline()
        assert ready.startswith("listening on 127.0.0.1:"), ready
        self.port = int(ready.rpartition(":")[2])

    def connect(self, timeout=30):
        return Client(self.port, timeout)

    def ask(self, request, timeout=60):
        """Asks from a new socket, so a late reply is never taken for another request's."""
        with self.connect(timeout) as client:
            return client.ask(request)

    def stop(self):
        """Sends SIGTERM, and expects the server to exit with 0."""
        self.process.terminate()
        assert self.process.wait(30) == 0


@contextlib.contextmanager
def starting(*options, export="roas.json", **popen):
    """Yields a server that may not be listening yet. Each option is a key of FILES.

    Its socket holds only some 250 checks, as the system chooses the port.
    """
    command = [PROGRAM, "--listen", "127.0.0.1:0", "--authorizations", export]
    for option in options:
        command += [option, FILES[option]]
    process = subprocess.Popen(command, stdout=subprocess.PIPE, text=True, **popen)
    try:
        yield Server(process)
    finally:
        process.kill()
        process.wait()


@contextlib.contextmanager
def serving(*options, **more):
    """Like `starting`, but yields the server once it's listening."""
    with starting(*options, **more) as server:
        server.await_listening()
        yield server


def serving_example(filters=()):
    """Serves EXAMPLE_ROAS under these filters, with a route for each of them."""
    install("roas.json", {"roas": EXAMPLE_ROAS})
    install("routes.json", {"routes": EXAMPLE_ROAS})
    install("local.json", {"filters": filters})
    return serving(*FILES)
