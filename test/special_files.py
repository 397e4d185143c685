#!/usr/bin/env python3
"""Points the built server's --pending at what a simulated disk can't hold, such as a named pipe."""
import os
import socket

from harness import install, roa, serving


def preview():
    return server.ask("preview q 192.0.2.0/24 1", timeout=30)


def make_socket(name):
    with socket.socket(socket.AF_UNIX) as listener:
        listener.bind(name)


def link_to(target):
    return lambda name: os.symlink(target, name)


def expect_refusal_of(make):
    """It's refused for what it is, and a good file that replaces it is used at once."""
    make("next.json")
    refusal = {"id": "q", "error": "bad_pending_file", "message": "it isn't a regular file"}
    reply = preview()
    assert reply == refusal, reply

    (os.rmdir if make is os.mkdir else os.remove)("next.json")
    install("next.json", {})
    assert preview()["pending"]["verdict"] == "unknown"
    os.remove("next.json")


install("roas.json", {"roas": [roa("2001:db8::/32", 1, 32)]})
with serving("--pending") as server:
    for make in [os.mkfifo, make_socket, os.mkdir]:
        expect_refusal_of(make)
        make(make.__name__)
        expect_refusal_of(link_to(make.__name__))

    for device in ["/dev/null", "/dev/zero", "/dev/urandom"]:
        expect_refusal_of(link_to(device))

    install("proposal.json", {})
    os.symlink("proposal.json", "next.json")
    assert preview()["pending"]["verdict"] == "unknown"
