"""Starts the built server and talks to it, for the scripts in this folder.

The test runner starts each script in an empty folder, and sets PROGRAM and PORT.
"""
import contextlib
import datetime
import itertools
import os
import socket
import subprocess
import time
from concurrent.futures import ThreadPoolExecutor

TOKEN = "0123456789abcdef0123456789abcdef"
PORT = int(os.environ["PORT"])
ADDRESS = ("127.0.0.1", PORT)
DAY_ZERO = datetime.date(2027, 1, 1)
request_ids = itertools.count()


def date(day):
    return DAY_ZERO + datetime.timedelta(day)


def first_day_of(year):
    return (datetime.date(year, 1, 1) - DAY_ZERO).days


@contextlib.contextmanager
def launched(tokens=f"desk:{TOKEN}", data="data", port=PORT, stderr=None, **settings):
    """Yields the process, which may refuse to start. It's killed at the end."""
    command = [os.environ["PROGRAM"], "--listen", f"127.0.0.1:{port}", "--data", data]
    environment = {**os.environ, **settings, "TOKENS": tokens.encode()}
    server = subprocess.Popen(
        command, env=environment, stdout=subprocess.PIPE, stderr=stderr, encoding="utf-8"
    )
    try:
        yield server
    finally:
        server.kill()
        server.wait()


@contextlib.contextmanager
def serving(*args, ends_in_crash=False, **options):
    """Yields the process once it's listening. It's stopped by SIGTERM, unless it's to crash."""
    with launched(*args, **options) as server:
        assert server.stdout.readline() == f"listening on 127.0.0.1:{PORT}\n", "it didn't start"
        yield server
        if not ends_in_crash:
            server.terminate()
            assert server.wait(30) == 0, "it should stop cleanly on SIGTERM"


def terminal(timeout):
    connection = socket.socket(socket.AF_INET, socket.SOCK_DGRAM)
    connection.settimeout(timeout)
    connection.connect(ADDRESS)
    return connection


def send(datagram, timeout=40, tries=1):
    """Returns the reply without its newline, or None if there wasn't one."""
    with terminal(timeout) as connection:
        for _ in range(tries):
            connection.send(datagram.encode())
            with contextlib.suppress(socket.timeout):
                reply = connection.recv(65_535).decode()
                assert reply.endswith("\n"), reply[:200]
                return reply[:-1]
    return None


def ask(request, **waiting):
    """Sends it with the desk's token and a new id, and returns the reply without that id."""
    request_id = next(request_ids)
    reply = send(f"{TOKEN} {request_id} {request}", **waiting)
    assert reply is not None, f"no reply to {request[:200]}"
    assert reply.startswith(f"{request_id} "), reply[:200]
    return reply[len(f"{request_id} ") :]


def expect(request, expected, **waiting):
    reply = ask(request, **waiting)
    assert reply == expected, f"{request[:200]} gave {reply[:200]}"


def expect_timed(what, request, expected):
    began = time.monotonic()
    expect(request, expected)
    print(f"{what} took {time.monotonic() - began:.2f} s")


def expect_all_ok(requests, at_once=16):
    with ThreadPoolExecutor(at_once) as pool:
        list(pool.map(lambda request: expect(request, "OK"), requests))
