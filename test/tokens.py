#!/usr/bin/env python3
"""Starts the built server with good and bad values of TOKENS, and looks at what it leaves on disk.

The test runner starts this in an empty folder, and sets PROGRAM and PORT.
"""
import contextlib
import os
import pathlib
import socket
import subprocess

TOKEN = "0123456789abcdef"
PORT = int(os.environ["PORT"])
DATA = pathlib.Path("data")
NO_ROOMS = "r1 OK count=0 rooms="


@contextlib.contextmanager
def launched(tokens):
    command = [os.environ["PROGRAM"], "--listen", f"127.0.0.1:{PORT}"]
    environment = {**os.environb, b"TOKENS": tokens.encode()}
    server = subprocess.Popen(
        command, env=environment, stdout=subprocess.PIPE, stderr=subprocess.PIPE, encoding="utf-8"
    )
    try:
        yield server
    finally:
        server.kill()
        server.wait()


@contextlib.contextmanager
def serving(tokens):
    with launched(tokens) as server:
        assert server.stdout.readline() == f"listening on 127.0.0.1:{PORT}\n", tokens[:100]
        yield
        server.terminate()
        assert server.wait(30) == 0


def send(datagram, timeout=30):
    """Returns the reply, or None if there wasn't one."""
    with socket.socket(socket.AF_INET, socket.SOCK_DGRAM) as terminal:
        terminal.settimeout(timeout)
        terminal.sendto(datagram.encode(), ("127.0.0.1", PORT))
        try:
            return terminal.recv(65_535).decode().rstrip("\n")
        except socket.timeout:
            return None


def data_on_disk():
    if not DATA.exists():
        return None
    return {
        path: (path.stat().st_mtime_ns, path.is_file() and path.read_bytes())
        for path in [DATA, *DATA.rglob("*")]
    }


def expect_refused(tokens, hidden):
    before = data_on_disk()
    with launched(tokens) as server:
        assert server.stdout.read(1) == "", f"it started with {tokens[:100]}"
        assert server.wait(30) == 2, tokens[:100]
        complaint = server.stderr.read()
    assert all(words in complaint for words in ["TOKENS", "16 bytes", "no spaces"]), complaint
    assert not any(word in complaint for word in hidden), complaint
    assert data_on_disk() == before, f"{tokens[:100]} changed the data folder"


def check_bad_tokens():
    assert not DATA.exists()
    expect_refused("desk:secret", hidden=["desk", "secret"])
    expect_refused("desk:correct horse battery staple", hidden=["desk", "horse"])
    expect_refused('{"correct horse battery staple":"desk"}', hidden=["desk", "horse"])
    expect_refused('{"secret":"desk"}', hidden=["desk", "secret"])
    expect_refused(f"desk:{TOKEN[:15]}", hidden=["desk", TOKEN[:15]])
    expect_refused(f"{TOKEN}:desk", hidden=["desk", TOKEN])


def check_good_tokens():
    for tokens, answered in [
        (f"desk:{TOKEN}", [TOKEN]),
        (f"front desk:{TOKEN},front desk:éééééééé", [TOKEN, "éééééééé"]),
        (f'{{"{TOKEN}":"desk"}}', [TOKEN]),
    ]:
        with serving(tokens):
            for token in answered:
                assert send(f"{token} r1 ROOMS") == NO_ROOMS, f"{token} of {tokens}"

    with serving("{}"):
        assert send(f"{TOKEN} r1 ROOMS", timeout=0.5) is None


def check_camp_is_kept():
    with serving(f"desk:{TOKEN}"):
        assert send(f"{TOKEN} r1 ROOM room=A1 wing=ordinary cleaning=1") == "r1 OK"
    for tokens in [f"desk:{TOKEN},gate:short", f"gate:short,desk:{TOKEN}"]:
        expect_refused(tokens, hidden=["desk", TOKEN, "gate", "short"])
    with serving(f"desk:{TOKEN}"):
        assert send(f"{TOKEN} r2 ROOMS") == "r2 OK count=1 rooms=A1"


def check_largest_settings():
    """Linux passes at most 128 KiB in a variable."""
    longest = [(str(i) * 255, str(i) * 16_384) for i in range(7)]
    most = [("t", f"{i:016}") for i in range(6_800)]
    for listed in [longest, most]:
        tokens = ",".join(f"{name}:{token}" for name, token in listed)
        expect_refused(f"{tokens},gate:short", hidden=["gate", "short"])
        with serving(tokens):
            for _, token in listed:
                assert send(f"{token} r1 REMOVE room=none") == "r1 ERR no_such_room"


check_bad_tokens()
check_good_tokens()
check_camp_is_kept()
check_largest_settings()
