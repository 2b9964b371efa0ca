#!/usr/bin/env python3
"""Runs the built server over real sockets, with a full camp and the largest requests.

The test runner starts this in an empty folder, and sets PROGRAM and PORT.
"""
import datetime
import itertools
import os
import signal
import socket
import subprocess
import time
from concurrent.futures import ThreadPoolExecutor

TOKEN = "0123456789abcdef0123456789abcdef"
PORT = int(os.environ["PORT"])
ROOMS = [f"R{number:039}" for number in range(10_000)]

# How many of the rooms get the slowest roster. slow/worst_search.sh makes it all of them.
BUSY = int(os.environ.get("BUSY_ROOMS", 1_000))
request_ids = itertools.count()


def launch(port):
    command = [os.environ["PROGRAM"], "--listen", f"127.0.0.1:{port}"]
    environment = {**os.environ, "TOKENS": f"desk:{TOKEN}"}
    return subprocess.Popen(command, env=environment, stdout=subprocess.PIPE)


def start():
    server = launch(PORT)
    assert server.stdout.readline() == f"listening on 127.0.0.1:{PORT}\n".encode()
    return server


def ask(request, timeout=40):
    request_id = next(request_ids)
    with socket.socket(socket.AF_INET, socket.SOCK_DGRAM) as terminal:
        terminal.settimeout(timeout)
        terminal.connect(("127.0.0.1", PORT))
        for _ in range(3):
            terminal.send(f"{TOKEN} {request_id} {request}".encode())
            try:
                reply_id, reply = terminal.recv(65_535).decode().rstrip("\n").split(" ", 1)
            except socket.timeout:
                continue
            assert reply_id == str(request_id)
            return reply
    raise AssertionError(f"no reply to {request[:100]}")


def expect(request, expected):
    reply = ask(request)
    assert reply == expected, f"{request[:200]} gave {reply[:200]}"


def expect_all_ok(requests):
    with ThreadPoolExecutor(16) as pool:
        list(pool.map(lambda request: expect(request, "OK"), requests))


def date(day):
    return datetime.date(2027, 1, 1) + datetime.timedelta(day)


def every_other_night(first, leaves):
    """The slowest roster to compare: the longest contract, with the most trips."""
    words = [f"shift=day cycle=1/1 start={date(first)} end={date(first + 3_659)}"]
    words += [f"leave={date(first + 36 * i)}..{date(first + 36 * i)}" for i in range(leaves)]
    return " ".join(words)


def check_full_camp():
    expect_all_ok(f"ROOM room={room} wing=ordinary cleaning=0" for room in ROOMS[:BUSY])
    expect_all_ok(f"ROOM room={room} wing=quiet cleaning=0" for room in ROOMS[BUSY:])
    expect("ROOM room=one-more wing=quiet cleaning=0", "ERR full camp")
    occupant = every_other_night(0, leaves=100)
    expect_all_ok(f"BOOK room={room} worker=ann {occupant}" for room in ROOMS[:BUSY])

    # This never clashes, so every trip in every busy room has to be compared.
    worker = every_other_night(1, leaves=100)
    began = time.monotonic()
    expect(f"FIND {worker}", f"FREE count={BUSY} rooms={','.join(ROOMS[:25])} next={ROOMS[24]}")
    print(f"the slowest search took {time.monotonic() - began:.1f} s")

    late_clash = f"{every_other_night(1, leaves=99)} extra={date(3_658)}..{date(3_658)}"
    expect(
        f"FIND {late_clash}",
        f"PARTIAL room={ROOMS[0]} through={date(3_657)} clash={date(3_658)} with=ann",
    )


def check_plans():
    """Every trip in every busy room is compared, and the last stay fits none of them."""
    late_clash = f"{every_other_night(1, leaves=99)} extra={date(3_658)}..{date(3_658)}"
    expect(f"PLAN worker=bob {late_clash}", f"NOFIT nights={date(3_657)}..{date(3_659)}")

    last = ROOMS[BUSY - 1]
    expect(f"AMEND room={last} worker=ann end={date(3_650)}", "OK")
    began = time.monotonic()
    expect(f"PLAN worker=bob {late_clash}", f"PLAN room={last} changes=none")
    print(f"the slowest plan took {time.monotonic() - began:.1f} s")

    expect(f"BOOK room={ROOMS[0]} worker=bob {every_other_night(1, leaves=99)}", "OK")
    expect(
        f"REPLAN room={ROOMS[0]} worker=bob extra={date(3_658)}..{date(3_658)}",
        f"PLAN room={ROOMS[0]} changes={date(3_657)}:{last}",
    )
    expect(f"CANCEL room={ROOMS[0]} worker=bob", "OK")


def check_slept_nights():
    """The roster with the most stays has been slept to its end, and would lose its last night."""
    booking = f"room={ROOMS[0]} worker=ann today={date(3_660)}"
    began = time.monotonic()
    expect(f"AMEND {booking} end={date(3_657)}", f"ERR slept date={date(3_658)}")
    print(f"comparing the most slept nights took {time.monotonic() - began:.2f} s")
    expect(f"REPLAN {booking} end={date(3_657)}", f"ERR slept date={date(3_658)}")
    expect(f"AMEND {booking} end={date(3_659)}", "OK")


def check_time_limit(server):
    """Suspends the server in the middle of a search, to use up the search's 30 s."""
    for seconds, expected in [(10, f"FREE count={BUSY} "), (31, "ERR busy")]:
        with ThreadPoolExecutor(1) as pool:
            search = pool.submit(ask, f"FIND {every_other_night(1, leaves=100)}")
            time.sleep(0.5)
            assert not search.done(), "the search is too quick for this check"
            server.send_signal(signal.SIGSTOP)
            time.sleep(seconds)
            server.send_signal(signal.SIGCONT)
            assert search.result().startswith(expected), f"{seconds} s gave {search.result()[:200]}"


def check_full_room():
    def scattered_nights(first):
        words = [f"shift=day cycle=1/299 start={date(first)} end={date(first)}"]
        words += [f"extra={date(first + 300 * i)}..{date(first + 300 * i)}" for i in range(100)]
        return " ".join(words)

    room = ROOMS[1]
    expect(f"CANCEL room={room} worker=ann", "OK")
    workers = [f"w{number:039}" for number in range(100)]
    for i, worker in enumerate(workers):
        expect(f"BOOK room={room} worker={worker} {scattered_nights(3 * i)}", "OK")
    expect(f"BOOK room={room} worker=one-more {scattered_nights(1)}", "ERR full room")
    expect(f"ROOM room={room} wing=ordinary cleaning=2", "OK")
    expect(f"SHOW room={room}", f"OK wing=ordinary cleaning=2 workers={','.join(workers)}")
    expect(f"SHOW room={room} worker={workers[0]}", f"OK {scattered_nights(0)}")
    expect(f"AMEND room={room} worker={workers[0]} leave={date(1)}..{date(1)}", "ERR full roster")


def check_largest_datagrams():
    expect(f"FIND {every_other_night(0, leaves=2_250)}", "ERR full roster")
    expect("ROOMS" + " a=" * 21_000, "ERR unknown_field")


def check_flood_of_searches():
    """One terminal keeps resending a slow search. This leaves the server busy for up to 30 s."""
    search = f"{TOKEN} again FIND {every_other_night(1, leaves=100)}".encode()
    with socket.socket(socket.AF_INET, socket.SOCK_DGRAM) as impatient:
        for _ in range(700):
            impatient.sendto(search, ("127.0.0.1", PORT))
            time.sleep(0.002)

    for request, expected in [
        (f"CANCEL room={ROOMS[2]} worker=ann", "OK"),
        (f"SHOW room={ROOMS[2]}", "OK wing=ordinary cleaning=0 workers="),
        (f"ROOMS after={ROOMS[-2]}", f"OK count={len(ROOMS)} rooms={ROOMS[-1]}"),
    ]:
        reply = ask(request, timeout=3)
        assert reply == expected, f"{request} gave {reply}"


def check_strangers():
    with socket.socket(socket.AF_INET, socket.SOCK_DGRAM) as stranger:
        stranger.settimeout(0.5)
        stranger.connect(("127.0.0.1", PORT))
        for datagram in [b"", b"\xff" * 65_507, f"{TOKEN[:-1]} 1 ROOMS".encode()]:
            stranger.send(datagram)
        expect("SHOW room=none", "ERR no_such_room")
        try:
            raise AssertionError(f"a stranger got {stranger.recv(200)}")
        except socket.timeout:
            pass


server = start()
try:
    check_strangers()
    check_full_camp()
    check_plans()
    check_slept_nights()
    if BUSY == len(ROOMS):
        check_time_limit(server)
    check_full_room()
    check_largest_datagrams()
    assert launch(0).wait(30) == 3, "a second server mustn't open the same data"
    check_flood_of_searches()

    server.kill()
    server.wait()
    server = start()
    expect(f"SHOW room={ROOMS[0]} worker=ann", f"OK {every_other_night(0, leaves=100)}")

    server.terminate()
    assert server.wait(30) == 0, "it should stop cleanly on SIGTERM"
finally:
    server.kill()
