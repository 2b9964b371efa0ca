#!/usr/bin/env python3
"""Runs the built server with a full camp, the slowest searches and the largest datagrams."""
import os
import signal
import socket
import time
from concurrent.futures import ThreadPoolExecutor

from harness import TOKEN, ask, date, expect, expect_all_ok, expect_timed
from harness import launched, serving, terminal

ROOMS = [f"R{number:039}" for number in range(10_000)]

# How many of the rooms get the slowest roster. slow/worst_search.sh makes it all of them.
BUSY = int(os.environ.get("BUSY_ROOMS", 1_000))


def every_other_night(first, leaves):
    """The slowest roster to compare: the longest contract, with the most trips."""
    words = [f"shift=day cycle=1/1 start={date(first)} end={date(first + 3_659)}"]
    words += [f"leave={date(first + 36 * i)}..{date(first + 36 * i)}" for i in range(leaves)]
    return " ".join(words)


def check_full_camp():
    expect_all_ok(f"ROOM room={room} wing=ordinary cleaning=0" for room in ROOMS[:BUSY])
    expect_all_ok(f"ROOM room={room} wing=quiet cleaning=0" for room in ROOMS[BUSY:])
    expect("ROOM room=one-more wing=quiet cleaning=0", "ERR full camp")
    occupant = every_other_night(0, leaves=100)
    expect_all_ok(f"BOOK room={room} worker=ann {occupant}" for room in ROOMS[:BUSY])

    # This never clashes, so every trip in every busy room has to be compared.
    worker = every_other_night(1, leaves=100)
    first_page = f"rooms={','.join(ROOMS[:25])} next={ROOMS[24]}"
    expect_timed("the slowest search", f"FIND {worker}", f"FREE count={BUSY} {first_page}")

    late_clash = f"{every_other_night(1, leaves=99)} extra={date(3_658)}..{date(3_658)}"
    expect(
        f"FIND {late_clash}",
        f"PARTIAL room={ROOMS[0]} through={date(3_657)} clash={date(3_658)} with=ann",
    )


def check_plans():
    """Every trip in every busy room is compared, and the last stay fits none of them."""
    late_clash = f"{every_other_night(1, leaves=99)} extra={date(3_658)}..{date(3_658)}"
    expect(f"PLAN worker=bob {late_clash}", f"NOFIT nights={date(3_657)}..{date(3_659)}")

    last = ROOMS[BUSY - 1]
    expect(f"AMEND room={last} worker=ann end={date(3_650)}", "OK")
    planned = f"PLAN room={last} changes=none"
    expect_timed("the slowest plan", f"PLAN worker=bob {late_clash}", planned)

    expect(f"BOOK room={ROOMS[0]} worker=bob {every_other_night(1, leaves=99)}", "OK")
    expect(
        f"REPLAN room={ROOMS[0]} worker=bob extra={date(3_658)}..{date(3_658)}",
        f"PLAN room={ROOMS[0]} changes={date(3_657)}:{last}",
    )
    expect(f"CANCEL room={ROOMS[0]} worker=bob", "OK")


def check_slept_nights():
    """The roster with the most stays has been slept to its end, and would lose its last night."""
    booking = f"room={ROOMS[0]} worker=ann today={date(3_660)}"
    slept = f"ERR slept date={date(3_658)}"
    expect_timed("comparing the most slept nights", f"AMEND {booking} end={date(3_657)}", slept)
    expect(f"REPLAN {booking} end={date(3_657)}", slept)
    expect(f"AMEND {booking} end={date(3_659)}", "OK")


def check_time_limit(server):
    """Suspends the server in the middle of a search, to use up the search's 30 s."""
    for seconds, expected in [(10, f"FREE count={BUSY} "), (31, "ERR busy")]:
        with ThreadPoolExecutor(1) as pool:
            search = pool.submit(ask, f"FIND {every_other_night(1, leaves=100)}")
            time.sleep(0.5)
            assert not search.done(), "the search is too quick for this check"
            server.send_signal(signal.SIGSTOP)
            time.sleep(seconds)
            server.send_signal(signal.SIGCONT)
            assert search.result().startswith(expected), f"{seconds} s gave {search.result()[:200]}"


def check_full_room():
    def scattered_nights(first):
        words = [f"shift=day cycle=1/299 start={date(first)} end={date(first)}"]
        words += [f"extra={date(first + 300 * i)}..{date(first + 300 * i)}" for i in range(100)]
        return " ".join(words)

    room = ROOMS[1]
    expect(f"CANCEL room={room} worker=ann", "OK")
    workers = [f"w{number:039}" for number in range(100)]
    for i, worker in enumerate(workers):
        expect(f"BOOK room={room} worker={worker} {scattered_nights(3 * i)}", "OK")
    expect(f"BOOK room={room} worker=one-more {scattered_nights(1)}", "ERR full room")
    expect(f"ROOM room={room} wing=ordinary cleaning=2", "OK")
    expect(f"SHOW room={room}", f"OK wing=ordinary cleaning=2 workers={','.join(workers)}")
    expect(f"SHOW room={room} worker={workers[0]}", f"OK {scattered_nights(0)}")
    expect(f"AMEND room={room} worker={workers[0]} leave={date(1)}..{date(1)}", "ERR full roster")


def check_largest_datagrams():
    expect(f"FIND {every_other_night(0, leaves=2_250)}", "ERR full roster")
    expect("ROOMS" + " a=" * 21_000, "ERR unknown_field")


def check_flood_of_searches():
    """One terminal keeps resending a slow search. This leaves the server busy for up to 30 s."""
    search = f"{TOKEN} again FIND {every_other_night(1, leaves=100)}".encode()
    with terminal(timeout=3) as impatient:
        for _ in range(700):
            impatient.send(search)
            time.sleep(0.002)

    for request, expected in [
        (f"CANCEL room={ROOMS[2]} worker=ann", "OK"),
        (f"SHOW room={ROOMS[2]}", "OK wing=ordinary cleaning=0 workers="),
        (f"ROOMS after={ROOMS[-2]}", f"OK count={len(ROOMS)} rooms={ROOMS[-1]}"),
    ]:
        expect(request, expected, timeout=3, tries=3)


def check_strangers():
    with terminal(timeout=0.5) as stranger:
        for datagram in [b"", b"\xff" * 65_507, f"{TOKEN[:-1]} 1 ROOMS".encode()]:
            stranger.send(datagram)
        expect("SHOW room=none", "ERR no_such_room")
        try:
            raise AssertionError(f"a stranger got {stranger.recv(200)}")
        except socket.timeout:
            pass


def check_second_server():
    with launched(port=0) as second:
        assert second.wait(30) == 3, "a second server mustn't open the same data"


with serving(ends_in_crash=True) as server:
    check_strangers()
    check_full_camp()
    check_plans()
    check_slept_nights()
    if BUSY == len(ROOMS):
        check_time_limit(server)
    check_full_room()
    check_largest_datagrams()
    check_second_server()
    check_flood_of_searches()

with serving():
    expect(f"SHOW room={ROOMS[0]} worker=ann", f"OK {every_other_night(0, leaves=100)}")
