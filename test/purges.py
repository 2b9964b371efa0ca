#!/usr/bin/env python3
"""Runs the built server on the largest purges. Each check has a camp of its own."""
import datetime

from harness import ask, date, expect, expect_timed, serving
from largest import EAST, FIRST_ROOM, FUTURE, OTHERS, PAST, ROOMS, WEST
from largest import add_rooms, book, changes, fill


def expect_workers(rooms, workers):
    for room in rooms:
        expect(f"SHOW room={room}", f"OK wing=ordinary cleaning=0 workers={','.join(workers)}")


def check_real_clock():
    """Midnight in UTC may pass while it waits."""
    with serving(data="clock"):
        expect("ROOM room=A wing=ordinary cleaning=0", "OK")
        days = [datetime.datetime.now(datetime.timezone.utc).date()]
        reply = ask(f"PURGE room=A before={date(FUTURE)}")
        days.append(datetime.datetime.now(datetime.timezone.utc).date())
        assert reply in [f"ERR future today={day}" for day in days], reply


def check_most_rooms():
    """Two bookings go and all the others stay, which leaves the most to save."""
    in_east, in_west = "x" * 40, "y" * 40
    purge = f"PURGE room={FIRST_ROOM} before={date(PAST + 300)}"
    with serving(data="most_rooms", ends_in_crash=True):
        add_rooms()
        fill(ROOMS)
        expect(f"CANCEL room={FIRST_ROOM} worker={OTHERS[0]}", "OK")  # It has to hold both.
        expect(book(in_east, PAST, FIRST_ROOM, EAST), "OK")
        expect(book(in_west, PAST + 1, FIRST_ROOM, WEST), "OK")
        expect(purge, "ERR full purge")
        expect(f"AMEND room={FIRST_ROOM} worker={in_west} {changes(PAST + 1, WEST[:-1])}", "OK")
        expect_timed("PURGE of the most rooms", purge, "OK removed=2")

    with serving(data="most_rooms"):
        expect_workers([FIRST_ROOM], OTHERS[1:])
        expect_workers(EAST + WEST, OTHERS)


def check_most_bookings():
    """Every booking that goes is in all of the same 101 rooms."""
    workers = OTHERS + ["x" * 40]
    purge = f"PURGE room={EAST[-1]} before={date(PAST + 300 * len(workers))}"
    with serving(data="most_bookings", ends_in_crash=True):
        add_rooms()
        fill(WEST)
        for turn, worker in enumerate(workers):
            expect(book(worker, PAST + 300 * turn, FIRST_ROOM, EAST), "OK")
        expect_timed("PURGE of the most bookings", purge, f"OK removed={len(workers)}")

    with serving(data="most_bookings"):
        expect_workers([FIRST_ROOM] + EAST, [])
        expect_workers(WEST, OTHERS)


check_real_clock()
check_most_rooms()
check_most_bookings()
