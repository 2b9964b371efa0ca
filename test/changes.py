#!/usr/bin/env python3
"""Runs the built server on the largest change of rooms: 100 rooms given up for 100 others."""
from harness import date, expect, expect_timed, serving
from largest import EAST, FIRST_ROOM, FUTURE, ROOMS, WEST, add_rooms, book, changes, fill, roster

WORKER = "w" * 40
BOOKING = f"room={FIRST_ROOM} worker={WORKER}"
PLAN_IN_EAST = f"PLAN room={FIRST_ROOM} {changes(FUTURE, EAST)}"


def expect_booking_in(rooms, shown):
    for room in ROOMS:
        expect(f"SHOW room={room} worker={WORKER}", shown if room in rooms else "ERR not_booked")


def check_slept_nights():
    """All 101 stays have been slept, and only the last would move."""
    slept = f"{BOOKING} today={date(FUTURE + 201)}"
    expect_timed("REPLAN with today", f"REPLAN {slept}", PLAN_IN_EAST)
    amend = f"AMEND {slept} {changes(FUTURE, EAST[:-1] + WEST[:1])}"
    expect_timed("refusing AMEND", amend, f"ERR slept date={date(FUTURE + 200)}")
    expect(f"CANCEL {slept}", f"ERR slept date={date(FUTURE)}")


with serving(ends_in_crash=True):
    add_rooms()
    fill(ROOMS)
    expect_timed("BOOK", book(WORKER, FUTURE, FIRST_ROOM, EAST), "OK")
    expect_timed("REPLAN", f"REPLAN {BOOKING}", PLAN_IN_EAST)
    check_slept_nights()
    expect_timed("AMEND", f"AMEND {BOOKING} {changes(FUTURE, WEST)}", "OK")
    expect(f"AMEND {BOOKING} {changes(FUTURE, ['R'] * 4_900)}", "ERR full changes")

with serving():
    in_west = f"OK {roster(FUTURE)} room={FIRST_ROOM} {changes(FUTURE, WEST)}"
    expect_booking_in([FIRST_ROOM] + WEST, in_west)
    expect_timed("CANCEL", f"CANCEL room={WEST[-1]} worker={WORKER}", "OK")
    expect_booking_in([], None)
