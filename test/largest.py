"""The largest bookings, and 201 rooms to hold them, for changes.py and purges.py."""
import os

from harness import date, expect_all_ok, first_day_of

# A booking can name its first room and one of the two blocks.
ROOMS = [f"R{number:039}" for number in range(201)]
FIRST_ROOM, EAST, WEST = ROOMS[0], ROOMS[1:101], ROOMS[101:]

# Dates that are far from 1970 take the most space to save.
PAST, FUTURE = first_day_of(1524), first_day_of(7000)

# How many others have a booking in each room. slow/worst_change.sh fills the rooms.
OTHERS = [f"w{number:039}" for number in range(int(os.environ.get("OTHERS", 3)))]


def roster(first):
    """101 trips of one night, from that day. Moves take the most space to save."""
    words = [f"shift=day cycle=1/1 start={date(first)} end={date(first + 200)}"]
    trips = [date(first + 2 * i) for i in range(100)]
    return " ".join(words + [f"move={trip}:{trip}..{trip}" for trip in trips])


def changes(first, rooms):
    """Each trip of roster(first) after the first is in the next of these rooms."""
    listed = ",".join(f"{date(first + 2 + 2 * i)}:{room}" for i, room in enumerate(rooms))
    return f"changes={listed}"


def book(worker, first, first_room, rooms):
    return f"BOOK room={first_room} worker={worker} {roster(first)} {changes(first, rooms)}"


def add_rooms():
    expect_all_ok(f"ROOM room={room} wing=ordinary cleaning=0" for room in ROOMS)


def fill(rooms):
    """The others come one after another, and leave room for a roster that starts on FUTURE."""
    requests = (
        book(worker, FUTURE + 300 * turn, room, [room] * 100)
        for turn, worker in enumerate(OTHERS, start=1)
        for room in rooms
    )
    expect_all_ok(requests, at_once=4)
