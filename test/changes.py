#!/usr/bin/env python3
"""Runs the built server on the largest change of rooms: 100 rooms given up for 100 others.
Then it runs the largest purges.

The test runner starts this in an empty folder, and sets PROGRAM and PORT.
"""
import datetime
import itertools
import os
import socket
import subprocess
import time
from concurrent.futures import ThreadPoolExecutor

TOKEN = "0123456789abcdef0123456789abcdef"
PORT = int(os.environ["PORT"])
ROOMS = [f"R{number:039}" for number in range(201)]
WORKER = "w" * 40

# How many others have a booking in each room. slow/worst_change.sh fills the rooms.
OTHERS = int(os.environ.get("OTHERS", 3))

# PURGE refuses a date in the future, so the bookings that it removes begin from this day, in 1524.
PAST = -2_000_000
request_ids = itertools.count()


def start():
    command = [os.environ["PROGRAM"], "--listen", f"127.0.0.1:{PORT}"]
    environment = {**os.environ, "TOKENS": f"desk:{TOKEN}"}
    server = subprocess.Popen(command, env=environment, stdout=subprocess.PIPE)
    assert server.stdout.readline() == f"listening on 127.0.0.1:{PORT}\n".encode()
    return server


def ask(request):
    request_id = next(request_ids)
    with socket.socket(socket.AF_INET, socket.SOCK_DGRAM) as terminal:
        terminal.settimeout(40)
        terminal.sendto(f"{TOKEN} {request_id} {request}".encode(), ("127.0.0.1", PORT))
        reply = terminal.recv(65_535).decode()
    assert reply.startswith(f"{request_id} ") and reply.endswith("\n"), reply[:200]
    return reply[len(f"{request_id} ") : -1]


def expect(request, expected):
    reply = ask(request)
    assert reply == expected, f"{request[:200]} gave {reply[:200]}"


def expect_timed(request, expected):
    began = time.monotonic()
    expect(request, expected)
    print(f"{request.split()[0]} took {time.monotonic() - began:.2f} s")


def date(day):
    return datetime.date(7000, 1, 1) + datetime.timedelta(day)


def largest_roster(first):
    """101 trips of one night, from that day. Moves and late dates take the most space to save."""
    words = [f"shift=day cycle=1/1 start={date(first)} end={date(first + 200)}"]
    trips = [date(first + 2 * i) for i in range(100)]
    return " ".join(words + [f"move={trip}:{trip}..{trip}" for trip in trips])


def changes(first, rooms):
    return "changes=" + ",".join(f"{date(first + 2 + 2 * i)}:{room}" for i, room in enumerate(rooms))


def fill(room):
    expect(f"ROOM room={room} wing=ordinary cleaning=0", "OK")
    for i in range(1, OTHERS + 1):
        booking = f"{largest_roster(300 * i)} {changes(300 * i, [room] * 100)}"
        expect(f"BOOK room={room} worker=w{i:039} {booking}", "OK")


def expect_booking_in(rooms, shown):
    for room in ROOMS:
        expect(f"SHOW room={room} worker={WORKER}", shown if room in rooms else "ERR not_booked")


def check_slept_nights(booking, first, old, new):
    """All 101 stays have been slept, and only the last would move."""
    today = f"today={date(201)}"
    expect_timed(f"REPLAN {booking} {today}", f"PLAN room={first} {changes(0, old)}")
    moved = changes(0, old[:-1] + new[:1])
    expect_timed(f"AMEND {booking} {moved} {today}", f"ERR slept date={date(200)}")
    expect(f"CANCEL {booking} {today}", f"ERR slept date={date(0)}")


def check_purge_of_most_rooms(first, old, new):
    """Two bookings go and all the others stay, which leaves the most to save."""
    other = f"room={first} worker={'x' * 40}"
    purge = f"PURGE room={first} before={date(PAST + 300)}"
    expect(f"CANCEL room={first} worker=w{1:039}", "OK")
    expect(f"BOOK room={first} worker={WORKER} {largest_roster(PAST)} {changes(PAST, old)}", "OK")
    expect(f"BOOK {other} {largest_roster(PAST + 1)} {changes(PAST + 1, new)}", "OK")
    expect(purge, "ERR full purge")
    expect(f"AMEND {other} {changes(PAST + 1, new[:-1])}", "OK")
    expect_timed(purge, "OK removed=2")


def check_purge_of_most_bookings(first, old):
    """Every booking that goes is in all of the same 101 rooms."""
    today = date(PAST + 300 * (OTHERS + 1))
    for room in [first] + old:
        for i in range(2 if room == first else 1, OTHERS + 1):
            expect(f"CANCEL room={room} worker=w{i:039}", "OK")
    for i in range(OTHERS + 1):
        booking = f"{largest_roster(PAST + 300 * i)} {changes(PAST + 300 * i, old)}"
        expect(f"BOOK room={first} worker=w{i:039} {booking}", "OK")
    expect_timed(f"PURGE room={old[-1]} before={today}", f"OK removed={OTHERS + 1}")


def check_purge_in_future(room):
    """Midnight in UTC may pass while it waits."""
    days = [datetime.datetime.now(datetime.timezone.utc).date()]
    reply = ask(f"PURGE room={room} before={date(0)}")
    days.append(datetime.datetime.now(datetime.timezone.utc).date())
    assert reply in [f"ERR future today={day}" for day in days], reply


server = start()
try:
    with ThreadPoolExecutor(4) as pool:
        list(pool.map(fill, ROOMS))

    first, old, new = ROOMS[0], ROOMS[1:101], ROOMS[101:]
    booking = f"room={first} worker={WORKER}"
    expect_timed(f"BOOK {booking} {largest_roster(0)} {changes(0, old)}", "OK")
    expect_timed(f"REPLAN {booking}", f"PLAN room={first} {changes(0, old)}")
    check_slept_nights(booking, first, old, new)
    expect_timed(f"AMEND {booking} {changes(0, new)}", "OK")
    expect(f"AMEND {booking} {changes(0, ['R'] * 4_900)}", "ERR full changes")

    server.kill()
    server.wait()
    server = start()
    expect_booking_in([first] + new, f"OK {largest_roster(0)} room={first} {changes(0, new)}")
    expect_timed(f"CANCEL room={new[-1]} worker={WORKER}", "OK")
    expect_booking_in([], None)

    check_purge_in_future(first)
    check_purge_of_most_rooms(first, old, new)
    check_purge_of_most_bookings(first, old)
    server.kill()
    server.wait()
    server = start()
    others = ",".join(f"w{i:039}" for i in range(1, OTHERS + 1))
    for room in ROOMS:
        workers = others if room in new else ""
        expect(f"SHOW room={room}", f"OK wing=ordinary cleaning=0 workers={workers}")
finally:
    server.kill()
