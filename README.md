# Sharing a Room by Roster
A UDP server that finds a mining camp room whose other occupants will be away. A reception terminal
sends a worker's cycle, starting date and contract end. The server allows for leave, cleaning days
and quiet wings, and returns the rooms that fit throughout, or else the longest fit and the date of
its first clash. It keeps the camp's rooms and bookings on disk.

## Running it
Build it with `stet build`. Give each terminal a name, and a random token of at least 16 bytes.
Several are separated by commas.

    TOKENS=desk:replace-this-token tmp/main --listen 127.0.0.1:7300 --data data

Then, in bash:

    exec 3<> /dev/udp/127.0.0.1/7300
    ask() { echo "replace-this-token $*" >&3; timeout 5 dd bs=64k count=1 status=none <&3; }

    ask r1 ROOM room=A1 wing=ordinary cleaning=1
    # r1 OK
    ask r2 BOOK room=A1 worker=ann shift=day cycle=8/6 start=2027-03-01 end=2027-12-31
    # r2 OK
    ask r3 FIND shift=day cycle=4/10 start=2027-03-10 end=2027-12-31
    # r3 FREE count=1 rooms=A1
    ask r4 AMEND room=A1 worker=ann move=2027-06-07:2027-06-09..2027-06-16
    # r4 OK
    ask r5 FIND shift=day cycle=4/10 start=2027-03-10 end=2027-12-31
    # r5 PARTIAL room=A1 through=2027-06-15 clash=2027-06-16 with=ann

## The protocol
A request is one datagram, `TOKEN ID VERB key=value …`, and its reply is one that begins with the
same ID. Without a known token and an ID, there's no reply. Nothing is encrypted, so keep the server
on a network that you trust. IDs, rooms and workers have 1 to 40 letters, digits, `-`, `_` or `.`.

| Request | What it does |
|-|-|
| `FIND shift= ROSTER [after=]` | Searches the camp, and reserves nothing |
| `BOOK room= worker= shift= ROSTER` | Gives a worker the room, if it fits throughout |
| `AMEND room= worker= [end=] [EXCEPTION…] [undo-EXCEPTION…]` | Changes a booking all at once, if it still fits |
| `CANCEL room= worker=` | Removes a booking |
| `ROOM room= wing= cleaning=` | Adds a room, or changes one if its occupants still fit |
| `REMOVE room=` | Removes a room that has no bookings |
| `ROOMS [after=]`, `SHOW room= [worker=]` | Lists the rooms, or shows a room or a booking |

`shift` is `day` or `night`, and `wing` is `ordinary` or `quiet`. `cleaning` is the number of days
that the room stays empty after each stay, from 0 to 30.

A ROSTER is `cycle=ON/OFF start=DATE end=DATE [EXCEPTION…]`. The first trip begins on the night of
`start`. Dates are written as 2027-03-01, and a range includes both of its ends.

| Exception | Meaning |
|-|-|
| `leave=FIRST..LAST` | The worker is away for these nights |
| `extra=FIRST..LAST` | The worker is at the camp for these nights too |
| `move=TRIP:FIRST..LAST` | The trip that would begin on the date TRIP has these nights instead |

| Reply to FIND | Meaning |
|-|-|
| `FREE count= rooms= [next=]` | These rooms fit throughout. They come 25 at a time, in order of name. For more, send `next` as `after`, as with ROOMS |
| `PARTIAL room= through= clash= with=` | No room is free, and this one fits longest. The worker's nights up to and including `through` fit, with time to clean, and it's `none` if even the first doesn't. `clash` is the first day that both workers need the room |
| `NONE` | The camp has no room in a wing for that shift |

Other requests get `OK …`. Any request can get `ERR` and a reason, such as `bad end` or
`clash date=2027-06-16 with=ann`, which src/refusal.stet lists. A refused request changes nothing.

**If there's no reply, or it's `ERR down`, send the same datagram again.** The server remembers its
replies to the last 100,000 commands, even after a restart, and answers a repeat without running it.
So give each new command an ID that the terminal has never used, or it gets an old reply or
`ERR id_reused`. A search that takes over 30 s gets `ERR busy`.

A camp can have 10,000 rooms, a room 100 bookings, and a booking 100 exceptions and a contract of
3,660 days. A cycle has 1 to 366 days on and 0 to 366 off. On a 4-core machine, with a ten-year 1/1
roster and 100 exceptions in every room, a search that has to compare every trip takes about 5 s,
and one that clashes early takes 10 ms.

## What's proved
These hold for all rosters and rooms. `Roster.has_night` defines which nights a roster has.
- A search finds exactly the rooms, in the wing for that shift, where no night of the stay or its
  cleaning time overlaps another occupant's (search.stet).
- The partial fit's clash is real, is with the worker that's named, and is that room's earliest. No
  other room that clashes lets the worker stay longer (search.stet).
- A clash that refuses a booking or a longer cleaning time is the earliest (room.stet).
- A night that no exception touches follows the cycle from its starting date. An amendment changes
  only the nights that its exceptions name, and those between the old and new ends (roster.stet).
- No change to a room leaves two workers' nights together or too close to clean between, or puts a
  night worker outside a quiet wing or a day worker in one (room.stet).
- Comparing a roster with a room always ends, and never panics (search.stet).

## What's only tested
- Reading requests and writing replies, including dates, pages, `through` and the breaking of ties.
- That each command calls the right rule and saves its result, that an amendment's undoing and new
  end take effect, and the clash that refuses one.
- Tokens, quotas, and the refusal of exceptions that contradict each other.
- That a confirmed change survives a crash, a power failure or a bad disk, that a repeated datagram
  is acted on once, and that two terminals can't both take the same nights (main.tests).

Rosters, clashes and searches are also compared with a slow model that marks a calendar day by day
(model.tests). test/run.py fills a camp through the built server, and slow/worst_search.sh times
the search above.
