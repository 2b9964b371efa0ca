# Sharing a Room by Roster
A UDP server that finds a mining camp room whose other occupants will be away. A reception terminal
sends a worker's cycle, starting date and contract end. The server allows for leave, cleaning days
and quiet wings, and returns the rooms that fit throughout, or else the longest fit and the date of
its first clash. It can also find a room for each stay, for a worker who may change rooms between
them. It keeps the camp's rooms and bookings on disk.

## Running it
Build it with `stet build`. Give each terminal a name, and a random token of at least 16 bytes with
no spaces. Several are separated by commas, or written in JSON as `{"TOKEN":"NAME",…}`. If any token
is shorter, or has a space in it, the server says so and exits with 2, without touching its data.

    TOKENS=desk:replace-this-token tmp/main --listen 127.0.0.1:7300 --data data

Then, in bash:

    exec 3<> /dev/udp/127.0.0.1/7300
    ask() { echo "replace-this-token $*" >&3; timeout 5 dd bs=64k count=1 status=none <&3; }

    ask r1 ROOM room=A1 wing=ordinary cleaning=1
    # r1 OK
    ask r2 BOOK room=A1 worker=ann shift=day cycle=8/6 start=2027-03-01 end=2027-12-31
    # r2 OK
    ask r3 FIND shift=day cycle=4/10 start=2027-03-10 end=2027-12-31
    # r3 FREE count=1 rooms=A1
    ask r4 AMEND room=A1 worker=ann move=2027-06-07:2027-06-09..2027-06-16
    # r4 OK
    ask r5 FIND shift=day cycle=4/10 start=2027-03-10 end=2027-12-31
    # r5 PARTIAL room=A1 through=2027-06-15 clash=2027-06-16 with=ann

Now Ann's next trip is two nights late, and runs into Bob's. The server finds her another room for
just that trip:

    ask r6 BOOK room=A1 worker=bob shift=day cycle=4/10 start=2027-06-30 end=2027-12-31
    # r6 OK
    ask r7 ROOM room=A2 wing=ordinary cleaning=1
    # r7 OK
    late=move=2027-06-21:2027-06-23..2027-06-30
    ask r8 AMEND room=A1 worker=ann $late
    # r8 ERR clash date=2027-06-30 with=bob
    ask r9 REPLAN room=A1 worker=ann $late
    # r9 PLAN room=A1 changes=2027-06-23:A2,2027-07-05:A1
    ask r10 AMEND room=A1 worker=ann $late changes=2027-06-23:A2,2027-07-05:A1
    # r10 OK

## The protocol
A request is one datagram, `TOKEN ID VERB key=value …`, and its reply is one that begins with the
same ID. Without a known token and an ID, there's no reply. Nothing is encrypted, so keep the server
on a network that you trust. IDs, rooms and workers have 1 to 40 letters, digits, `-`, `_` or `.`.

| Request | What it does |
|-|-|
| `FIND shift= ROSTER [after=]` | Searches the camp, and reserves nothing |
| `PLAN worker= shift= ROSTER` | Finds a room for each stay of a new booking, and reserves nothing |
| `BOOK room= worker= shift= ROSTER [changes=]` | Gives a worker the room or rooms, if they fit throughout |
| `REPLAN room= worker= [end=] [EXCEPTION…] [undo-EXCEPTION…] [today=]` | Finds the rooms for an amendment, and reserves nothing |
| `AMEND room= worker= [end=] [EXCEPTION…] [undo-EXCEPTION…] [changes=] [today=]` | Changes a booking all at once, if it still fits |
| `CANCEL room= worker= [today=]` | Removes a booking |
| `PURGE room= before=` | Removes the room's finished bookings, and replies `OK removed=N` |
| `ROOM room= wing= cleaning=` | Adds a room, or changes one if its occupants still fit |
| `REMOVE room=` | Removes a room that has no bookings |
| `ROOMS [after=]`, `SHOW room= [worker=]` | Lists the rooms, or shows a room or a booking |

`shift` is `day` or `night`, and `wing` is `ordinary` or `quiet`. `cleaning` is the number of days
that the room stays empty after each stay, from 0 to 30.

A ROSTER is `cycle=ON/OFF start=DATE end=DATE [EXCEPTION…]`. The first trip begins on the night of
`start`. Dates are written as 2027-03-01, and a range includes both of its ends.

| Exception | Meaning |
|-|-|
| `leave=FIRST..LAST` | The worker is away for these nights |
| `extra=FIRST..LAST` | The worker is at the camp for these nights too |
| `move=TRIP:FIRST..LAST` | The trip that would begin on the date TRIP has these nights instead |

| Reply to FIND | Meaning |
|-|-|
| `FREE count= rooms= [next=]` | These rooms fit throughout. They come 25 at a time, in order of name. For more, send `next` as `after`, as with ROOMS |
| `PARTIAL room= through= clash= with=` | No room is free, and this one fits longest. The worker's nights up to and including `through` fit, with time to clean, and it's `none` if even the first doesn't. `clash` is the first day that both workers need the room |
| `NONE` | The camp has no room in a wing for that shift |

**To book a partial fit,** send BOOK the same roster, cut short at `through`. It then holds exactly
the roster's nights up to that date.
1. If `end` is after `through`, make it `through`. Keep any leave as it is.
2. Shorten each `extra` and `move` to its nights up to `through`. Leave out an `extra` with none.
3. If a move's TRIP is after `through`, send its nights as an `extra`, or nothing if it has none.
4. Keep any other move that has no nights left, or its trip's usual nights come back. Give it just
   the roster's first night, which the worker has anyway.

So with `cycle=7/7 start=2027-03-01 end=2027-06-30`:

| FIND had | `through` | BOOK has |
|-|-|-|
| `move=2027-03-15:2027-03-22..2027-03-28` | 2027-03-21 | `end=2027-03-21 move=2027-03-15:2027-03-01..2027-03-01` |
| `move=2027-03-15:2027-03-11..2027-03-17` | 2027-03-13 | `end=2027-03-13 extra=2027-03-11..2027-03-13` |

Step 1 stops working if `through` is before `start`, since a contract can't end before it starts.
Then send `cycle=1/0`, with the roster's first night as both `start` and `end`. With `through=none`
there's nothing to book. And BOOK still refuses a room that's full, that has another booking of that
worker, or that someone has taken since.

A *stay* is an unbroken run of a booking's nights, and a worker can change rooms between stays. With
`changes=DATE:ROOM,DATE:ROOM,…`, the worker sleeps in each room from that date's night until the
next change. Before any change it's the *first room*, which BOOK's `room=` fixes for good. The dates
have to ascend, and one in the middle of a stay gets `ERR mid_stay`. AMEND replaces the whole list,
or keeps it if the field is absent, and `changes=none` is the empty list.

Each room counts only the nights slept there, and its own cleaning after them. But every room that a
booking names holds it, even with no nights there, and AMEND, REPLAN, CANCEL, PURGE and SHOW
reach it through any of them. If a booking has changes, SHOW's reply ends with
`room=FIRST changes=LIST`, and a clash that refuses it ends with `room=ROOM`.

PLAN and REPLAN use only rooms that could hold the booking: those in its wing that aren't full and
have no other booking of that worker. In REPLAN, each stay keeps the room that it has for its first
night, if the whole stay fits there. But of the stays that end after the booking's present last
night, or of all of them if it has no nights, none keeps a room from the first that doesn't fit. The
earliest stay without a room, and those without one that directly follow it, go to the room that
fits the most of them in a row, or the first such by name. That repeats until every stay has a room.

| Reply to PLAN or REPLAN | Meaning |
|-|-|
| `PLAN room= changes=` | Copy these fields into BOOK or AMEND |
| `NONE` | No room could hold the booking |
| `NOFIT nights=FIRST..LAST` | This is the earliest stay that fits no such room |
| `ERR full changes` | Every stay fits somewhere, but the plan would have more than 100 changes |

Other requests get `OK …`. Any request can get `ERR` and a reason, such as `bad end` or
`clash date=2027-06-16 with=ann`, which src/refusal.stet lists. A refused request changes nothing,
but a command that gets `ERR down` may or may not have been saved.

**If there's no reply, or it's `ERR down`, send the same datagram again.** The server remembers its
replies to the last 100,000 commands, even after a restart, and answers a repeat without running it.
So give each new command an ID that the terminal has never used, or it gets an old reply or
`ERR id_reused`. A terminal's tokens share their IDs, and a repeat is still known after its terminal
is renamed in TOKENS. For that, the data has each token's SHA-256, but never the token.

**Send `today=DATE` with AMEND, REPLAN and CANCEL.** The booking's nights before that date then
count as slept. A command that would otherwise succeed, but would drop such a night or move it to
another room, gets `ERR slept date=NIGHT` with the earliest one. REPLAN says the same in place of a
plan that would. Without the field nothing protects those nights, and the cleaning after them goes
when they do, so a room that was just slept in can be offered at once. Leave it out only to correct
a mistake or to cancel a no-show. If you get `ERR slept`:
- For a worker who's leaving, end the contract with AMEND in place of CANCEL. Give the last night
  that was slept as `end`, and cut any exceptions short at that night, as for a partial fit.
- For one who's staying on where the room isn't free, leave the booking as it is, and book the
  further nights separately. PLAN finds another room for them.

**If BOOK gets `ERR full room`, PURGE that room, and book again with a new ID.** A room holds 100
bookings, and finished ones count until they're purged or canceled. FIND still offers such a room if
it's free. SHOW lists the room's workers, and gives each one's dates.

Give PURGE today's date as `before`. A booking has *finished* if its contract's `end` is earlier
than that date, and so are all of its nights and the cleaning after them. So one with a late trip or
extra nights to come stays, as does one whose room is still being cleaned. A finished booking goes
from all of its rooms. If those that would go name more than 200 different rooms, counting this one,
the reply is `ERR full purge` and none goes, so try an earlier date.

`before` may be at most one day after the server's own date in UTC, which allows for time zones. A
later one gets `ERR future today=DATE`, with the server's date, and nothing goes. No other answer
depends on the server's clock.

FIND, PLAN and REPLAN are searches. One gets `ERR busy` if it takes over 30 s, or if 256 others are
under way. Each copy of a search is run, so don't resend one in a hurry. Searches don't hold up
commands, ROOMS or SHOW.

A camp can have 10,000 rooms, a room 100 bookings, and a booking 100 exceptions, 100 changes and a
contract of 3,660 days. A cycle has 1 to 366 days on and 0 to 366 off. On a 4-core machine, with a
ten-year 1/1 roster and 100 exceptions in every room, a FIND that has to compare every trip takes 5
to 8 s, and one that clashes early takes 10 ms. A plan always compares every trip, and takes 4 s.
Fuller rooms take longer: with nine ten-year 1/9 rosters in each, FIND takes 17 s, so a camp within
these quotas can have searches that always get `ERR busy`. The largest command, an AMEND that gives
up 100 full rooms for 100 others, takes 0.7 s, and a PURGE across 200 full rooms about 0.5 s.

## What's proved
These hold for all rosters, rooms and commands. `Roster.has_night` defines which nights a roster
has, and `is_room_on` which room a booking gives for each.

**Searches** (search.stet, queries.stet)
- FIND finds exactly the rooms, in the wing for that shift, where no night of the stay or its
  cleaning time overlaps another occupant's. It says `FREE` exactly if there's such a room, and
  `NONE` exactly if the camp has no room in that wing. Splitting those rooms into pages is only
  tested.
- The clash in a `PARTIAL` is real, is with the worker that's named, and is the earliest in the room
  that's named. No other room that clashes lets the worker stay longer.
- A search reads the saved camp, and one that runs out of time says `ERR busy` and gives no answer.
  The limit on searches at once is lower than the limit on all requests (talk.stet, main.stet).
- FIND's comparison of a roster with a room always ends, and never panics.

**Plans** (plan.stet, queries.stet)
- A plan from PLAN fits the camp that it was made for, so BOOK accepts it there. So does AMEND, for
  a plan from REPLAN with the same amendment and `today`.
- If there's any way to book PLAN's request, PLAN finds one, and no way has fewer changes. It says
  `NONE` exactly if no room could hold the booking.
- The stay in a `NOFIT` is the roster's earliest that fits none of the rooms that could hold the
  booking.

**Changes of room** (booking.stet)
- Each night of a booking is held in exactly one of its rooms, which is the one that its changes
  give, and no room holds any other night for it. No stay is split between rooms.
- Up to 100 changes, in order of date, suit a roster exactly if none falls in the middle of a stay.
- An amendment keeps the first room, and keeps the changes unless it gives others.

**Slept nights** (booking.stet, commands.stet)
- After an AMEND or a CANCEL with `today`, every night before that date is still held for the same
  worker in the same room. The night that's found for `ERR slept` is the earliest that would be
  lost. Writing it into the reply is only tested.

**Rosters** (roster.stet)
- A night that no exception touches follows the cycle from its starting date. An amendment changes
  only the nights that its exceptions name, and those between the old and new ends.
- All of an amendment takes effect: its new end, and the exceptions that it undoes and adds.
- Exceptions are accepted exactly if there are at most 100, none contradicts another, and each move
  names a trip of the contract.

**Commands** (commands.stet, state.stet, room.stet)
- A new command gets `OK` exactly if it fits all of its rooms and the quotas, loses no slept night,
  and isn't a PURGE that's too far in the future. It has then had its whole effect on each of those
  rooms, and none on any other. A refused one changes no room.
- A clash that refuses a booking, an amendment or a longer cleaning time is real, and is the
  earliest in any of its rooms. Writing it into the `ERR clash` is only tested.
- A repeat of a command that's remembered changes nothing, and gets the first reply, whatever its
  terminal is called by then. One with an ID that another of the terminal's tokens has used changes
  no room. Reading which tokens are a terminal's from TOKENS is only tested.
- A command is answered only once it has been saved, or else gets `ERR down`. It's remembered under
  the hash of its token (talk.stet).

**Purges** (purge.stet, commands.stet)
- PURGE removes exactly the room's bookings whose contract, nights and cleaning all end before its
  date, and removes them from all of their rooms. It alters no other booking, and every room stays,
  with its wing and cleaning time.
- Whoever needs a room on or after that date, to sleep in it or to have it cleaned, still holds it.
  So does whoever needs one after the server's date, whatever date PURGE gives. Reading the server's
  date from its clock is only tested.
- The number in the reply is the number of bookings that went. A purge is refused exactly if the
  room doesn't exist, its date is over a day after the server's, or those bookings name more than
  200 rooms, and then it removes none.

**The saved camp** (state.stet). These cover every change that the program saves, so a command that's
added later has to keep them too.
- No room has two workers' nights together or too close to clean between, a night worker outside a
  quiet wing or a day worker in one, or two bookings for one worker.
- A booking with changes is in every room that it names, and no part of it is in any other.
- The replies to the last 100,000 commands are kept.

**Strangers** (main.stet, talk.stet)
- Unless a datagram begins with a token of at least 16 bytes that's accepted, it gets no reply, and
  the camp is neither read nor changed for it. The server sends nothing but replies, each to its
  request's sender.

**Starting** (main.stet, token_list.stet)
- The server opens neither its data nor its socket unless each token that it found in TOKENS has at
  least 16 bytes and no spaces. Finding them is only tested.

### Where the proofs stop
- They're about the bookings as they stand, and know that a night was slept only from a request's
  `today`. They take that date and the server's clock on trust.
- They begin once a request has been parsed. Of a reply's text, they cover whether a command gets
  `OK`, PURGE's count, whether a search's answer is `FREE`, `PARTIAL`, `PLAN` or `NONE`, and which
  room, clash and worker a `PARTIAL` gives. The rest is only tested: how a date, a page of rooms, a
  plan or a `NOFIT` is written or read back, any `ERR`'s text, and all that ROOMS and SHOW say.
- They don't say that a request is served. A server that never replied, or always said `ERR busy` or
  `ERR down`, would meet them.
- They take Stet's libraries at their word: that the store keeps what it has confirmed and runs one
  change at a time, and that a token is checked correctly. A reused ID is told from a repeat by the
  request's SHA-256, and one token from another by theirs.
- The saved camp's rules are proved from an empty camp onward, and aren't checked again as the
  server runs. So they don't cover a data folder that some other program wrote.
- Apart from FIND's comparison with each room, they don't rule out a request that panics or never
  ends, which gets no reply.

## What's only tested
- Reading requests and writing replies, including dates, pages, `through`, the breaking of ties,
  ROOMS and SHOW, and which reason a refusal gives.
- Which rooms a plan picks among those that fit, which stays REPLAN leaves in their rooms,
  that it finds a plan whenever it should, and that it says `ERR slept` only when it should.
- Which worker is named when a longer cleaning time is refused, which date an `ERR mid_stay` gives,
  and that a reused ID gets `ERR id_reused`.
- That the steps for booking a partial fit hold just the nights up to `through` (queries.tests).
- That a terminal with a token is answered, even while searches pile up, and that the token it
  begins with is never logged, saved or sent back.
- That the server starts with good tokens and answers every one, and that a bad one gives exit code 2
  and a message with no token or name in it (main.tests, test/tokens.py).
- That a confirmed change survives a crash, a power failure or a bad disk, that copies of a datagram
  that arrive together are acted on once, that two terminals can't both take the same nights, and
  that a crash leaves a command in all of a booking's rooms or in none (main.tests).

Rosters, clashes and searches are also compared with a slow model that marks a calendar day by day
(model.tests), and the whole server with a plain one (desk.tests), through late copies and power
failures. Repeats are tried through restarts that rename, merge and split terminals (main.tests).

test/run.py fills a camp through the built server, and floods it with searches. slow/worst_search.sh
times the 1/1 searches above, and checks FIND's limit of 30 s. test/changes.py moves a booking
between 201 rooms and runs the largest purges, and slow/worst_change.sh does so with all of the
rooms full.
