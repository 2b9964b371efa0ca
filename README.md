# Sharing a Room by Roster
This is a UDP server that finds rooms in a mining camp. Workers fly in on cycles such as eight days
on and six off, and take turns using the same rooms. A reception terminal sends a worker's cycle,
starting date and contract end, and the server allows for leave, cleaning days and quiet wings. It
replies with the rooms that fit throughout, or else with the longest fit and the date of its first
clash. It also keeps the camp's bookings, and can plan changes of room between a worker's stays.

## Try it
Build the server, and start it on a new folder with one terminal, which is called desk:

    stet build
    TOKENS=desk:replace-this-token tmp/main --listen 127.0.0.1:7300 --data "$(mktemp -d)"

In another bash shell, define `ask`. Its first `dd` sends a request as one datagram, however long it
is. A plain `echo` would split one of over 4,096 bytes, and the first part could get `OK`.

    exec 3<> /dev/udp/127.0.0.1/7300
    ask() {
      echo "replace-this-token $*" | dd obs=64k status=none >&3
      timeout 35 dd bs=64k count=1 status=none <&3
    }

Add a room and book Ann into it. Then look for a room for Bob, who works during her breaks. Each
request begins with an ID of its own, and the comments show the replies.

    ask r1 ROOM room=A1 wing=ordinary cleaning=1
    # r1 OK
    ask r2 BOOK room=A1 worker=ann shift=day cycle=8/6 start=2027-03-01 end=2027-12-31
    # r2 OK
    ask r3 FIND shift=day cycle=5/9 start=2027-03-10 end=2027-12-31
    # r3 PARTIAL room=A1 through=2027-03-13 clash=2027-03-15 with=ann

Five nights would leave no day to clean the room before Ann comes back, but four do:

    ask r4 FIND shift=day cycle=4/10 start=2027-03-10 end=2027-12-31
    # r4 FREE count=1 rooms=A1
    ask r5 BOOK room=A1 worker=bob shift=day cycle=4/10 start=2027-03-10 end=2027-12-31
    # r5 OK

Now one of Ann's trips is two nights late, and runs into Bob's. The server finds her another room
for just that trip:

    ask r6 ROOM room=A2 wing=ordinary cleaning=1
    # r6 OK
    late="room=A1 worker=ann move=2027-06-21:2027-06-23..2027-06-30 today=2027-06-20"
    ask r7 AMEND $late
    # r7 ERR clash date=2027-06-30 with=bob
    ask r8 REPLAN $late
    # r8 PLAN room=A1 changes=2027-06-23:A2,2027-07-05:A1
    ask r9 AMEND $late changes=2027-06-23:A2,2027-07-05:A1
    # r9 OK

## The protocol
A request is one datagram, `TOKEN ID VERB key=value …`, and its reply is one that begins with the
same ID. Without a known token and an ID, there's no reply. IDs, rooms and workers have 1 to 40
letters, digits, `-`, `_` or `.`.

| Request | What it does |
|-|-|
| `FIND shift= ROSTER [after=]` | Searches the camp, and reserves nothing |
| `PLAN worker= shift= ROSTER` | Finds a room for each stay of a new booking, and reserves nothing |
| `REPLAN room= worker= [end=] [EXCEPTION…] [undo-EXCEPTION…] [today=]` | Finds the rooms for an amendment, and reserves nothing |
| `BOOK room= worker= shift= ROSTER [changes=]` | Gives a worker the room or rooms, if they fit throughout |
| `AMEND room= worker= [end=] [EXCEPTION…] [undo-EXCEPTION…] [changes=] [today=]` | Changes a booking all at once, if it still fits |
| `CANCEL room= worker= [today=]` | Removes a booking from all of its rooms |
| `PURGE room= before=` | Removes the room's finished bookings, and replies `OK removed=N` |
| `ROOM room= wing= cleaning=` | Adds a room, or changes one if its occupants still fit |
| `REMOVE room=` | Removes a room that has no bookings |
| `ROOMS [after=]`, `SHOW room= [worker=]` | Lists the rooms, or shows a room or a booking |

FIND, PLAN and REPLAN are *searches*, and their replies are below. The others get `OK …`, and those
that change the camp are *commands*. Any request can get `ERR` and a reason, such as `bad end` or
`clash date=2027-06-16 with=ann`, which src/refusal.stet lists. A refused request changes no room,
but a command that gets `ERR down` may or may not have been saved.

`shift` is `day` or `night`, and `wing` is `ordinary` or `quiet`. `cleaning` is the number of days
that the room stays empty after each stay, from 0 to 30.

### Rosters
A ROSTER is `cycle=ON/OFF start=DATE end=DATE [EXCEPTION…]`. The first trip begins on the night of
`start`. Dates are written as 2027-03-01, and a range includes both of its ends.

| Exception | Meaning |
|-|-|
| `leave=FIRST..LAST` | The worker is away for these nights |
| `extra=FIRST..LAST` | The worker is at the camp for these nights too |
| `move=TRIP:FIRST..LAST` | The trip that would begin on the date TRIP has these nights instead |

### Finding a room
| Reply to FIND | Meaning |
|-|-|
| `FREE count= rooms= [next=]` | These rooms fit throughout. They come 25 at a time, in order of name. For more, send `next` as `after`, as with ROOMS |
| `PARTIAL room= through= clash= with=` | No room is free, and this one fits longest. The worker's nights up to and including `through` fit, with time to clean, and it's `none` if even the first doesn't. `clash` is the first day that both workers need the room |
| `NONE` | The camp has no room in a wing for that shift |

### Changes of room
A *stay* is an unbroken run of a booking's nights, and a worker can change rooms between stays. With
`changes=DATE:ROOM,DATE:ROOM,…`, the worker sleeps in each room from that date's night until the
next change. Before any change it's the *first room*, which BOOK's `room=` fixes for good. The dates
have to ascend, and one in the middle of a stay gets `ERR mid_stay`. AMEND replaces the whole list,
or keeps it if the field is absent, and `changes=none` is the empty list.

Each room counts only the nights slept there, and its own cleaning after them. But every room that a
booking names holds it, even with no nights there, and AMEND, REPLAN, CANCEL, PURGE and SHOW
reach it through any of them. If a booking has changes, SHOW's reply ends with
`room=FIRST changes=LIST`. A clash that refuses it ends with `room=ROOM`, and no other clash does.

### Plans
PLAN and REPLAN use only rooms that could hold the booking: those in its wing that aren't full and
have no other booking of that worker. In REPLAN, each stay keeps the room that it has for its first
night, if the whole stay fits there. But of the stays that end after the booking's present last
night, or of all of them if it has no nights, none keeps a room from the first that doesn't fit. The
earliest stay without a room, and those without one that directly follow it, go to the room that
fits the most of them in a row, or the first such by name. That repeats until every stay has a room.

| Reply to PLAN or REPLAN | Meaning |
|-|-|
| `PLAN room= changes=` | Copy these fields into BOOK or AMEND |
| `NONE` | No room could hold the booking |
| `NOFIT nights=FIRST..LAST` | This is the earliest stay that fits no such room |
| `ERR full changes` | Every stay fits somewhere, but the plan would have more than 100 changes |

### Slept nights
With `today=DATE`, the booking's nights before that date count as slept. An AMEND or a CANCEL that
would otherwise succeed, but would drop such a night or move it to another room, gets
`ERR slept date=NIGHT` with the earliest one. REPLAN says the same in place of a plan that would.

### Purges
A booking has *finished* if its contract's `end` is earlier than PURGE's `before`, and so are all of
its nights and the cleaning after them. So one with a late trip or extra nights to come stays, as
does one whose room is still being cleaned. A finished booking goes from all of its rooms. If those
that would go name more than 200 different rooms, counting this one, the reply is `ERR full purge`.

`before` may be at most one day after the server's own date in UTC, which allows for time zones. A
later one gets `ERR future today=DATE`, with the server's date. No other answer depends on the
server's clock.

### Repeats
The server remembers its replies to the last 100,000 commands, even after a restart, and answers a
repeat without running it. That includes a refusal that depended on the camp. A different command
with a remembered ID gets `ERR id_reused`. A terminal's tokens share their IDs, and a repeat is
still known after its terminal is renamed.

### Limits
A camp can have 10,000 rooms, a room 100 bookings, and a booking 100 exceptions, 100 changes and a
contract of 3,660 days. A cycle has 1 to 366 days on and 0 to 366 off. A search gets `ERR busy` if
it takes over 30 s, or if 256 others are under way. Searches don't hold up other requests.

## At the desk
**Give each new command an ID that the terminal has never used,** even when you try a refused one
again. Otherwise you can get an old reply, such as an `OK` for a booking that was canceled since.

**If there's no reply, or it's `ERR down`, send the same datagram again.** But each copy of a search
is run, so don't resend one in a hurry.

**Send `today=` with AMEND, REPLAN and CANCEL.** Without it nothing protects slept nights, and the
cleaning after them goes when they do, so a room that was just slept in can be offered at once.
Leave it out only to correct a mistake or to cancel a no-show.

**If a worker is staying on where the room isn't free,** and REPLAN gets `ERR slept`, leave the
booking as it is and book the further nights separately. PLAN finds another room for them.

**If BOOK gets `ERR full room`, PURGE that room with today's date, and book again.** Finished
bookings count until they're purged or canceled, and FIND still offers a full room if it's free.
SHOW lists the room's workers, and gives each one's dates. After `ERR full purge`, try an earlier
date, or cancel one of the finished bookings.

**Never give PURGE tomorrow's date.** The server may accept it, and it can remove tonight's
occupant, whose room is then offered as free. A purge can't be undone.

### Cutting a roster short
These steps keep exactly a roster's nights up to some date, which is called LAST here.
1. If `end` is after LAST, make it LAST. Otherwise leave it, since a later `end` would add trips.
2. Shorten each `extra` and `move` to its nights up to LAST. Leave out an `extra` with none, and
   keep any leave as it is.
3. If a move's TRIP is after LAST, give its nights as an `extra`, or nothing if it has none.
4. Keep any other move that has no nights left, or its trip's usual nights come back. Give it just
   the roster's first night, which the worker has anyway.

So with `cycle=7/7 start=2027-03-01 end=2027-06-30`:

| The roster has | LAST | Cut short, it has |
|-|-|-|
| `move=2027-03-15:2027-03-22..2027-03-28` | 2027-03-21 | `end=2027-03-21 move=2027-03-15:2027-03-01..2027-03-01` |
| `move=2027-03-15:2027-03-11..2027-03-17` | 2027-03-13 | `end=2027-03-13 extra=2027-03-11..2027-03-13` |

**To book a partial fit,** send BOOK the roster cut short at `through`. If that's before `start`,
step 1 won't do, since a contract can't end before it starts. Then send `cycle=1/0`, with the
roster's first night as both `start` and `end`. With `through=none` there's nothing to book. BOOK
still refuses a room that's full, that has another booking of that worker, or that was taken since.

**For a worker who's leaving,** use AMEND in place of CANCEL, and cut the roster short at their last
night. To change or drop an exception, undo it in the same AMEND, as in
`undo-extra=2027-03-20..2027-03-26 extra=2027-03-20..2027-03-22`. If they have already gone, give
the day after that night as `today`. If the night is before `start`, then in place of step 1 send
`end=START leave=START..START`. That adds an exception, so it gets `ERR full roster` if the booking
would keep 100 others.

## Running a server
TOKENS gives each terminal a name, and a random token of at least 16 bytes with no spaces. Write
several as `NAME:TOKEN,NAME:TOKEN`, or in JSON as `{"TOKEN":"NAME",…}`. If any token is shorter, or
has a space in it, the server says so and exits with 2, without touching its data. The data has each
token's SHA-256, but never the token. Nothing is encrypted, so use a network that you trust.

The camp is kept in the folder that `--data` names, which is `data` by default. If that folder has
no camp, the server starts an empty one. **So after the first start, set `DATA_THERE=1`,** and a
wrong or empty folder makes the server exit with 2.

**To keep a copy of the data,** stop the server with SIGTERM, wait for it to exit, and copy the
whole folder, as with `cp -a data copy`. Don't copy or replace a folder that's in use. To go back to
the copy, start the server with `DATA_THERE=1` and `--data copy`. It has the rooms, the bookings and
the remembered replies. Take a copy before an upgrade too, since an older build may refuse a folder
that a newer one has written.

The whole camp is held in memory. **When memory is nearly full, a search can go unanswered,** with
no `ERR busy`, and a command can get `ERR down`. Send the search again later, and purge finished
bookings or give the server more memory.

On a 4-core machine, with a ten-year 1/1 roster and 100 exceptions in each of 10,000 rooms, a FIND
that has to compare every trip takes 5 to 8 s, and one that clashes early takes 10 ms. A plan takes
4 s. With nine ten-year 1/9 rosters in each room, FIND takes 17 s, so a camp within the limits can
have searches that always get `ERR busy`. The largest AMEND or PURGE takes under a second.

## What's proved, and what's only tested
`stet prove` proves these for all rosters, rooms and commands, once a request has been parsed.
`stet prove --list-claims` gives the exact claims.

- **FIND** finds exactly the rooms in the right wing where no night or cleaning time overlaps
  another occupant's. A `PARTIAL` names a real clash, which is that room's earliest, and no other
  room lets the worker stay longer. A search that runs out of time gives no answer.
- **An exception** changes only the nights that it names, and never shifts the rest of a roster.
- **A plan** is accepted if it's sent back to an unchanged camp, with the same amendment and
  `today`. PLAN finds one if there's any way to book, and no way has fewer changes.
- **A new command,** unless it gets `ERR down`, gets `OK` exactly if it fits its rooms and the
  limits, loses no slept night, and isn't a PURGE too far in the future. It has then been saved,
  with its whole effect on each of its rooms and none on any other. A refused one changes no room,
  and a clash that refuses it is real and is the earliest.
- **A room** never has two workers' nights too close to clean between, or a worker in the wrong
  wing. Each night of a booking is in exactly one room, and no stay is split between rooms.
- **A slept night** stays in its room, if the AMEND or CANCEL gives `today`.
- **PURGE** removes exactly the room's finished bookings, and counts them correctly. Whoever needs a
  room on or after its date, or after the server's date, still holds it.
- **A repeat** of one of the last 100,000 commands changes nothing, and gets the first reply. An ID
  that another of the terminal's tokens has used changes no room.
- **A stranger** without a token gets no reply, and the camp is neither read nor changed for them.
  The server doesn't start if a token that it found in TOKENS is too short or has a space.

The proofs trust Stet's libraries, the desk's `today`, the server's clock, and that only this
program wrote the data. They don't say that a request is answered, so a server that panicked or
always said `ERR busy` or `ERR down` would meet them.

These are only tested, by `stet test --scripts`:
- Requests, TOKENS and the clock are read correctly, and replies are written correctly. That
  includes dates, pages, `through`, ROOMS and SHOW, how ties are broken, and which reason a refusal
  gives.
- A plan picks the rooms described above, and REPLAN finds a plan whenever it should.
- Terminals are answered, even while searches pile up, and no token is logged, saved or sent back.
- A confirmed change survives crashes, power failures and bad disks. Terminals that act at once
  can't take the same nights, or have one datagram run twice.
- The steps for cutting a roster short work, as do `DATA_THERE=1` and a copy of the data.

Many of the tests compare the program with a slow, plain model, in src/model.tests and
src/desk.tests. Those in src/scenes/ run the whole server on a simulated network and disk. The
scripts in test/ run the built server, and those in slow/ time its worst cases.
