# Notes

## Open questions
None.

## Rules that must always hold
1. A room is called free only if no night of the stay or its cleaning time overlaps another
   occupant's. A room that is free isn't passed over.
2. A reported clash is the earliest one, and no room fits for longer than the one that's offered.
3. An exception for one trip never shifts the rest of a repeating roster.
4. Nobody arrives to find their room taken or uncleaned, whatever was booked or changed since. With
   `today=`, no slept night leaves its room.
5. A night worker is only ever put in a quiet wing.
6. Each night of a booking is held in exactly one room, and no stay is split between rooms.
7. A command that fits is accepted. It takes its whole effect in all of a booking's rooms or in
   none, even through a crash, and touches no other room. One that's refused changes no room, and
   PURGE's count is exactly the number of bookings that went.
8. PURGE removes only bookings that its room holds, and alters no other. It leaves one whose
   contract ends on or after its date. It also leaves one that needs a room, for a night or for
   cleaning, on or after its date or after the server's.
9. A change that was confirmed is never lost, and a datagram that arrives twice is acted on once,
   even if its terminal was renamed.
10. A plan that's sent back to an unchanged camp, with the same `today`, is accepted. No way to book
    PLAN's request has fewer changes.
11. A search that didn't finish is never passed off as an answer.
12. While the server says that it's listening, every terminal in TOKENS gets an answer to a datagram
    that has an ID, unless memory is nearly full. Searches don't hold up other kinds of request.
13. Without a terminal's token, nobody gets a reply or changes anything. The token that a datagram
    begins with is never logged, saved or sent back.
14. A start that's refused gives away no token, and leaves the camp's data as it was.

## Other rules
### Rosters
- Eight days on is eight nights, and the contract's end is the last night that the cycle can claim.
  A camp whose workers fly out before the last night can send 7/7 for 8/6.
- Extra nights and moved trips count however far outside the contract's dates they are, so
  shortening a contract leaves them in place. But only a trip of the contract can be moved, so it
  can't end before a moved trip's usual first night until that move is undone.
- Leave can't overlap extra nights or the new nights of a moved trip, and a trip can't have two
  moves. An undo has to name an exception exactly as it was given.

### Rooms and bookings
- Quiet wings are for night workers only, who are offered nothing else. A worker who rotates onto
  nights has to be sent as a night worker.
- A worker has at most one booking in a room, but may have others in other rooms, even for the same
  nights. Names are case-sensitive.
- A longer cleaning time has to fit all of a room's nights, even past ones and those of finished
  bookings.
- A change may name the room that the worker already has. It's kept and shown like any other, and
  can't fall in the middle of a stay either.
- If a booking has several faults, the refusal is the first of these that applies in any of its
  rooms: `bad changes`, `full changes`, `mid_stay`, `no_such_room`, `already_booked`, `wrong_wing`,
  `clash`, `full room`. AMEND finds the booking and amends its roster before it looks for
  `mid_stay`.
- `today` only protects the nights that a booking already has. An AMEND may still add nights before
  it.
- PURGE's refusal is the first of these that applies: `no_such_room`, `future`, `full purge`.
- PURGE goes by each room's cleaning time as it is then, after the booking's last night in that
  room.

### Searches
- The longest fit is the one that lets the worker stay the longest and still leave time to clean.
  Among those that are equally long, the later clash wins, and then the first name.
- Each page of rooms is a new search, so `count` can change between pages.
- Up to a booking's present last night, REPLAN moves only the stays that no longer fit, so its plan
  may not have the fewest changes. That night is the last in any room, and not the contract's end.
- REPLAN says `NOFIT` or `ERR full changes` ahead of `ERR slept`, since it then has no plan.
- Terminals share the searches, with no quota of their own. One that keeps resending a slow search
  can make the others' searches get `ERR busy`, until 30 s after it stops.

### Terminals and IDs
- Every terminal may do everything. Its name may have spaces in it. With `TOKENS={}` the server
  starts, and answers nobody.
- The IDs that a token has used go with it, to whichever terminal has it now. Once it's no longer in
  TOKENS, they belong to the name that it had when it used them, so a token that replaces it under
  that name shares them. IDs from before replies were kept by token belong to their name too.
- The first time that a token sends an ID which its terminal has already used, that counts as one of
  the 100,000 commands, since the reply is then remembered for this token too.
- An ID or a name isn't compared with the tokens, so a token that's sent as one is saved and sent
  back like any other.

### Starting and stopping
- A start that's refused for a bad token doesn't say whose it is, since someone who has swapped a
  name and a token has put the secret in the name.
- The data is opened before the socket. So a start that finds its port in use exits with 1 and has
  changed no room, booking or remembered reply, but may have created the folder or written to it.
- A shutdown waits for the searches that are under way, which can take 30 s.
