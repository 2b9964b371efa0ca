# Notes

## Open questions
None.

## Rules that must always hold
1. A room is called free only if no night of the stay or its cleaning time overlaps another
   occupant's. A room that is free isn't passed over.
2. A reported clash is the earliest one, and no room fits for longer than the one that's offered.
3. An exception for one trip never shifts the rest of a repeating roster.
4. Nobody arrives to find their room taken or uncleaned, whatever was booked or changed since.
5. A night worker is only ever put in a quiet wing.
6. A change that was confirmed is never lost, and a datagram that arrives twice is acted on once,
   even if its terminal was renamed.
7. A command that fits is accepted. It takes its whole effect in all of a booking's rooms or in
   none, even through a crash, and touches no other room. One that's refused changes no room.
8. A search that didn't finish is never passed off as an answer.
9. Without a terminal's token, nobody gets a reply or changes anything. The token that a datagram
   begins with is never logged, saved or sent back.
10. A terminal's datagram that has an ID is answered, and searches don't hold up other kinds of
    request.
11. If the server says that it's listening, every terminal in TOKENS can get an answer with its
    token.
12. A start that's refused gives away no token, and leaves the camp's data as it was.
13. Each night of a booking is held in exactly one room, and no stay is split between rooms.
14. A plan that's sent back to an unchanged camp, with the same `today`, is accepted. No way to book
    PLAN's request has fewer changes.
15. PURGE never removes or alters a booking whose contract ends on or after its date, or one that
    the room doesn't hold.
16. The number in PURGE's reply is exactly the number of bookings that went, and a refused PURGE
    removes none.
17. With `today=`, no slept night leaves its room.
18. PURGE never removes a booking that needs a room after the server's date.
19. PURGE leaves, and doesn't count, a booking that still needs a room on or after its date, for a
    night or for cleaning, even if the contract has ended.

## Other rules
- Eight days on is eight nights, and the contract's end is the last night that the cycle can claim.
  A camp whose workers fly out before the last night can send 7/7 for 8/6.
- Cleaning is a number of days for each room, which follow the last night of every stay. A room
  can't be closed on chosen dates, other than by a booking.
- Quiet wings are for night workers only, who are offered nothing else. A worker who rotates onto
  nights has to be sent as a night worker.
- The longest fit is the one that lets the worker stay the longest and still leave time to clean.
  Among rooms with the same cleaning time, that's the one whose first clash is the latest.
- A cycle has one run of days on and one of days off, so there's none such as 5/2/4/3.
- Every terminal needs a token, since the sender of a datagram can be forged and a roster says where
  someone sleeps. Every terminal may do everything.
- Terminals share the searches, with no quota of their own. One that keeps resending a slow search
  can make the others' searches get `ERR busy`, until 30 s after it stops.
- FIND offers a free room even if it has 100 bookings, because a room that silently dropped out of
  searches would stand empty. PLAN and REPLAN don't, since a plan has to be accepted.
- Extra nights and moved trips count even if they're outside the contract's dates. Shortening a
  contract leaves them in place.
- Only a trip of the contract can be moved, so a contract can't be shortened to end before the usual
  first night of a moved trip until that move is undone.
- Leave can't overlap extra nights or the new nights of a moved trip, and a trip can't have two
  moves. To replace an exception, undo it and add the new one in the same AMEND.
- An undo has to name an exception exactly as it was given.
- A worker has at most one booking in a room, but may have others in other rooms, even for the same
  nights. Names are case-sensitive.
- Every room that a booking names holds it, even with no nights there. Its first room is fixed for
  good, so only CANCEL or PURGE lets that one go.
- A change may name the room that the worker already has. It's kept and shown like any other, and
  can't fall in the middle of a stay either.
- If a booking has several faults, the refusal is the first of these that applies in any of its
  rooms: `bad changes`, `full changes`, `mid_stay`, `no_such_room`, `already_booked`, `wrong_wing`,
  `clash`, `full room`. AMEND finds the booking and amends its roster before it looks for
  `mid_stay`.
- A clash that refuses ROOM never ends with `room=`, even if it's between bookings with changes.
- `today` is taken on trust, and only protects the nights that a booking already has. An AMEND may
  still add nights before it.
- REPLAN says `NOFIT` or `ERR full changes` ahead of `ERR slept`, since it then has no plan.
- Up to a booking's present last night, REPLAN moves only the stays that no longer fit, so its plan
  may not have the fewest changes. That night is the last in any room, and not the contract's end.
- A finished booking stays until it's canceled or purged, and counts toward the room's quota and
  against a longer cleaning time.
- PURGE's spare day lets it remove a booking whose last night or cleaning is on the server's date.
- PURGE's refusal is the first of these that applies: `no_such_room`, `future`, `full purge`.
- PURGE goes by each room's cleaning time as it is then, after the booking's last night in that
  room. A booking that it leaves doesn't count toward its 200 rooms.
- Among partial fits that are equally long, the later clash wins, and then the first name.
- Each page of rooms is a new search, so `count` can change between pages.
- A refusal that depends on the camp is remembered like any other reply. To try again after the
  camp has changed, use a new ID.
- The IDs that a token has used go with it, to whichever terminal has it now. Once it's no longer in
  TOKENS, they belong to the name that it had when it used them. So a token that replaces it under
  that name shares them.
- A reply that was saved before replies were kept by token is only found under the name that its
  terminal had then.
- The first time that a token sends an ID which its terminal has already used, that counts as one of
  the 100,000 commands, since the reply is then remembered for this token too.
- An ID or a name isn't compared with the tokens, so a token that's sent as one is saved and sent
  back like any other.
- A start that's refused for a bad token doesn't say whose it is, since someone who has swapped a
  name and a token has put the secret in the name.
- The data is opened before the socket. So a start that finds its port in use exits with 1 and has
  changed no room, booking or remembered reply, but may have created the folder or written to it.
- A terminal's name may have spaces in it, and a terminal may have several tokens. With `TOKENS={}`
  the server starts, and answers nobody.
- A shutdown waits for the searches that are under way, which can take 30 s.
