# Reviews
Items 1, 2, 7, 9, 13 and 15 below have since been settled. README.md and NOTES.md have the rules.

## 2027-01-09, at 1fdba78
**No bug found.** Everything below was tried on the built server.

- 235,000 random requests, with restarts, against a separate model written from README.md and
  NOTES.md. Every reply matched, including ties, `through`, REPLAN's choice of rooms and PURGE.
- The years 0000 and 9999, the longest contract, repeated and contradictory exceptions, odd bytes,
  datagrams of 64 KB, and 37 odd values of TOKENS. No refusal to start showed a token.
- 40 callers booking the same nights, 40 copies of one PURGE, repeats after a restart, the edge of
  the 100,000 remembered replies, and eight of the largest BOOKs, AMENDs and PURGEs at once.
- 10,000 rooms with 99 bookings each. Under 300 searches, a command was answered in 16 ms at worst.
  The slowest FIND that I could build took 17 s, so I saw `ERR busy` only when searches piled up.
- A folder from before changes of room, a second server on the same folder or a link to it, damaged
  files, a folder replaced while in use, and full memory.

### For the owner to decide
These follow from README.md, NOTES.md or the store's design, but could hurt a user. Worst first.
Unless an item says otherwise, A and B are ordinary rooms with `cleaning=2`, and today is 2027-01-09.

1. **Changing a stay that has begun frees a room that's slept in or uncleaned.** A has ann
   (`cycle=8/6 start=2027-01-04 end=2027-01-11`) and bob (`cycle=1/0 start=2027-01-14
   end=2027-01-16`). Ann needs one more night, and `REPLAN room=A worker=ann
   extra=2027-01-12..2027-01-12` gets `PLAN room=A changes=2027-01-04:B`, which moves five nights
   that she has already slept in A. Once AMEND takes that plan, FIND calls A `FREE` for tonight,
   with no cleaning after her. Moving her from today gets `ERR mid_stay`. CANCEL during a stay drops
   the cleaning too. Should rule 4 cover nights already slept? These commands would need a date.
2. **A mistyped date in PURGE removes live bookings, with no undo.** With ann in A until 2027-12-31,
   `PURGE room=A before=2072-01-09` gets `OK removed=1`, and A is `FREE` tonight. The reply doesn't
   say who went. Should a date that's well past the server's clock be refused?
3. **A terminal that starts its IDs again can get `OK` for nothing.** BOOK ann with the ID r1,
   CANCEL her, and send the same BOOK as r1. It gets `OK`, and she has no room. Nothing in the reply
   shows that it's an old one.
4. **A journal that's cut short after a crash loses confirmed changes, and the server still
   starts.** I added 50 rooms, killed the server and cut `state.1` in half. It started with 18 rooms
   and one line in its log. After a clean stop, the same cut is refused with exit code 4. Likewise,
   when the folder was swapped for a copy while in use, one more command got `OK`, and was saved only
   in the old folder. Later ones got `ERR down`.
5. **A swapped name and token are accepted if the name has 16 bytes.** With
   `TOKENS=SECRET:front-desk-terminal`, the server starts, and anyone who sends
   `front-desk-terminal` as the token can change the camp.
6. **One worker can hold two rooms for the same nights.** With ann booked in A, PLAN for the same
   worker and roster gets `PLAN room=B changes=none`, and BOOK takes it without a warning.
7. **PURGE keeps some bookings that the ticket says should go** (NOTES.md's open question). With
   `cycle=7/7 start=2027-03-01 end=2027-04-04` in A, `before=2027-04-05` and `2027-04-06` get
   `OK removed=0`, and `2027-04-07` gets `OK removed=1`. This is the safer reading.
8. **Some refusals lead nowhere.** FIND offers a room with 100 bookings, and BOOK then gets
   `ERR full room`, where PURGE helps only if one has finished. If two bookings across 201 rooms end
   on the same day, PURGE gets `ERR full purge`, and an earlier date removes neither. With memory
   full, a command gets `ERR down`, which says to resend it, though it's CANCEL or PURGE that helps.

## 2027-01-09, second review, at 9e22107
**No bug found in the program,** but one instruction in NOTES.md is wrong (item 9). This review
looked where the first didn't, all on the built server.

- Writes that fail partway through 600 BOOKs, each sent twice at once, and then work again. SHOW had
  just the confirmed ones, and resending saved the rest, through a restart.
- 60 kills and stops while eight terminals moved bookings between rooms, over many rewrites of the
  journal. No confirmed change was lost, and no booking was left in only some of its rooms.
- 200 slow searches on one core. Those unfinished at 30 s got `ERR busy` and stopped using it, while
  commands took 5 ms at worst. Also SIGTERM among them, and a restart with memory full.
- Rosters built to slow down ROOM, BOOK and AMEND (0.2 s at worst), every page of 10,000 free rooms,
  IPv6, and two million datagrams from a stranger.
- 60,000 requests in the first and last months of the calendar, 30% of them damaged or cut short.
  Each was answered, none panicked, and every plan that I sent back was accepted.
- Following README.md's and NOTES.md's instructions to the letter, and making a desk's likely slips.

### For the owner to decide
Worst first, after the wrong instruction, and numbered on from the list above. A, B and C are
ordinary rooms with `cleaning=0`. R stands for `cycle=7/7 start=2027-03-01 end=2027-06-30`.

9. **NOTES.md's way to book a partial fit fails for a moved trip.** It says to end the contract by
   `through`, and leave out or shorten the moves after it. But leaving out a move brings back the
   trip's usual nights. With ann in A every night from 2027-03-22 to 2027-03-31, FIND for R with
   `move=2027-03-15:2027-03-22..2027-03-28` gets `through=2027-03-21`. That BOOK gets `OK`, and holds
   A from the 15th to the 21st, when the worker is away. If ann has those nights too, it gets
   `ERR clash`. Shortening the move of an early trip can get `ERR not_a_trip`.
10. **A mistyped year in an exception gives a worker's room away.** With ann in A on R,
    `AMEND room=A worker=ann move=2027-03-15:2026-03-17..2026-03-23` gets `OK`, though that's a year
    before her contract. FIND then calls A `FREE` for the nights that were meant. Likewise,
    `leave=2027-04-12..2072-04-18` frees all the rest of her contract. Should there be a limit on
    how far an exception can be from its trip or its contract?
11. **A plan undoes another terminal's change of room, with no warning.** A has ann on R, and bob on
    the other weeks. REPLAN for her `move=2027-03-15:2027-03-17..2027-03-23` gets
    `changes=2027-03-17:B,2027-03-29:A`. Another desk now gives her `changes=2027-05-10:C`. The first
    sends its plan, and both have had `OK`, but her move to C is gone and C is `FREE` for her nights.
    AMEND has no way to say which version of the booking it means.
12. **CANCEL through a room that's only borrowed removes the whole contract.** After item 11,
    `REMOVE room=B` is blocked by ann's one late trip, and `CANCEL room=B worker=ann` gets a plain
    `OK` and takes her out of A too. README.md says so, but `SHOW room=B` lists her like any other.
13. **Renaming a terminal in TOKENS makes its repeats run again.** CANCEL a worker with the ID c1,
    book her again, and restart with the same token under a new name. A copy of c1 then cancels the
    new booking. README.md's promise about repeats after a restart doesn't mention this.
14. **A request that's cut short can be taken as whole,** since nothing marks its end. README.md's
    `ask` sends only the first 4,096 bytes in the first datagram. A BOOK with 100 moves and 29
    changes, tried with IDs of 16 lengths, got `OK` for three of them, and kept 5 changes. In two,
    the last room's name was cut from L100 to L10 or L1, which were rooms too.
15. **REPLAN can refuse an extension that needs just one change.** A has ann (`cycle=5/2
    start=2027-01-04 end=2027-02-28`) and bob (`cycle=7/7 start=2027-03-01 end=2029-06-30`), and B is
    empty. `REPLAN room=A worker=ann end=2029-06-30` gets `ERR full changes`, though AMEND accepts
    `changes=2027-03-01:B`. Extending by just a year gets a plan with 52 changes.
16. **Nights long past can block a longer cleaning time, and PURGE doesn't help.** Ann and bob used C
    on alternate weeks from 2026-03-02, until bob changed to B on 2026-03-23. Both contracts end on
    2027-12-31. Raising C to `cleaning=1` gets `ERR clash date=2026-03-09 with=ann`.
17. **When memory is nearly full, searches can get no reply,** against rule 10. With
    `STET_MEMORY=64M` and 1,200 rooms of 12 large bookings, about 143 of 200 PLANs sent together were
    stopped for lack of memory, and didn't get `ERR busy`. Commands and later searches were answered.
    I didn't count it as a bug, since it's the runtime's limit, and resending works.
18. **A start with the wrong folder serves an empty camp,** with only a warning in the log, and the
    default folder depends on where the server is started. `DATA_THERE=1` makes it refuse, but
    README.md mentions neither that nor backups.
