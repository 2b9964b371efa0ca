# Reviews

## 2027-01-09, at 1fdba78
**No bug found.** Everything below was tried on the built server.

- 235,000 random requests, with restarts, against a separate model written from README.md and
  NOTES.md. Every reply matched, including ties, `through`, REPLAN's choice of rooms and PURGE.
- The years 0000 and 9999, the longest contract, repeated and contradictory exceptions, odd bytes,
  datagrams of 64 KB, and 37 odd values of TOKENS. No refusal to start showed a token.
- 40 callers booking the same nights, 40 copies of one PURGE, repeats after a restart, the edge of
  the 100,000 remembered replies, and eight of the largest BOOKs, AMENDs and PURGEs at once.
- 10,000 rooms with 99 bookings each. Under 300 searches, a command was answered in 16 ms at worst.
  The slowest FIND that I could build took 17 s, so I saw `ERR busy` only when searches piled up.
- A folder from before changes of room, a second server on the same folder or a link to it, damaged
  files, a folder replaced while in use, and full memory.

### For the owner to decide
These follow from README.md, NOTES.md or the store's design, but could hurt a user. Worst first.
Unless an item says otherwise, A and B are ordinary rooms with `cleaning=2`, and today is 2027-01-09.

1. **Changing a stay that has begun frees a room that's slept in or uncleaned.** A has ann
   (`cycle=8/6 start=2027-01-04 end=2027-01-11`) and bob (`cycle=1/0 start=2027-01-14
   end=2027-01-16`). Ann needs one more night, and `REPLAN room=A worker=ann
   extra=2027-01-12..2027-01-12` gets `PLAN room=A changes=2027-01-04:B`, which moves five nights
   that she has already slept in A. Once AMEND takes that plan, FIND calls A `FREE` for tonight,
   with no cleaning after her. Moving her from today gets `ERR mid_stay`. CANCEL during a stay drops
   the cleaning too. Should rule 4 cover nights already slept? These commands would need a date.
2. **A mistyped date in PURGE removes live bookings, with no undo.** With ann in A until 2027-12-31,
   `PURGE room=A before=2072-01-09` gets `OK removed=1`, and A is `FREE` tonight. The reply doesn't
   say who went. Should a date that's well past the server's clock be refused?
3. **A terminal that starts its IDs again can get `OK` for nothing.** BOOK ann with the ID r1,
   CANCEL her, and send the same BOOK as r1. It gets `OK`, and she has no room. Nothing in the reply
   shows that it's an old one.
4. **A journal that's cut short after a crash loses confirmed changes, and the server still
   starts.** I added 50 rooms, killed the server and cut `state.1` in half. It started with 18 rooms
   and one line in its log. After a clean stop, the same cut is refused with exit code 4. Likewise,
   when the folder was swapped for a copy while in use, one more command got `OK`, and was saved only
   in the old folder. Later ones got `ERR down`.
5. **A swapped name and token are accepted if the name has 16 bytes.** With
   `TOKENS=SECRET:front-desk-terminal`, the server starts, and anyone who sends
   `front-desk-terminal` as the token can change the camp.
6. **One worker can hold two rooms for the same nights.** With ann booked in A, PLAN for the same
   worker and roster gets `PLAN room=B changes=none`, and BOOK takes it without a warning.
7. **PURGE keeps some bookings that the ticket says should go** (NOTES.md's open question). With
   `cycle=7/7 start=2027-03-01 end=2027-04-04` in A, `before=2027-04-05` and `2027-04-06` get
   `OK removed=0`, and `2027-04-07` gets `OK removed=1`. This is the safer reading.
8. **Some refusals lead nowhere.** FIND offers a room with 100 bookings, and BOOK then gets
   `ERR full room`, where PURGE helps only if one has finished. If two bookings across 201 rooms end
   on the same day, PURGE gets `ERR full purge`, and an earlier date removes neither. With memory
   full, a command gets `ERR down`, which says to resend it, though it's CANCEL or PURGE that helps.
