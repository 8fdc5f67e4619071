# Notes

## Open questions
Each has the answer that the program gives today.

- **Does a chain "show a station", so that it has to say whether that's retired?** No. A chain, a
  board and a qualification only refer to stations. `retired` is in the replies under `/stations`.
- **Does a stored name with spaces at its ends, such as "Weld ", take the name "Weld"?** No. Stored
  names are compared as they are, so "Weld" can be added beside it. Rename the old one instead.

## Rules that must always hold
1. Nobody is placed at a station without a current qualification for it.
2. Nobody is at two stations at once, and no station has two people.
3. Nobody is given more heavy days in a row than the station allows.
4. Applying a chain fills exactly one more station, and empties none.
5. A chain is refused if anyone in it has moved since it was proposed.
6. If any chain could fill a station, the supervisor is offered one, and no other is shorter.
7. Only trainers record qualifications, and only supervisors move people.
8. Once a token has been withdrawn or replaced, no write that hasn't begun is saved with it.
9. Nobody has a retired station on a shift that isn't over, even when requests arrive together.
10. Correcting a shift or a station never moves anyone, and never wipes out a heavy day.

## Other rules
- A qualification is current for a shift if its `valid_through` is no earlier than the date on which
  the shift ends, at the plant. One that runs out at midnight doesn't cover that night's shift.
- Revoking or shortening a qualification takes the worker off that station on every shift that isn't
  over and that it no longer covers, including one that's running.
- Each heavy station has its own limit, and days at any heavy station count toward it, even one that
  has been retired. A station with a limit of 3 can't be anyone's fourth heavy day in a row.
- A night's heavy work belongs to the date on which it starts. So nights that start on Monday at 23:30
  and on Wednesday at 00:00 aren't in a row. Two heavy shifts that start on one date are one heavy day.
- Planned heavy days count as well as past ones, so a move is refused if it would push a day that's
  already planned past its limit.
- Someone who is taken off a heavy station keeps that heavy day if the shift had started and they had
  checked in. Someone who is left on the plan keeps it too, even if they never checked in.
- A database from the first release is only upgraded if its saved heavy days are within their limits,
  which only an edit by hand could undo. If the step `check_saved_heavy_days` is rejected, run its
  statement in psql to see the worker and the day, and correct that row.
- A station counts as filled by whoever is planned there, until they're reported absent or taken off.
- Only people who have checked in are used in a chain, or count as spares. So before check-in opens,
  the risks list everyone who is planned.
- The risks show both the people whose own station couldn't be covered, and the people whom an empty
  station's cover depends on.
- The risks judge each station alone. If two are empty and one spare could fill either, neither is
  listed as uncovered, though only one can be filled.
- Someone who was absent and comes back is a spare, and doesn't get their station back.
- "Moved" means any change of station or any absence on that shift, even one that was later undone.
- A proposal reserves nobody. If two share a person, the first to be applied wins.
- Between equally short chains, each station goes to the worker with the lowest id.
- Shifts don't overlap, even at a handover. One lasts at most 24 hours, and once it's over, nothing on
  it can be changed.
- A shift's start never changes. Its end can be brought forward to any time after the start, but never
  put back, even to undo a correction. On a running shift, a time that has passed ends it now.
- `last_day` follows a corrected end, and the time that's freed can go to another shift. Stations,
  check-ins, proposals and heavy days stay as they were.
- Spaces at the ends of a station's or an account's name are dropped, including tabs, line breaks and
  no-break spaces. What's left has to have 1 to 100 characters. Stored names stay as they are.
- A station can't take another's name, even a retired one's. A request that renames and retires one
  does both or neither, and `name_taken` comes before `station_in_use`.
- A station can't be retired while anyone has it on a shift that isn't over.
- A retired station is never listed as empty, even on a past shift's board, and is never in the risks.
  Its qualifications are kept and can still be recorded. Brought back, it's an ordinary empty station.
- Placing someone at a retired station, asking for its cover or applying a chain for it gets
  `station_retired`. Of the other 409s, only `shift_over` and `already_applied` come first. The chain
  is kept, and can be applied once the station is back.
- An account's role and a station's limit can't be changed, and accounts and stations can't be
  deleted. To shut out someone who has left, withdraw their token and report them absent on their
  shifts. If they've checked in and are only taken off their station, they become a spare.
- Account 1 signs in by `ADMIN_TOKEN` alone. An upgrade ends any token that was stored for it.
- Callers' requests aren't limited.
