# Notes

## Open questions
Each has the answer that the program gives today.

- **Should the risks refuse a body?** They ignore one, so `{"ahead": true}` there gets the risks without
  `ahead`. Only unknown query parameters were asked to be refused, and only for cover and the risks.

## Rules that must always hold
1. Nobody is placed at a station without a current qualification for it.
2. Nobody is at two stations at once, and no station has two people.
3. Nobody is given more heavy days in a row than the station allows.
4. Applying a chain fills exactly one more station, and empties none.
5. A chain is refused if anyone in it has moved since it was proposed.
6. If any chain could fill a station, the supervisor is offered one, and no other is shorter.
7. Only trainers record qualifications, and only supervisors move people.
8. Once a token has been withdrawn or replaced, no write that hasn't begun is saved with it.
9. Nobody has a retired station on a shift that isn't over, even when requests arrive together.
10. Correcting a shift or a station never moves anyone, and never wipes out a heavy day.
11. Once a shift has started, no chain moves anyone who hasn't checked in.
12. A copy never takes anyone off a station, and never makes a placement that would be refused by hand.
13. Without `ahead`, no chain or risk counts on anyone who hasn't checked in, or on a check-in that
    someone made before they went home.
14. No two shifts overlap, even when requests arrive together.
15. A shift that's over is never reopened.
16. After a copy, everyone on the source's board has a station, is on standby, is absent or is in
    `left_out`.

## Other rules
- A qualification is current for a shift if its `valid_through` is no earlier than the date on which
  the shift ends, at the plant. One that runs out at midnight doesn't cover that night's shift.
- Revoking or shortening a qualification takes the worker off that station on every shift that isn't
  over and that it no longer covers, including one that's running. They go on standby there.
- Each heavy station has its own limit, and days at any heavy station count toward it, even one that
  has been retired. A station with a limit of 3 can't be anyone's fourth heavy day in a row.
- A night's heavy work belongs to the date on which it starts. So nights that start on Monday at 23:30
  and on Wednesday at 00:00 aren't in a row. Two heavy shifts that start on one date are one heavy day.
- Planned heavy days count as well as past ones, so a move is refused if it would push a day that's
  already planned past its limit.
- Someone who is taken off a heavy station keeps that heavy day if the shift had started and they had
  checked in. Someone who is left on the plan keeps it too, even if they never checked in.
- A database from the first release is only upgraded if its saved heavy days are within their limits,
  which only an edit by hand could undo. If the step `check_saved_heavy_days` is rejected, run its
  statement in psql to see the worker and the day, and correct that row.
- A station counts as filled by whoever is planned there, until they're reported absent or taken off.
- Someone on standby is planned as a spare. They have no station and aren't absent, and getting a
  station or being reported absent ends it. Checking in doesn't. Being taken off a station by a
  supervisor, or withdrawing an absence, doesn't begin one. Taking someone off standby who isn't on it
  doesn't add them to the board.
- Without `ahead`, only people who have checked in are used in a chain. So before check-in opens, the
  risks list everyone who is planned. `spare_ids` never has anyone who hasn't checked in.
- With `ahead`, everyone who has a station or is on standby counts too. Ties don't favor those who have
  checked in. Once the shift has started it gets `shift_started`, whatever station was asked for.
- A chain that was proposed ahead checks nobody in. Once the shift has started, it gets
  `not_checked_in` until everyone in it has checked in, and is kept. That includes a shift that starts
  while the chain is being applied. Every other refusal comes first.
- A move's `checked_in` is as of the reply, so it's false again for someone who has gone home sick.
- The risks show both the people whose own station couldn't be covered, and the people whom an empty
  station's cover depends on.
- The risks judge each station alone. If two are empty and one spare could fill either, neither is
  listed as uncovered, though only one can be filled.
- Someone who was absent and comes back is a spare, and doesn't get their station back.
- Someone goes home when they're `present` on a running shift and are reported absent from it. That
  undoes their check-in on every shift that hasn't started, where they become `expected` and keep their
  station or standby. Withdrawing the absence doesn't bring it back, but they can check in again. No
  other absence changes another shift.
- "Moved" means any change of station, any absence, an undone check-in or being taken off standby on
  that shift, even if it was later put back. Being put on standby isn't a move.
- A proposal reserves nobody. If two share a person, the first to be applied wins.
- Between equally short chains, each station goes to the worker with the lowest id.
- A copy gives each person the station that they now have on the source, and is saved whole or not at
  all. It leaves the stations that are already assigned, and copies no check-ins or absences.
- A copy skips someone who has another station with `has_station`, and anyone else with the refusal
  that placing them by hand would get. Someone who's already at their station isn't listed.
- Whoever a copy skips, or finds on standby on the source, goes on standby unless they're absent or
  have a station. That includes someone who was taken off standby since an earlier copy.
- A copy doesn't plan anyone who has no station or standby on the source, such as someone who was
  absent. `left_out` has their ids, lowest first, unless they have a station, a standby or an absence on
  this shift. Being listed doesn't add them to its board, so a copy of that shift doesn't list them.
- Nothing records that someone has left the plant, so a copy plans them again, and they count ahead.
  Revoking their qualifications keeps them off stations and out of chains, but not off standby.
- A copy onto its own source is a 400, whatever state that shift is in. `shift_started` and
  `shift_over` come before an unknown source's 404.
- Shifts don't overlap, even at a handover. One lasts at most 24 hours, and once it's over, nothing on
  it can be changed.
- A shift's start never changes. Until it's over, its end can be moved either way, any number of times,
  to any time after the start. On a running shift, a time in the last five minutes ends it now, and an
  earlier one is a 400. `shift_over` comes first.
- A later end may meet the next shift's start, and that shift is never changed to make room. Its
  refusals come in this order: `shift_over`, the 400 for over 24 hours, `shift_overlaps`, `not_qualified`.
- `last_day` follows a corrected end, and the time that's freed can go to another shift. Stations,
  check-ins, proposals and heavy days stay as they were, so overtime past midnight adds no heavy day.
- A later end that would outlast someone's qualification for their station gets `not_qualified`, which
  names one such worker and station. Renew the qualification or take them off the station, and ask
  again. An end at midnight needs neither.
- Only those who have a station can hold up a later end. A chain that was proposed earlier is judged by
  the new `last_day` when it's applied, so it can then get `not_qualified`.
- Spaces at the ends of a station's or an account's name are dropped, including tabs, line breaks and
  no-break spaces. What's left has to have 1 to 100 characters. Stored names stay as they are,
  and are compared as they are, so "Weld" can be added beside a stored "Weld ".
- A station can't take another's name, even a retired one's. A request that renames and retires one
  does both or neither, and `name_taken` comes before `station_in_use`.
- A station can't be retired while anyone has it on a shift that isn't over.
- A retired station is never listed as empty, even on a past shift's board, and is never in the risks.
  Its qualifications are kept and can still be recorded. Brought back, it's an ordinary empty station.
- Only the replies under `/stations` say whether a station is `retired`. A chain, a board and a
  qualification just refer to stations.
- Placing someone at a retired station, asking for its cover or applying a chain for it gets
  `station_retired`. Of the other 409s, only `shift_over`, `shift_started` and `already_applied` come
  first. The chain is kept, and can be applied once the station is back.
- An account's role and a station's limit can't be changed, and accounts and stations can't be
  deleted. To shut out someone who has left, withdraw their token and report them absent on their
  shifts. If they've checked in and are only taken off their station, they become a spare.
- Account 1 signs in by `ADMIN_TOKEN` alone. An upgrade ends any token that was stored for it.
- Callers' requests aren't limited.
