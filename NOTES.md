# Notes

## Rules that must always hold
1. Nobody is placed at a station without a current qualification for it.
2. Nobody is at two stations at once, and no station has two people.
3. Nobody is given more heavy days in a row than the station allows.
4. Applying a chain fills exactly one more station, and empties none.
5. A chain is refused if anyone in it has moved since it was proposed.
6. If any chain could fill a station, the supervisor is offered one, and no other is shorter.
7. Only trainers record qualifications, and only supervisors move people.
8. Once a token has been withdrawn or replaced, no write that hasn't begun is saved with it.
9. Nobody has a retired station on a shift that isn't over, even when requests arrive together.
10. Correcting a shift or a station never moves anyone, and never wipes out a heavy day.
11. Once a shift has started, no chain moves anyone who hasn't checked in.
12. A copy never takes anyone off a station, and never makes a placement that would be refused by hand.
13. Without `ahead`, no chain or risk counts on anyone who hasn't checked in, or on a check-in that
    someone made before they went home.
14. No two shifts overlap, even when requests arrive together.
15. A shift that's over is never reopened.
16. After a copy, everyone on the source's board has a station, is on standby, is absent or is in
    `left_out`.

## Other rules
These are the rules that neither SPEC.md nor README.md gives.

- **Qualifications.** One is current for a shift if its `valid_through` is no earlier than the date on
  which the shift ends, at the plant. So one that runs out at midnight doesn't cover that night's shift.
  Revoking or shortening one moves the worker from that station to standby on every shift that isn't
  over and that it no longer covers, including one that's running.
- **Heavy days.** Days at any heavy station, even a retired one, count toward each station's limit. A
  station with a limit of 3 can't be anyone's fourth heavy day in a row. Planned days count as well as
  past ones, so a move is refused if it would push a day that's already planned past its limit. Someone
  who leaves a heavy station keeps that day if the shift had started and they had checked in. Someone
  who is left on the plan keeps it even if they never checked in.
- **Standby.** Getting a station or being reported absent ends a standby, and checking in doesn't. Being
  taken off a station by a supervisor, or coming back from an absence, doesn't begin one. Taking someone
  off standby who isn't on it doesn't add them to the board.
- **Absences.** Someone who comes back from an absence doesn't get their station back. Someone goes home
  when they're `present` on a running shift and are reported absent from it. On each shift that hasn't
  started, they then go from `present` to `expected`, and keep their station or standby. Withdrawing the
  absence doesn't bring those check-ins back, but they can check in again.
- **Chains.** Between equally short chains, each station goes to the worker with the lowest id. A proposal
  reserves nobody, so if two share a person, the first to be applied wins. "Moved" means any change of
  station, any absence, an undone check-in or being taken off standby on that shift, even if it was later
  put back. Being put on standby isn't a move. A move's `checked_in` is as of the reply.
- **Looking ahead.** Once the shift has started, `ahead` gets `shift_started`, whatever station was asked
  for. A chain that was proposed ahead is kept, and gets `not_checked_in` until everyone in it has checked
  in. Every other refusal comes before that one. Without `ahead`, the risks list everyone who has a
  station until check-in opens. `spare_ids` never has anyone who hasn't checked in. The risks ignore a
  body, so `{"ahead": true}` there gets the risks without `ahead`.
- **Copies.** A copy takes the source as it now stands, without its check-ins or absences, and is saved
  whole or not at all. Someone who's already at their station isn't listed as skipped. Whoever it skips,
  or finds on standby on the source, goes on standby unless they're absent or have a station, even if
  they were taken off standby since an earlier copy. It doesn't plan anyone else who's on the source's
  board, and `left_out` has their ids, lowest first, unless they have a station, a standby or an absence
  on this shift. A copy onto its own source is a 400, whatever state that shift is in. `shift_started`
  and `shift_over` come before an unknown source's 404.
- **A shift's end.** A shift lasts at most 24 hours, and once it's over, nothing on it can be changed.
  Until then its end can be moved any number of times, as far as the next shift's start. `last_day`
  follows the end, and a chain that was proposed earlier is judged by the new one. The refusals come in
  this order: `shift_over`, a 400, `shift_overlaps`, `not_qualified`. That last one names a worker and
  their station, so renew the qualification or take them off the station, and ask again. An end at
  midnight needs no qualification for the new date.
- **Names.** Spaces at the ends of a station's or an account's name are dropped, including tabs, line
  breaks and no-break spaces. What's left has to have 1 to 100 characters. A station can't take
  another's name, even a retired one's, but "Weld" can be added beside a "Weld " that an early release
  stored.
- **Retired stations.** A request that renames and retires a station does both or neither, and
  `name_taken` comes before `station_in_use`. A retired station is never listed as empty, even on a past
  shift's board, and is never in the risks. Its qualifications are kept and can still be recorded.
  Placing someone there, asking for its cover or applying a chain for it gets `station_retired`, and of
  the other 409s only `shift_over`, `shift_started` and `already_applied` come first. Brought back, it's
  an ordinary empty station, and that chain can be applied.
- **People who leave.** An account's role can't be changed, and accounts and stations can't be deleted.
  To shut out someone who has left, withdraw their token and report them absent on their shifts. If
  they've checked in and are only taken off their station, they become a spare. Revoking their
  qualifications keeps them off stations and out of chains, but not off standby.
- **Upgrades.** An upgrade ends any token that was stored for account 1. A database from the first
  release is only upgraded if its saved heavy days are within their limits, which only an edit by hand
  could undo. If the step `check_saved_heavy_days` is rejected, run its statement in psql to see the
  worker and the day, and correct that row.
