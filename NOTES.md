# Notes

## Open questions
The brief is silent on these. Each has the answer that the program gives today.

- **Whose limit is the limit on heavy days?** Each heavy station has its own, and days at any heavy
  station count toward it. A station with a limit of 3 can't be anyone's fourth heavy day in a row.
- **"Absences that would leave no chain" for which station?** Both readings are shown: the people
  whose own station couldn't be covered, and the people whom an empty station's cover depends on.
- **May shifts overlap at a handover?** No. The service runs one plant with one set of stations, so
  one shift ends before the next begins.
- **Should the risks count vacancies that compete?** They judge each station alone. If two are empty
  and one spare could fill either, neither is listed as uncovered, though only one can be filled.
- **Which day is a night shift's heavy work?** The date on which it starts. So nights that start on
  Monday at 23:30 and on Wednesday at 00:00 aren't in a row. Counting every date that a shift touches
  would catch that, but would make a single night two heavy days.
- **Should a mistake in a shift or a station be correctable?** A shift that has started can't be
  ended, so it blocks others for up to 24 hours. A station can't be renamed or retired, and its name
  is compared exactly, so "Weld " is a second station that stays empty on every board.
- **Should a caller's requests be limited?** They aren't. One who sends a new `idempotency-key` each
  time can store gigabytes in a day, until their token is withdrawn.

## Rules that must always hold
1. Nobody is placed at a station without a current qualification for it.
2. Nobody is at two stations at once, and no station has two people.
3. Nobody is given more heavy days in a row than the station allows.
4. Applying a chain fills exactly one more station, and empties none.
5. A chain is refused if anyone in it has moved since it was proposed.
6. If any chain could fill a station, the supervisor is offered one, and no other is shorter.
7. Only trainers record qualifications, and only supervisors move people.
8. Once a token has been withdrawn or replaced, no write that hasn't begun is saved with it.

## Other rules
- A qualification is current for a shift if its `valid_through` is no earlier than the date on which
  the shift ends, at the plant. One that runs out at midnight doesn't cover that night's shift.
- Revoking or shortening a qualification takes the worker off that station on every shift that isn't
  over and that it no longer covers, including one that's running.
- Two heavy shifts that start on one date are one heavy day.
- Planned heavy days count as well as past ones, so a move is refused if it would push a day that's
  already planned past its limit.
- Someone who is taken off a heavy station keeps that heavy day if the shift had started and they had
  checked in. Someone who is left on the plan keeps it too, even if they never checked in.
- A database from the first release is only upgraded if its saved heavy days are within their limits,
  which only an edit by hand could undo. If the step `check_saved_heavy_days` is rejected, run its
  statement in psql to see the worker and the day, and correct that row.
- A station counts as filled by whoever is planned there, until they're reported absent or taken off.
- Only people who have checked in are used in a chain, or count as spares. So before check-in opens,
  the risks list everyone who is planned.
- Someone who was absent and comes back is a spare, and doesn't get their station back.
- "Moved" means any change of station or any absence on that shift, even one that was later undone.
- A proposal reserves nobody. If two share a person, the first to be applied wins.
- Between equally short chains, each station goes to the worker with the lowest id.
- A shift lasts at most 24 hours. Once it's over, nothing on it can be changed.
- An account's role and a station's limit can't be changed, and accounts and stations can't be
  deleted. To shut out someone who has left, withdraw their token and report them absent on their
  shifts. If they've checked in and are only taken off their station, they become a spare.
- Account 1 signs in by `ADMIN_TOKEN` alone. An upgrade ends any token that was stored for it.
