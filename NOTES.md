# Notes

## Open questions
The brief is silent on these. Each has the answer that the program gives today.

- **Whose limit is the limit on heavy days?** Each heavy station has its own, and days at any heavy
  station count toward it. A station with a limit of 3 can't be anyone's fourth heavy day in a row.
- **"Absences that would leave no chain" for which station?** Both readings are shown: the people
  whose own station couldn't be covered, and the people whom an empty station's cover depends on.
- **May shifts overlap at a handover?** No. The service runs one plant with one set of stations, so
  one shift ends before the next begins.

## Rules that must always hold
1. Nobody is placed at a station without a current qualification for it.
2. Nobody is at two stations at once, and no station has two people.
3. Nobody is given more heavy days in a row than the station allows.
4. Applying a chain fills exactly one more station, and empties none.
5. A chain is refused if anyone in it has moved since it was proposed.
6. If any chain could fill a station, the supervisor is offered one, and no other is shorter.
7. Only trainers record qualifications, and only supervisors move people.
