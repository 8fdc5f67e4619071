# Reviews

## 2027-01-07, at 5dd1187
**No bug found,** beyond the gaps that README.md and NOTES.md already name. Those that could hurt
someone are listed below.

### What was tried
All of it was against the built server, on Postgres 15, in the default time zone.
- 16,000 random steps, compared with a new brute-force model: placements, absences, standbys,
  qualifications, ends, copies, chains and risks, over five shifts. Nothing differed.
- Odd names, ids, dates, fractions of a microsecond, unknown fields, paging, strangers, each role, and
  repeats under an `idempotency-key`.
- Ten callers on two servers for 45 s, with one server killed and restarted several times. There was no
  5xx, and nobody was left unqualified, at a retired station or past a heavy limit.
- Ending a shift now while another request ran it late, 150 times. It always stayed over.
- 2,000 stations and 3,000 workers. A later end took under 0.4 s during a copy, or during 130 placements
  a second. With 1.4 million past attendances, a copy took under 1 s, and seven at once took 8 s.

### For the owner to decide
Each was seen, and each follows from README.md or NOTES.md. The worst is first.
1. **Heavy work past midnight isn't counted for that date.** With a limit of 1, someone is at a heavy
   station on Friday from 14:00 to 22:00, and on Sunday from 06:00. Friday's end can be put at 14:00 on
   Saturday, so they do heavy work on three dates in a row. Without overtime, they can also have the
   nights that start on Friday at 23:30 and on Sunday at 00:00. Should those be refused?
2. **Someone who never checked in loses their heavy day if they go home.** With a limit of 1, they've
   had a heavy station for seven hours, and tomorrow's gets `heavy_day_limit`. Once they report an
   absence, tomorrow's is accepted. That's right for a no-show, but not if they just forgot to check in.
3. **The risks can look safe when a station will stay empty.** With two empty stations and one spare who
   could fill either, `uncovered_station_ids` is empty. And an hour into a shift, a station whose worker
   never came isn't listed as empty, and asking for its cover gets `station_filled`.
4. **A shift can be reported over, and then carry on,** though the ticket and rule 15 say that it's never
   reopened. A later end was timed to commit just as the old end passed, while other requests wrote to
   the shift. In 7 of 250 tries it got 200, and one of them got `shift_over`. It takes very exact timing.
5. **One qualification can block the whole crew's overtime.** If it runs out today, an end at 00:00:01
   gets `not_qualified`. If that isn't put right before the old end, the shift is over for everyone.
   This is the open question in NOTES.md.
6. **Two slips of the hand can't be undone.** Giving a running shift an end that passed a minute ago, as
   with a wrong UTC offset, ends it for good. Giving a qualification last year's date takes the worker
   off that station on every open shift, and correcting the date doesn't put them back.
7. **Someone who has left is still planned.** After their token is withdrawn, a copy gives them their
   station, and skips nobody. The ticket settled on this.

Also seen, as README.md says: a server that froze during a copy held up a later end for 15 s, and with
1.3 million qualifications the risks got a 507. README.md says that a repeat gets the first reply, but
a refused write runs again, and repeating the addition of a since-canceled shift gets `already_done`.
