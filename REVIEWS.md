# Reviews

## 2027-01-07, at 5dd1187
**No bug found,** beyond the gaps that README.md and NOTES.md already name. Those that could hurt
someone are listed below.

### What was tried
All of it was against the built server, on Postgres 15, in the default time zone.
- 16,000 random steps, compared with a new brute-force model: placements, absences, standbys,
  qualifications, ends, copies, chains and risks, over five shifts. Nothing differed.
- Odd names, ids, dates, fractions of a microsecond, unknown fields, paging, strangers, each role, and
  repeats under an `idempotency-key`.
- Ten callers on two servers for 45 s, with one server killed and restarted several times. There was no
  5xx, and nobody was left unqualified, at a retired station or past a heavy limit.
- Ending a shift now while another request ran it late, 150 times. It always stayed over.
- 2,000 stations and 3,000 workers. A later end took under 0.4 s during a copy, or during 130 placements
  a second. With 1.4 million past attendances, a copy took under 1 s, and seven at once took 8 s.

### For the owner to decide
Each was seen, and each follows from README.md or NOTES.md. The worst is first.
1. **Heavy work past midnight isn't counted for that date.** With a limit of 1, someone is at a heavy
   station on Friday from 14:00 to 22:00, and on Sunday from 06:00. Friday's end can be put at 14:00 on
   Saturday, so they do heavy work on three dates in a row. Without overtime, they can also have the
   nights that start on Friday at 23:30 and on Sunday at 00:00. Should those be refused?
2. **Someone who never checked in loses their heavy day if they go home.** With a limit of 1, they've
   had a heavy station for seven hours, and tomorrow's gets `heavy_day_limit`. Once they report an
   absence, tomorrow's is accepted. That's right for a no-show, but not if they just forgot to check in.
3. **The risks can look safe when a station will stay empty.** With two empty stations and one spare who
   could fill either, `uncovered_station_ids` is empty. And an hour into a shift, a station whose worker
   never came isn't listed as empty, and asking for its cover gets `station_filled`.
4. **A shift can be reported over, and then carry on,** though the ticket and rule 15 say that it's never
   reopened. A later end was timed to commit just as the old end passed, while other requests wrote to
   the shift. In 7 of 250 tries it got 200, and one of them got `shift_over`. It takes very exact timing.
5. **One qualification can block the whole crew's overtime.** If it runs out today, an end at 00:00:01
   gets `not_qualified`. If that isn't put right before the old end, the shift is over for everyone.
   This is the open question in NOTES.md.
6. **Two slips of the hand can't be undone.** Giving a running shift an end that passed a minute ago, as
   with a wrong UTC offset, ends it for good. Giving a qualification last year's date takes the worker
   off that station on every open shift, and correcting the date doesn't put them back.
7. **Someone who has left is still planned.** After their token is withdrawn, a copy gives them their
   station, and skips nobody. The ticket settled on this.

Also seen, as README.md says: a server that froze during a copy held up a later end for 15 s, and with
1.3 million qualifications the risks got a 507. README.md says that a repeat gets the first reply, but
a refused write runs again, and repeating the addition of a since-canceled shift gets `already_done`.

## 2027-01-07, at 0c3f868
**No bug found.** This review looked where the one above didn't, and adds to its list for the owner.

### What was tried
All of it was against the built server, on Postgres 15.
- 2,000 shifts and their corrected ends in twelve time zones, around changes of the clocks up to the
  year 8999, with the database set to another date style, zone and isolation level. The dates matched
  Python's, apart from Havana's this winter. The program's zone data is 2026f, and Python's was 2025b.
- 4,860 cut connections to the database, 1,515 of them just after a commit, while eight callers planned,
  covered and copied, and retried under an `idempotency-key`. Nothing was lost, doubled or half saved.
- Upgrades from four earlier builds, during a shift with a chain waiting. Tokens, chains, heavy days and
  stored replies all carried over. So did a `pg_dump` and a restore, and each old build still started.
- Rushes of keyed writes on two servers, with up to 2,000 stations: 128 check-ins at a time, and 28
  copies or later ends at once. All of them worked, and no heavy limit was passed.
- Copying 2,000 stations onto a shift while up to 70 people a second checked in to it, or one did so in
  a loop. It took up to 2.5 s, or 5.1 s with the database 4 ms away.
- A chain that was held up in mid-write, while its mover went sick or lost the qualification, the shift
  started or was ended, or the token was withdrawn. Only the start showed anything, which is number 14.
- README.md's example, bad values of `PLANT_ZONE`, and repeats of a proposal after it was applied.

### For the owner to decide
Each was seen, and the worst is first. The numbers go on from the list above.

8. **The heavy limit doesn't count hours.** With a limit of 1, someone can have a heavy station on the
   shifts that start at 00:00, 06:00, 14:00 and 22:00 on one date, which is 30 hours with no break.
9. **Someone who has gone home sick can still be used as cover.** If they had checked in early for the
   next shift, they stay `present` on that one, and its chain picks them. A check-in also cancels an
   absence, even one that a supervisor reported. So does a late retry that has no `idempotency-key`.
10. **One sick day drops a person from the plans that are copied from it.** Ana is absent, and a chain
    sends Beto to Weld and Caro from standby to Paint. A copy keeps that cover, leaves Ana out, has
    nobody on standby, and lists nobody as `skipped`. Someone whose qualification for their station is
    revoked also leaves the plan, so looking ahead gets `no_chain` for another that they could fill.
11. **A heavy day that wasn't worked can't be taken back.** With a limit of 1, tomorrow gets
    `heavy_day_limit` for someone who was put at Weld by mistake and moved at once, during a shift. It
    does too for a no-show who was left on the plan, and once the shift is over that can't be corrected.
12. **A station that was added without its heavy limit can't be given one.** That gets a 400. It has to
    be replaced, with every qualification recorded again, and the days worked there stay light.
13. **One worker's token can fill the disk.** Check-ins with new keys stored 9.6 MB in 15 s, which
    would be about 55 GB in a day.
14. **A chain that's sent just before the start can land after it, without a check-in,** despite rule 11.
    It was sent 1.5 s early, and held up by a lock taken in psql. After the start, the board showed its
    mover on standby, and 4 s into the shift the chain put them at the station, still `expected`.

Also seen: `/healthz` says `ok` while the database is unreachable. A misspelled `?ahead=true` is ignored,
and so is one on a request for a chain, which takes it in the body. "Weld" and "weld" can both be
stations, and so can two spellings of "Línea" that look the same. A server from before standby that's
left running after an upgrade gives a 400 for the absence of someone on standby.
