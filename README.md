# Cover the Empty Station

This is an HTTP service that staffs one plant's assembly line, and keeps its data in Postgres.

Minutes before a shift, a welder calls in sick, and the only worker who is free can't weld. But the
painter can weld, and the free worker can paint. The service finds moves like those, and makes them all
at once when a supervisor agrees. It also shows whose absence would leave a station that nobody could fill.

Trainers record who is qualified for which station, workers check in, and supervisors plan shifts and
ask for cover. SPEC.md has the owner's brief, and NOTES.md has the rules that this page doesn't give.

## Words that it uses
- A **station** is a place on the line. It takes one person on each shift, who has to be qualified for it.
- A **spare** is a worker who has checked in to a shift and has no station on it.
- A **chain** is a list of moves that fills an empty station. The first person moves to that station,
  each of the others takes the station that the one before has left, and the last of them is a spare.
- A worker on **standby** is planned as a spare for a shift, whether or not they've checked in yet.
- A shift's **plan** is who has which station and who is on standby. Its **board** shows the plan, and
  who has checked in or is absent.
- A **heavy day** is a date on which someone works at a heavy station, or is planned to. It's the date
  on which their shift starts. Each heavy station limits how many heavy days in a row its worker may have.
- A shift's **risks** are the people whose absence would leave a station with no chain, and the empty
  stations that have none already.

Chains and risks count on the people who have checked in. Until a shift starts, you can also look
**ahead**, which counts on everyone in its plan as well.

## Running it
Postgres 14 or later has to be installed. This builds the service, and serves it at
http://127.0.0.1:8080 on a development database:

    export ADMIN_TOKEN=choose-a-secret-of-16-bytes-or-more
    stet run

For production, build it with `stet release`, and set `DATABASE_URL` too. Any number of servers can
share the database. `PLANT_ZONE` is the plant's time zone (America/Mexico_City by default), and
`HOST`, `PORT` and `HOSTS` say where it listens and which names it answers to.

## An example
This covers an empty welding station. Run it in another shell, with the same `ADMIN_TOKEN` and an empty
database. It needs GNU date, and curl 7.82 or later. The numbers in its comments are the new ids.

```sh
call() { curl -s -X "$2" "127.0.0.1:8080$3" -H "Authorization: Bearer $1" ${4:+--json "$4"}; echo; }
token() { call "$ADMIN_TOKEN" POST "/accounts/$1/token" | cut -d'"' -f4; }

call "$ADMIN_TOKEN" POST /accounts '{"name":"Sara","role":"supervisor"}'    # 2
call "$ADMIN_TOKEN" POST /accounts '{"name":"Toño","role":"trainer"}'       # 3
call "$ADMIN_TOKEN" POST /accounts '{"name":"Beto","role":"worker"}'        # 4
call "$ADMIN_TOKEN" POST /accounts '{"name":"Caro","role":"worker"}'        # 5
call "$ADMIN_TOKEN" POST /stations '{"name":"Weld","heavy_day_limit":3}'    # 1
call "$ADMIN_TOKEN" POST /stations '{"name":"Paint"}'                       # 2
sara=$(token 2) tono=$(token 3) beto=$(token 4) caro=$(token 5)

# Beto paints, and can weld. Caro is a spare who can only paint. Nobody is at Weld.
for skill in 4/qualifications/1 4/qualifications/2 5/qualifications/2; do
  call "$tono" PUT "/workers/$skill" '{"valid_through":"2099-12-31"}'
done
call "$sara" POST /shifts "{\"starts_at\":\"$(date -Is -d '10 min')\",\"ends_at\":\"$(date -Is -d '8 hours')\"}"
call "$sara" PUT /shifts/1/workers/4/station '{"station_id":2}'
call "$beto" POST /shifts/1/workers/4/check-in
call "$caro" POST /shifts/1/workers/5/check-in

call "$sara" GET /shifts/1/risks                       # Weld's cover depends on both of them.
call "$sara" POST /shifts/1/chains '{"station_id":1}'  # Beto goes to Weld, and Caro to Paint.
call "$sara" POST /chains/1/apply
call "$sara" GET /shifts/1/workers/4                   # Beto is at Weld.
```

Asking for cover only proposes a chain, and nobody moves until it's applied. The proposal has these `moves`:

```json
[{"worker_id":4,"worker":"Beto","from_station_id":2,"from_station":"Paint",
  "to_station_id":1,"to_station":"Weld","checked_in":true},
 {"worker_id":5,"worker":"Caro","from_station_id":null,"from_station":null,
  "to_station_id":2,"to_station":"Paint","checked_in":true}]
```

## Routes
Callers send a bearer token. "Office" is anyone but a worker.

| Route | Who | What it does |
|-|-|-|
| `POST /accounts` | Admin | Takes a `name` and a `role`: worker, trainer, supervisor or admin |
| `POST`, `DELETE /accounts/:id/token` | Admin | Replaces or withdraws the account's token. Account 1's is `ADMIN_TOKEN`, so change that instead |
| `GET /accounts` | Anyone | Lists accounts. A worker gets only their own |
| `POST /stations` | Admin | Takes a `name`, and for a heavy one a `heavy_day_limit` of 1 to 31 |
| `PATCH /stations/:id` | Admin | Takes a `name`, `retired` (true or false), or both |
| `GET /stations`, `GET /shifts` | Anyone | Lists the stations, or the shifts that aren't over |
| `PUT`, `DELETE /workers/:id/qualifications/:station` | Trainer | Sets `valid_through`, or revokes it. Replies with `vacated_shift_ids`, where the worker has lost that station and is now on standby |
| `GET /workers/:id/qualifications` | Office, that worker | Lists them |
| `POST /shifts` | Supervisor | Takes `starts_at` and `ends_at` |
| `PATCH /shifts/:id` | Supervisor | Moves `ends_at` earlier or later. A time in the last five minutes ends a running shift now, and an earlier one is a 400. A later one has to fit before the next shift, and within the qualifications of those who have a station |
| `DELETE /shifts/:id` | Supervisor | Cancels one that hasn't started |
| `GET /shifts/:id` | Office | Shows who is where or on `standby`, the empty stations and the spares |
| `GET /shifts/:id/workers/:worker` | Office, that worker | Shows their status and station, and whether they're on `standby` |
| `POST …/:worker/check-in` | Supervisor, that worker | Checks in, from two hours before the shift |
| `POST`, `DELETE …/:worker/absence` | Supervisor, that worker | Reports an absence, which empties their station, or withdraws it. Going home from a running shift also undoes their check-ins to later ones |
| `PUT`, `DELETE …/:worker/station` | Supervisor | Puts them at the empty `station_id`, or takes them off |
| `PUT`, `DELETE …/:worker/standby` | Supervisor | Plans them as a spare, or takes them off standby |
| `POST /shifts/:id/copy` | Supervisor | Copies the stations and standbys of `from_shift_id`, before this shift starts. Replies with those `skipped`, each with a `code`, and the ids of the source's people who are `left_out` of the plan |
| `POST /shifts/:id/chains` | Supervisor | Proposes the shortest chain for the empty `station_id`. It may take `"ahead": true` |
| `GET /chains/:id`, `POST /chains/:id/apply` | Supervisor | Shows a chain and who in it has `checked_in`, or makes all of its moves at once |
| `GET /shifts/:id/risks` | Office | Lists `key_workers`, each with the stations that their absence would leave with no chain, and `uncovered_station_ids`, which have none already. It may take `?ahead=true` |

A request for a chain takes `ahead` in its body, and the risks take it in their query. Any other query
parameter on those two gets a 400 whose `field` names it, as an unknown field in a body does.

A list is paged, so pass its `next` as `?after=` to get the rest. When a rule refuses a request, the
reply is a 409 whose `code` is `no_chain`, `moved`, `already_applied`, `station_filled`,
`station_retired`, `station_in_use`, `not_qualified`, `heavy_day_limit`, `absent`, `has_station`,
`not_checked_in`, `too_early`, `shift_over`, `shift_started`, `shift_overlaps`, `name_taken` or
`token_is_a_setting`.

To retry a write safely, send it with an `idempotency-key` header. If the write succeeded, a repeat under
the same key within a day changes nothing, and gets the first reply. If what that reply showed has since
been deleted, as when a shift was added and then canceled, the repeat gets a 409 with `already_done`
instead. A write that was refused saved nothing, so a repeat runs it again, and may succeed. A request
for a token ignores the key, and always gets a new token.

## What's proved, and what isn't
It's proved that the code that decides only sends people to stations where they're allowed, that it finds
a shortest chain whenever there is one, and that applying a chain fills one more station and empties
none. It's also proved to refuse a chain if anyone in it has moved since it was proposed. Loading the
data for those decisions, saving them and building the replies are only tested. The database checks the
main rules again on every write. The details follow.

### Proved
These are proved of the code that decides, for any data that it's given. What the proofs take on trust
is at the end of this list.

**Who is allowed at a station**
- A worker is allowed exactly when their qualification lasts the shift and all of their heavy days would
  stay within limits, provided that those were within limits before. Heavy days that are over 31 days
  away, which the server doesn't load, then make no difference.
- Even if one of their heavy days is past its limit already, an allowed station takes no other day past
  its limit.
- A placement or a chain only sends people to stations where they're allowed, and never puts two at one.

**Chains and risks**
- The search finds a chain whenever there is one. No other is shorter, and it moves nobody twice.
- Without `ahead`, chains and risks only count on people who have checked in. With it, they also count
  on those who have a station or are on standby.
- Applying a chain fills exactly one more station and empties none. Each mover ends at the station
  that the proposal named, and everyone else stays as they were.
- A chain is refused if anyone in it has moved since it was proposed. Otherwise its moves are accepted
  if the station is empty, and its people can still be counted on and are still allowed where they'd go.
- If a shift had started when the transaction began, a chain is also refused until all of its people
  have checked in. A start after that is checked as it runs. Applying one never checks anyone in.
- The risks list a worker for their own station exactly when no chain could fill it without them, and
  never for a station that someone else is at.
- They list an empty station as uncovered exactly when no chain could fill it. Each is judged alone, so
  two that aren't listed may need the same spare.

**Planning**
- Someone can be put on standby exactly when they have no station and aren't absent.
- A copy never takes anyone off a station, or changes whether they've checked in or are absent.
- A copy gives a person their station, or skips them with the first of these reasons that applies: they
  have another station, it's retired, they're absent, it's filled, they aren't qualified, or they'd have
  too many heavy days. That's proved for one person. That it goes through everyone is only tested.
- Whoever a copy skips, or finds on standby, goes on standby unless they're absent or have a station.
- On a shift that isn't over, a new end is in range exactly when it's after the start, passed no more
  than five minutes ago and doesn't make the shift grow past 24 hours. The end that's chosen is then that
  time, or now if that has passed. Whether it overlaps a shift or outlasts a qualification is checked as
  it runs.

**Every change to someone's place on a shift**

These hold for every route, including any that's added later, unless it's given a new way to save inside
src/roster.stet.
- Only a supervisor can give a worker a station, and only one where that worker is allowed.
- Each change of station, each absence, each undone check-in and each end of a standby counts as a move,
  and a worker's count of moves never goes down. That count is how a chain knows that someone has moved.

The proofs stop at the database and at the reply. They trust that a route loads the right rows, hands
them to the proved code unchanged, and saves all that was decided, and that the caller's role and
`ahead` are passed on correctly. So they don't cover working out a shift's dates, finding which days
someone did heavy work, or keeping retired stations out of placements, chains and risks.

### Checked as it runs
The database refuses a write that would break one of these rules.
- Nobody has two stations on a shift, no station has two people, and shifts don't overlap.
- Nobody is placed without a qualification that lasts the shift, and none is deleted or shortened
  under someone whose shift isn't over. A later end can't outlast one either.
- The saved placements and stints keep the limits on heavy days. A stint is a station that someone
  left during a shift. Rows from before this check are checked once, when it's added.
- Nobody has a retired station on a shift that isn't over.
- Nobody on standby has a station or is absent.
- Each change of station, and each end of a standby, is counted as a move.
- If a shift has started by a chain's commit, everyone in that chain has checked in.
- A shift's start and a station's limit never change. A shift's end never moves into the past. It only
  gets later up to 24 hours from the start, and if the shift still isn't over at the commit.

A stored chain's shape is checked on every call that applies it, and a caller's token is checked again
in each write's transaction.

### Only tested
Everything else is only tested. That includes loading, saving and replies, dates, names and who has which
role, and what happens under races, crashes and retries.
- For chains and risks, it includes ties between chains, which people an *empty* station's cover depends
  on, refusing to look ahead once a shift has started, and refusing unknown query parameters.
- For people, it includes recording stints, what ends a standby, moving someone to standby when their
  qualification is revoked, and finding the check-ins to undo when someone goes home.
- For planning, it includes that a copy is saved whole, who is `left_out` of one, refusing one once the
  shift has started, and that correcting a shift or a station moves nobody and keeps heavy days.

`stet prove` runs the proofs, and `stet test --scripts` runs the tests, which work as follows.
- The server is compared with a plain model (src/model.tests) over six shifts on three dates, one of
  them a night. That covers earlier and later ends, retired stations, standbys, copies, looking ahead,
  each refusal of a move, the saved rows, the board and the risks.
- Those runs also check, without the model (src/audit.tests), that nobody who has gone home is still
  checked in, that nobody leaves a plan unasked, and that a copy accounts for everyone on the source's board.
- Every route is tried as every role, and no reply may tell a worker about another's attendance or
  qualifications.
- Every write is tried with a token that ends while the request is on its way.
- Requests that could clash are raced against each other, and against a shift's start or end. Another
  program's writes are raced against the database's checks, at each isolation level.
- Two real servers share one database, and run a plant of 2,000 stations and 3,000 workers.

## Limits
### In everyday use
- Heavy work is counted by the date on which a shift starts, and not by hours. Two heavy shifts that
  start on one date are one heavy day, and work past midnight adds none. So nights that start on Monday
  at 23:30 and on Wednesday at 00:00 aren't in a row.
- The program can't tell a no-show from someone who forgot to check in, or a mistaken placement from one
  that was worked. A no-show holds their station until they're reported absent or taken off.
- A station can't be given a limit later, or have its limit changed.
- Nothing records that someone has left the plant, so a copy plans them again, and they count ahead.
- A check-in cancels an absence, even one that a supervisor reported.
- `left_out` warns only once. Being listed there doesn't add someone to the new shift's board, so a copy
  of that shift doesn't list them again.
- Names that differ only in case, or in how an accent is encoded, are different names.

### In running a server
- `/healthz` doesn't ask the database, so it can say that all is well while that's unreachable.
- Callers aren't limited. One who sends a new `idempotency-key` each time can store gigabytes in a
  day, until their token is withdrawn.
- If a server freezes during a write, the workers in that write can't be changed for about
  15 seconds, and the stations that it fills can't be retired, or filled on another shift. No shift
  can be given a later end in that time.

### In a very large plant
- With 2,000 stations and 3,000 workers, proposing a chain of 2,000 moves took under a second. Applying
  it took under two, and copying the whole plan took about one.
- A proposal or the risks load the qualifications of everyone on the shift. With 775,000 they worked,
  and with 1.3 million they ran out of the request's memory.
- Copying a plan starts again if it conflicts with another write, such as a check-in. With 70 check-ins
  a second, 2,000 stations took up to 3 seconds. 10,000 took 3 seconds in a quiet plant, but in that
  rush they got a 503 after 30, with nothing saved.
- A later end holds up every placement while it commits. That took under 0.1 seconds with 3,000
  accounts and 2,000 stations, and under 2 with 100,000 and 10,000.

### In rare races
- A copy, a proposal ahead or a cancellation that's held up can land just after the shift's start.
- A chain needs its people's check-ins if the shift starts before its commit's last check. If the shift
  starts in the instant between that check and the end of the commit, the chain counts as applied before
  the start. Its moves may then appear just after the start, for people who haven't checked in.
- A later end is refused if the old one passes before its commit's last check. If that passes in the
  instant between the check and the end of the commit, a request may be told that the shift is over
  though it carries on. Its stations still can't be retired, or its people left unqualified.
- The database's checks on qualifications, heavy days and retired stations also hold for another program's
  writes. They only make a write wait for others about the same worker, or that fill or retire the same
  station. A later end waits for all of those, but could miss a program that adds both a worker and a
  station meanwhile, and places one at the other.
