# Reviews

## 2027-01-07, at 5b1519e
Two bugs, both with large amounts of data. No wrong answer, lost data or leak was found.

### What was tried
All on the built program, with Postgres 15 on 4 cores.
- A second model, written for this review, agreed with the server on 122 runs of 220 random steps:
  places, refusals, queues, pass-overs, notices and both reports, around the end of a week.
- 40 callers sent 6,700 claims, stand-ins, moves and resizes to two copies at once. No shift was
  overfilled, no place was unsound, and nobody eligible was left waiting for a free one.
- The server was killed 25 times during 3,900 stand-ins with idempotency keys. Each was done once.
- Strangers, other volunteers' ids, reused keys, malformed bodies, odd text, times at both ends of
  the calendar, and a shift that starts between two requests.
- 1,000 waiting with crowded schedules, and years of history. Those rows were added with `psql`, as
  test/moves.py does, and then analyzed.

### Bugs
**1. After years of use, a large move takes over 10 seconds, and in the end can't be done at all.**
- Input: one site, and 2,000 volunteers with caps of 40. There are 50,000 three-hour shifts spread
  evenly over the last five years, with 20 people on each. So everyone has 500 past places, or about
  two a week. One future shift requires `dbs`, and has 1,000 of them on it and the other 1,000 waiting.
  The staff's `dbs` expires as it ends, and the others' lasts. Nobody has another upcoming place or
  waitlist. Move it an hour later, with `release` true.
- Right answer: 200 within 10 seconds. The moves ticket asked for that and NOTES.md promises it. The one
  exception doesn't apply, since nobody is promoted onto another shift.
- What it did: 200 after 21 s, and 23 s on a second run. With a longer history it gave 503 "it may have
  been done, so check before you try again", and the shift hadn't moved. NOTES.md allows that only for
  tens of thousands of promotions, and this has 1,000.

  | Past shifts | Past places each | The move |
  |-|-|-|
  | 2,500 | 50 | 1 s |
  | 25,000 | 250 | 5 s |
  | 25,000 | 500 | 9 to 13 s |
  | 50,000 | 500 | 21 to 23 s |
  | 80,000 | 800 | 503 after 31 s |

  With 50,000 past shifts, raising a capacity from 1 to 1,000 with 1,000 waiting took 24 s too. A move
  that released and promoted nobody took 0.1 s.

**2. The conflict report gets 500 when there are very many travel times.** Few charities would meet this.
- Input: 1,000 sites, with a time of 0 recorded for every pair. 20,000 upcoming ten-minute shifts, 20
  minutes apart, go round the sites, each with one of 2,000 volunteers. Send `GET /conflicts`.
- Right answer: an empty page within 10 seconds, as NOTES.md promises for 20,000 places with no
  conflict. Nothing limits the number of sites.
- What it did: 500 "this needs more CPU time than a request's limit of 250 ms: ask for less at a time".
  With 600 sites, it answered in 1 s.

### For the owner to decide
README.md or NOTES.md allows each of these, or doesn't rule it out. Each was seen, and could hurt someone.
1. **A volunteer who's shut out is still promoted.** Cy was first on a waitlist, and was shut out as
   README.md says, with a new token. When a place opened, Cy got it ahead of Bob, and can't read the
   notice. Neither report shows it. README.md doesn't say to take them off their waitlists and shifts.
2. **One eligible person on the waitlist blocks every stand-in who isn't ahead of them.** Ann is on a
   full shift, and Cy is waiting. Bob in place of Ann gets 409 `shift_full`. This is the open question in
   NOTES.md.
3. **Someone who's replaced can be put on another shift at the same hour.** Ann was on A, and waiting
   for B at the same time. Replacing her on A promoted her to B, though she may have phoned because she
   can't come then. The reply doesn't tell the coordinator.
4. **A volunteer can get round the travel rule.** Hall to Farm takes 3 hours, so Ann was refused Farm
   90 minutes after Hall. She claimed a shift at Depot in between, claimed Farm, and gave Depot up. She
   kept both, and only the conflict report shows it.
5. **Withdrawing a clearance leaves its holder on shifts that require it.** The reply is a plain 204, and
   there's no notice. A coordinator has to think of reading a report.
6. **Someone whom a coordinator takes off a shift can claim it straight back,** if it's still free.
7. **A coordinator who's shut out can still act as any volunteer whose token they kept.** One gave up
   that volunteer's place. No route shows which tokens they issued, so all would have to be replaced.
8. **Some changes are too large ever to be saved.** A travel time that would promote 1,000 people onto
   each of 60 shifts got 503 after 31 s, and wasn't recorded.
9. **Giving up a place can fail when the waitlist has very many obstacles.** With 1,000 waiting, each
   with 100 unmet requirements and 400 overlapping places, giving up a place and sending a stand-in
   both got 500. With 20 or 50 overlapping places, each took about 1 s. Real schedules won't reach this.

## 2027-01-07, a second review, at 5484b50
Two more ways in which a large move misses its 10 seconds. No wrong answer, lost data or leak was found.
The first review's bugs are still open.

### What was tried
All on the built program, with Postgres 15 on 4 cores. Large layouts were added with `psql`, and analyzed.
- Each layout in test/moves.py while other people use the service, and with more waitlists.
- Up to 500 claims or joins at the same instant, on one shift and on one each. All got 201.
- A year's rota for 1,000 to 5,000 volunteers, and the reports on 20,000 places after five years of history.
- Every list at several page sizes, with another list's cursor, and with 3,300 damaged cursors.
- Misspelled and repeated fields and filters, odd paths, leap seconds and fractions of a microsecond.
- 1,200 stand-ins with idempotency keys, while database connections were cut 336 times. Each was done once.
- A database outage, a dump and restore, and an upgrade from 0685edc with the old copy still running.

### Bugs
Both start from the layout "freeing each for a rival" in test/moves.py. A shift from 09:00 to 12:00 has
1,000 people on it and 1,000 waiting. There are 1,000 empty one-place shifts from 09:00 to 10:00, and each
of the staff is waiting for a different one. There's no history. Move the shift to 10:00 to 13:00, which
promotes all of its staff. On an idle server that gives 200 in about 5 s.

The right answer for both is 200 within 10 seconds, as NOTES.md promises. Its one exception is for people
who are each on dozens of waitlists, and its warning of a refusal is for thousands of shifts and 30 s.

**1. That move fails if one other person is using the service.**
- Input: during the move, a volunteer who has nothing to do with it claims a place on a shift four months
  later, and gives it up, in turn. They send one request every 2 seconds.
- What it did: 503 "it can't be done now" after 18 to 20 s, in three runs of three. The shift hadn't moved.
  It also got 503 with a request every 0.2, 1 or 3 seconds, and got 200 with one every 5 or 10. So any
  volunteer can hold such a move off for as long as they like.
- With 200 of the staff waiting for a rival, and 20 other requests a second, it gave 200 in 2 to 8 s.

**2. That move takes over 10 seconds when each person is on just three waitlists.**
- Input: an idle server. Each of the staff waits for several of the same 1,000 rival shifts: person n for
  shifts n, n + 1 and so on, wrapping round. There are still 1,000 promotions.
- What it did: 200 after 11 s with 3 waitlists each, 14 s with 5, and 19 to 21 s with 10. Each was run two
  or three times. The owner may prefer to widen the exception, but accepted it for "dozens".

**More on the first review's bug 1: the slow move stalls everyone else too.** With 25,000 past shifts and
250 past places each, it took 14 to 16 s here. Claims by unrelated volunteers, on other shifts, waited
14 to 15 s for it. With 30 of those waiting, a volunteer's `GET /shifts/:id` took 13 s. With 50,000 and
500, the move got 503 after 31 s, and a claim waited 30 s.

### For the owner to decide
README.md or NOTES.md allows each of these, or doesn't rule it out. Each was seen.
1. **Someone can be promoted at the last moment, and then can't back out.** Ann gave up her place a second
   before the start. Bob was promoted, and got 409 `shift_started` when he tried to give it up. The shift
   looks staffed, though nothing is sent to tell him.
2. **A skill's expiry is accepted and dropped.** `PUT /volunteers/2/skills/first-aid` with an `expires_at`
   in 2020 gives 204, and Ann has the skill for good. It's an easy slip, beside the route for clearances.
3. **The conflict report can't be read for a very large rota.** With a year published and no conflict, it
   took 2.5 s for 52,000 places and 21 s for 156,000. With 208,000 it got 504. NOTES.md promises 20,000.
4. **An unknown filter is ignored.** `GET /lapses?volunteer_id=3` lists other people's lapses, though the
   same filter works on `/conflicts`. `GET /signups?volunteer=2` lists everyone's places.
5. **`/healthz` says "ok" while the database can't be reached,** and other requests are getting 503.
6. **An older copy can't read the new notices.** Once someone is assigned, `GET /notices` on a build from
   before assignments gets 500, for them and for coordinators. That matters during an upgrade or after
   going back, and README.md doesn't warn of it.
7. **Waitlists outlive their shifts.** After a shift had ended, `GET /waitlist` still showed Cy at
   position 1. An entry has no times, so it looks the same as one that's still open.
