# Reviews

## 2027-01-07, at 5b1519e
Two bugs, both with large amounts of data. No wrong answer, lost data or leak was found.

### What was tried
All on the built program, with Postgres 15 on 4 cores.
- A second model, written for this review, agreed with the server on 122 runs of 220 random steps:
  places, refusals, queues, pass-overs, notices and both reports, around the end of a week.
- 40 callers sent 6,700 claims, stand-ins, moves and resizes to two copies at once. No shift was
  overfilled, no place was unsound, and nobody eligible was left waiting for a free one.
- The server was killed 25 times during 3,900 stand-ins with idempotency keys. Each was done once.
- Strangers, other volunteers' ids, reused keys, malformed bodies, odd text, times at both ends of
  the calendar, and a shift that starts between two requests.
- 1,000 waiting with crowded schedules, and years of history. Those rows were added with `psql`, as
  test/moves.py does, and then analyzed.

### Bugs
**1. After years of use, a large move takes over 10 seconds, and in the end can't be done at all.**
- Input: one site, and 2,000 volunteers with caps of 40. There are 50,000 three-hour shifts spread
  evenly over the last five years, with 20 people on each. So everyone has 500 past places, or about
  two a week. One future shift requires `dbs`, and has 1,000 of them on it and the other 1,000 waiting.
  The staff's `dbs` expires as it ends, and the others' lasts. Nobody has another upcoming place or
  waitlist. Move it an hour later, with `release` true.
- Right answer: 200 within 10 seconds. The moves ticket asked for that and NOTES.md promises it. The one
  exception doesn't apply, since nobody is promoted onto another shift.
- What it did: 200 after 21 s, and 23 s on a second run. With a longer history it gave 503 "it may have
  been done, so check before you try again", and the shift hadn't moved. NOTES.md allows that only for
  tens of thousands of promotions, and this has 1,000.

  | Past shifts | Past places each | The move |
  |-|-|-|
  | 2,500 | 50 | 1 s |
  | 25,000 | 250 | 5 s |
  | 25,000 | 500 | 9 to 13 s |
  | 50,000 | 500 | 21 to 23 s |
  | 80,000 | 800 | 503 after 31 s |

  With 50,000 past shifts, raising a capacity from 1 to 1,000 with 1,000 waiting took 24 s too. A move
  that released and promoted nobody took 0.1 s.

**2. The conflict report gets 500 when there are very many travel times.** Few charities would meet this.
- Input: 1,000 sites, with a time of 0 recorded for every pair. 20,000 upcoming ten-minute shifts, 20
  minutes apart, go round the sites, each with one of 2,000 volunteers. Send `GET /conflicts`.
- Right answer: an empty page within 10 seconds, as NOTES.md promises for 20,000 places with no
  conflict. Nothing limits the number of sites.
- What it did: 500 "this needs more CPU time than a request's limit of 250 ms: ask for less at a time".
  With 600 sites, it answered in 1 s.

### For the owner to decide
README.md or NOTES.md allows each of these, or doesn't rule it out. Each was seen, and could hurt someone.
1. **A volunteer who's shut out is still promoted.** Cy was first on a waitlist, and was shut out as
   README.md says, with a new token. When a place opened, Cy got it ahead of Bob, and can't read the
   notice. Neither report shows it. README.md doesn't say to take them off their waitlists and shifts.
2. **One eligible person on the waitlist blocks every stand-in who isn't ahead of them.** Ann is on a
   full shift, and Cy is waiting. Bob in place of Ann gets 409 `shift_full`. This is the open question in
   NOTES.md.
3. **Someone who's replaced can be put on another shift at the same hour.** Ann was on A, and waiting
   for B at the same time. Replacing her on A promoted her to B, though she may have phoned because she
   can't come then. The reply doesn't tell the coordinator.
4. **A volunteer can get round the travel rule.** Hall to Farm takes 3 hours, so Ann was refused Farm
   90 minutes after Hall. She claimed a shift at Depot in between, claimed Farm, and gave Depot up. She
   kept both, and only the conflict report shows it.
5. **Withdrawing a clearance leaves its holder on shifts that require it.** The reply is a plain 204, and
   there's no notice. A coordinator has to think of reading a report.
6. **Someone whom a coordinator takes off a shift can claim it straight back,** if it's still free.
7. **A coordinator who's shut out can still act as any volunteer whose token they kept.** One gave up
   that volunteer's place. No route shows which tokens they issued, so all would have to be replaced.
8. **Some changes are too large ever to be saved.** A travel time that would promote 1,000 people onto
   each of 60 shifts got 503 after 31 s, and wasn't recorded.
9. **Giving up a place can fail when the waitlist has very many obstacles.** With 1,000 waiting, each
   with 100 unmet requirements and 400 overlapping places, giving up a place and sending a stand-in
   both got 500. With 20 or 50 overlapping places, each took about 1 s. Real schedules won't reach this.
