# Notes

## Open questions
The spec leaves these open. Each has the answer that the program gives today.
- **What if no travel time is recorded between two sites?** The trip is taken to need 24 hours, the
  most that can be recorded. So a gap in the data never sends someone on a trip they can't make.
- **Does someone lose a place when their facts change?** No. Withdrawing a skill or a clearance,
  lowering a cap or lengthening a trip only affects places given afterward. A lapsed clearance shows
  in the coordinators' report, and they decide. Nothing reports the other three.
- **Who sets a volunteer's weekly cap?** Only coordinators, since it may be there to protect them.
- **Is UTC the right clock for weeks?** A week begins on Monday at 00:00 UTC. A charity far from
  Greenwich may want its own midnight.
- **What if losing a shift leaves a trip that can't be made?** Someone with three shifts in a row
  keeps the outer two when they give up the middle one or it's called off, even if the direct trip
  doesn't fit. Nothing reports it. Giving it up could be refused, or coordinators could be told.
- **Should a volunteer's requests be limited?** They aren't. On the largest waitlist a claim takes
  about 0.4 s, and each write with an idempotency key is kept for a day.
- **Must every promotion happen in the request that allows it?** It does. So a change that would
  promote tens of thousands of people, or onto thousands of shifts, can pass 30 s and be refused
  whole. A background job would lift that limit, but would leave places free for a while.

## Rules that must always hold
1. A shift never has more people than places, even when requests arrive together.
2. Nobody gets a place without every required skill, and every required clearance through the
   shift's end.
3. Nobody gets a place that overlaps another of theirs, or leaves too little time to travel from
   the shift before it or to the shift after it.
4. Nobody gets a place that takes them over their weekly cap.
5. A free place goes to the first person on the waitlist who is eligible now. Everyone ahead of them
   keeps their position, and has the reasons recorded.
6. Only coordinators record skills and clearances, and a volunteer never sees another's records.
7. The lapse report misses nobody who is on an upcoming shift without a clearance that it requires.
8. No transaction that begins after a token is replaced accepts that token.
9. Nobody but the first coordinator can obtain a new token for a coordinator's account.

## Other rules
Eligibility
- A shift that runs past the end of a week counts toward each week for the part that's in it. Places
  count toward the cap, including past ones. Travel and waitlists don't.
- A clearance that expires at the very moment when a shift ends covers it. Recording one again
  replaces its expiry, whether that's later or sooner.
- A travel time is for one direction. Shifts at one site need none, and may be back to back.
- Only the shift just before and the one just after are checked for travel.
- Coordinators take no shifts, so nobody records their own clearances.

Waitlists
- A volunteer may join whether or not they're eligible or the shift is full. If they can have a free
  place, they're promoted at once. Leaving and rejoining puts them at the back.
- A place that nobody waiting can take stays free, and anyone eligible may claim it. If someone
  waiting becomes eligible first, they're promoted in the same request that made them so.
- If someone could be promoted to several shifts, the one whose place just opened comes first, and
  then the soonest.
- Pass-overs are recorded whenever a place opens, and whenever a free one is given to someone.
  One with the same reasons as that person's last for the shift adds no record. It raises that one's
  `times`, and sets its `last_repeated_at`.
- A volunteer sees their own position, and how many are on each shift and waitlist. Those, and gaps
  in ids, can show that someone was promoted or passed over, but not who or why.
- A promotion needs no acceptance, and sends no message. It shows in `GET /signups`.

Shifts
- Once a shift starts, nobody claims, joins or is promoted, and it can't be resized or called off.
  Only a coordinator can then take someone off it.
- A shift's time, site and requirements never change. Calling it off deletes its signups, waitlist
  and pass-overs. Its capacity can't go below the places that are taken.
- The lapse report includes shifts that are under way, and clearances that were withdrawn.

Accounts and sizes
- Accounts are never deleted. The first coordinator's token is replaced only by changing ADMIN_TOKEN
  and restarting.
- A cap is 0 to 168 whole hours. A name or a title has up to 200 characters. A skill's or a
  clearance's name is 1 to 64 lower-case letters, digits and hyphens.
- A shift lasts up to 7 days, has up to 1,000 places and 1,000 people waiting, and requires up to 50
  skills and 50 clearances. A volunteer may be on 100 waitlists for shifts that haven't started.
