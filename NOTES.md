# Notes

## Rules that must always hold
1. A shift never has more people than places, even when requests arrive together.
2. Nobody gets a place without every required skill, and every required clearance through the
   shift's end.
3. Nobody gets a place that overlaps another of theirs, or leaves too little time to travel from
   the shift before it or to the shift after it.
4. Nobody gets a place that takes them over their weekly cap.
5. A free place goes to the first person on the waitlist who is eligible now. Everyone ahead of them
   keeps their position, and has the reasons recorded.
6. Only coordinators record skills and clearances, or assign someone.
7. A volunteer never sees another's records or notices.
8. The lapse report misses nobody who is on an upcoming shift without a clearance that it requires.
9. The conflict report lists exactly the places on unended shifts for which their holders aren't
   eligible now, each with every true reason and no other.
10. No transaction that begins after a token is replaced accepts that token.
11. Nobody but the first coordinator can obtain a new token for a coordinator's account.
12. A move leaves nobody on the shift who isn't eligible for it, and takes a place from nobody who
    is, even when requests arrive together.
13. Someone who's replaced loses their place only if the stand-in gets it, even when requests arrive
    together or one fails partway.
14. Each promotion, assignment, move, release, removal and call-off leaves exactly the notices that
    README.md lists, and a request that fails leaves none. A notice never changes, and outlives its
    shift.
15. No write succeeds while ignoring a field that was sent in its body.

## Other rules
Eligibility
- A week begins on Monday at 00:00 UTC. A shift counts toward each week for the part that's in it. Past
  places count toward the cap, and travel and waitlists don't.
- A clearance that expires at the very moment when a shift ends covers it. Recording one again
  replaces its expiry, whether that's later or sooner.
- A travel time is for one direction, and a trip that has none needs 24 hours, the most that can be
  recorded. Shifts at one site need none, and may be back to back.
- Coordinators take no shifts, so nobody records their own clearances.
- A move and the conflict report judge a place as a new claim, against its holder's other places, past
  ones included. Every obstacle counts, even one that was there already. So the report lists both ends
  of a trip that doesn't fit, and each unended place in a week that's over the cap.
- Nobody loses a place when their facts change. A skill or a clearance may be withdrawn, a cap lowered,
  a trip lengthened, or the middle of three shifts given up, moved away or called off.

Waitlists
- A volunteer may join whether or not they're eligible or the shift is full. Leaving and rejoining
  puts them at the back. An entry stays listed after its shift ends, until it's removed.
- If someone could be promoted to several shifts, the one that just moved or whose place just opened
  comes first, and then the soonest.
- Pass-overs are recorded only when a place opens, as by a release, and when one is given to someone,
  by a promotion, a claim or an assignment. One with the same reasons as that person's last for the
  shift adds no record. It raises that one's `times`, and sets its `last_repeated_at`.
- A stand-in who isn't on the waitlist comes after everyone who is. So a popular shift refuses most
  stand-ins, unless a coordinator first takes those who are ahead off its waitlist.
- Someone who's removed, replaced or released isn't put on the shift's waitlist, but may join it or
  claim a free place. They may be promoted to another shift at once, even one at the same hour.
- A volunteer sees their own position, and how many are on each shift and waitlist. Those, and gaps
  in ids, can show that someone was promoted, passed over or left a notice, but not who or why.

Shifts
- Once a shift starts, nobody claims, joins or is promoted, and it can't be resized, moved or called
  off. Only a coordinator can then take someone off it.
- A shift's title and requirements never change. Its capacity can't go below the places that are taken.
- Calling a shift off deletes its signups, waitlist and pass-overs. Accounts, notices, and past shifts
  and places are kept for good. Nothing is sent outside the service.
- A move to the same time and site is judged like any other, and may release people.

Reports and lists
- Both reports include shifts that are under way, and clearances that were withdrawn.
- Only the conflict report's last page may be short. Each page is judged on the facts at one moment,
  and a filter never changes how a place is judged.
- A list that's in order of start can miss or repeat a shift that moves between two of its pages.

Requests
- A malformed body gets its 400 before any 404 or 409 for the shift or the person. An assignment's
  comes after the shift's 404 and `shift_started`, and so do the checks on a move's new times and site.
- A body of only spaces isn't empty, and `{}` may have any content type. An `in_place_of` of null is
  the same as none.
- A write with an idempotency key is kept for a day. A reply of over 1 MiB isn't kept, so repeating
  that move gets 409 `already_done`.

Time limits
- Writes take turns in the order that they reach the database, with no rate limit. So others wait for a
  large change, and can't hold it off. A read needn't wait, unless waiting writes hold all of that
  copy's connections.
- These answer within 10 seconds:
  - A move of a shift with 1,000 people on it and 1,000 waiting, even while others use the service.
    They get their usual answers within 10 seconds too.
  - A move or a new capacity, with 80,000 past shifts and 800 past places each.
  - The conflict report, with 20,000 upcoming places and no conflict, however many sites and travel
    times there are.
- The 10 seconds don't cover a change that promotes people onto thousands of different shifts, or a
  move that promotes them onto many hundreds when each is on more than 10 waitlists. Such a change, or
  one that promotes tens of thousands of people, may be slow, or be refused whole with 503 after 30
  seconds. Writes that wait for it may then be refused too.

Sizes
- A cap is 0 to 168 whole hours. A name or a title has 1 to 200 characters. No two sites have exactly
  the same name. A skill's or a clearance's name is 1 to 64 lower-case letters, digits and hyphens.
- A shift lasts up to 7 days, has up to 1,000 places and 1,000 people waiting, and requires up to 50
  skills and 50 clearances. A volunteer may be on 100 waitlists for shifts that haven't started.
