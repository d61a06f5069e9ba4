# Notes

## Rules that must always hold
1. A shift never has more people than places, even when requests arrive together.
2. Nobody gets a place without every required skill, and every required clearance through the
   shift's end.
3. Nobody gets a place that overlaps another of theirs, or leaves too little time to travel from
   the shift before it or to the shift after it.
4. Nobody gets a place that takes them over their weekly cap.
5. A free place goes to the first person on the waitlist who is eligible now. Everyone ahead of them
   keeps their position, and has the reasons recorded.
6. Only coordinators record skills and clearances, and a volunteer never sees another's records.
7. The lapse report misses nobody who is on an upcoming shift without a clearance that it requires.
8. No transaction that begins after a token is replaced accepts that token.
9. Nobody but the first coordinator can obtain a new token for a coordinator's account.
10. The conflict report lists exactly the places on unended shifts for which their holders aren't
    eligible now, each with every true reason and no other.
11. A move leaves nobody on the shift who isn't eligible for it, and takes a place from nobody who
    is, even when requests arrive together.
12. Each promotion, assignment, move, release, removal and call-off leaves exactly the notices that
    README.md lists, and a request that fails leaves none. A notice never changes, and outlives its
    shift.
13. A volunteer never sees another's notices.
14. Someone who's replaced loses their place only if the stand-in gets it, even when requests arrive
    together or one fails partway.
15. Only a coordinator can assign someone.
16. No write succeeds while ignoring a field that was sent in its body.

## Other rules
Eligibility
- A week begins on Monday at 00:00 UTC. Only coordinators set a volunteer's weekly cap.
- A shift that runs past the end of a week counts toward each week for the part that's in it. Places
  count toward the cap, including past ones. Travel and waitlists don't.
- A clearance that expires at the very moment when a shift ends covers it. Recording one again
  replaces its expiry, whether that's later or sooner.
- A travel time is for one direction. Shifts at one site need none, and may be back to back.
- A trip with no recorded time needs 24 hours, the most that can be recorded.
- Only the shift just before and the one just after are checked for travel.
- Coordinators take no shifts, so nobody records their own clearances.
- Nobody loses a place when their facts change. A skill or a clearance may be withdrawn, a cap lowered,
  a trip lengthened, or the middle of three shifts given up or called off. The conflict report shows
  the places that no longer hold, and coordinators decide.

Waitlists
- A volunteer may join whether or not they're eligible or the shift is full. If they can have a free
  place, they're promoted at once. Leaving and rejoining puts them at the back.
- A place that nobody waiting can take stays free, and anyone eligible may claim it. If someone
  waiting becomes eligible first, they're promoted in the same request that made them so.
- If someone could be promoted to several shifts, the one that just moved or whose place just opened
  comes first, and then the soonest.
- Pass-overs are recorded whenever a place opens, and whenever a free one is given to someone.
  One with the same reasons as that person's last for the shift adds no record. It raises that one's
  `times`, and sets its `last_repeated_at`.
- A volunteer sees their own position, and how many are on each shift and waitlist. Those, and gaps
  in ids, can show that someone was promoted, passed over or left a notice, but not who or why.
- Promotions happen in the request that allows them. So a change that would promote tens of thousands
  of people, or onto thousands of shifts, can pass 30 s and be refused whole. Other writes wait for it,
  and may then be refused too.
- A promotion needs no acceptance. It leaves a notice, and nothing is sent outside the service.

Shifts
- Once a shift starts, nobody claims, joins or is promoted, and it can't be resized, moved or called
  off. Only a coordinator can then take someone off it.
- A shift's title and requirements never change. Calling it off deletes its signups, waitlist and
  pass-overs. Its capacity can't go below the places that are taken.

Assignments
- A stand-in never goes ahead of someone eligible who is waiting, and one who isn't on the waitlist
  comes after everyone who is. So a popular shift refuses most stand-ins with 409 `shift_full`, unless
  a coordinator first takes those who are ahead off its waitlist.
- An assignment is judged as the volunteer's own claim would be, with the place of anyone whom they
  replace counted as free. If it's granted, it records the same pass-overs.
- The other waitlists of both people are then rechecked. Whoever is replaced isn't put on the shift's
  waitlist, but may join it.
- An `in_place_of` of null is the same as none. A body that's malformed in any way gets its 400 after
  an unknown shift's 404 and a started one's 409.

Moves
- Everyone with a place is judged as if claiming the shift at its new time and site, against the other
  places that they held just before. Every obstacle counts, even one that was there already.
- A release opens a place, so it records pass-overs. A move that releases nobody records them only if
  it promotes someone. Those who are released aren't put on the waitlist, but may join it.
- Moving the middle of three shifts away may leave too long a trip between the other two. That's
  allowed, and the conflict report shows it.
- A move to the same time and site is judged like any other. It leaves no `moved` notice, but anyone
  whom it releases gets `released`.
- An unknown shift's 404 and a started one's 409 come before the checks on the new times and site.
- A shift with 1,000 people on it and 1,000 waiting moves within 10 seconds, even while others use
  the service, and they get their usual answers within 10 seconds. The owner has accepted two
  exceptions: a move that also promotes people onto many hundreds of other shifts, when each is on
  more than 10 waitlists, and any change that promotes people onto thousands of different shifts.
  That one may be slow, or be refused whole.
- Past shifts and places are all kept. A move or a new capacity still answers within 10 seconds, with
  80,000 past shifts and 800 past places each.
- A reply of over 1 MiB isn't kept, so repeating that move's idempotency key gets 409 `already_done`.
- A list that's in order of start can miss or repeat a shift that moves between two of its pages.

Reports
- Both reports include shifts that are under way, and clearances that were withdrawn.
- The conflict report judges each place as a claim, against its holder's other places, past ones
  included. So a trip that doesn't fit lists both of its ends, and a week over the cap lists each of
  its places, leaving out any that have ended. A filter never changes how a place is judged.
- Only the conflict report's last page may be short. Each page is judged on the facts at one moment.
  With 20,000 upcoming places and no conflict, it answers within 10 seconds, however many sites and
  travel times there are.

Accounts and sizes
- Accounts are never deleted. The first coordinator's token is replaced only by changing ADMIN_TOKEN
  and restarting.
- Spare coordinators and tokens from before only the first coordinator could add them keep working.
  Nothing records who made them, so the first coordinator should replace each one's token once.
- Notices are kept for good, with no limit on their number.
- Writes take turns, in the order that they reach the database. So others wait for a large change, and
  can't hold it off. A read needn't wait, unless waiting writes hold all of that copy's connections.
- A write that takes no body gets its 400 for having one before the 404 or 409 for its shift or person.
  A body of only spaces isn't empty, and `{}` may have any content type.
- Requests aren't rate-limited. Each write with an idempotency key is kept for a day.
- A cap is 0 to 168 whole hours. A name or a title has up to 200 characters. A skill's or a
  clearance's name is 1 to 64 lower-case letters, digits and hyphens.
- A shift lasts up to 7 days, has up to 1,000 places and 1,000 people waiting, and requires up to 50
  skills and 50 clearances. A volunteer may be on 100 waitlists for shifts that haven't started.
