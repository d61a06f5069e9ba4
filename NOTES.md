# Notes

## Open questions
The spec leaves these open. Each has the answer that the program gives today.
- **What if no travel time is recorded between two sites?** The trip is taken to need 24 hours, the
  most that can be recorded. So a gap in the data never sends someone on a trip they can't make.
- **Does someone lose a place when their facts change?** No. Withdrawing a skill or a clearance,
  lowering a cap or lengthening a trip only affects places given afterward. A lapsed clearance shows
  in the coordinators' report, and they decide. Nothing reports the other three.
- **Who sets a volunteer's weekly cap?** Only coordinators, since it may be there to protect them.
- **Is UTC the right clock for weeks?** A week begins on Monday at 00:00 UTC. A charity far from
  Greenwich may want its own midnight.

## Rules that must always hold
1. A shift never has more people than places, even when requests arrive together.
2. Nobody gets a place without every required skill, and every required clearance through the
   shift's end.
3. Nobody gets a place that overlaps another of theirs, or leaves too little time to travel from
   the shift before it or to the shift after it.
4. Nobody gets a place that takes them over their weekly cap.
5. A free place goes to the first person on the waitlist who is eligible now. Everyone ahead of them
   keeps their position, and has the reasons recorded.
6. Only coordinators record skills and clearances, and a volunteer never sees another's records.
7. The lapse report misses nobody who is on an upcoming shift without a clearance that it requires.
