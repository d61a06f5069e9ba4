// Who gets a shift's free places, out of those who want one.
import ./eligibility {
  Demands, Obstacle, TravelTimes, Volunteer, is_eligible, obstacles, records_agree, same_verdict,
  trips_agree,
}

// Someone whose turn came. They get a place unless there are obstacles.
pub data Turn { volunteer_id: Int, obstacles: List<Obstacle> }

pub fn Turn.gets_place(self) -> Bool { @obstacles.is_empty() }

spec fn places_given(turns: [Turn]) -> Int { turns.count(turn => turn.obstacles.is_empty()) }

pub spec fn chosen(turns: [Turn]) -> [Int] {
  turns.filter(turn => turn.obstacles.is_empty()).map(turn => turn.volunteer_id)
}

pub spec fn passed_over(turns: [Turn]) -> [Turn] {
  turns.filter(turn => not turn.obstacles.is_empty())
}

// Offers the free places to each person in order, until the places or the people run out.
pub fn offer(free: Size, shift: Demands, queue: [Volunteer], travel: TravelTimes) -> List<Turn> {
  // The turns are those of the front of the queue, in order, each with that person's own reasons.
  claim result.size <= queue.size
  claim every i, turn in result {
    turn.volunteer_id == queue[i].id and turn.obstacles == obstacles(queue[i], shift, travel)
  }

  // Nobody has a turn, and so nobody is passed over, once the places are gone.
  claim every i in 0..result.size { places_given(result[..i]) < free }

  // Everyone has a turn while a place is left, so nobody is skipped without a reason.
  claim result.size == queue.size or places_given(result) == free

  // The shift isn't overfilled, and only eligible people get a place.
  claim places_given(result) <= free
  claim every i, turn in result { turn.gets_place() == is_eligible(queue[i], shift, travel) }

  // An eligible person goes without only if every place went to someone ahead of them.
  claim every i, volunteer in queue {
    if is_eligible(volunteer, shift, travel) and not (i < result.size and result[i].gets_place()) {
      result.size <= i and places_given(result) == free
    }
  }

  var turns = List<Turn>(), left = free
  for volunteer in queue {
    if left == 0 { break }
    turn = Turn { volunteer_id: volunteer.id, obstacles: obstacles(volunteer, shift, travel) }
    if turn.gets_place() { left -= 1 }
    turns.push(turn)
  }

  turns
}

// An offer on just the facts that bear on the shift chooses and passes over the same people as one
// on all of the facts, for the same reasons.
pub proof fn same_offer(
  free: Size,
  shift: Demands,
  known: [Volunteer],
  whole: [Volunteer],
  known_trips: TravelTimes,
  all_trips: TravelTimes,
) {
  require known.size == whole.size,
    every i in 0..known.size { records_agree(known[i], whole[i], shift) }
  require every person in known { trips_agree(known_trips, all_trips, person, shift.slot) }

  claim are_alike(offer(free, shift, known, known_trips), offer(free, shift, whole, all_trips))

  (ours, theirs) = (offer(free, shift, known, known_trips), offer(free, shift, whole, all_trips))
  prove every i in 0..min(ours.size, theirs.size) { is_alike(ours[i], theirs[i]) } by {
    same_verdict(shift, known[i], whole[i], known_trips, all_trips)
  }

  both = min(ours.size, theirs.size)
  same_count(ours[..both], theirs[..both])
}

spec fn is_alike(one: Turn, other: Turn) -> Bool {
  one.volunteer_id == other.volunteer_id
    and one.obstacles.is_empty() == other.obstacles.is_empty()
    and every obstacle: Obstacle { one.obstacles.has(obstacle) == other.obstacles.has(obstacle) }
}

spec fn are_alike(ours: [Turn], theirs: [Turn]) -> Bool {
  ours.size == theirs.size and every i in 0..ours.size { is_alike(ours[i], theirs[i]) }
}

proof fn same_count(ours: [Turn], theirs: [Turn]) {
  require are_alike(ours, theirs)
  claim places_given(ours) == places_given(theirs)
}
