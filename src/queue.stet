// Who gets a shift's free places, out of those who want one.
import ./eligibility { Demands, Obstacle, TravelTimes, Volunteer, is_eligible, obstacles }

// Someone whose turn came. They get a place unless there are obstacles.
pub data Turn { volunteer_id: Int, obstacles: List<Obstacle> }

pub fn Turn.gets_place(self) -> Bool { @obstacles.is_empty() }

spec fn places_given(turns: [Turn]) -> Int { turns.count(turn => turn.obstacles.is_empty()) }

// Offers the free places to each person in order, until the places or the people run out.
pub fn offer(free: Size, shift: Demands, queue: [Volunteer], travel: TravelTimes) -> List<Turn> {
  // The turns are those of the front of the queue, in order, each with that person's own reasons.
  claim result.size <= queue.size
  claim every i, turn in result {
    turn.volunteer_id == queue[i].id and turn.obstacles == obstacles(queue[i], shift, travel)
  }

  // Nobody has a turn, and so nobody is passed over, once the places are gone.
  claim every i in 0..result.size { places_given(result[..i]) < free }

  // The shift isn't overfilled, and only eligible people get a place.
  claim places_given(result) <= free
  claim every i, turn in result { turn.gets_place() == is_eligible(queue[i], shift, travel) }

  // An eligible person goes without only if every place went to someone ahead of them.
  claim every i, volunteer in queue {
    if is_eligible(volunteer, shift, travel) and not (i < result.size and result[i].gets_place()) {
      result.size <= i and places_given(result) == free
    }
  }

  var turns = List<Turn>(), left = free
  for volunteer in queue {
    if left == 0 { break }
    turn = Turn { volunteer_id: volunteer.id, obstacles: obstacles(volunteer, shift, travel) }
    if turn.gets_place() { left -= 1 }
    turns.push(turn)
  }

  turns
}
