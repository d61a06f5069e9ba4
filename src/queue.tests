import ./eligibility { Slot }

// Volunteers are numbered from 0, and are eligible if they can cook. Returns the ids of those who
// get a place, and of those who are passed over.
fn outcome(free: Size, can_cook: [Bool]) -> (List<Int>, List<Int>) {
  slot = Slot { shift_id: 1, site_id: 1, starts_at: Moment.epoch(), ends_at: Moment.epoch() + 1h }
  var waiting = List<Volunteer>()
  for id, is_cook in can_cook {
    waiting.push(Volunteer { id, skills: if is_cook { Set.of(["cooking"]) } else { Set() } })
  }

  turns = offer(free, Demands { slot, skills: ["cooking"], clearances: [] }, waiting, Map())
  (
    turns.filter(turn => turn.gets_place()).map(turn => turn.volunteer_id),
    turns.filter(turn => not turn.gets_place()).map(turn => turn.volunteer_id),
  )
}

test "the first eligible people get the places, and only those ahead are passed over" {
  expect outcome(1, [false, true, false, true]) == ([1], [0])
  expect outcome(2, [false, true, false, true, false]) == ([1, 3], [0, 2])
}

test "a place that nobody can take passes everyone over" {
  expect outcome(2, [true, false, false]) == ([0], [1, 2])
}

test "nothing happens with no places, or with nobody waiting" {
  expect outcome(0, [false, true]) == ([], [])
  expect outcome(3, []) == ([], [])
}
