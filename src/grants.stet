// Gives a place that was asked for, by a claim or an assignment, and words the answer.
import json { Json }
import server/db { Tx }
import server/http
import server/row_ids
import ./access { Coordinator }
import ./eligibility { Obstacle }
import ./notices
import ./offers
import ./queue { Turn }
import ./rechecks
import ./roster { Shift }

pub type Request = own_claim | assignment(coordinator: Coordinator, in_place_of: Int?)

fn Request.leaver(self) -> Int? {
  match self {
    :own_claim => none
    :assignment(_, in_place_of) => in_place_of
  }
}

// Gives the volunteer a place if they can have one, and otherwise saves nothing. Returns their
// turn, or none if no place was left. Nobody jumps the queue, since someone who isn't on the
// waitlist has their turn after everyone who is.
//
// The handler has to refuse first if the shift has started, if the volunteer is on it already, or
// if the person to be replaced isn't.
pub fn grant(edit tx: Tx, shift: Shift, volunteer_id: Int, request: Request) -> Turn? {
  // Only the person who was named comes off, and only once an offer has chosen their stand-in.
  claim before take_off(_, _, shift_id, id) {
    shift_id == shift.id()
      and (request is :assignment(_, in_place_of) and in_place_of == some(id))
      and (last queue.offer(_, _, _, _) returned offered
        and queue.chosen(offered).has(volunteer_id))
  }

  // Unless it fails, the volunteer is given the place, or nothing is saved at all. Someone who's
  // assigned is told so.
  claim if succeeds {
    if result is some(turn) and turn.gets_place() {
      turn.volunteer_id == volunteer_id
        and (any offers.give_places(_, given, placed) returned _ {
          given == shift.id() and placed.has(volunteer_id)
        })
        and (request is :own_claim or notices.tell_assigned(_, shift.id(), volunteer_id) returned _)
    } else {
      take_off never called
        and offers.give_places never called
        and offers.record_pass_overs never called
        and notices.record never called
    }
  }

  waiting = shift.waiting(edit tx)
  var ids = copy waiting
  _ = ids.push_unique(volunteer_id)
  turns = offers.make(edit tx, shift, ids, leaver: request.leaver())
  own = try turns.first_where(turn => turn.volunteer_id == volunteer_id)
  if not own.gets_place() { return own }

  var left = List<Int>()
  if request is :assignment(coordinator, some(leaver)) {
    take_off(coordinator, edit tx, shift.id(), leaver)
    left.push(leaver)
  }

  placed = offers.save(edit tx, shift, turns)
  match request {
    :own_claim => notices.tell_promoted(edit tx, shift.id(), placed.filter(id => waiting.has(id)))
    :assignment(_, _) => {
      notices.tell_promoted(edit tx, shift.id(), placed.filter(id => id != volunteer_id))
      notices.tell_assigned(edit tx, shift.id(), volunteer_id)
    }
  }

  rechecks.after_place_change(edit tx, shift, left + placed)
  own
}

fn take_off(coordinator: Coordinator, edit tx: Tx, shift_id: Int, volunteer_id: Int) {
  tx.must_change("""
    delete from {access.signups(coordinator)}
    where shift_id = {shift_id} and volunteer_id = {volunteer_id}
    """)
  notices.tell_removed_from_shift(edit tx, shift_id, volunteer_id)
}

// ## The answer

pub data Place is Json { shift_id: Int, volunteer_id: Int }

// The library's form of an error, with the reasons added.
pub data Refusal is Json { error: Literal, code: Literal, obstacles: List<Obstacle> }

// A refusal is rolled back, so its text is never kept for a repeat.
pub Refusal is row_ids.Searchable { skip obstacles }

pub type Answer = granted(Place) | refused(Refusal)
pub Answer is row_ids.Searchable

pub Answer is http.Reply {
  fn respond(take self) -> http.Response {
    match self {
      :granted(place) => http.json(201, json.encode(place))
      :refused(refusal) => http.json(409, json.encode(refusal))
    }
  }
}

pub fn answer(shift_id: Int, turn: Turn, if_refused: Literal) -> Answer {
  if turn.gets_place() {
    return :granted(Place { shift_id, volunteer_id: turn.volunteer_id })
  }

  :refused(Refusal { error: if_refused, code: "not_eligible", obstacles: turn.obstacles })
}
