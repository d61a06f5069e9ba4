// Coordinators put a volunteer on a shift, in a free place or in someone else's.
import error
import json { Json }
import server/db { Tx }
import server/http
import server/verbs { Verbs }
import ./access { Coordinator }
import ./grants { Answer }
import ./offers
import ./roster
import ./volunteers

pub fn add_routes(edit router: http.Router<access.Identity>) {
  router.change("POST /shifts/:id/assign", assign_place)
}

data Assignment is Json { volunteer_id: Int, in_place_of: Int? = none }

// The body is read late, since the refusals for the shift come before its 400.
fn assign_place(
  coordinator: Coordinator,
  edit tx: Tx,
  id: Int,
  body: http.Later<Assignment>,
) -> Answer {
  claim if succeeds and result is :granted(place) {
    any roster.find(_, asked) returned wanted {
      asked == place.shift_id and any offers.give_places(_, given, placed) returned _ {
        given == wanted.id() and placed.has(place.volunteer_id)
      }
    }
  }

  shift = roster.find(edit tx, id)
  shift.check_not_started()

  Assignment { volunteer_id, in_place_of } = body.read()
  error.check(volunteers.exists(coordinator, edit tx, volunteer_id), "There's no such volunteer.")
  if shift.is_staffed_by(edit tx, volunteer_id) {
    fail error.conflict("That volunteer is already on that shift.", code: "already_signed_up")
  }

  if in_place_of is some(leaver) and not shift.is_staffed_by(edit tx, leaver) {
    fail error.conflict("The person to be replaced isn't on that shift.", code: "not_signed_up")
  }

  turn = grants.grant(edit tx, shift, volunteer_id, :assignment(coordinator, in_place_of)) else {
    if in_place_of is none {
      fail error.conflict("That shift is full.", code: "shift_full")
    }

    fail error.conflict(
      "Someone on the waitlist is eligible for that place, and is ahead of the stand-in.",
      code: "shift_full",
    )
  }

  grants.answer(id, turn, if_refused: "That volunteer isn't eligible for that shift.")
}
