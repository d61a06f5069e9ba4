// Coordinators put a volunteer on a shift.
import error
import json { Json }
import server/db { Tx }
import server/http
import server/verbs { Verbs }
import ./access { Coordinator }
import ./roster
import ./signups { Claimed, Place, Refusal }
import ./volunteers

pub fn add_routes(edit router: http.Router<access.Identity>) {
  router.change("POST /shifts/:id/assign", assign_place)
}

data Assignment is Json { volunteer_id: Int }

// The body is read late, since the refusals for the shift come before its 400.
fn assign_place(
  coordinator: Coordinator,
  edit tx: Tx,
  id: Int,
  body: http.Later<Assignment>,
) -> Claimed {
  shift = roster.find(edit tx, id)
  shift.check_not_started()

  Assignment { volunteer_id } = body.read()
  error.check(volunteers.exists(coordinator, edit tx, volunteer_id), "There's no such volunteer.")
  if shift.is_staffed_by(edit tx, volunteer_id) {
    fail error.conflict("That volunteer is already on that shift.", code: "already_signed_up")
  }

  turn = shift.assign(coordinator, edit tx, volunteer_id)
    else fail error.conflict("That shift is full.", code: "shift_full")
  if turn.gets_place() { return :granted(Place { shift_id: id, volunteer_id }) }

  :refused(Refusal {
    error: "That volunteer isn't eligible for that shift.",
    code: "not_eligible",
    obstacles: turn.obstacles,
  })
}
