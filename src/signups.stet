// Volunteers claim places and give them up.
import error
import json { Json }
import sql { Row }
import server/db { Page, Tx }
import server/http
import server/verbs { Verbs }
import ./access { AsVolunteer, User }
import ./bodies { NoBody }
import ./grants { Answer }
import ./lists { Filter, Paging }
import ./notices
import ./offers
import ./rechecks
import ./roster

pub fn add_routes(edit router: http.Router<access.Identity>) {
  router.change("POST /shifts/:id/signups", claim_place)
  router.change("DELETE /shifts/:id/signups/:volunteer_id", give_up_place)
  router.read("GET /signups", list_signups)
}

fn claim_place(volunteer: AsVolunteer, edit tx: Tx, id: Int, _: NoBody) -> Answer {
  // Nobody is told that they have a place unless it was saved, on the shift that they asked for.
  claim if succeeds and result is :granted(place) {
    place.shift_id == id
      and place.volunteer_id == volunteer.id
      and any roster.find(_, asked) returned wanted {
        asked == id and any offers.give_places(_, given, placed) returned _ {
          given == wanted.id() and placed.has(volunteer.id)
        }
      }
  }

  shift = roster.find(edit tx, id)
  shift.check_not_started()
  shift.check_not_signed_up(edit tx, volunteer.id)

  turn = grants.grant(edit tx, shift, volunteer.id, :own_claim)
    else fail error.conflict("That shift is full. You can join its waitlist.", code: "shift_full")
  grants.answer(id, turn, if_refused: "You aren't eligible for that shift.")
}

// Once a shift has started its hours count, so only a coordinator can take someone off it.
fn give_up_place(user: User, edit tx: Tx, id: Int, volunteer_id: Int, _: NoBody) {
  shift = roster.find(edit tx, id)
  if user.role is :volunteer { shift.check_not_started() }
  tx.must_change("""
    delete from {access.removable_signups(user)}
    where shift_id = {id} and volunteer_id = {volunteer_id}
    """)
  if user.role is :coordinator { notices.tell_removed_from_shift(edit tx, id, volunteer_id) }
  rechecks.after_opening(edit tx, id, left_by: [volunteer_id])
}

data Signup is Json, Row { shift_id: Int, volunteer_id: Int, signed_up_at: Moment }

fn list_signups(user: User, filter: Filter, paging: Paging) -> Page<Signup> {
  rows = filter.applied_to(access.visible_signups(user))
  db.page<Signup>(rows, "shift_id, volunteer_id", paging.page())
}
