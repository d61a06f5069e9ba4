// Volunteers claim places and give them up.
import error
import json { Json }
import sql { Row }
import server/db { Page, Tx }
import server/http
import server/row_ids
import server/verbs { Verbs }
import ./access { AsVolunteer, User }
import ./bodies { NoBody }
import ./eligibility { Obstacle }
import ./notices
import ./offers
import ./rechecks
import ./roster
import ./lists

pub fn add_routes(edit router: http.Router<access.Identity>) {
  router.change("POST /shifts/:id/signups", claim_place)
  router.change("DELETE /shifts/:id/signups/:volunteer_id", give_up_place)
  router.read("GET /signups", list_signups)
}

pub data Place is Json { shift_id: Int, volunteer_id: Int }

// The library's form of an error, with the reasons added.
pub data Refusal is Json { error: Literal, code: Literal, obstacles: List<Obstacle> }

// A refusal is rolled back, so its text is never kept for a repeat.
pub Refusal is row_ids.Searchable { skip obstacles }

pub type Claimed = granted(Place) | refused(Refusal)
pub Claimed is row_ids.Searchable

pub Claimed is http.Reply {
  fn respond(take self) -> http.Response {
    match self {
      :granted(place) => http.json(201, json.encode(place))
      :refused(refusal) => http.json(409, json.encode(refusal))
    }
  }
}

fn claim_place(volunteer: AsVolunteer, edit tx: Tx, id: Int, _: NoBody) -> Claimed {
  claim if succeeds and result is :granted(_) {
    any roster.find(_, asked) returned wanted {
      asked == id and any offers.give_places(_, given, placed) returned _ {
        given == wanted.id() and placed.has(volunteer.id)
      }
    }
  }

  turn = roster.claim_place(edit tx, id, volunteer.id)
    else fail error.conflict("That shift is full. You can join its waitlist.", code: "shift_full")
  if turn.gets_place() {
    return :granted(Place { shift_id: id, volunteer_id: volunteer.id })
  }

  :refused(Refusal {
    error: "You aren't eligible for that shift.",
    code: "not_eligible",
    obstacles: turn.obstacles,
  })
}

// Once a shift has started its hours count, so only a coordinator can take someone off it.
fn give_up_place(user: User, edit tx: Tx, id: Int, volunteer_id: Int, _: NoBody) {
  shift = roster.find(edit tx, id)
  if user.role is :volunteer { shift.check_not_started() }
  tx.must_change("""
    delete from {access.removable_signups(user)}
    where shift_id = {id} and volunteer_id = {volunteer_id}
    """)
  if user.role is :coordinator { notices.tell_removed_from_shift(edit tx, id, volunteer_id) }
  rechecks.after_opening(edit tx, id, left_by: [volunteer_id])
}

data Signup is Json, Row { shift_id: Int, volunteer_id: Int, signed_up_at: Moment }

fn list_signups(user: User, filter: lists.Filter, paging: lists.Paging) -> Page<Signup> {
  rows = filter.applied_to(access.visible_signups(user))
  db.page<Signup>(rows, "shift_id, volunteer_id", paging.page())
}
