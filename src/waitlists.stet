// Volunteers join and leave waitlists, and see why they were passed over.
import error
import json { Json }
import sql { Row }
import server/db { Page, Tx }
import server/http { Created }
import server/row
import server/verbs { Verbs }
import ./access { AsVolunteer, User }
import ./bodies { NoBody }
import ./eligibility { Reasons }
import ./lists { Filter, Paging }
import ./notices
import ./rechecks
import ./roster

pub fn add_routes(edit router: http.Router<access.Identity>) {
  router.change("POST /shifts/:id/waitlist", join)
  router.change("DELETE /shifts/:id/waitlist/:volunteer_id", leave)
  router.read("GET /waitlist", list_entries)
  router.read("GET /pass-overs", list_pass_overs)
}

// These bound the work of an offer, which reads a whole waitlist, and of rechecking a volunteer.
const max_waiting = 1000
const max_waitlists_each = 100

type Status = waiting | promoted
data Joined is Json { status: Status, position: Int? }

// Anyone may join, since they might be eligible by the time that a place opens.
fn join(volunteer: AsVolunteer, edit tx: Tx, id: Int, _: NoBody) -> Created<Joined> {
  shift = roster.find(edit tx, id)
  shift.check_not_started()
  shift.check_not_signed_up(edit tx, volunteer.id)

  ahead = shift.waiting(edit tx)
  if ahead.has(volunteer.id) {
    fail error.conflict("You're already on that waitlist.", code: "already_waiting")
  }

  if ahead.size >= max_waiting {
    fail error.conflict("That waitlist is full.", code: "waitlist_full")
  }

  joined = row.required(tx.one<Int>("""
    select count(*) from {access.own_waitlist(volunteer)} entry
      join {access.visible_shifts()} on shift.id = entry.shift_id
    where shift.starts_at > {Clock.now()}
    """))
  if joined >= max_waitlists_each {
    fail error.conflict("You're already on {joined} waitlists.", code: "too_many_waitlists")
  }

  tx.execute("""
    insert into {access.own_waitlist(volunteer)} (shift_id, volunteer_id)
    values ({id}, {volunteer.id})
    """)
  rechecks.after_joining(edit tx, id, volunteer.id)

  Created(match shift.waiting(edit tx).find(volunteer.id) {
    some(index) => Joined { status: :waiting, position: index + 1 }
    none => Joined { status: :promoted, position: none }
  })
}

fn leave(user: User, edit tx: Tx, id: Int, volunteer_id: Int, _: NoBody) {
  tx.must_change("""
    delete from {access.removable_waitlist(user)}
    where shift_id = {id} and volunteer_id = {volunteer_id}
    """)
  if user.role is :coordinator {
    notices.tell_removed_from_waitlist(edit tx, id, volunteer_id)
  }
}

data Entry is Json, Row {
  id: Int,
  shift_id: Int,
  volunteer_id: Int,
  position: Int,
  joined_at: Moment,
}

fn list_entries(user: User, filter: Filter, paging: Paging) -> Page<Entry> {
  rows: sql.Rows<Entry> = """
    select entry.*, (
      select count(*) from {access.all_waitlists()} ahead
      where ahead.shift_id = entry.shift_id and ahead.id <= entry.id) as position
    from {access.visible_waitlist(user)} entry
    """
  db.page<Entry>(filter.applied_to(rows), "shift_id, id", paging.page())
}

data PassOver is Json, Row {
  id: Int,
  shift_id: Int,
  volunteer_id: Int,
  obstacles: json.AsText<Reasons>,
  passed_over_at: Moment,
  times: Int,
  last_repeated_at: Moment?,
}

fn list_pass_overs(user: User, filter: Filter, paging: Paging) -> Page<PassOver> {
  rows = filter.applied_to(access.visible_pass_overs(user))
  db.page<PassOver>(rows, "id", paging.page())
}
