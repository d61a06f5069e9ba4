// Tells volunteers what has happened to their places and waitlists. A notice is saved in the same
// transaction as the change that it reports, and has its own copy of the shift's details.
import json { Json }
import sql { Row }
import server/db { Page, Tx }
import server/http
import server/verbs { Verbs }
import ./access { Paging, User }
import ./signups { Filter }

pub fn add_routes(edit router: http.Router<access.Identity>) {
  router.read("GET /notices", list_notices)
}

pub type Kind = promoted | removed | called_off
pub Kind is Row

// Leaves a notice for each of these people who is on the shift or its waitlist, and says which. So
// call it before they gain or lose their place.
pub fn record(edit tx: Tx, kind: Kind, shift_id: Int, ids: [Int]) {
  tx.execute("""
    insert into {access.notices_to_record()}
      (volunteer_id, kind, had_place, shift_id, title, site_id, starts_at, ends_at)
    select person.volunteer_id, {kind}, person.has_place,
      shift.id, shift.title, shift.site_id, shift.starts_at, shift.ends_at
    from {access.visible_shifts()} cross join (
      select volunteer_id, true as has_place from {access.all_signups()} where shift_id = {shift_id}
      union all
      select volunteer_id, false from {access.all_waitlists()} where shift_id = {shift_id}) person
    where shift.id = {shift_id} and person.volunteer_id = any({ids})
    order by person.volunteer_id
    """)
}

data Notice is Json, Row {
  id: Int,
  created_at: Moment,
  volunteer_id: Int,
  kind: Kind,
  shift_id: Int,
  title: Text,
  site_id: Int,
  starts_at: Moment,
  ends_at: Moment,
  had_place: Bool,
}

fn list_notices(user: User, filter: Filter, paging: Paging) -> Page<Notice> {
  var rows = access.visible_notices(user)
  if filter.shift_id is some(id) { rows = rows.where("shift_id = {id}") }
  if filter.volunteer_id is some(id) { rows = rows.where("volunteer_id = {id}") }
  db.page<Notice>(rows, "id desc", paging.page())
}
