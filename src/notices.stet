// Tells volunteers what has happened to their places and waitlists. A notice is saved in the same
// transaction as the change that it reports, and has its own copy of the shift's details.
import json { Json }
import sql { Row }
import server/db { Page, Tx }
import server/http
import server/verbs { Verbs }
import ./access { User }
import ./eligibility { Slot }
import ./roster { Reasons }
import ./signups
import ./lists

pub fn add_routes(edit router: http.Router<access.Identity>) {
  router.read("GET /notices", list_notices)
}

pub type Kind = promoted | moved | released | removed | called_off | assigned
pub Kind is Row

// Where and when a shift was, before a move.
data Was { site_id: Int, starts_at: Moment, ends_at: Moment }
Was is Json { is_saved = true }

// Leaves a notice for each of these people who is on the shift or its waitlist, and says which. So
// call it before they gain or lose their place. Any `reasons` are in the order of `ids`. Only
// `assigned` also goes to someone who is on neither.
pub fn record(
  edit tx: Tx,
  kind: Kind,
  shift_id: Int,
  ids: [Int],
  was: Slot? = none,
  reasons: [Reasons] = [],
) {
  earlier = was.map(slot => {
    json.AsText(Was { site_id: slot.site_id, starts_at: slot.starts_at, ends_at: slot.ends_at })
  })

  obstacles = reasons.map(theirs => json.encode(theirs))
  tx.execute("""
    insert into {access.notices_to_record()}
      (volunteer_id, kind, had_place, shift_id, title, site_id, starts_at, ends_at, was, obstacles)
    select told.id, {kind}, coalesce(person.has_place, false), shift.id, shift.title, shift.site_id,
      shift.starts_at, shift.ends_at, {earlier}::jsonb, told.obstacles::jsonb
    from unnest({ids}::bigint[], {obstacles}::text[]) as told (id, obstacles)
      join {access.visible_shifts()} on shift.id = {shift_id}
      left join (
        select shift_id, volunteer_id, true as has_place from {access.all_signups()}
        union all select shift_id, volunteer_id, false from {access.all_waitlists()}) person
        on person.shift_id = {shift_id} and person.volunteer_id = told.id
    where person.volunteer_id is not null or {kind is :assigned}
    order by told.id
    """)
}

data Notice is Json, Row {
  id: Int,
  created_at: Moment,
  volunteer_id: Int,
  kind: Kind,
  shift_id: Int,
  title: Text,
  site_id: Int,
  starts_at: Moment,
  ends_at: Moment,
  had_place: Bool,
  was: json.AsText<Was>?,
  obstacles: json.AsText<Reasons>?,
}

fn list_notices(user: User, filter: lists.Filter, paging: lists.Paging) -> Page<Notice> {
  rows = filter.applied_to(access.visible_notices(user))
  db.page<Notice>(rows, "id desc", paging.page())
}
