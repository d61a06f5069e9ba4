// Tells volunteers what has happened to their places and waitlists. A notice is saved in the same
// transaction as the change that it reports. Each `tell_` function tells exactly the people that
// it's given, and copies the shift's details as they stand when it's called.
import json { Json }
import sql { Row }
import server/db { Page, Tx }
import server/http
import server/verbs { Verbs }
import ./access { User }
import ./eligibility { Reasons, Slot }
import ./lists { Filter, Paging }

pub fn add_routes(edit router: http.Router<access.Identity>) {
  router.read("GET /notices", list_notices)
}

type Kind = promoted | moved | released | removed | called_off | assigned
Kind is Row

// Where and when a shift was, before a move.
data Was { site_id: Int, starts_at: Moment, ends_at: Moment }
Was is Json { is_saved = true }

pub fn tell_promoted(edit tx: Tx, shift_id: Int, ids: [Int]) {
  record(edit tx, :promoted, shift_id, recipients(ids, had_place: false))
}

pub fn tell_assigned(edit tx: Tx, shift_id: Int, id: Int) {
  record(edit tx, :assigned, shift_id, recipients([id], had_place: false))
}

pub fn tell_removed_from_shift(edit tx: Tx, shift_id: Int, id: Int) {
  record(edit tx, :removed, shift_id, recipients([id], had_place: true))
}

pub fn tell_removed_from_waitlist(edit tx: Tx, shift_id: Int, id: Int) {
  record(edit tx, :removed, shift_id, recipients([id], had_place: false))
}

// Call this before the shift is deleted.
pub fn tell_called_off(edit tx: Tx, shift_id: Int, staff: [Int], waiting: [Int]) {
  told = recipients(staff, had_place: true) + recipients(waiting, had_place: false)
  record(edit tx, :called_off, shift_id, told)
}

// Call this and `tell_released` once the shift has its new time and site.
pub fn tell_moved(edit tx: Tx, was: Slot, staff: [Int], waiting: [Int]) {
  told = recipients(staff, had_place: true) + recipients(waiting, had_place: false)
  record(edit tx, :moved, was.shift_id, told, was)
}

// Each person's id comes with their own reasons.
pub fn tell_released(edit tx: Tx, was: Slot, released: [(Int, Reasons)]) {
  told = released.map(((id, reasons)) => Recipient { id, had_place: true, reasons })
  record(edit tx, :released, was.shift_id, told, was)
}

data Recipient { id: Int, had_place: Bool, reasons: Reasons? = none }

fn recipients(ids: [Int], had_place: Bool) -> List<Recipient> {
  ids.map(id => Recipient { id, had_place })
}

fn record(edit tx: Tx, kind: Kind, shift_id: Int, told: [Recipient], was: Slot? = none) {
  if told.is_empty() { return }
  earlier = was.map(slot => {
    json.AsText(Was { site_id: slot.site_id, starts_at: slot.starts_at, ends_at: slot.ends_at })
  })

  ids = told.map(one => one.id)
  had_places = told.map(one => one.had_place)
  obstacles = told.map(one => one.reasons.map(theirs => json.encode(theirs)))
  tx.execute("""
    insert into {access.notices_to_record()}
      (volunteer_id, kind, had_place, shift_id, title, site_id, starts_at, ends_at, was, obstacles)
    select told.id, {kind}, told.had_place, shift.id, shift.title, shift.site_id, shift.starts_at,
      shift.ends_at, {earlier}::jsonb, told.obstacles::jsonb
    from unnest({ids}::bigint[], {had_places}::boolean[], {obstacles}::text[])
        as told (id, had_place, obstacles)
      join {access.visible_shifts()} on shift.id = {shift_id}
    order by told.id
    """)
}

data Notice is Json, Row {
  id: Int,
  created_at: Moment,
  volunteer_id: Int,
  kind: Kind,
  shift_id: Int,
  title: Text,
  site_id: Int,
  starts_at: Moment,
  ends_at: Moment,
  had_place: Bool,
  was: json.AsText<Was>?,
  obstacles: json.AsText<Reasons>?,
}

fn list_notices(user: User, filter: Filter, paging: Paging) -> Page<Notice> {
  rows = filter.applied_to(access.visible_notices(user))
  db.page<Notice>(rows, "id desc", paging.page())
}
