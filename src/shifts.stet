// Coordinators publish shifts, and everyone can browse them.
import error
import json { Json }
import sql { Row }
import server/db { Page, Tx }
import server/http { Created }
import server/row
import server/verbs { Verbs }
import ./access { Coordinator, User }
import ./accounts { Added, Name }
import ./bodies { NoBody }
import ./lists { Paging }
import ./notices
import ./rechecks
import ./roster
import ./sites
import ./volunteers { Qualification }

pub fn add_routes(edit router: http.Router<access.Identity>) {
  router.change("POST /shifts", publish)
  router.read("GET /shifts", list_upcoming)
  router.read("GET /shifts/:id", show_shift)
  router.change("PUT /shifts/:id/capacity", set_capacity)
  router.change("DELETE /shifts/:id", call_off)
}

const max_length = 24h * 7

type Capacity = Int where 1 <= it <= 1000
type Qualifications = List<Qualification> where it.size <= 50

// The requirements have no default, so that forgetting them can't open a shift to everyone.
data NewShift is Json {
  title: Name,
  site_id: Int,
  starts_at: Moment,
  ends_at: Moment,
  capacity: Capacity,
  required_skills: Qualifications,
  required_clearances: Qualifications,
}

fn each_once(names: [Qualification]) -> List<Text> {
  var once = List<Text>()
  for name in names { _ = once.push_unique(copy name) }
  once
}

pub fn check_time_and_site(edit tx: Tx, site_id: Int, starts_at: Moment, ends_at: Moment) {
  error.check(Clock.now() < starts_at, "A shift has to start in the future.")
  error.check(starts_at < ends_at, "A shift has to end after it starts.")
  error.check(ends_at - starts_at <= max_length, "A shift can last at most 7 days.")
  error.check(sites.exists(edit tx, site_id), "There's no such site.")
}

fn publish(coordinator: Coordinator, edit tx: Tx, new: NewShift) -> Created<Added> {
  check_time_and_site(edit tx, new.site_id, new.starts_at, new.ends_at)

  id = row.required(tx.execute_one<Int>("""
    insert into {access.shifts(coordinator)}
      (title, site_id, starts_at, ends_at, capacity, required_skills, required_clearances)
    values (
      {new.title}, {new.site_id}, {new.starts_at}, {new.ends_at}, {new.capacity},
      {each_once(new.required_skills)}::text[], {each_once(new.required_clearances)}::text[])
    returning id
    """))
  Created(Added { id })
}

data Listing is Json, Row {
  id: Int,
  title: Text,
  site_id: Int,
  starts_at: Moment,
  ends_at: Moment,
  capacity: Int,
  taken: Int,
  waiting: Int,
  required_skills: List<Text>,
  required_clearances: List<Text>,
}

fn listings() -> sql.Rows<Listing> {
  """
    select shift.*,
      (select count(*) from {access.all_signups()} where shift_id = shift.id) as taken,
      (select count(*) from {access.all_waitlists()} where shift_id = shift.id) as waiting
    from {access.visible_shifts()}
    """
}

// A shift is listed until it ends.
fn list_upcoming(_: User, paging: Paging) -> Page<Listing> {
  db.page<Listing>(listings().where("ends_at > {Clock.now()}"), "starts_at, id", paging.page())
}

fn show_shift(_: User, id: Int) -> Listing { error.found(db.find<Listing>(listings(), id)) }

data NewCapacity is Json { capacity: Capacity }

fn set_capacity(coordinator: Coordinator, edit tx: Tx, id: Int, new: NewCapacity) {
  shift = roster.find(edit tx, id)
  shift.check_not_started()
  if new.capacity < shift.taken {
    fail error.conflict("{shift.taken} people already have a place.", code: "places_taken")
  }

  tx.execute("update {access.shifts(coordinator)} set capacity = {new.capacity} where id = {id}")
  if new.capacity > shift.capacity { rechecks.after_opening(edit tx, id) }
}

// The shift's signups, waitlist and pass-overs are deleted with it.
fn call_off(coordinator: Coordinator, edit tx: Tx, id: Int, _: NoBody) {
  shift = roster.find(edit tx, id)
  shift.check_not_started()
  freed = shift.staff(edit tx)
  waiting = shift.waiting(edit tx)
  notices.tell_called_off(edit tx, id, freed, waiting)
  tx.execute("delete from {access.shifts(coordinator)} where id = {id}")
  rechecks.after_place_change(edit tx, shift, freed)
}
