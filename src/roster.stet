// Reads a shift, and who is on it or waiting for it. Nothing here saves anything.
import error
import sql { Row }
import server/db { Tx }
import ./access
import ./eligibility { Demands, Slot }

// A shift as it stood when it was read.
pub data Shift is Row { demands: Demands, capacity: Int, taken: Int, has_started: Bool }

pub fn Shift.slot(self) -> Slot { @demands.slot }

pub fn Shift.id(self) -> Int { @demands.slot.shift_id }

// Fails with 404 if there's no such shift.
pub fn find(edit tx: Tx, id: Int) -> Shift {
  error.found(tx.one<Shift>("""
    select id as shift_id, site_id, starts_at, ends_at, required_skills as skills,
      required_clearances as clearances, capacity,
      (select count(*) from {access.all_signups()} where shift_id = shift.id) as taken,
      starts_at <= {Clock.now()} as has_started
    from {access.visible_shifts()} where id = {id}
    """))
}

pub fn Shift.check_not_started(self) {
  if @has_started {
    fail error.conflict("That shift has started.", code: "shift_started")
  }
}

pub fn Shift.is_staffed_by(self, edit tx: Tx, volunteer_id: Int) -> Bool {
  signup = tx.one<Int>("""
    select volunteer_id from {access.all_signups()}
    where shift_id = {@id()} and volunteer_id = {volunteer_id}
    """)
  signup is not none
}

pub fn Shift.check_not_signed_up(self, edit tx: Tx, volunteer_id: Int) {
  if @is_staffed_by(edit tx, volunteer_id) {
    fail error.conflict("You already have a place on that shift.", code: "already_signed_up")
  }
}

// Returns the ids of the volunteers who have a place, in order.
pub fn Shift.staff(self, edit tx: Tx) -> List<Int> {
  tx.all<Int>("""
    select volunteer_id from {access.all_signups()}
    where shift_id = {@id()} order by volunteer_id
    """)
}

// Returns the ids of the volunteers on the shift's waitlist, from the front.
pub fn Shift.waiting(self, edit tx: Tx) -> List<Int> {
  tx.all<Int>(
    "select volunteer_id from {access.all_waitlists()} where shift_id = {@id()} order by id"
  )
}
