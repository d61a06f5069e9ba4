// Gives out places. No other module can add a signup, and this one adds only those that
// `queue.offer` chose, from facts that were read in the same transaction.
import error
import sql { Row }
import server/db { Tx }
import ./access
import ./eligibility { Demands, Slot }
import ./facts
import ./queue { Turn }

// A shift as it stood when it was read.
pub data Shift is Row {
  slot: Slot,
  required_skills: List<Text>,
  required_clearances: List<Text>,
  capacity: Int,
  taken: Int,
}

// Fails with 404 if there's no such shift.
pub fn find(edit tx: Tx, id: Int) -> Shift {
  error.found(tx.one<Shift>("""
    select id as shift_id, site_id, starts_at, ends_at, required_skills, required_clearances,
      capacity, (select count(*) from {access.all_signups()} where shift_id = shift.id) as taken
    from {access.visible_shifts()} where id = {id}
    """))
}

fn Shift.has_started(self) -> Bool { @slot.starts_at <= Clock.now() }

pub fn Shift.check_not_started(self) {
  if @has_started() {
    fail error.conflict("That shift has started.", code: "shift_started")
  }
}

pub fn Shift.check_not_signed_up(self, edit tx: Tx, volunteer_id: Int) {
  signup = tx.one<Int>("""
    select volunteer_id from {access.all_signups()}
    where shift_id = {@slot.shift_id} and volunteer_id = {volunteer_id}
    """)
  if signup is not none {
    fail error.conflict("You already have a place on that shift.", code: "already_signed_up")
  }
}

// Offers the shift's free places to these volunteers, in order. It saves nothing.
fn Shift.offer(self, edit tx: Tx, ids: [Int]) -> List<Turn> {
  free = Size.of(@capacity - @taken) else panic("the database keeps a shift within its capacity")
  if free == 0 or ids.is_empty() or @has_started() { return [] }

  demands = Demands { slot: @slot, skills: @required_skills, clearances: @required_clearances }
  volunteers = facts.volunteers(edit tx, ids, demands)
  queue.offer(free, demands, volunteers, facts.travel_times(edit tx, @slot.site_id))
}

fn Shift.save(self, edit tx: Tx, turns: [Turn]) {
  placed = turns.filter(turn => turn.gets_place()).map(turn => turn.volunteer_id)
  tx.execute("""
    insert into {access.signups_to_give()} (shift_id, volunteer_id)
    select {@slot.shift_id}, unnest({placed}::bigint[])
    """)
}

// Gives the volunteer a place if they can have one. Returns their turn, or none if no place was
// left.
pub fn claim_place(edit tx: Tx, shift_id: Int, volunteer_id: Int) -> Turn? {
  shift = find(edit tx, shift_id)
  shift.check_not_started()
  shift.check_not_signed_up(edit tx, volunteer_id)

  turns = shift.offer(edit tx, [volunteer_id])
  shift.save(edit tx, turns)
  turns.first_where(turn => turn.volunteer_id == volunteer_id)
}
