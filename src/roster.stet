// Loads a shift, and grants claims and assignments.
import error
import sql { Row }
import server/db { Tx }
import ./access { Coordinator }
import ./eligibility { Demands, Slot }
import ./notices
import ./offers
import ./queue { Turn }
import ./rechecks

// A shift as it stood when it was read.
pub data Shift is Row { demands: Demands, capacity: Int, taken: Int, has_started: Bool }

pub fn Shift.slot(self) -> Slot { @demands.slot }

pub fn Shift.id(self) -> Int { @demands.slot.shift_id }

// Fails with 404 if there's no such shift.
pub fn find(edit tx: Tx, id: Int) -> Shift {
  error.found(tx.one<Shift>("""
    select id as shift_id, site_id, starts_at, ends_at, required_skills as skills,
      required_clearances as clearances, capacity,
      (select count(*) from {access.all_signups()} where shift_id = shift.id) as taken,
      starts_at <= {Clock.now()} as has_started
    from {access.visible_shifts()} where id = {id}
    """))
}

pub fn Shift.check_not_started(self) {
  if @has_started {
    fail error.conflict("That shift has started.", code: "shift_started")
  }
}

pub fn Shift.is_staffed_by(self, edit tx: Tx, volunteer_id: Int) -> Bool {
  signup = tx.one<Int>("""
    select volunteer_id from {access.all_signups()}
    where shift_id = {@id()} and volunteer_id = {volunteer_id}
    """)
  signup is not none
}

pub fn Shift.check_not_signed_up(self, edit tx: Tx, volunteer_id: Int) {
  if @is_staffed_by(edit tx, volunteer_id) {
    fail error.conflict("You already have a place on that shift.", code: "already_signed_up")
  }
}

// Returns the ids of the volunteers who have a place, in order.
pub fn Shift.staff(self, edit tx: Tx) -> List<Int> {
  tx.all<Int>("""
    select volunteer_id from {access.all_signups()}
    where shift_id = {@id()} order by volunteer_id
    """)
}

// Returns the ids of the volunteers on the shift's waitlist, from the front.
pub fn Shift.waiting(self, edit tx: Tx) -> List<Int> {
  tx.all<Int>(
    "select volunteer_id from {access.all_waitlists()} where shift_id = {@id()} order by id"
  )
}

// Gives the volunteer a place if they can have one. Returns their turn, or none if no place was
// left. Their turn comes after the waitlist's, so a claim can't jump the queue.
pub fn claim_place(edit tx: Tx, shift_id: Int, volunteer_id: Int) -> Turn? {
  // Nobody is told that they have a place unless it was saved, on the shift that they asked for.
  claim if succeeds and result is some(turn) and turn.gets_place() {
    any find(_, asked) returned wanted {
      asked == shift_id and any offers.give_places(_, given, placed) returned _ {
        given == wanted.id() and placed.has(volunteer_id)
      }
    }
  }

  shift = find(edit tx, shift_id)
  shift.check_not_started()
  shift.check_not_signed_up(edit tx, volunteer_id)

  waiting = shift.waiting(edit tx)
  var ids = copy waiting
  _ = ids.push_unique(volunteer_id)
  turns = offers.make(edit tx, shift, ids)
  own = try turns.first_where(turn => turn.volunteer_id == volunteer_id)
  if not own.gets_place() { return own }

  placed = offers.save(edit tx, shift, turns)
  notices.tell_promoted(edit tx, shift_id, placed.filter(id => waiting.has(id)))
  rechecks.after_place_change(edit tx, shift, placed)
  own
}

// Like `claim_place`, but by a coordinator, for a volunteer who has no place on the shift.
// `in_place_of` has to have one. Nothing is saved unless the volunteer gets a place.
pub fn Shift.assign(
  self,
  coordinator: Coordinator,
  edit tx: Tx,
  volunteer_id: Int,
  in_place_of: Int?,
) -> Turn? {
  // Only the person who was named comes off, and only once an offer has chosen their stand-in.
  claim before take_off(_, _, shift_id, id) {
    shift_id == @id()
      and in_place_of == some(id)
      and (last queue.offer(_, _, _, _) returned offered
        and queue.chosen(offered).has(volunteer_id))
  }

  // Unless it fails, the volunteer is given the place and told so, or nothing is saved at all.
  claim if succeeds {
    if result is some(turn) and turn.gets_place() {
      (any offers.give_places(_, given, placed) returned _ {
        given == @id() and placed.has(volunteer_id)
      }) and notices.tell_assigned(_, @id(), volunteer_id) returned _
    } else {
      take_off never called
        and offers.give_places never called
        and offers.record_pass_overs never called
        and notices.record never called
    }
  }

  var ids = @waiting(edit tx)
  _ = ids.push_unique(volunteer_id)
  turns = offers.make(edit tx, self, ids, leaver: in_place_of)
  own = try turns.first_where(turn => turn.volunteer_id == volunteer_id)
  if not own.gets_place() { return own }

  var changed = List<Int>()
  if in_place_of is some(leaver) {
    take_off(coordinator, edit tx, @id(), leaver)
    changed.push(leaver)
  }

  placed = offers.save(edit tx, self, turns)
  notices.tell_promoted(edit tx, @id(), placed.filter(id => id != volunteer_id))
  notices.tell_assigned(edit tx, @id(), volunteer_id)
  rechecks.after_place_change(edit tx, self, changed + placed)
  own
}

fn take_off(coordinator: Coordinator, edit tx: Tx, shift_id: Int, volunteer_id: Int) {
  tx.must_change("""
    delete from {access.signups(coordinator)}
    where shift_id = {shift_id} and volunteer_id = {volunteer_id}
    """)
  notices.tell_removed_from_shift(edit tx, shift_id, volunteer_id)
}
