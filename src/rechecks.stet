// A place stays free if nobody waiting can take it. So each change that might make someone eligible
// has to end with one of these, which promotes whoever can now take one.
import server/db { Tx }
import ./access
import ./offers
import ./roster { Shift }
import ./takers { Entries, Entry, Nearby }

// Call this when a place has opened, with the ids of any volunteers who left it. It records who's
// passed over, even if the place stays empty.
pub fn after_opening(edit tx: Tx, shift_id: Int, left_by: [Int] = []) {
  shift = roster.find(edit tx, shift_id)
  turns = offers.make(edit tx, shift, shift.waiting(edit tx))
  promoted = offers.promote(edit tx, shift, turns)
  after_place_change(edit tx, shift, promoted + left_by)
}

// Call this with the shift and its staff as they were before the move. If no place has opened, it
// records who's passed over only if somebody is promoted.
pub fn after_move(edit tx: Tx, was: Shift, staff: [Int]) {
  shift = roster.find(edit tx, was.id())
  turns = offers.make(edit tx, shift, shift.waiting(edit tx))
  var changed = copy staff
  if shift.taken < was.taken or turns.any(turn => turn.gets_place()) {
    changed.append(offers.promote(edit tx, shift, turns))
  }

  // One recheck covers both times, so that the soonest shift near either comes first.
  recheck(edit tx, :near_any([nearby(was, staff), nearby(shift, changed)]))
}

// This is for volunteers who have gained or lost a place on the shift.
pub fn after_place_change(edit tx: Tx, shift: Shift, ids: [Int]) {
  if not ids.is_empty() { recheck(edit tx, :near_any([nearby(shift, ids)])) }
}

pub fn after_joining(edit tx: Tx, shift_id: Int, volunteer_id: Int) {
  recheck(edit tx, :one(Entry { shift_id, volunteer_id }))
}

// This is for a change to someone's skills, clearances or cap.
pub fn after_volunteer_change(edit tx: Tx, id: Int) { recheck(edit tx, :of_volunteer(id)) }

pub fn after_trip_change(edit tx: Tx, from_site_id: Int, to_site_id: Int) {
  upcoming = tx.all<Int>("""
    select id from {access.visible_shifts()}
    where site_id in ({from_site_id}, {to_site_id}) and starts_at > {Clock.now()}
    """)
  recheck(edit tx, :for_shifts(upcoming))
}

// Returns the entries of these people that a place on the shift could bear on.
fn nearby(shift: Shift, volunteer_ids: [Int]) -> Nearby {
  Nearby { volunteer_ids, window: shift.slot().reach() }
}

// Offers each free place that one of these entries could now take to its whole waitlist, soonest
// shift first, and records nothing unless somebody is promoted. A new place changes a person's
// neighboring shifts, so their nearby entries are then rechecked too. That ends, since each
// promotion shortens a waitlist.
fn recheck(edit tx: Tx, entries: Entries) {
  var pending = takers.find_shifts(edit tx, entries)
  while pending.find_min_by(slot => (slot.starts_at, slot.shift_id)) is some(soonest) {
    shift = roster.find(edit tx, pending.swap_remove(soonest).shift_id)
    turns = offers.make(edit tx, shift, shift.waiting(edit tx))
    if not turns.any(turn => turn.gets_place()) { continue }

    promoted = offers.promote(edit tx, shift, turns)
    theirs = Entries.near_any([nearby(shift, promoted)])
    pending.append(takers.find_shifts(edit tx, theirs, apart_from: pending))
  }
}
