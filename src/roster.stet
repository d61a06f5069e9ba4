// Loads a shift, grants claims and assignments, and rechecks waitlists.
import error
import sql { Row }
import server/db { Tx }
import ./access { Coordinator }
import ./eligibility { Demands, Slot, obstacles, routes }
import ./facts
import ./notices
import ./offers
import ./queue { Turn }

// A shift as it stood when it was read.
pub data Shift is Row { demands: Demands, capacity: Int, taken: Int, has_started: Bool }

pub fn Shift.slot(self) -> Slot { @demands.slot }

pub fn Shift.id(self) -> Int { @demands.slot.shift_id }

// Fails with 404 if there's no such shift.
pub fn find(edit tx: Tx, id: Int) -> Shift {
  error.found(tx.one<Shift>("""
    select id as shift_id, site_id, starts_at, ends_at, required_skills as skills,
      required_clearances as clearances, capacity,
      (select count(*) from {access.all_signups()} where shift_id = shift.id) as taken,
      starts_at <= {Clock.now()} as has_started
    from {access.visible_shifts()} where id = {id}
    """))
}

pub fn Shift.check_not_started(self) {
  if @has_started {
    fail error.conflict("That shift has started.", code: "shift_started")
  }
}

pub fn Shift.is_staffed_by(self, edit tx: Tx, volunteer_id: Int) -> Bool {
  signup = tx.one<Int>("""
    select volunteer_id from {access.all_signups()}
    where shift_id = {@id()} and volunteer_id = {volunteer_id}
    """)
  signup is not none
}

pub fn Shift.check_not_signed_up(self, edit tx: Tx, volunteer_id: Int) {
  if @is_staffed_by(edit tx, volunteer_id) {
    fail error.conflict("You already have a place on that shift.", code: "already_signed_up")
  }
}

// Returns the ids of the volunteers who have a place, in order.
pub fn Shift.staff(self, edit tx: Tx) -> List<Int> {
  tx.all<Int>("""
    select volunteer_id from {access.all_signups()}
    where shift_id = {@id()} order by volunteer_id
    """)
}

// Returns the ids of the volunteers on the shift's waitlist, from the front.
pub fn Shift.waiting(self, edit tx: Tx) -> List<Int> {
  tx.all<Int>(
    "select volunteer_id from {access.all_waitlists()} where shift_id = {@id()} order by id"
  )
}

// Gives the volunteer a place if they can have one. Returns their turn, or none if no place was
// left. Their turn comes after the waitlist's, so a claim can't jump the queue.
pub fn claim_place(edit tx: Tx, shift_id: Int, volunteer_id: Int) -> Turn? {
  // Nobody is told that they have a place unless it was saved, on the shift that they asked for.
  claim if succeeds and result is some(turn) and turn.gets_place() {
    any find(_, asked) returned wanted {
      asked == shift_id and any offers.give_places(_, given, placed) returned _ {
        given == wanted.id() and placed.has(volunteer_id)
      }
    }
  }

  shift = find(edit tx, shift_id)
  shift.check_not_started()
  shift.check_not_signed_up(edit tx, volunteer_id)

  waiting = shift.waiting(edit tx)
  var ids = copy waiting
  _ = ids.push_unique(volunteer_id)
  turns = offers.make(edit tx, shift, ids)
  own = try turns.first_where(turn => turn.volunteer_id == volunteer_id)
  if not own.gets_place() { return own }

  placed = offers.save(edit tx, shift, turns)
  notices.tell_promoted(edit tx, shift_id, placed.filter(id => waiting.has(id)))
  shift.recheck_nearby(edit tx, placed)
  own
}

// Like `claim_place`, but by a coordinator, for a volunteer who has no place on the shift.
// `in_place_of` has to have one. Nothing is saved unless the volunteer gets a place.
pub fn Shift.assign(
  self,
  coordinator: Coordinator,
  edit tx: Tx,
  volunteer_id: Int,
  in_place_of: Int?,
) -> Turn? {
  // Only the person who was named comes off, and only once an offer has chosen their stand-in.
  claim before take_off(_, _, shift_id, id) {
    shift_id == @id()
      and in_place_of == some(id)
      and (last queue.offer(_, _, _, _) returned offered
        and queue.chosen(offered).has(volunteer_id))
  }

  // Unless it fails, the volunteer is given the place and told so, or nothing is saved at all.
  claim if succeeds {
    if result is some(turn) and turn.gets_place() {
      (any offers.give_places(_, given, placed) returned _ {
        given == @id() and placed.has(volunteer_id)
      }) and notices.tell_assigned(_, @id(), volunteer_id) returned _
    } else {
      take_off never called
        and offers.give_places never called
        and offers.record_pass_overs never called
        and notices.record never called
    }
  }

  var ids = @waiting(edit tx)
  _ = ids.push_unique(volunteer_id)
  turns = offers.make(edit tx, self, ids, leaver: in_place_of)
  own = try turns.first_where(turn => turn.volunteer_id == volunteer_id)
  if not own.gets_place() { return own }

  var changed = List<Int>()
  if in_place_of is some(leaver) {
    take_off(coordinator, edit tx, @id(), leaver)
    changed.push(leaver)
  }

  placed = offers.save(edit tx, self, turns)
  notices.tell_promoted(edit tx, @id(), placed.filter(id => id != volunteer_id))
  notices.tell_assigned(edit tx, @id(), volunteer_id)
  @recheck_nearby(edit tx, changed + placed)
  own
}

fn take_off(coordinator: Coordinator, edit tx: Tx, shift_id: Int, volunteer_id: Int) {
  tx.must_change("""
    delete from {access.signups(coordinator)}
    where shift_id = {shift_id} and volunteer_id = {volunteer_id}
    """)
  notices.tell_removed_from_shift(edit tx, shift_id, volunteer_id)
}

// Call this when a place has opened, with the ids of any volunteers who left it. It records who's
// passed over, even if the place stays empty.
pub fn fill_opened(edit tx: Tx, shift_id: Int, left_by: [Int] = []) {
  shift = find(edit tx, shift_id)
  turns = offers.make(edit tx, shift, shift.waiting(edit tx))
  promoted = offers.promote(edit tx, shift, turns)
  shift.recheck_nearby(edit tx, promoted + left_by)
}

// Call this when a shift has moved, with the shift and its staff as they were before. If no place
// has opened, it records who's passed over only if somebody is promoted.
pub fn fill_moved(edit tx: Tx, was: Shift, staff: [Int]) {
  shift = find(edit tx, was.id())
  turns = offers.make(edit tx, shift, shift.waiting(edit tx))
  var changed = copy staff
  if shift.taken < was.taken or turns.any(turn => turn.gets_place()) {
    changed.append(offers.promote(edit tx, shift, turns))
  }

  // One recheck covers both times, so that the soonest shift near either comes first.
  recheck(edit tx, "(({was.nearby_awaited_by(staff)}) or ({shift.nearby_awaited_by(changed)}))")
}

// ## Rechecks
// A place stays free if nobody waiting can take it. So each change that might make someone eligible
// has to end with one of these.

pub fn recheck_entry(edit tx: Tx, shift_id: Int, volunteer_id: Int) {
  recheck(edit tx, "entry.shift_id = {shift_id} and entry.volunteer_id = {volunteer_id}")
}

pub fn recheck_volunteer(edit tx: Tx, id: Int) { recheck(edit tx, "entry.volunteer_id = {id}") }

// This is for volunteers who have gained or lost a place on the shift.
pub fn Shift.recheck_nearby(self, edit tx: Tx, ids: [Int]) {
  if not ids.is_empty() { recheck(edit tx, @nearby_awaited_by(ids)) }
}

pub fn recheck_trip(edit tx: Tx, from_site_id: Int, to_site_id: Int) {
  upcoming = tx.all<Int>("""
    select id from {access.visible_shifts()}
    where site_id in ({from_site_id}, {to_site_id}) and starts_at > {Clock.now()}
    """)
  recheck(edit tx, "entry.shift_id = any({upcoming})")
}

// A condition on a shift and an entry in its waitlist.
type Awaited {}

fn Shift.nearby_awaited_by(self, ids: [Int]) -> sql.Fragment<Awaited> {
  near = @slot().reach()
  """
    entry.volunteer_id = any({ids})
      and shift.ends_at > {near.from} and shift.starts_at < {near.until}
    """
}

// Offers each free place that a matching entry could now take to its whole waitlist, soonest shift
// first, and records nothing unless somebody is promoted. A new place changes a person's
// neighboring shifts, so their nearby entries are then rechecked too. That ends, since each
// promotion shortens a waitlist.
fn recheck(edit tx: Tx, condition: sql.Fragment<Awaited>) {
  var pending = shifts_with_takers(edit tx, condition)
  while pending.find_min_by(slot => (slot.starts_at, slot.shift_id)) is some(soonest) {
    shift = find(edit tx, pending.swap_remove(soonest).shift_id)
    turns = offers.make(edit tx, shift, shift.waiting(edit tx))
    if not turns.any(turn => turn.gets_place()) { continue }

    nearby = shift.nearby_awaited_by(offers.promote(edit tx, shift, turns))
    pending.append(shifts_with_takers(edit tx, nearby, apart_from: pending))
  }
}

// A shift, and some of those who are waiting for it.
data Wanted is Row { shift_id: Int, capacity: Int, volunteer_ids: List<Int> }

data Entry { shift_id: Int, volunteer_id: Int }

// This many entries are judged at a time, which is as many as an offer to the longest waitlist has.
const batch_size = 1000

// Returns the shifts that haven't started, and have a free place for which someone with a matching
// entry is eligible. It reads nothing about the others who are waiting, or about `apart_from`.
fn shifts_with_takers(
  edit tx: Tx,
  condition: sql.Fragment<Awaited>,
  apart_from: [Slot] = [],
) -> List<Slot> {
  // This runs after each promotion. Without `offset 0`, Postgres may go through every upcoming
  // shift for each entry.
  matching = tx.all<Wanted>("""
    select entry.shift_id, shift.capacity, array_agg(entry.volunteer_id) as volunteer_ids
    from {access.all_waitlists()} entry cross join lateral (
      select its.starts_at, its.ends_at, its.capacity from {access.visible_shifts()} its
      where its.id = entry.shift_id offset 0) shift
    where shift.starts_at > {Clock.now()} and {condition}
    group by entry.shift_id, shift.capacity
    """)
  known = Set.of(apart_from.map(slot => slot.shift_id))
  var entries = List<Entry>()
  for shift in with_room(edit tx, matching.filter(shift => not known.has(shift.shift_id))) {
    for id in shift.volunteer_ids {
      entries.push(Entry { shift_id: shift.shift_id, volunteer_id: id })
    }
  }

  entries.sort_by_int(entry => entry.volunteer_id)  // so that few people span two batches

  var found = List<Slot>()
  for batch in entries.chunks(batch_size) {
    for slot in takeable(edit tx, batch) { _ = found.push_unique(slot) }
  }

  found
}

data Staffing is Row { shift_id: Int, taken: Int }

// Returns the shifts that have a free place. They're counted in one pass, since Postgres scans
// every signup for each count if most signups are on one shift.
fn with_room(edit tx: Tx, shifts: [Wanted]) -> List<Wanted> {
  if shifts.is_empty() { return [] }
  staffed = tx.all<Staffing>("""
    select shift_id, count(*) as taken from {access.all_signups()}
    where shift_id = any({shifts.map(shift => shift.shift_id)}) group by shift_id
    """)
  taken = Map.of(staffed, shift => (shift.shift_id, shift.taken))
  shifts.filter(shift => (taken.get(shift.shift_id) else 0) < shift.capacity)
}

// Returns the shift of each entry whose volunteer is eligible for it.
fn takeable(edit tx: Tx, entries: [Entry]) -> List<Slot> {
  known = facts.batch(
    edit tx,
    entries.map(entry => entry.shift_id),
    entries.map(entry => entry.volunteer_id),
  )
  trips = facts.travel_times(edit tx, entries.flat_map(entry => {
    routes(known.volunteer(entry.volunteer_id), known.shift(entry.shift_id).slot)
  }))

  entries.filter_map(entry => {
    shift = known.shift(entry.shift_id)
    if obstacles(known.volunteer(entry.volunteer_id), shift, trips).is_empty() {
      shift.slot
    } else {
      none
    }
  })
}
