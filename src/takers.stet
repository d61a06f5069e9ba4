// Searches waitlists for takers, who are people eligible for a free place that they're waiting for.
// It saves nothing, and leaves who gets each place to an offer.
import sql { Row }
import server/db { Tx }
import ./access
import ./eligibility { Slot, Window, obstacles, routes }
import ./facts

// Which of the waitlists' entries to look at.
pub type Entries = one(Entry) | of_volunteer(Int) | for_shifts(List<Int>) | near_any(List<Nearby>)

pub data Entry { shift_id: Int, volunteer_id: Int }

// These people's entries, for the shifts that reach into the window.
pub data Nearby { volunteer_ids: List<Int>, window: Window }

// This many entries are judged at a time, which is as many as an offer to the longest waitlist has.
const batch_size = 1000

// Returns the shifts that haven't started, and have a taker among these entries. It reads nothing
// about the others who are waiting, or about `apart_from`.
pub fn find_shifts(edit tx: Tx, among: Entries, apart_from: [Slot] = []) -> List<Slot> {
  known = Set.of(apart_from.map(slot => slot.shift_id))
  wanted = wanted_shifts(edit tx, among).filter(shift => not known.has(shift.shift_id))
  var entries = List<Entry>()
  for shift in with_room(edit tx, wanted) {
    for id in shift.volunteer_ids {
      entries.push(Entry { shift_id: shift.shift_id, volunteer_id: id })
    }
  }

  entries.sort_by_int(entry => entry.volunteer_id)  // so that few people span two batches

  var found = List<Slot>()
  for batch in entries.chunks(batch_size) {
    for slot in takeable(edit tx, batch) { _ = found.push_unique(slot) }
  }

  found
}

// A shift, and some of those who are waiting for it.
data Wanted is Row { shift_id: Int, capacity: Int, volunteer_ids: List<Int> }

// Groups the entries by shift, and leaves out the shifts that have started.
fn wanted_shifts(edit tx: Tx, among: Entries) -> List<Wanted> {
  condition: sql.Fragment<Entries> = match among {
    :one(one) => "entry.shift_id = {one.shift_id} and entry.volunteer_id = {one.volunteer_id}"
    :of_volunteer(id) => "entry.volunteer_id = {id}"
    :for_shifts(ids) => "entry.shift_id = any({ids})"
    :near_any(groups) => {
      var in_any: sql.Fragment<Entries> = "false"
      for near in groups {
        in_any = """
          ({in_any} or (entry.volunteer_id = any({near.volunteer_ids})
            and shift.ends_at > {near.window.from} and shift.starts_at < {near.window.until}))
          """
      }

      in_any
    }
  }

  // This runs after each promotion. Without `offset 0`, Postgres may go through every upcoming
  // shift for each entry.
  tx.all<Wanted>("""
    select entry.shift_id, shift.capacity, array_agg(entry.volunteer_id) as volunteer_ids
    from {access.all_waitlists()} entry cross join lateral (
      select its.starts_at, its.ends_at, its.capacity from {access.visible_shifts()} its
      where its.id = entry.shift_id offset 0) shift
    where shift.starts_at > {Clock.now()} and {condition}
    group by entry.shift_id, shift.capacity
    """)
}

data Staffing is Row { shift_id: Int, taken: Int }

// Returns the shifts that have a free place. They're counted in one pass, since Postgres scans
// every signup for each count if most signups are on one shift.
fn with_room(edit tx: Tx, shifts: [Wanted]) -> List<Wanted> {
  if shifts.is_empty() { return [] }
  staffed = tx.all<Staffing>("""
    select shift_id, count(*) as taken from {access.all_signups()}
    where shift_id = any({shifts.map(shift => shift.shift_id)}) group by shift_id
    """)
  taken = Map.of(staffed, shift => (shift.shift_id, shift.taken))
  shifts.filter(shift => (taken.get(shift.shift_id) else 0) < shift.capacity)
}

// Returns the shift of each entry whose volunteer is eligible for it.
fn takeable(edit tx: Tx, entries: [Entry]) -> List<Slot> {
  known = facts.batch(
    edit tx,
    entries.map(entry => entry.shift_id),
    entries.map(entry => entry.volunteer_id),
  )
  trips = facts.travel_times(edit tx, entries.flat_map(entry => {
    routes(known.volunteer(entry.volunteer_id), known.shift(entry.shift_id).slot)
  }))

  entries.filter_map(entry => {
    shift = known.shift(entry.shift_id)
    if obstacles(known.volunteer(entry.volunteer_id), shift, trips).is_empty() {
      shift.slot
    } else {
      none
    }
  })
}
