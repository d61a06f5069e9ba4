// Reads what the rules in eligibility.stet need to know, for any volunteers, whoever is calling.
import sql { Row, Sql }
import server/db { Tx }
import ./access
import ./eligibility { CapHours, Demands, Route, Slot, TravelTimes, TripMinutes, Volunteer, Window }

// Some shifts, and what bears on them about some volunteers.
pub type Batch { shifts: List<Demands>, people: List<Volunteer> }

pub fn Batch.shift(self, id: Int) -> read Demands {
  @shifts.first_where(one => one.slot.shift_id == id)
    else panic("that shift was asked for, and exists")
}

pub fn Batch.volunteer(self, id: Int) -> read Volunteer {
  @people.first_where(one => one.id == id) else panic("that volunteer was asked for")
}

// An id may be in either list more than once.
pub fn batch(edit tx: Tx, shift_ids: [Int], volunteer_ids: [Int]) -> Batch {
  shifts = tx.all<Demands>("""
    select id as shift_id, site_id, starts_at, ends_at, required_skills as skills,
      required_clearances as clearances
    from {access.visible_shifts()} where id = any({shift_ids})
    """)
  Batch { people: volunteers(edit tx, Set.of(volunteer_ids).keys(), shifts), shifts }
}

data Cap is Row { id: Int, weekly_cap_hours: CapHours }
data HeldSkill is Row { volunteer_id: Int, name: Text }
data HeldClearance is Row { volunteer_id: Int, name: Text, expires_at: Moment }
data HeldPlace is Row { volunteer_id: Int, slot: Slot }

type Found { by_id: Map<Int, Volunteer> }

fn Found.volunteer(self, id: Int) -> edit Volunteer {
  @by_id.get(id) else panic("foreign keys give every such id a volunteer")
}

// Returns the volunteers in the order of `ids`, each with the facts that bear on these shifts.
pub fn volunteers(edit tx: Tx, ids: [Int], shifts: [Demands]) -> List<Volunteer> {
  require not shifts.is_empty()
  claim if succeeds { result.map(volunteer => volunteer.id) == ids }

  skill_names = Set.of(shifts.flat_map(shift => shift.skills)).keys()
  clearance_names = Set.of(shifts.flat_map(shift => shift.clearances)).keys()
  caps =
    tx.all<Cap>("select id, weekly_cap_hours from {access.all_volunteers()} where id = any({ids})")
  skills = tx.all<HeldSkill>("""
    select volunteer_id, name from {access.all_skills()}
    where volunteer_id = any({ids}) and name = any({skill_names})
    """)
  clearances = tx.all<HeldClearance>("""
    select volunteer_id, name, expires_at from {access.all_clearances()}
    where volunteer_id = any({ids}) and name = any({clearance_names})
    """)
  places = places_in(edit tx, ids, eligibility.reach_of_all(shifts))

  var found = Found {
    by_id: Map.of(caps, cap => {
      (cap.id, Volunteer { id: cap.id, weekly_cap_hours: cap.weekly_cap_hours })
    }),
  }

  for held in skills { _ = found.volunteer(held.volunteer_id).skills.add(held.name) }
  for held in clearances {
    found.volunteer(held.volunteer_id).cleared_until[held.name] = held.expires_at
  }

  for held in places { found.volunteer(held.volunteer_id).schedule.push(held.slot) }
  ids.map(id => copy found.volunteer(id))
}

// These three are SQL and not values, so that Postgres knows them as it plans the statement below.
// The first two affect only its speed. The database's rules have their own copies, which can't be
// edited, and needn't match.

// It's quickest to read all of someone's places if they have no more than this.
const few_places: Sql = "20"

// Shifts whose ids are in the same block of this many share a span.
const ids_per_span: Sql = "1000"

// A single span, from 0 to the largest bigint.
const every_id: Sql = "array[int8range(0, 9223372036854775807)]"

// Returns these people's places that reach into the window, soonest first.
//
// A place has no time of its own to index, and someone may have years of them. But their places are
// indexed by shift id, and shifts are indexed by time. So for each `person`, the statement finds:
// 1. Each `span` of shift ids to look in. If they have only a few places, that's every id.
//    Otherwise it groups the window's shifts by block, and spans each group from its lowest id to
//    its highest.
// 2. Each `place` of theirs in that span.
// 3. The shift on which that place is `held`. A span can include shifts that are outside the
//    window, so those are then left out.
//
// Each `offset 0` holds Postgres to that order. The arrays are subqueries to hide their sizes, or
// it expects so many rows that it spends 10 ms compiling the statement, at every call.
fn places_in(edit tx: Tx, ids: [Int], window: Window) -> List<HeldPlace> {
  tx.all<HeldPlace>("""
    select place.volunteer_id, place.shift_id, held.site_id, held.starts_at, held.ends_at
    from (select distinct unnest((select {ids}::bigint[])) as id) person
      cross join unnest(case
        when exists (
          select 1 from {access.all_signups()} where signup.volunteer_id = person.id
          order by signup.shift_id offset {few_places})
        then array(
          select int8range(min(shift.id), max(shift.id), '[]') from {access.visible_shifts()}
          where tstzrange(shift.starts_at, shift.ends_at) && tstzrange({window.from}, {window.until})
          group by shift.id / {ids_per_span})
        else {every_id} end) as span (ids)
      cross join lateral (
        select signup.volunteer_id, signup.shift_id from {access.all_signups()}
        where signup.volunteer_id = person.id
          and signup.shift_id >= lower(span.ids) and signup.shift_id < upper(span.ids)
        offset 0) place
      cross join lateral (
        select shift.site_id, shift.starts_at, shift.ends_at from {access.visible_shifts()}
        where shift.id = place.shift_id offset 0) held
    where held.ends_at > {window.from} and held.starts_at < {window.until}
    order by held.starts_at
    """)
}

data Trip is Row { from_site_id: Int, to_site_id: Int, minutes: TripMinutes }

// Returns the times of those of these trips that have one.
pub fn travel_times(edit tx: Tx, routes: [Route]) -> TravelTimes {
  if routes.is_empty() { return Map() }
  from_ids = routes.map(route => route.from_site_id)
  to_ids = routes.map(route => route.to_site_id)
  trips = tx.all<Trip>("""
    select * from {access.visible_travel_times()}
    where (from_site_id, to_site_id) in (
      select * from unnest({from_ids}::bigint[], {to_ids}::bigint[]))
    """)
  Map.of(trips, trip => ((trip.from_site_id, trip.to_site_id), trip.minutes))
}
