// Which facts bear on a shift. facts.stet reads only those, and rechecks.stet looks at a waitlist
// only when one of them changes. The lemmas here prove that the rest make no difference.
part of eligibility

pub data Window { from: Moment, until: Moment }

// A place that lies outside this shares no week with the shift, and leaves time for any trip.
pub fn Slot.reach(self) -> Window {
  Window { from: @starts_at - 24h * 7, until: @ends_at + 24h * 7 }
}

spec fn is_near(other: Slot, slot: Slot) -> Bool {
  other.ends_at > slot.reach().from and other.starts_at < slot.reach().until
}

// Returns a window that holds the reach of each of these shifts.
pub fn reach_of_all(shifts: [Demands]) -> Window {
  require not shifts.is_empty()
  claim every shift in shifts {
    result.from <= shift.slot.reach().from and shift.slot.reach().until <= result.until
  }

  var window = shifts[0].slot.reach()
  for shift in shifts {
    window.from = min(window.from, shift.slot.reach().from)
    window.until = max(window.until, shift.slot.reach().until)
  }

  window
}

// Whether two schedules have the same places near the shift, in any order.
spec fn places_agree(known: [Slot], whole: [Slot], slot: Slot) -> Bool {
  is_permutation(
    known.filter(held => is_near(held, slot)),
    whole.filter(held => is_near(held, slot)),
  )
}

// Whether two records of a volunteer agree on their cap, on the skills and clearances that the
// shift requires, and on the places near it.
pub spec fn records_agree(known: Volunteer, whole: Volunteer, shift: Demands) -> Bool {
  known.id == whole.id
    and known.weekly_cap_hours == whole.weekly_cap_hours
    and (every skill in shift.skills { known.skills.has(skill) == whole.skills.has(skill) })
    and (every name in shift.clearances {
      known.cleared_until.get(name) == whole.cleared_until.get(name)
    })
    and places_agree(known.schedule, whole.schedule, shift.slot)
}

// Returns the trips that the volunteer would make to the shift from the place just before it, and
// on to the place just after it.
pub fn routes(volunteer: Volunteer, slot: Slot) -> List<Route> {
  // The times of these trips are all that has to be read.
  claim every known: TravelTimes, whole: TravelTimes {
    if result.all(route => same_time(known, whole, route.from_site_id, route.to_site_id)) {
      trips_agree(known, whole, volunteer, slot)
    }
  }

  there = just_before(volunteer.schedule, slot)
    .map(held => Route { from_site_id: held.site_id, to_site_id: slot.site_id })
  onward = just_after(volunteer.schedule, slot)
    .map(held => Route { from_site_id: slot.site_id, to_site_id: held.site_id })
  (there + onward).filter(route => route.from_site_id != route.to_site_id)
}

// The same, for `obstacles_to_keeping`. A place that's being moved isn't its own neighbor.
pub fn routes_to_keeping(holder: Volunteer, slot: Slot) -> List<Route> {
  claim result == routes(apart_from(slot, holder), slot)

  others = holder.schedule.filter(held => held.shift_id != slot.shift_id)
  routes(Volunteer { ..holder, schedule: others }, slot)
}

// Whether two sets of travel times agree on the volunteer's trips to and from the shift.
pub spec fn trips_agree(
  known: TravelTimes,
  whole: TravelTimes,
  volunteer: Volunteer,
  slot: Slot,
) -> Bool {
  every held in volunteer.schedule {
    (if is_just_before(held, slot, volunteer.schedule) {
      same_time(known, whole, held.site_id, slot.site_id)
    })
      and (if is_just_after(held, slot, volunteer.schedule) {
        same_time(known, whole, slot.site_id, held.site_id)
      })
  }
}

spec fn same_time(known: TravelTimes, whole: TravelTimes, from: Int, to: Int) -> Bool {
  from == to or known.get((from, to)) == whole.get((from, to))
}

// The facts that bear on a shift give the same verdict as all of the facts, for the same reasons.
pub proof fn same_verdict(
  shift: Demands,
  known: Volunteer,
  whole: Volunteer,
  known_trips: TravelTimes,
  all_trips: TravelTimes,
) {
  require records_agree(known, whole, shift), trips_agree(known_trips, all_trips, known, shift.slot)

  claim is_eligible(known, shift, known_trips) == is_eligible(whole, shift, all_trips)
  claim every obstacle: Obstacle {
    applies(obstacle, known, shift, known_trips) == applies(obstacle, whole, shift, all_trips)
  }

  only_own_trips_count(shift.slot, known, known_trips, all_trips)
  clashes_carry_over(shift.slot, known.schedule, whole.schedule, all_trips)
  clashes_carry_over(shift.slot, whole.schedule, known.schedule, all_trips)
  same_weeks(shift.slot, known, whole)
}

// The same goes for a place that's already held.
pub proof fn same_verdict_on_keeping(
  shift: Demands,
  known: Volunteer,
  whole: Volunteer,
  known_trips: TravelTimes,
  all_trips: TravelTimes,
) {
  require records_agree(known, whole, shift)
  require trips_agree(known_trips, all_trips, apart_from(shift.slot, known), shift.slot)

  claim every obstacle: Obstacle {
    obstacles_to_keeping(known, shift, known_trips).has(obstacle)
      == obstacles_to_keeping(whole, shift, all_trips).has(obstacle)
  }

  same_verdict(
    shift,
    apart_from(shift.slot, known),
    apart_from(shift.slot, whole),
    known_trips,
    all_trips,
  )
}

// ## Steps of that proof

proof fn only_own_trips_count(
  slot: Slot,
  volunteer: Volunteer,
  known: TravelTimes,
  whole: TravelTimes,
) {
  require trips_agree(known, whole, volunteer, slot)

  claim can_arrive(volunteer.schedule, slot, known) == can_arrive(volunteer.schedule, slot, whole)
  claim can_go_on(volunteer.schedule, slot, known) == can_go_on(volunteer.schedule, slot, whole)
  claim every obstacle: Obstacle {
    names_trip_there(obstacle, volunteer.schedule, slot, known)
      == names_trip_there(obstacle, volunteer.schedule, slot, whole)
  }

  claim every obstacle: Obstacle {
    names_trip_on(obstacle, volunteer.schedule, slot, known)
      == names_trip_on(obstacle, volunteer.schedule, slot, whole)
  }
}

proof fn has_near_places(slot: Slot, one: [Slot], other: [Slot]) {
  require places_agree(one, other, slot)
  claim every held in one {
    if is_near(held, slot) { other.has(held) }
  }

  claim every held in other {
    if is_near(held, slot) { one.has(held) }
  }
}

// An overlap or a trip that's in the way in one schedule is in the way in the other.
proof fn clashes_carry_over(slot: Slot, one: [Slot], other: [Slot], trips: TravelTimes) {
  require places_agree(one, other, slot)

  claim if is_free(other, slot) { is_free(one, slot) }
  claim if can_arrive(other, slot, trips) { can_arrive(one, slot, trips) }
  claim if can_go_on(other, slot, trips) { can_go_on(one, slot, trips) }
  claim every obstacle: Obstacle {
    if names_overlap(obstacle, one, slot) { names_overlap(obstacle, other, slot) }
  }

  claim every obstacle: Obstacle {
    if names_trip_there(obstacle, one, slot, trips) {
      names_trip_there(obstacle, other, slot, trips)
    }
  }

  claim every obstacle: Obstacle {
    if names_trip_on(obstacle, one, slot, trips) { names_trip_on(obstacle, other, slot, trips) }
  }

  has_near_places(slot, one, other)
  prove every held in one {
    if is_just_before(held, slot, one) and not trip_fits(held, slot, trips) {
      is_near(held, slot) and is_just_before(held, slot, other)
    }
  }

  prove every held in one {
    if is_just_after(held, slot, one) and not trip_fits(slot, held, trips) {
      is_near(held, slot) and is_just_after(held, slot, other)
    }
  }
}

proof fn only_near_places_count(slot: Slot, schedule: [Slot], week: Int) {
  require part_in_week(slot, week) > 0
  claim worked(schedule, week) == worked(schedule.filter(held => is_near(held, slot)), week)

  // A week that the shift touches lies wholly within its reach.
  prove every held in schedule { is_near(held, slot) or part_in_week(held, week) == 0 }
}

proof fn same_weeks(slot: Slot, known: Volunteer, whole: Volunteer) {
  require places_agree(known.schedule, whole.schedule, slot)
  claim every week: Int {
    if part_in_week(slot, week) > 0 { worked(known.schedule, week) == worked(whole.schedule, week) }
  } by {
    only_near_places_count(slot, known.schedule, week)

    // Both totals are then of the same places.
    only_near_places_count(slot, whole.schedule, week)
  }
}

// ## Changes that need no recheck

// Gaining or losing a place makes no difference to a shift that's outside that place's reach.
pub proof fn far_place_changes_nothing(
  place: Slot,
  shift: Demands,
  without: Volunteer,
  holding: Volunteer,
  travel: TravelTimes,
) {
  require not is_near(shift.slot, place)
  require is_permutation(holding.schedule, without.schedule + [place])
  require identical(holding, Volunteer { ..without, schedule: holding.schedule })

  claim is_eligible(holding, shift, travel) == is_eligible(without, shift, travel)

  // Reach is the same in both directions.
  prove not is_near(place, shift.slot)

  same_verdict(shift, holding, without, travel, travel)
}

// Withdrawing skills or clearances never makes anyone eligible.
pub proof fn withdrawal_helps_nobody(
  before: Volunteer,
  after: Volunteer,
  shift: Demands,
  travel: TravelTimes,
) {
  require after.weekly_cap_hours == before.weekly_cap_hours, after.schedule == before.schedule
  require every skill in after.skills { before.skills.has(skill) }
  require every name, expiry in after.cleared_until {
    before.cleared_until.get(name) == some(expiry)
  }

  claim if is_eligible(after, shift, travel) { is_eligible(before, shift, travel) }
}
