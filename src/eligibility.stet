// Whether a volunteer may have a place on a shift, and if not, why. Each rule is written twice: as
// a `spec fn` in the spec's words, and as code that lists what stands in the way. Claims tie the
// two together, so they mustn't share helpers.
part reach

import json { Json }
import sql { Row }
import time { Date }

// When and where a shift is. It includes `starts_at`, and doesn't include `ends_at`.
pub data Slot is Row { shift_id: Int, site_id: Int, starts_at: Moment, ends_at: Moment }
  where starts_at < ends_at

pub data Demands { slot: Slot, skills: List<Text>, clearances: List<Text> }

const hours_in_week = 7 * 24

pub type CapHours = Int where 0 <= it <= hours_in_week

pub data Volunteer {
  id: Int,
  weekly_cap_hours: CapHours = hours_in_week,
  skills: Set<Text> = Set(),
  cleared_until: Map<Text, Moment> = Map(),
  schedule: List<Slot> = [],  // The places that they already have, in any order.
}

// A trip that has no recorded time is taken to need this long.
pub const max_trip_minutes = 24 * 60

pub type TripMinutes = Int where 0 <= it <= max_trip_minutes

// By the ids of the sites where a trip starts and ends.
pub type TravelTimes = Map<(Int, Int), TripMinutes>

pub type Obstacle =
  | missing_skill(Skill)
  | missing_clearance(Clearance)
  | clearance_lapses(Lapse)
  | overlap(OtherShift)
  | too_little_travel_time(Trip)
  | travel_time_unknown(Route)
  | over_weekly_cap(Week)

pub Obstacle is Json { tag = :member("reason") }

pub data Skill { skill: Text }
pub data Clearance { clearance: Text }
pub data Lapse { clearance: Text, expires_at: Moment }
pub data OtherShift { shift_id: Int }
pub data Trip { from_shift_id: Int, to_shift_id: Int, minutes_needed: Int }
pub data Route { from_site_id: Int, to_site_id: Int }
pub data Week { week_of: Date }  // Its Monday.

// Someone's obstacles, as a pass-over or a notice stores them.
pub type Reasons = distinct List<Obstacle>
pub Reasons is Json { is_saved = true }

pub spec fn is_eligible(volunteer: Volunteer, shift: Demands, travel: TravelTimes) -> Bool {
  has_skills(volunteer, shift)
    and stays_cleared(volunteer, shift)
    and is_free(volunteer.schedule, shift.slot)
    and can_arrive(volunteer.schedule, shift.slot, travel)
    and can_go_on(volunteer.schedule, shift.slot, travel)
    and stays_within_cap(volunteer, shift.slot)
}

// Whether this is a true reason to keep the volunteer off the shift, in every detail.
pub spec fn applies(
  obstacle: Obstacle,
  volunteer: Volunteer,
  shift: Demands,
  travel: TravelTimes,
) -> Bool {
  names_missing_skill(obstacle, volunteer, shift)
    or names_bad_clearance(obstacle, volunteer, shift)
    or names_overlap(obstacle, volunteer.schedule, shift.slot)
    or names_trip_there(obstacle, volunteer.schedule, shift.slot, travel)
    or names_trip_on(obstacle, volunteer.schedule, shift.slot, travel)
    or names_full_week(obstacle, volunteer, shift.slot)
}

// Lists everything that keeps the volunteer off the shift.
pub fn obstacles(volunteer: Volunteer, shift: Demands, travel: TravelTimes) -> List<Obstacle> {
  claim result.is_empty() == is_eligible(volunteer, shift, travel)
  claim every obstacle: Obstacle {
    result.has(obstacle) == applies(obstacle, volunteer, shift, travel)
  }

  // Nobody is expected in two places at once.
  claim every held in volunteer.schedule {
    every instant: Moment {
      if result.is_empty() and held.starts_at <= instant < held.ends_at {
        not (shift.slot.starts_at <= instant < shift.slot.ends_at)
      }
    }
  }

  // No place takes someone over their cap, in any week at all.
  claim every week: Int {
    spec cap = volunteer.weekly_cap_hours * 3_600_000_000
    if result.is_empty() and worked(volunteer.schedule, week) <= cap {
      worked(volunteer.schedule + [shift.slot], week) <= cap
    }
  }

  skill_obstacles(volunteer, shift)
    + clearance_obstacles(volunteer, shift)
    + overlaps(volunteer.schedule, shift.slot)
    + arrival_obstacles(volunteer.schedule, shift.slot, travel)
    + departure_obstacles(volunteer.schedule, shift.slot, travel)
    + cap_obstacles(volunteer, shift.slot)
}

// The volunteer as they would be without any place on this shift.
pub spec fn apart_from(slot: Slot, holder: Volunteer) -> Volunteer {
  Volunteer { ..holder, schedule: holder.schedule.filter(held => held.shift_id != slot.shift_id) }
}

// Lists everything that would keep the volunteer off a shift that they already have a place on, if
// they had only their other places and claimed it now.
pub fn obstacles_to_keeping(
  holder: Volunteer,
  shift: Demands,
  travel: TravelTimes,
) -> List<Obstacle> {
  claim result.is_empty() == is_eligible(apart_from(shift.slot, holder), shift, travel)
  claim every obstacle: Obstacle {
    result.has(obstacle) == applies(obstacle, apart_from(shift.slot, holder), shift, travel)
  }

  // A place never clashes with itself.
  claim not result.has(:overlap(OtherShift { shift_id: shift.slot.shift_id }))

  // Its hours count once, so a week is named exactly when what they'd really work passes their cap.
  claim if holder.schedule.filter(held => held.shift_id == shift.slot.shift_id) == [shift.slot] {
    every obstacle: Obstacle {
      if obstacle is :over_weekly_cap(_) {
        result.has(obstacle) == any week: Int {
          part_in_week(shift.slot, week) > 0
            and worked(holder.schedule, week) > holder.weekly_cap_hours * 3_600_000_000
            and names_week(obstacle, week)
        }
      }
    }
  }

  others = holder.schedule.filter(held => held.shift_id != shift.slot.shift_id)
  obstacles(Volunteer { ..holder, schedule: others }, shift, travel)
}

// ## Skills and clearances

spec fn has_skills(volunteer: Volunteer, shift: Demands) -> Bool {
  every skill in shift.skills { volunteer.skills.has(skill) }
}

spec fn names_missing_skill(obstacle: Obstacle, volunteer: Volunteer, shift: Demands) -> Bool {
  obstacle is :missing_skill(named)
    and shift.skills.has(named.skill)
    and not volunteer.skills.has(named.skill)
}

fn skill_obstacles(volunteer: Volunteer, shift: Demands) -> List<Obstacle> {
  claim result.is_empty() == has_skills(volunteer, shift)
  claim every obstacle: Obstacle {
    result.has(obstacle) == names_missing_skill(obstacle, volunteer, shift)
  }

  var found = List<Obstacle>()
  for skill in shift.skills {
    if not volunteer.skills.has(skill) { found.push(:missing_skill(Skill { skill })) }
  }

  found
}

spec fn stays_cleared(volunteer: Volunteer, shift: Demands) -> Bool {
  every clearance in shift.clearances {
    volunteer.cleared_until.get(clearance) is some(expiry) and shift.slot.ends_at <= expiry
  }
}

spec fn names_bad_clearance(obstacle: Obstacle, volunteer: Volunteer, shift: Demands) -> Bool {
  match obstacle {
    :missing_clearance(named) =>
      shift.clearances.has(named.clearance) and not volunteer.cleared_until.has(named.clearance)
    :clearance_lapses(named) => shift.clearances.has(named.clearance)
      and volunteer.cleared_until.get(named.clearance) == some(named.expires_at)
      and named.expires_at < shift.slot.ends_at
    else => false
  }
}

fn clearance_obstacles(volunteer: Volunteer, shift: Demands) -> List<Obstacle> {
  claim result.is_empty() == stays_cleared(volunteer, shift)
  claim every obstacle: Obstacle {
    result.has(obstacle) == names_bad_clearance(obstacle, volunteer, shift)
  }

  var found = List<Obstacle>()
  for clearance in shift.clearances {
    match volunteer.cleared_until.get(clearance) {
      none => found.push(:missing_clearance(Clearance { clearance }))
      some(expires_at) => if expires_at < shift.slot.ends_at {
        found.push(:clearance_lapses(Lapse { clearance, expires_at }))
      }
    }
  }

  found
}

// ## Neighboring shifts

spec fn is_free(schedule: [Slot], slot: Slot) -> Bool {
  every held in schedule {
    held.ends_at <= slot.starts_at or slot.ends_at <= held.starts_at
  }
}

spec fn names_overlap(obstacle: Obstacle, schedule: [Slot], slot: Slot) -> Bool {
  obstacle is :overlap(named) and any held in schedule {
    held.shift_id == named.shift_id
      and not (held.ends_at <= slot.starts_at or slot.ends_at <= held.starts_at)
  }
}

fn overlaps(schedule: [Slot], slot: Slot) -> List<Obstacle> {
  claim result.is_empty() == is_free(schedule, slot)
  claim every obstacle: Obstacle {
    result.has(obstacle) == names_overlap(obstacle, schedule, slot)
  }

  schedule
    .filter(held => held.starts_at < slot.ends_at and slot.starts_at < held.ends_at)
    .map(held => Obstacle.overlap(OtherShift { shift_id: held.shift_id }))
}

spec fn trip_fits(first: Slot, second: Slot, travel: TravelTimes) -> Bool {
  minutes = travel.get((first.site_id, second.site_id)) else (24 * 60)
  first.site_id == second.site_id
    or first.ends_at.micros() + minutes * 60_000_000 <= second.starts_at.micros()
}

spec fn names_trip(obstacle: Obstacle, first: Slot, second: Slot, travel: TravelTimes) -> Bool {
  recorded = travel.get((first.site_id, second.site_id))
  not trip_fits(first, second, travel) and match obstacle {
    :too_little_travel_time(named) => named.from_shift_id == first.shift_id
      and named.to_shift_id == second.shift_id
      and recorded is some(minutes)
      and named.minutes_needed == minutes
    :travel_time_unknown(named) => named.from_site_id == first.site_id
      and named.to_site_id == second.site_id
      and recorded is none
    else => false
  }
}

fn trip_obstacle(first: Slot, second: Slot, travel: TravelTimes) -> Obstacle? {
  claim (result is none) == trip_fits(first, second, travel)
  claim every obstacle: Obstacle {
    (result == some(obstacle)) == names_trip(obstacle, first, second, travel)
  }

  if first.site_id == second.site_id { return none }
  gap = second.starts_at - first.ends_at
  minutes_needed = travel.get((first.site_id, second.site_id)) else {
    if gap >= 1m * max_trip_minutes { return none }
    return :travel_time_unknown(Route { from_site_id: first.site_id, to_site_id: second.site_id })
  }

  if gap >= 1m * minutes_needed { return none }
  :too_little_travel_time(Trip {
    from_shift_id: first.shift_id,
    to_shift_id: second.shift_id,
    minutes_needed,
  })
}

spec fn is_just_before(held: Slot, slot: Slot, schedule: [Slot]) -> Bool {
  held.ends_at <= slot.starts_at
    and every other in schedule { not (held.ends_at < other.ends_at <= slot.starts_at) }
}

fn just_before(schedule: [Slot], slot: Slot) -> List<Slot> {
  claim every held: Slot {
    result.has(held) == (schedule.has(held) and is_just_before(held, slot, schedule))
  }

  earlier = schedule.filter(held => held.ends_at <= slot.starts_at)
  latest = earlier.max_by(held => held.ends_at) else return []
  earlier.filter(held => held.ends_at == latest.ends_at)
}

spec fn can_arrive(schedule: [Slot], slot: Slot, travel: TravelTimes) -> Bool {
  every held in schedule {
    if is_just_before(held, slot, schedule) { trip_fits(held, slot, travel) }
  }
}

spec fn names_trip_there(
  obstacle: Obstacle,
  schedule: [Slot],
  slot: Slot,
  travel: TravelTimes,
) -> Bool {
  any held in schedule {
    is_just_before(held, slot, schedule) and names_trip(obstacle, held, slot, travel)
  }
}

fn arrival_obstacles(schedule: [Slot], slot: Slot, travel: TravelTimes) -> List<Obstacle> {
  claim result.is_empty() == can_arrive(schedule, slot, travel)
  claim every obstacle: Obstacle {
    result.has(obstacle) == names_trip_there(obstacle, schedule, slot, travel)
  }

  just_before(schedule, slot).filter_map(held => trip_obstacle(held, slot, travel))
}

spec fn is_just_after(held: Slot, slot: Slot, schedule: [Slot]) -> Bool {
  slot.ends_at <= held.starts_at
    and every other in schedule { not (slot.ends_at <= other.starts_at < held.starts_at) }
}

fn just_after(schedule: [Slot], slot: Slot) -> List<Slot> {
  claim every held: Slot {
    result.has(held) == (schedule.has(held) and is_just_after(held, slot, schedule))
  }

  later = schedule.filter(held => slot.ends_at <= held.starts_at)
  soonest = later.min_by(held => held.starts_at) else return []
  later.filter(held => held.starts_at == soonest.starts_at)
}

spec fn can_go_on(schedule: [Slot], slot: Slot, travel: TravelTimes) -> Bool {
  every held in schedule {
    if is_just_after(held, slot, schedule) { trip_fits(slot, held, travel) }
  }
}

spec fn names_trip_on(
  obstacle: Obstacle,
  schedule: [Slot],
  slot: Slot,
  travel: TravelTimes,
) -> Bool {
  any held in schedule {
    is_just_after(held, slot, schedule) and names_trip(obstacle, slot, held, travel)
  }
}

fn departure_obstacles(schedule: [Slot], slot: Slot, travel: TravelTimes) -> List<Obstacle> {
  claim result.is_empty() == can_go_on(schedule, slot, travel)
  claim every obstacle: Obstacle {
    result.has(obstacle) == names_trip_on(obstacle, schedule, slot, travel)
  }

  just_after(schedule, slot).filter_map(held => trip_obstacle(slot, held, travel))
}

// ## The weekly cap
// Times here are in microseconds. Week 0 began on Monday 1970-01-05, at 00:00 UTC. A shift that
// runs past the end of a week counts toward each week for the part that's in it.

spec fn part_in_week(slot: Slot, week: Int) -> Int {
  begins = (4 + 7 * week) * 86_400_000_000
  ends = (11 + 7 * week) * 86_400_000_000
  max(0, min(slot.ends_at.micros(), ends) - max(slot.starts_at.micros(), begins))
}

spec fn worked(schedule: [Slot], week: Int) -> Int {
  schedule.sum(held => part_in_week(held, week))
}

spec fn fits_in_week(volunteer: Volunteer, slot: Slot, week: Int) -> Bool {
  worked(volunteer.schedule, week) + part_in_week(slot, week)
    <= volunteer.weekly_cap_hours * 3_600_000_000
}

spec fn stays_within_cap(volunteer: Volunteer, slot: Slot) -> Bool {
  every week: Int {
    if part_in_week(slot, week) > 0 { fits_in_week(volunteer, slot, week) }
  }
}

spec fn names_week(obstacle: Obstacle, week: Int) -> Bool {
  obstacle is :over_weekly_cap(named) and named.week_of == time.date_of_epoch_day(4 + 7 * week)
}

spec fn names_full_week(obstacle: Obstacle, volunteer: Volunteer, slot: Slot) -> Bool {
  any week: Int {
    part_in_week(slot, week) > 0
      and not fits_in_week(volunteer, slot, week)
      and names_week(obstacle, week)
  }
}

const hour_micros = 1h.micros()
const week_micros = hours_in_week * hour_micros
const first_monday = 4 * 24 * hour_micros

fn week_at(micros: Int) -> Int { (micros - first_monday).floor_div(week_micros) }

fn week_start(week: Int) -> Int { first_monday + week * week_micros }

fn Slot.time_in(self, week: Int) -> Int {
  claim result == part_in_week(self, week)

  from = max(@starts_at.micros(), week_start(week))
  until = min(@ends_at.micros(), week_start(week + 1))
  if from < until { until - from } else { 0 }
}

fn is_over_cap(volunteer: Volunteer, slot: Slot, week: Int) -> Bool {
  claim result == not fits_in_week(volunteer, slot, week)

  var total = slot.time_in(week)
  for held in volunteer.schedule { total += held.time_in(week) }
  total > volunteer.weekly_cap_hours * hour_micros
}

fn over_cap_in(week: Int) -> Obstacle {
  claim every obstacle: Obstacle { (result == obstacle) == names_week(obstacle, week) }

  monday = Moment.epoch() + 1us * week_start(week)
  :over_weekly_cap(Week { week_of: time.date(monday) })
}

fn cap_obstacles(volunteer: Volunteer, slot: Slot) -> List<Obstacle> {
  claim result.is_empty() == stays_within_cap(volunteer, slot)
  claim every obstacle: Obstacle {
    result.has(obstacle) == names_full_week(obstacle, volunteer, slot)
  }

  var found = List<Obstacle>()
  first = week_at(slot.starts_at.micros())
  last = week_at(slot.ends_at.micros() - 1)
  for week in first..last + 1 {
    invariant every obstacle: Obstacle {
      found.has(obstacle) == any earlier in first..week {
        not fits_in_week(volunteer, slot, earlier) and names_week(obstacle, earlier)
      }
    }

    if is_over_cap(volunteer, slot, week) { found.push(over_cap_in(week)) }
  }

  found
}
