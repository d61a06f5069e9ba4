import time

// Midnight at the start of Monday 2027-03-01.
fn monday() -> Moment {
  time.parse("2027-03-01T00:00:00Z") else panic("the date is valid")
}

// The times are counted from that midnight.
fn slot(shift_id: Int, site_id: Int, from: Duration, until: Duration) -> Slot {
  Slot { shift_id, site_id, starts_at: monday() + from, ends_at: monday() + until }
}

fn youth_club() -> Demands {
  Demands { slot: slot(1, 1, 9h, 12h), skills: ["first-aid", "driving"], clearances: ["dbs"] }
}

test "every missing skill and clearance is listed" {
  expect obstacles(Volunteer { id: 1, skills: Set.of(["driving", "cooking"]) }, youth_club(), Map())
    == [
      :missing_skill(Skill { skill: "first-aid" }),
      :missing_clearance(Clearance { clearance: "dbs" }),
    ]
}

fn cleared_until(expires_at: Moment) -> Volunteer {
  Volunteer {
    id: 1,
    skills: Set.of(["first-aid", "driving"]),
    cleared_until: Map.of_pairs([("dbs", expires_at)]),
  }
}

test "a clearance has to last until the shift's very end" {
  expect obstacles(cleared_until(monday() + 12h), youth_club(), Map()).is_empty()

  expires_at = monday() + each(-24h, 9h, 12h - 1us)
  expect obstacles(cleared_until(expires_at), youth_club(), Map())
    == [:clearance_lapses(Lapse { clearance: "dbs", expires_at })]
}

const hall = 1
const depot = 2
const farm = 3  // No travel times are recorded for it.

// The shift is at the hall from 9:00 to 12:00.
fn clashes(schedule: [Slot]) -> List<Obstacle> {
  travel: TravelTimes = Map.of_pairs([((depot, hall), 30), ((hall, depot), 45)])
  shift = Demands { slot: slot(1, hall, 9h, 12h), skills: [], clearances: [] }
  obstacles(Volunteer { id: 1, schedule: copy schedule }, shift, travel)
}

test "shifts at one site may touch, but not overlap" {
  expect clashes([slot(2, hall, 8h, 9h), slot(3, hall, 12h, 13h)]).is_empty()

  (from, until) = each((8h, 9h + 1us), (10h, 11h), (8h, 13h), (9h, 12h), (12h - 1us, 13h))
  expect clashes([slot(2, hall, from, until)]) == [:overlap(OtherShift { shift_id: 2 })]
}

test "each direction of a trip needs its own time" {
  expect clashes([slot(2, depot, 7h, 8h + 30m), slot(3, depot, 12h + 45m, 14h)]).is_empty()
  expect clashes([slot(3, depot, 12h + 44m, 14h), slot(2, depot, 7h, 8h + 31m)]) == [
    :too_little_travel_time(Trip { from_shift_id: 2, to_shift_id: 1, minutes_needed: 30 }),
    :too_little_travel_time(Trip { from_shift_id: 1, to_shift_id: 3, minutes_needed: 45 }),
  ]
}

test "a trip with no recorded time needs a day" {
  expect clashes([slot(2, farm, 36h, 37h)]).is_empty()
  expect clashes([slot(2, farm, 36h - 1s, 37h)])
    == [:travel_time_unknown(Route { from_site_id: hall, to_site_id: farm })]
}

test "only the neighboring shifts count" {
  expect clashes([
    slot(2, depot, 7h, 8h),
    slot(3, farm, 20h, 21h),
    slot(4, farm, 1h, 2h),
    slot(5, depot, 13h, 14h),
  ]).is_empty()
}

const sunday = 24h * 6

// Returns the Monday of each week that the shift would take over the cap.
fn weeks_over(weekly_cap_hours: CapHours, schedule: [Slot], wanted: Slot) -> List<Text> {
  volunteer = Volunteer { id: 1, weekly_cap_hours, schedule: copy schedule }
  obstacles(volunteer, Demands { slot: wanted, skills: [], clearances: [] }, Map())
    .map(obstacle => {
      :over_weekly_cap(week) = obstacle else panic("only the cap is in the way")
      "{week.week_of}"
    })
}

test "a cap may be reached, but not passed" {
  schedule = [slot(2, hall, 0h, 3h), slot(3, hall, -5h, 0h), slot(4, hall, 168h, 173h)]
  expect weeks_over(5, schedule, slot(1, hall, sunday + 22h, sunday + 24h)).is_empty()
  expect weeks_over(5, schedule, slot(1, hall, 9h, 11h + 1s)) == ["2027-03-01"]
  expect weeks_over(0, [], slot(1, hall, 9h, 9h + 1s)) == ["2027-03-01"]
}

test "a shift over Sunday midnight is split between its two weeks" {
  night = slot(1, hall, sunday + 22h, sunday + 27h)
  expect weeks_over(3, [], night).is_empty()
  expect weeks_over(2, [], night) == ["2027-03-08"]
  expect weeks_over(1, [], night) == ["2027-03-01", "2027-03-08"]

  expect weeks_over(5, [night], slot(2, hall, 9h, 12h)).is_empty()
  expect weeks_over(5, [night], slot(2, hall, 177h, 180h)) == ["2027-03-08"]
}

test "a week begins on the calendar's Monday, in any year" (day_number: u16, hour: u8) {
  starts_at = Moment.epoch() + 24h * (Int(day_number) - 1000) + 1h * Int(hour)
  wanted = Slot { shift_id: 1, site_id: hall, starts_at, ends_at: starts_at + 1h }
  expect weeks_over(0, [], wanted) == ["{time.date(starts_at).monday()}"]
}

test "a place that's held doesn't clash with itself, and its hours count once" {
  shift = Demands { slot: slot(1, hall, 9h, 12h), skills: [], clearances: [] }
  holder = Volunteer { id: 1, weekly_cap_hours: 4, schedule: [shift.slot, slot(2, hall, 0h, 1h)] }
  expect obstacles_to_keeping(holder, shift, Map()).is_empty()
  expect obstacles_to_keeping(Volunteer { ..holder, weekly_cap_hours: 3 }, shift, Map())
    == [:over_weekly_cap(Week { week_of: time.date(monday()) })]
}
