import time

// Midnight at the start of Monday 2027-03-01.
fn monday() -> Moment {
  time.parse("2027-03-01T00:00:00Z") else panic("the date is valid")
}

// The times are counted from that midnight.
fn slot(shift_id: Int, site_id: Int, from: Duration, until: Duration) -> Slot {
  Slot { shift_id, site_id, starts_at: monday() + from, ends_at: monday() + until }
}

fn youth_club() -> Demands {
  Demands { slot: slot(1, 1, 9h, 12h), skills: ["first-aid", "driving"], clearances: ["dbs"] }
}

test "every missing skill and clearance is listed" {
  expect obstacles(Volunteer { id: 1, skills: Set.of(["driving", "cooking"]) }, youth_club(), Map())
    == [
      :missing_skill(Skill { skill: "first-aid" }),
      :missing_clearance(Clearance { clearance: "dbs" }),
    ]
}

fn cleared_until(expires_at: Moment) -> Volunteer {
  Volunteer {
    id: 1,
    skills: Set.of(["first-aid", "driving"]),
    cleared_until: Map.of_pairs([("dbs", expires_at)]),
  }
}

test "a clearance has to last until the shift's very end" {
  expect obstacles(cleared_until(monday() + 12h), youth_club(), Map()).is_empty()

  expires_at = monday() + each(-24h, 9h, 12h - 1us)
  expect obstacles(cleared_until(expires_at), youth_club(), Map())
    == [:clearance_lapses(Lapse { clearance: "dbs", expires_at })]
}

const hall = 1
const depot = 2
const farm = 3  // No travel times are recorded for it.

// The shift is at the hall from 9:00 to 12:00.
fn clashes(schedule: [Slot]) -> List<Obstacle> {
  travel: TravelTimes = Map.of_pairs([((depot, hall), 30), ((hall, depot), 45)])
  shift = Demands { slot: slot(1, hall, 9h, 12h), skills: [], clearances: [] }
  obstacles(Volunteer { id: 1, schedule: copy schedule }, shift, travel)
}

test "shifts at one site may touch, but not overlap" {
  expect clashes([slot(2, hall, 8h, 9h), slot(3, hall, 12h, 13h)]).is_empty()

  (from, until) = each((8h, 9h + 1us), (10h, 11h), (8h, 13h), (9h, 12h), (12h - 1us, 13h))
  expect clashes([slot(2, hall, from, until)]) == [:overlap(OtherShift { shift_id: 2 })]
}

test "each direction of a trip needs its own time" {
  expect clashes([slot(2, depot, 7h, 8h + 30m), slot(3, depot, 12h + 45m, 14h)]).is_empty()
  expect clashes([slot(3, depot, 12h + 44m, 14h), slot(2, depot, 7h, 8h + 31m)]) == [
    :too_little_travel_time(Trip { from_shift_id: 2, to_shift_id: 1, minutes_needed: 30 }),
    :too_little_travel_time(Trip { from_shift_id: 1, to_shift_id: 3, minutes_needed: 45 }),
  ]
}

test "a trip with no recorded time needs a day" {
  expect clashes([slot(2, farm, 36h, 37h)]).is_empty()
  expect clashes([slot(2, farm, 36h - 1s, 37h)])
    == [:travel_time_unknown(Route { from_site_id: hall, to_site_id: farm })]
}

test "only the neighboring shifts count" {
  expect clashes([
    slot(2, depot, 7h, 8h),
    slot(3, farm, 20h, 21h),
    slot(4, farm, 1h, 2h),
    slot(5, depot, 13h, 14h),
  ]).is_empty()
}
