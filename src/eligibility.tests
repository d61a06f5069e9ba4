import time

// Midnight at the start of Monday 2027-03-01.
fn monday() -> Moment {
  time.parse("2027-03-01T00:00:00Z") else panic("the date is valid")
}

// The times are counted from that midnight.
fn slot(shift_id: Int, site_id: Int, from: Duration, until: Duration) -> Slot {
  Slot { shift_id, site_id, starts_at: monday() + from, ends_at: monday() + until }
}

fn youth_club() -> Demands {
  Demands { slot: slot(1, 1, 9h, 12h), skills: ["first-aid", "driving"], clearances: ["dbs"] }
}

test "every missing skill and clearance is listed" {
  expect obstacles(Volunteer { id: 1, skills: Set.of(["driving", "cooking"]) }, youth_club()) == [
    :missing_skill(Skill { skill: "first-aid" }),
    :missing_clearance(Clearance { clearance: "dbs" }),
  ]
}

fn cleared_until(expires_at: Moment) -> Volunteer {
  Volunteer {
    id: 1,
    skills: Set.of(["first-aid", "driving"]),
    cleared_until: Map.of_pairs([("dbs", expires_at)]),
  }
}

test "a clearance has to last until the shift's very end" {
  expect obstacles(cleared_until(monday() + 12h), youth_club()).is_empty()

  expires_at = monday() + each(-24h, 9h, 12h - 1us)
  expect obstacles(cleared_until(expires_at), youth_club())
    == [:clearance_lapses(Lapse { clearance: "dbs", expires_at })]
}
