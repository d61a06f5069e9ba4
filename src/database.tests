// No route breaks the database's rules, so these tests add places behind the server's back.
import error
import keys
import server/scenarios
import server/test_db
import ./access
import ./scenes {
  Draft, Person, at, enroll, open_site, set_trip, staff_of, test_keys, with_history_if,
  with_scattered_shifts, with_server,
}

with scenarios, Keys, keys.KeyChecks = test_keys()

// Fails if the database refuses the place.
fn Person.insert_place(self, shift: Int) {
  with db.Pool = db.new_pool(), db.Db = test_db.of_scene() {
    _ = db.execute(
      "insert into {access.signups_to_give()} (shift_id, volunteer_id) values ({shift}, {@id})"
    )
  }
}

// Publishes the shift, and returns whether the database lets this person have a place on it. It
// takes that place away again.
fn Person.may_have(self, draft: Draft) -> Bool {
  shift = draft.publish()
  @insert_place(shift) catch error.Error { status: 500, .. } {}
  is_saved = staff_of(shift) == [@id]
  if is_saved { @give_up(shift) }
  is_saved
}

test "the database refuses to overfill a shift" {
  with_server(() => {
    (ann, bo) = (enroll("ann"), enroll("bo"))
    shift = ann.work(Draft { site_id: open_site("Hall") })
    expect bo.insert_place(shift) fails error.Error { status: 500, .. }
    expect staff_of(shift) == [ann.id]
  })
}

test "the database refuses a place without the skills and clearances" {
  with_server(() => {
    (ann, bo, site_id) = (enroll("ann"), enroll("bo"), open_site("Hall"))
    ann.add_skill("cooking")
    ann.clear("dbs", at(36h))

    draft = Draft { site_id, skills: ["cooking"], clearances: ["dbs"] }
    expect ann.may_have(draft)
    expect not ann.may_have(Draft { ..draft, skills: ["cooking", "driving"] })
    expect not ann.may_have(Draft { ..draft, clearances: ["dbs", "food"] })
    expect not ann.may_have(Draft { ..draft, until: 36h + 1us })
    expect not bo.may_have(Draft { ..draft, skills: [] })
    expect not bo.may_have(Draft { ..draft, clearances: [] })
  })
}

test "the database refuses a place that overlaps another, or leaves no time to travel" {
  with_history_if(each(false, true), () => {
    (ann, hall, depot, farm) =
      (enroll("ann"), open_site("Hall"), open_site("Depot"), open_site("Farm"))
    set_trip(depot, hall, 30)
    set_trip(hall, depot, 45)
    expect ann.claim(Draft { site_id: hall, from: 60h, until: 63h }.publish()).status() == 201

    // Each of these just fits, before the place that's held or after it.
    for (site_id, gap_before, gap_after) in [(hall, 0m, 0m), (depot, 30m, 45m), (farm, 24h, 24h)] {
      before = Draft { site_id, from: 59h - gap_before, until: 60h - gap_before }
      expect ann.may_have(before)
        and not ann.may_have(Draft { ..before, until: before.until + 1us })
      after = Draft { site_id, from: 63h + gap_after, until: 64h + gap_after }
      expect ann.may_have(after) and not ann.may_have(Draft { ..after, from: after.from - 1us })
    }
  })
}

test "the database refuses a place that passes the cap in either of its weeks" {
  with_history_if(each(false, true), () => {
    (ann, site_id) = (enroll("ann", weekly_cap_hours: 3), open_site("Hall"))
    for (from, until) in [(10h, 11h), (335h, 338h)] {
      expect ann.claim(Draft { site_id, from, until }.publish()).status() == 201
    }

    night = Draft { site_id, from: 166h, until: 170h }
    expect ann.may_have(night)
    expect not ann.may_have(Draft { ..night, from: 166h - 1us })
    expect not ann.may_have(Draft { ..night, until: 170h + 1us })
  })
}

test "the database finds each nearby place, however far apart the shifts' ids are" {
  with_scattered_shifts(() => {
    (ann, site_id) = (enroll("ann", weekly_cap_hours: 6), open_site("Hall"))
    drafts = List.filled_by(4, i => Draft { site_id, from: 30h + 1h * i, until: 31h + 1h * i })
    for draft in drafts { _ = ann.work(draft) }

    for draft in drafts { expect not ann.may_have(draft) }
    expect ann.may_have(Draft { site_id, from: 160h, until: 162h })
    expect not ann.may_have(Draft { site_id, from: 160h, until: 162h + 1us })
  })
}

test "places that no longer fit don't stand in the way of one that does" {
  with_history_if(each(false, true), () => {
    (ann, hall, depot) = (enroll("ann"), open_site("Hall"), open_site("Depot"))
    set_trip(hall, depot, 0)
    ann.add_skill("cooking")
    for draft in [
      Draft { site_id: hall, from: 170h, until: 172h, skills: ["cooking"] },
      Draft { site_id: depot, from: 172h, until: 174h },
    ] {
      expect ann.claim(draft.publish()).status() == 201
    }

    set_trip(hall, depot, 60)
    ann.remove_skill("cooking")
    ann.set_cap(1)
    expect ann.claim(Draft { site_id: hall, from: 167h, until: 168h }.publish()).status() == 201
  })
}
