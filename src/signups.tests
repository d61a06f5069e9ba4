import keys
import tasks
import server/scenarios { move_clock, set_peer, wait }
import ./scenes {
  Draft, admin, at, enroll, moment, open_site, set_trip, staff_of, test_keys, with_server,
}

with scenarios, Keys, keys.KeyChecks = test_keys()

test "a volunteer claims a place, and gives it up" {
  with_server(() => {
    (ann, bo) = (enroll("ann"), enroll("bo"))
    shift = Draft { site_id: open_site("Hall") }.publish()
    expect admin().post("/shifts/{shift}/signups", "").status() == 403
    expect ann.claim(99).status() == 404
    expect ann.claim(shift).status() == 201
    expect ann.claim(shift).text_at("code") == "already_signed_up"
    expect bo.claim(shift).text_at("code") == "shift_full"

    expect bo.client.get("/signups?volunteer_id={ann.id}").int_at("items.size") == 0
    expect bo.client.delete("/shifts/{shift}/signups/{ann.id}").status() == 404
    ann.give_up(shift)
    expect bo.claim(shift).status() == 201
    expect staff_of(shift) == [bo.id]
  })
}

test "a refusal gives every reason" {
  with_server(() => {
    (ann, hall, depot) = (enroll("ann", weekly_cap_hours: 4), open_site("Hall"), open_site("Depot"))
    set_trip(depot, hall, 30)
    ann.clear("dbs", at(35h))
    expect ann.claim(Draft { site_id: depot, from: 31h, until: 33h }.publish()).status() == 201

    refusal = ann.claim(Draft { site_id: hall, skills: ["cooking"], clearances: ["dbs"] }.publish())
    expect refusal.status() == 409 and refusal.text_at("code") == "not_eligible"
    expect List.filled_by(4, i => refusal.json_at("obstacles.{i}")) == [
      `{"reason":"missing_skill","skill":"cooking"}`,
      `{"reason":"clearance_lapses","clearance":"dbs","expires_at":"2027-03-02T11:00:00.000Z"}`,
      `{"reason":"too_little_travel_time","from_shift_id":1,"to_shift_id":2,"minutes_needed":30}`,
      `{"reason":"over_weekly_cap","week_of":"2027-03-01"}`,
    ]
  })
}

test "places at opposite ends of a week count toward one cap" {
  with_server(() => {
    (ann, site_id) = (enroll("ann", weekly_cap_hours: 1), open_site("Hall"))
    monday = Draft { site_id, from: 168h, until: 168h + 31m }.publish()
    sunday = Draft { site_id, from: 335h + 30m, until: 336h }.publish()
    for (first, second) in [(monday, sunday), (sunday, monday)] {
      expect ann.claim(first).status() == 201
      expect ann.claim(second).text_at("obstacles.0.week_of") == "2027-03-08"
      ann.give_up(first)
    }
  })
}

test "a shift that has ended still counts toward its week's cap" {
  with_server(() => {
    (ann, site_id) = (enroll("ann", weekly_cap_hours: 3), open_site("Hall"))
    expect ann.claim(Draft { site_id, from: 10h, until: 12h }.publish()).status() == 201
    move_clock(24h * 6)

    too_long = Draft { site_id, from: 166h, until: 167h + 1s }.publish()
    expect ann.claim(too_long).json_at("obstacles")
      == `[{"reason":"over_weekly_cap","week_of":"2027-03-01"}]`
    expect ann.claim(Draft { site_id, from: 166h, until: 167h }.publish()).status() == 201
    expect ann.claim(Draft { site_id, from: 168h, until: 171h }.publish()).status() == 201
  })
}

test "the trip from a shift still counts while it's under way, and once it has ended" {
  with_server(() => {
    (ann, hall, depot) = (enroll("ann"), open_site("Hall"), open_site("Depot"))
    set_trip(depot, hall, 90)
    expect ann.claim(Draft { site_id: depot, from: 10h, until: 12h }.publish()).status() == 201
    move_clock(each(2h, 4h))

    too_soon = Draft { site_id: hall, from: 13h + 29m, until: 15h }.publish()
    expect ann.claim(too_soon).json_at("obstacles")
      == `[{"reason":"too_little_travel_time","from_shift_id":1,"to_shift_id":2,"minutes_needed":90}]`
    expect ann.claim(Draft { site_id: hall, from: 13h + 30m, until: 15h }.publish()).status() == 201
  })
}

test "a shift at the end of the calendar can be claimed" {
  with_server(() => {
    body = Draft { site_id: open_site("Hall") }.body().replace("2027-03-02", "9999-12-31")
    expect enroll("ann").claim(admin().post("/shifts", body).int_at("id")).status() == 201
  })
}

test "once a shift starts, only a coordinator can take someone off it" {
  with_server(() => {
    (ann, bo) = (enroll("ann"), enroll("bo"))
    shift = Draft { site_id: open_site("Hall"), from: 10h, until: 12h, capacity: 2 }.publish()
    expect ann.claim(shift).status() == 201
    wait(1h)
    expect bo.claim(shift).text_at("code") == "shift_started"
    expect ann.client.delete("/shifts/{shift}/signups/{ann.id}").text_at("code") == "shift_started"
    expect admin().delete("/shifts/{shift}/signups/{ann.id}").status() == 204
  })
}

test "a shift that starts while a claim is being decided isn't called full" {
  with_server(() => {
    (ann, site_id) = (enroll("ann"), open_site("Hall"))
    var outcomes = Set<Text>()
    for lead in 1..20 {
      // The claim is sent this many of the database's replies before the start.
      draft = Draft { site_id, from: 24h * lead, until: 24h * lead + 1h }
      shift = draft.publish()
      move_clock(moment(draft.from) - 100ms * lead - Clock.now())
      set_peer("sql", :slow(100ms))
      reply = ann.claim(shift)
      set_peer("sql", :ok)
      _ = outcomes.add(if reply.status() == 201 { "granted" } else { reply.text_at("code") })
    }

    expect outcomes.keys() == ["shift_started", "granted"]
  })
}

test "claims that arrive together don't overfill a shift" {
  with_server(() => {
    people = List.filled_by(6, i => enroll("person{i}"))
    shift = Draft { site_id: open_site("Hall"), capacity: 2 }.publish()
    statuses = tasks.map_index(6, i => people[i].claim(shift).status())
    expect statuses.sorted() == [201, 201, 409, 409, 409, 409]
    expect staff_of(shift).size == 2
  })
}

test "one person's claims that arrive together don't pass their cap" {
  with_server(() => {
    (ann, site_id) = (enroll("ann", weekly_cap_hours: 6), open_site("Hall"))
    shifts =
      [1, 2, 3, 4].map(day => Draft { site_id, from: 24h * day, until: 24h * day + 3h }.publish())
    expect tasks.map_index(4, i => ann.claim(shifts[i]).status()).sorted() == [201, 201, 409, 409]
  })
}

test "a repeated claim gets its first reply, unless that was a refusal" {
  with_server(() => {
    ann = enroll("ann")
    shift = Draft { site_id: open_site("Hall"), clearances: ["dbs"] }.publish()
    sender = ann.client.with_header("idempotency-key", "k")
    expect sender.post("/shifts/{shift}/signups", "").text_at("code") == "not_eligible"

    ann.clear("dbs", at(36h))
    for _ in 0..2 {
      expect sender.post("/shifts/{shift}/signups", "").int_at("shift_id") == shift
    }
  })
}
