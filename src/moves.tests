// Times are on the scene's Tuesday, so 33h is 09:00.
import keys
import tasks
import server/scenarios { anonymous, move_clock, set_peer }
import ./scenes {
  Draft, Move, Person, admin, at, enroll, open_site, passed_over_for, set_trip, staff_of, test_keys,
  volunteers_in, with_server,
}

with scenarios, Keys, keys.KeyChecks = test_keys()

// Shift 1 is at site 1 from 09:00 to 12:00. Ann and Bob have its places, and Cy and Di are waiting.
fn full_shift() -> (Person, Person, Person, Person) {
  (ann, bob, cy, di) = (enroll("ann"), enroll("bob"), enroll("cy"), enroll("di"))
  shift = Draft { site_id: open_site("Hall"), capacity: 2 }.publish()
  for person in [ann, bob] { expect person.claim(shift).status() == 201 }
  for person in [cy, di] { expect person.join(shift).status() == 201 }
  (ann, bob, cy, di)
}

const an_hour_later = Move { site_id: 1, from: 34h, until: 37h }

test "a move keeps the staff and the queue, and tells each of them once" {
  with_server(() => {
    (ann, bob, cy, di) = full_shift()
    before = ["/signups", "/waitlist"].map(path => admin().get(path).body)
    for _ in 0..2 {
      reply = an_hour_later.send(1)
      expect reply.status() == 200 and reply.body == `{"released":[]}`
      expect ["/signups", "/waitlist"].map(path => admin().get(path).body) == before
      for person in [ann, bob] { expect person.notices() == [("moved", 1, true)] }
      for person in [cy, di] { expect person.notices() == [("moved", 1, false)] }
    }

    list = ann.client.get("/notices")
    expect list.json_at("items.0").replace(list.text_at("items.0.created_at"), "now")
      == [
        `{"id":1,"created_at":"now","volunteer_id":2,"kind":"moved","shift_id":1,`,
        `"title":"Soup kitchen","site_id":1,"starts_at":"2027-03-02T10:00:00.000Z",`,
        `"ends_at":"2027-03-02T13:00:00.000Z","had_place":true,"was":{"site_id":1,`,
        `"starts_at":"2027-03-02T09:00:00.000Z","ends_at":"2027-03-02T12:00:00.000Z"}}`,
      ].join("")
  })
}

test "a move that would cost someone their place is refused, unless it releases them" {
  with_server(() => {
    (ann, bob, cy, di) = full_shift()
    b = Draft { site_id: 1, from: 36h, until: 38h, capacity: 2 }.publish()
    for person in [bob, cy] { expect person.claim(b).status() == 201 }

    before = admin().get("/shifts/1").body
    refusal = an_hour_later.send(1)
    expect refusal.status() == 409 and refusal.text_at("code") == "staff_not_eligible"
    expect refusal.json_at("volunteers")
      == `[{"volunteer_id":3,"volunteer_name":"bob","obstacles":[{"reason":"overlap","shift_id":2}]}]`
    expect admin().get("/shifts/1").body == before
    expect volunteers_in("/notices").is_empty() and passed_over_for(1).is_empty()

    reply = Move { ..an_hour_later, release: true }.send(1)
    expect reply.status() == 200 and reply.json_at("released") == refusal.json_at("volunteers")
    expect staff_of(1) == [ann.id, di.id] and staff_of(b) == [bob.id, cy.id]
    expect volunteers_in("/waitlist") == [cy.id] and passed_over_for(1) == [cy.id]
    expect cy.client.get("/waitlist").int_at("items.0.position") == 1
    expect cy.client.get("/pass-overs").text_at("items.0.obstacles.0.reason") == "overlap"

    expect ann.notices() == [("moved", 1, true)] and cy.notices() == [("moved", 1, false)]
    expect bob.notices() == [("released", 1, true)]
    expect di.notices() == [("promoted", 1, false), ("moved", 1, false)]
    told = bob.client.get("/notices")
    expect told.json_at("items.0.obstacles") == reply.json_at("released.0.obstacles")
    expect told.text_at("items.0.starts_at") == at(34h)
    expect told.text_at("items.0.was.starts_at") == at(33h)
  })
}

test "a moved shift's hours count once, and its clearances have to last to its new end" {
  with_server(() => {
    ann = enroll("ann", weekly_cap_hours: 3)
    ann.clear("dbs", at(37h))
    shift = ann.work(Draft { site_id: open_site("Hall"), clearances: ["dbs"] })
    expect an_hour_later.send(shift).status() == 200

    refusal = Move { ..an_hour_later, until: 37h + 1m }.send(shift)
    expect refusal.status() == 409 and refusal.int_at("volunteers.0.obstacles.size") == 2
    expect [0, 1].map(i => refusal.text_at("volunteers.0.obstacles.{i}.reason"))
      == ["clearance_lapses", "over_weekly_cap"]
  })
}

test "a move to another site needs time to travel" {
  with_server(() => {
    (ann, hall, depot) = (enroll("ann"), open_site("Hall"), open_site("Depot"))
    _ = ann.work(Draft { site_id: hall, from: 33h, until: 34h })
    b = ann.work(Draft { site_id: hall, from: 35h, until: 36h })
    move = Move { site_id: depot, from: 35h, until: 36h }
    expect move.send(b).text_at("volunteers.0.obstacles.0.reason") == "travel_time_unknown"

    set_trip(hall, depot, 61)
    expect move.send(b).json_at("volunteers.0.obstacles")
      == `[{"reason":"too_little_travel_time","from_shift_id":1,"to_shift_id":2,"minutes_needed":61}]`
    set_trip(hall, depot, 60)
    expect move.send(b).status() == 200 and admin().get("/shifts/{b}").int_at("site_id") == depot
  })
}

test "a move promotes people to the shift, and its staff to others" {
  with_server(() => {
    (ann, bob, site_id) = (enroll("ann"), enroll("bob"), open_site("Hall"))
    a = ann.work(Draft { site_id, capacity: 2 })
    b = Draft { site_id, from: 35h, until: 37h }.publish()
    _ = bob.work(Draft { site_id, from: 35h, until: 36h })
    expect ann.join(b).status() == 201 and bob.join(a).status() == 201

    from = each(31h, 1000h)  // The second is far from the shift that Ann is freed for.
    expect Move { site_id, from, until: from + 3h }.send(a).status() == 200
    expect staff_of(a) == [ann.id, bob.id] and staff_of(b) == [ann.id]
    expect volunteers_in("/pass-overs").is_empty()
    expect ann.notices() == [("promoted", b, false), ("moved", a, true)]
    expect bob.notices() == [("promoted", a, false), ("moved", a, false)]
  })
}

test "a shift that moves between two others can link them, and may then move away again" {
  with_server(() => {
    (ann, hall, depot, farm) =
      (enroll("ann"), open_site("Hall"), open_site("Depot"), open_site("Farm"))
    set_trip(hall, depot, 30)
    set_trip(depot, farm, 30)
    _ = ann.work(Draft { site_id: hall })
    middle = ann.work(Draft { site_id: depot, from: 1000h, until: 1001h })
    last = Draft { site_id: farm, from: 39h, until: 40h }.publish()
    ann.wait_for(last)

    expect Move { site_id: depot, from: 37h, until: 38h }.send(middle).status() == 200
    expect staff_of(last) == [ann.id]
    expect Move { site_id: depot, from: 1000h, until: 1001h }.send(middle).status() == 200
    expect volunteers_in("/conflicts") == [ann.id, ann.id]
  })
}

test "a move to the same time and site counts an obstacle that was already there" {
  with_server(() => {
    (ann, bob, cy, _) = full_shift()
    ann.set_cap(2)
    stay = Move { site_id: 1, from: 33h, until: 36h }
    expect Move { ..stay, release: false }.send(1).int_at("volunteers.0.volunteer_id") == ann.id

    // A repeat with the same key still says who was released.
    sender = admin().with_header("idempotency-key", "k")
    for _ in 0..2 {
      reply = sender.post("/shifts/1/move", Move { ..stay, release: true }.body())
      expect reply.int_at("released.0.volunteer_id") == ann.id
    }

    expect staff_of(1) == [bob.id, cy.id] and volunteers_in("/notices") == [cy.id, ann.id]
    expect ann.notices() == [("released", 1, true)] and ann.join(1).int_at("position") == 2
  })
}

test "only a coordinator moves a shift, before it starts, to a time and site that make sense" {
  with_server(() => {
    (ann, _, _, _) = full_shift()
    good = Move { site_id: 1, from: 40h, until: 43h }
    expect ann.client.post("/shifts/1/move", good.body()).status() == 403
    expect anonymous().post("/shifts/1/move", good.body()).status() == 401
    expect good.send(999).status() == 404

    for bad in [
      Move { ..good, from: 8h }.body(),
      Move { ..good, until: 40h }.body(),
      Move { ..good, until: 40h + 168h + 1m }.body(),
      Move { ..good, site_id: 99 }.body(),
      good.body().replace(`"site_id":1,`, ""),
    ] {
      expect admin().post("/shifts/1/move", bad).status() == 400
    }

    move_clock(25h)
    for move in [good, Move { ..good, from: 33h }] {
      expect move.send(1).text_at("code") == "shift_started"
    }

    expect volunteers_in("/notices").is_empty()
  })
}

test "notices can be read after a move to any time that's accepted" {
  (starts_at, ends_at) = each(
    ("2040-05-07T09:00:00.000001Z", "2040-05-07T09:00:00.000002Z"),
    ("9999-12-31T20:00:00Z", "9999-12-31T23:59:59.999999Z"),
    ("9999-12-31T20:00:00-12:00", "9999-12-31T23:00:00-12:00"),
  )
  with_server(() => {
    (ann, _, _, _) = full_shift()
    body = an_hour_later.body().replace(at(34h), starts_at).replace(at(37h), ends_at)
    for _ in 0..2 { expect admin().post("/shifts/1/move", body).status() == 200 }
    expect an_hour_later.send(1).status() == 200

    list = ann.client.get("/notices")
    expect list.int_at("items.size") == 2
    for field in ["starts_at", "ends_at"] {
      expect list.text_at("items.0.was.{field}") == list.text_at("items.1.{field}")
    }
  })
}

test "a move and a claim that would clash with it never both keep their place" {
  set_time_limit(120s)
  (release, is_claim_on_moved) = (each(false, true), each(false, true))
  with_server(() => {
    site_id = open_site("Hall")
    var claim_statuses = Set<Int>()
    for lag in -8..8 {
      person = enroll("person{lag}")
      moved = Draft { site_id }.publish()
      rival = Draft { site_id, from: 36h, until: 38h }.publish()
      (held, wanted) = if is_claim_on_moved { (rival, moved) } else { (moved, rival) }
      expect person.claim(held).status() == 201

      set_peer("sql", :slow(10ms))
      statuses = tasks.map_index(2, i => {
        _ = Timer.sleep(1s + 40ms * lag * i)
        reply = if i == 0 {
          Move { ..an_hour_later, release }.send(moved)
        } else {
          person.claim(wanted)
        }

        reply.status()
      })

      set_peer("sql", :ok)
      _ = claim_statuses.add(statuses[1])
      places = [moved, rival].filter(shift => staff_of(shift) == [person.id])
      kinds = person.notices().map(notice => notice.0).join(" ")
      if statuses[1] == 409 {
        expect statuses[0] == 200 and places == [held]
        expect kinds == if is_claim_on_moved { "" } else { "moved" }
      } else if release {
        expect statuses[0] == 200 and places == [rival] and kinds == "released"
      } else {
        expect statuses[0] == 409 and places == [moved, rival] and kinds == ""
      }
    }

    expect claim_statuses == Set.of([201, 409]) and volunteers_in("/conflicts").is_empty()
  })
}

test "whatever fails, a move is saved whole with its notices, and only once" {
  set_time_limit(5m)
  with_server(() => {
    (ann, bob, cy, di) = full_shift()
    ann.set_cap(2)
    told = [cy.id, di.id, cy.id, bob.id, ann.id]

    sender = admin().with_header("idempotency-key", "k")
    body = Move { ..an_hour_later, release: true }.body()
    _ = simulate(() => sender.post("/shifts/1/move", body))
    expect sender.post("/shifts/1/move", body).int_at("released.0.volunteer_id") == ann.id
    expect staff_of(1) == [bob.id, cy.id] and volunteers_in("/notices") == told
  })
}
