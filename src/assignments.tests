// Times are on the scene's Tuesday, so 33h is 09:00.
import keys
import tasks
import server/scenarios { anonymous, move_clock, set_peer, wait }
import ./scenes {
  Draft, admin, appoint, assign, assignment, at, enroll, open_site, passed_over_for, set_trip,
  staff_of, test_keys, volunteers_in, waiting_for, with_server,
}

with scenarios, Keys, keys.KeyChecks = test_keys()

test "someone who's assigned keeps their token, is told, and has a place like any other" {
  with_server(() => {
    (ann, bob) = (enroll("ann"), enroll("bob"))
    shift = Draft { site_id: open_site("Hall") }.publish()
    reply = assign(shift, ann.id)
    expect reply.status() == 201 and reply.body == `{"shift_id":1,"volunteer_id":2}`
    expect ann.client.get("/signups").int_at("items.0.shift_id") == shift
    expect ann.notices() == [("assigned", shift, false)]
    told = ann.client.get("/notices")
    expect ["title", "starts_at", "ends_at"].map(field => told.text_at("items.0.{field}"))
      == ["Soup kitchen", at(33h), at(36h)]

    (again, full) = (assign(shift, ann.id), assign(shift, bob.id))
    expect again.status() == 409 and again.text_at("code") == "already_signed_up"
    expect again.text_at("error") == "That volunteer is already on that shift."
    expect full.status() == 409 and full.text_at("code") == "shift_full"
    expect full.text_at("error") == "That shift is full."

    ann.give_up(shift)
    expect staff_of(shift).is_empty() and volunteers_in("/notices") == [ann.id]
  })
}

test "an assignment passes over those who are waiting, but only if it's granted" {
  with_server(() => {
    (ann, bob) = (enroll("ann"), enroll("bob"))
    shift = Draft { site_id: open_site("Hall"), clearances: ["dbs"] }.publish()
    expect ann.join(shift).status() == 201

    refusal = assign(shift, bob.id)
    expect refusal.status() == 409 and refusal.text_at("code") == "not_eligible"
    expect refusal.text_at("error") == "That volunteer isn't eligible for that shift."
    expect refusal.json_at("obstacles") == bob.claim(shift).json_at("obstacles")
    expect passed_over_for(shift).is_empty() and volunteers_in("/notices").is_empty()

    bob.clear("dbs", at(36h))
    expect assign(shift, bob.id).status() == 201
    expect passed_over_for(shift) == [ann.id] and waiting_for(shift) == [ann.id]
  })
}

test "only a coordinator assigns, and only a volunteer, to a shift that hasn't started" {
  with_server(() => {
    (ann, bob, cy) = (enroll("ann"), enroll("bob"), appoint("cy"))
    shift = Draft { site_id: open_site("Hall") }.publish()
    path = "/shifts/{shift}/assign"
    for id in [ann.id, bob.id] { expect ann.client.post(path, assignment(id)).status() == 403 }
    expect anonymous().post(path, assignment(ann.id)).status() == 401
    expect cy.client.post(path, assignment(ann.id)).status() == 201

    // A bad body's 400 comes before `shift_full`, but after a 404 or `shift_started`.
    bad: List<Text> = ["", `{}`, `{"volunteer_id":"bob"}`, assignment(999), assignment(cy.id)]
    for body in bad { expect admin().post(path, body).status() == 400 }

    move_clock(25h)
    for body in bad + [assignment(ann.id), assignment(bob.id)] {
      expect admin().post("/shifts/999/assign", body).status() == 404
      expect admin().post(path, body).text_at("code") == "shift_started"
    }

    expect staff_of(shift) == [ann.id] and volunteers_in("/notices") == [ann.id]
  })
}

// ## Stand-ins

test "a stand-in replaces someone on a full shift, and both are told" {
  with_server(() => {
    (ann, bob, cy) = (enroll("ann"), enroll("bob"), enroll("cy"))
    shift = ann.work(Draft { site_id: open_site("Hall") })
    expect assign(shift, bob.id, in_place_of: ann.id).status() == 201

    for absent in [ann.id, cy.id, 999, Int.max_value()] {
      refusal = assign(shift, cy.id, in_place_of: absent)
      expect refusal.status() == 409 and refusal.text_at("code") == "not_signed_up"
    }

    for id in [bob.id, 999] {
      expect assign(shift, bob.id, in_place_of: id).text_at("code") == "already_signed_up"
      expect assign(shift, 999, in_place_of: id).status() == 400
    }

    for_nobody = assignment(cy.id, in_place_of: 999).replace("999", "null")
    expect admin().post("/shifts/{shift}/assign", for_nobody).text_at("code") == "shift_full"

    expect staff_of(shift) == [bob.id] and cy.notices().is_empty()
    expect ann.notices() == [("removed", shift, true)]
    expect bob.notices() == [("assigned", shift, false)]
  })
}

test "nobody loses their place to a stand-in who isn't eligible" {
  with_server(() => {
    (ann, bob) = (enroll("ann"), enroll("bob", weekly_cap_hours: 2))
    ann.clear("dbs", at(24h * 1000))
    bob.clear("dbs", at(35h + 59m))
    shift = ann.work(Draft { site_id: open_site("Hall"), clearances: ["dbs"] })

    refusal = assign(shift, bob.id, in_place_of: ann.id)
    expect refusal.status() == 409 and refusal.text_at("code") == "not_eligible"
    expect refusal.int_at("obstacles.size") == 2
    expect [0, 1].map(i => refusal.text_at("obstacles.{i}.reason"))
      == ["clearance_lapses", "over_weekly_cap"]
    expect staff_of(shift) == [ann.id]
    expect volunteers_in("/notices").is_empty() and passed_over_for(shift).is_empty()

    bob.set_cap(3)
    bob.clear("dbs", at(36h))
    expect assign(shift, bob.id, in_place_of: ann.id).status() == 201
  })
}

test "a stand-in who was waiting leaves the waitlist, and is assigned and not promoted" {
  with_server(() => {
    (ann, bob) = (enroll("ann"), enroll("bob"))
    shift = ann.work(Draft { site_id: open_site("Hall") })
    expect bob.join(shift).status() == 201
    expect assign(shift, bob.id, in_place_of: ann.id).status() == 201
    expect waiting_for(shift).is_empty() and bob.notices() == [("assigned", shift, false)]
  })
}

test "a stand-in goes ahead of someone who is waiting only if that person isn't eligible" {
  is_waiting = each(false, true)
  with_server(() => {
    (ann, bob, cy) = (enroll("ann"), enroll("bob"), enroll("cy"))
    shift = ann.work(Draft { site_id: open_site("Hall") })
    expect cy.join(shift).status() == 201
    if is_waiting { expect bob.join(shift).status() == 201 }

    lists = ["/signups", "/waitlist", "/pass-overs", "/notices"]
    before = lists.map(path => admin().get(path).body)
    refusal = assign(shift, bob.id, in_place_of: ann.id)
    expect refusal.status() == 409 and refusal.text_at("code") == "shift_full"
    expect refusal.text_at("error").contains("waitlist")
    expect lists.map(path => admin().get(path).body) == before

    cy.set_cap(2)
    expect assign(shift, bob.id, in_place_of: ann.id).status() == 201
    expect staff_of(shift) == [bob.id]
    expect waiting_for(shift) == [cy.id] and passed_over_for(shift) == [cy.id]
  })
}

test "a replacement can promote both people onto other shifts" {
  with_server(() => {
    (ann, bob) = (enroll("ann"), enroll("bob"))
    (hall, depot, farm) = (open_site("Hall"), open_site("Depot"), open_site("Farm"))
    set_trip(hall, depot, 30)
    set_trip(depot, farm, 30)
    _ = bob.work(Draft { site_id: hall })

    // The shift at the depot keeps Ann from its rival, and would take Bob on to the farm.
    draft = Draft { site_id: depot, from: 37h, until: 38h }
    (shift, rival) = (ann.work(draft), draft.publish())
    last = Draft { site_id: farm, from: 39h, until: 40h }.publish()
    ann.wait_for(rival)
    bob.wait_for(last)

    expect assign(shift, bob.id, in_place_of: ann.id).status() == 201
    expect ann.notices() == [("promoted", rival, false), ("removed", shift, true)]
    expect bob.notices() == [("promoted", last, false), ("assigned", shift, false)]
  })
}

// ## Races and faults

test "of two stand-ins for one person who arrive together, only one gets the place" {
  with_server(() => {
    (ann, stand_ins) = (enroll("ann"), [enroll("bob"), enroll("cy")])
    shift = ann.work(Draft { site_id: open_site("Hall"), capacity: each(1, 2) })
    set_peer("sql", :slow(10ms))
    replies = tasks.map_index(2, i => assign(shift, stand_ins[i].id, in_place_of: ann.id))

    expect replies.map(reply => reply.status()).sorted() == [201, 409]
    winner = if replies[0].status() == 201 { 0 } else { 1 }
    expect replies[1 - winner].text_at("code") == "not_signed_up"
    expect staff_of(shift) == [stand_ins[winner].id]
    expect volunteers_in("/notices") == [stand_ins[winner].id, ann.id]
  })
}

test "nobody loses their place to a stand-in who takes a rival shift at the same moment" {
  set_time_limit(120s)
  with_server(() => {
    site_id = open_site("Hall")
    var assign_statuses = Set<Int>()
    for lag in -8..8 {
      (holder, friend) = (enroll("holder{lag}"), enroll("friend{lag}"))
      (shift, rival) = (holder.work(Draft { site_id }), Draft { site_id }.publish())

      set_peer("sql", :slow(10ms))
      statuses = tasks.map_index(2, i => {
        _ = Timer.sleep(1s + 40ms * lag * i)
        reply = if i == 0 { assign(shift, friend.id, holder.id) } else { friend.claim(rival) }
        reply.status()
      })

      set_peer("sql", :ok)
      _ = assign_statuses.add(statuses[0])
      told = volunteers_in("/notices?shift_id={shift}")
      if statuses == [201, 409] {
        expect staff_of(shift) == [friend.id] and told == [friend.id, holder.id]
      } else {
        expect statuses == [409, 201] and staff_of(shift) == [holder.id] and told.is_empty()
      }
    }

    expect assign_statuses == Set.of([201, 409]) and volunteers_in("/conflicts").is_empty()
  })
}

test "whatever fails, a replacement is saved whole or not at all, and only once" {
  set_time_limit(5m)
  with_server(() => {
    (ann, bob) = (enroll("ann"), enroll("bob"))
    shift = ann.work(Draft { site_id: open_site("Hall") })
    expect bob.join(shift).status() == 201

    lists = ["/signups", "/waitlist", "/notices"]
    untouched: List<List<Int>> = [[ann.id], [bob.id], []]
    replaced: List<List<Int>> = [[bob.id], [], [bob.id, ann.id]]
    sender = admin().with_header("idempotency-key", "k")
    (path, body) = ("/shifts/{shift}/assign", assignment(bob.id, in_place_of: ann.id))
    reply = simulate(() => sender.post(path, body))

    wait(1m)  // A write goes on when its client has lost the connection.
    found = lists.map(list => volunteers_in(list))
    expect found == replaced or (found == untouched and reply.end is not :status(201))

    expect sender.post(path, body).status() == 201
    expect lists.map(list => volunteers_in(list)) == replaced
  })
}

test "an idempotency key doesn't answer for another volunteer's assignment" {
  with_server(() => {
    (ann, bob) = (enroll("ann"), enroll("bob"))
    shift = Draft { site_id: open_site("Hall"), capacity: 2 }.publish()
    sender = admin().with_header("idempotency-key", "k")
    expect sender.post("/shifts/{shift}/assign", assignment(ann.id)).status() == 201
    expect sender.post("/shifts/{shift}/assign", assignment(bob.id)).text_at("code") == "key_reused"
    expect staff_of(shift) == [ann.id]
  })
}
