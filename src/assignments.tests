// Times are on the scene's Tuesday, so 33h is 09:00.
import keys
import server/scenarios { anonymous, move_clock }
import ./scenes {
  Draft, admin, appoint, assign, assignment, at, enroll, open_site, passed_over_for, staff_of,
  test_keys, volunteers_in, waiting_for, with_server,
}

with scenarios, Keys, keys.KeyChecks = test_keys()

test "someone who's assigned keeps their token, is told, and has a place like any other" {
  with_server(() => {
    (ann, bob) = (enroll("ann"), enroll("bob"))
    shift = Draft { site_id: open_site("Hall") }.publish()
    reply = assign(shift, ann.id)
    expect reply.status() == 201 and reply.body == `{"shift_id":1,"volunteer_id":2}`
    expect ann.client.get("/signups").int_at("items.0.shift_id") == shift
    expect ann.notices() == [("assigned", shift, false)]
    told = ann.client.get("/notices")
    expect ["title", "starts_at", "ends_at"].map(field => told.text_at("items.0.{field}"))
      == ["Soup kitchen", at(33h), at(36h)]

    (again, full) = (assign(shift, ann.id), assign(shift, bob.id))
    expect again.status() == 409 and again.text_at("code") == "already_signed_up"
    expect again.text_at("error") == "That volunteer is already on that shift."
    expect full.status() == 409 and full.text_at("code") == "shift_full"
    expect full.text_at("error") == "That shift is full."

    ann.give_up(shift)
    expect staff_of(shift).is_empty() and volunteers_in("/notices") == [ann.id]
  })
}

test "an assignment passes over those who are waiting, but only if it's granted" {
  with_server(() => {
    (ann, bob) = (enroll("ann"), enroll("bob"))
    shift = Draft { site_id: open_site("Hall"), clearances: ["dbs"] }.publish()
    expect ann.join(shift).status() == 201

    refusal = assign(shift, bob.id)
    expect refusal.status() == 409 and refusal.text_at("code") == "not_eligible"
    expect refusal.text_at("error") == "That volunteer isn't eligible for that shift."
    expect refusal.json_at("obstacles") == bob.claim(shift).json_at("obstacles")
    expect passed_over_for(shift).is_empty() and volunteers_in("/notices").is_empty()

    bob.clear("dbs", at(36h))
    expect assign(shift, bob.id).status() == 201
    expect passed_over_for(shift) == [ann.id] and waiting_for(shift) == [ann.id]
  })
}

test "only a coordinator assigns, and only a volunteer, to a shift that hasn't started" {
  with_server(() => {
    (ann, bob, cy) = (enroll("ann"), enroll("bob"), appoint("cy"))
    shift = Draft { site_id: open_site("Hall") }.publish()
    path = "/shifts/{shift}/assign"
    for id in [ann.id, bob.id] { expect ann.client.post(path, assignment(id)).status() == 403 }
    expect anonymous().post(path, assignment(ann.id)).status() == 401
    expect cy.client.post(path, assignment(ann.id)).status() == 201

    // A bad body's 400 comes before `shift_full`, but after a 404 or `shift_started`.
    bad: List<Text> = ["", `{}`, `{"volunteer_id":"bob"}`, assignment(999), assignment(cy.id)]
    for body in bad { expect admin().post(path, body).status() == 400 }

    move_clock(25h)
    for body in bad + [assignment(ann.id), assignment(bob.id)] {
      expect admin().post("/shifts/999/assign", body).status() == 404
      expect admin().post(path, body).text_at("code") == "shift_started"
    }

    expect staff_of(shift) == [ann.id] and volunteers_in("/notices") == [ann.id]
  })
}
