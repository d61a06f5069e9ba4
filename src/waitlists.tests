import keys
import tasks
import server/scenarios { move_clock, wait }
import ./scenes {
  Draft, admin, at, enroll, open_site, passed_over_for, staff_of, test_keys, waiting_for,
  with_server,
}

with scenarios, Keys, keys.KeyChecks = test_keys()

test "a volunteer sees their position, and goes to the back if they leave and rejoin" {
  with_server(() => {
    (ann, bo, cy) = (enroll("ann"), enroll("bo"), enroll("cy"))
    shift = Draft { site_id: open_site("Hall") }.publish()
    expect ann.join(shift).body == `{"status":"promoted"}`
    expect ann.join(shift).text_at("code") == "already_signed_up"
    expect cy.join(shift).int_at("position") == 1 and bo.join(shift).int_at("position") == 2
    expect cy.join(shift).text_at("code") == "already_waiting"

    own = bo.client.get("/waitlist")
    expect own.int_at("items.size") == 1 and own.int_at("items.0.position") == 2

    expect bo.client.delete("/shifts/{shift}/waitlist/{cy.id}").status() == 404
    expect cy.client.delete("/shifts/{shift}/waitlist/{cy.id}").status() == 204
    expect cy.join(shift).int_at("position") == 2
    expect waiting_for(shift) == [bo.id, cy.id]
  })
}

test "a place goes to the first person who's eligible now, and those ahead keep their position" {
  with_server(() => {
    [ann, bo, cy, di] = ["ann", "bo", "cy", "di"].map(name => enroll(name)) else panic("four")
    shift = Draft { site_id: open_site("Hall"), clearances: ["dbs"] }.publish()
    for person in [ann, bo, cy, di] {
      person.clear("dbs", at(100h))
      expect person.join(shift).status() == 201
    }

    bo.clear("dbs", at(35h))
    ann.give_up(shift)
    expect staff_of(shift) == [cy.id] and waiting_for(shift) == [bo.id, di.id]
    expect passed_over_for(shift) == [bo.id]
    expect bo.client.get("/pass-overs").text_at("items.0.obstacles.0.reason") == "clearance_lapses"
    expect cy.client.get("/pass-overs").int_at("items.size") == 0

    bo.clear("dbs", at(36h))
    cy.give_up(shift)
    expect staff_of(shift) == [bo.id] and waiting_for(shift) == [di.id]
  })
}

test "a place that nobody waiting can take stays open to claims" {
  with_server(() => {
    (ann, bo, cy) = (enroll("ann"), enroll("bo", weekly_cap_hours: 2), enroll("cy"))
    shift = Draft { site_id: open_site("Hall") }.publish()
    expect ann.claim(shift).status() == 201 and bo.join(shift).status() == 201
    ann.give_up(shift)
    expect staff_of(shift).is_empty() and passed_over_for(shift) == [bo.id]

    expect bo.claim(shift).text_at("obstacles.0.reason") == "over_weekly_cap"
    expect cy.claim(shift).status() == 201
    expect passed_over_for(shift) == [bo.id] and waiting_for(shift) == [bo.id]
    expect bo.client.get("/pass-overs").int_at("items.0.times") == 2
  })
}

test "taking a place and giving it up over and over doesn't pile up records" {
  with_server(() => {
    (ann, bo, cy) = (enroll("ann"), enroll("bo", 0), enroll("cy", 0))
    shift = Draft { site_id: open_site("Hall") }.publish()
    expect bo.join(shift).status() == 201 and cy.join(shift).status() == 201
    for _ in 0..5 {
      move_clock(1h)
      expect ann.claim(shift).status() == 201
      ann.give_up(shift)
    }

    expect passed_over_for(shift) == [bo.id, cy.id]
    own = bo.client.get("/pass-overs")
    expect own.int_at("items.0.times") == 10
    expect own.text_at("items.0.passed_over_at").starts_with("2027-03-01T10:")
    expect own.text_at("items.0.last_repeated_at").starts_with("2027-03-01T14:")
  })
}

test "nobody joins or is promoted once the shift has started" {
  with_server(() => {
    (ann, bo) = (enroll("ann"), enroll("bo"))
    shift = Draft { site_id: open_site("Hall"), from: 10h, until: 12h }.publish()
    expect ann.claim(shift).status() == 201 and bo.join(shift).status() == 201
    wait(1h)
    expect admin().delete("/shifts/{shift}/signups/{ann.id}").status() == 204
    expect staff_of(shift).is_empty() and passed_over_for(shift).is_empty()
    expect ann.join(shift).text_at("code") == "shift_started"
  })
}

test "a waitlist outlasts its shift, and can be left, but promotes nobody" {
  with_server(() => {
    ann = enroll("ann")
    shift = Draft { site_id: open_site("Hall"), skills: ["cook"] }.publish()
    ann.wait_for(shift)
    move_clock(28h)
    ann.add_skill("cook")

    expect staff_of(shift).is_empty() and waiting_for(shift) == [ann.id]
    expect ann.client.get("/waitlist").int_at("items.0.position") == 1
    expect ann.client.delete("/shifts/{shift}/waitlist/{ann.id}").status() == 204
    expect admin().get("/notices?shift_id={shift}").body == `{"items":[]}`
  })
}

test "the limit of 100 waitlists counts only one's own, for shifts that haven't started" {
  with_server(() => {
    (ann, bo) = (enroll("ann"), enroll("bo"))
    later = Draft { site_id: open_site("Hall"), skills: ["juggling"] }
    expect ann.join(Draft { ..later, from: 10h, until: 12h }.publish()).status() == 201
    for _ in 0..99 { expect ann.join(later.publish()).status() == 201 }

    (wanted, another) = (later.publish(), later.publish())
    expect ann.join(wanted).text_at("code") == "too_many_waitlists"
    expect bo.join(wanted).status() == 201

    move_clock(1h)  // The first shift is now under way.
    expect ann.join(wanted).status() == 201
    expect ann.join(another).text_at("code") == "too_many_waitlists"
  })
}

test "places that open together go to the front of the queue, and not to a racing claim" {
  with_server(() => {
    people = List.filled_by(6, i => enroll("person{i}"))
    shift = Draft { site_id: open_site("Hall"), capacity: 2 }.publish()
    for person in people[..5] { expect person.join(shift).status() == 201 }
    _ = tasks.map_index(3, i => {
      if i < 2 { people[i].give_up(shift) } else { expect people[5].claim(shift).status() == 409 }
    })

    expect staff_of(shift) == [people[2].id, people[3].id]
    expect waiting_for(shift) == [people[4].id]
  })
}

test "people who join together are each told their real position" {
  with_server(() => {
    people = List.filled_by(4, i => enroll("person{i}"))
    shift = Draft { site_id: open_site("Hall"), skills: ["juggling"] }.publish()
    positions = tasks.map_index(4, i => people[i].join(shift).int_at("position"))
    waiting = waiting_for(shift)
    for i, person in people { expect waiting[positions[i] - 1] == person.id }
  })
}
