import keys
import sql { Sql }
import server/db { Schema }
import server/scenarios { anonymous, move_clock }
import ./database
import ./scenes {
  Draft, admin, appoint, enroll, open_site, staff_of, test_keys, volunteers_in, waiting_for,
  with_rows, with_server,
}

with scenarios, Keys, keys.KeyChecks = test_keys()

test "promotions, removals and a call-off leave notices, which outlive the shift" {
  with_server(() => {
    (ann, bob, cy, di) = (enroll("ann"), enroll("bob"), enroll("cy"), enroll("di"))
    shift = Draft { site_id: open_site("Hall") }.publish()
    expect ann.claim(shift).status() == 201
    for person in [bob, cy, di] { expect person.join(shift).status() == 201 }
    ann.give_up(shift)
    expect admin().delete("/shifts/{shift}/signups/{bob.id}").status() == 204
    expect admin().delete("/shifts/{shift}").status() == 204

    expect bob.notices() == [("removed", shift, true), ("promoted", shift, false)]
    expect cy.notices() == [("called_off", shift, true), ("promoted", shift, false)]
    expect di.notices() == [("called_off", shift, false)]
    expect ann.notices().is_empty()
    expect ann.client.get("/notices?volunteer_id={bob.id}").body == `{"items":[]}`
    expect anonymous().get("/notices").status() == 401

    list = admin().get("/notices?shift_id={shift}")
    expect list.int_at("items.size") == 5
    for i in 0..5 {
      expect ["title", "starts_at", "ends_at"].map(field => list.text_at("items.{i}.{field}"))
        == ["Soup kitchen", "2027-03-02T09:00:00.000Z", "2027-03-02T12:00:00.000Z"]
    }
  })
}

test "a promotion on joining leaves a notice, and leaving a waitlist doesn't" {
  with_server(() => {
    (ann, bob) = (enroll("ann"), enroll("bob"))
    shift = Draft { site_id: open_site("Hall") }.publish()
    move_clock(2h)
    for person in [ann, bob] { expect person.join(shift).status() == 201 }
    expect bob.client.delete("/shifts/{shift}/waitlist/{bob.id}").status() == 204

    expect ann.notices() == [("promoted", shift, false)] and bob.notices().is_empty()
    expect ann.client.get("/notices").text_at("items.0.created_at").starts_with("2027-03-01T11:00")
  })
}

test "a removal leaves a notice only if it happens, even once the shift has started" {
  with_server(() => {
    (ann, bob, cy) = (enroll("ann"), enroll("bob"), appoint("cy"))
    shift = Draft { site_id: open_site("Hall") }.publish()
    expect ann.claim(shift).status() == 201 and bob.join(shift).status() == 201
    move_clock(25h)

    for wrong in ["signups/{bob.id}", "waitlist/{ann.id}", "signups/999", "waitlist/999"] {
      expect cy.client.delete("/shifts/{shift}/{wrong}").status() == 404
    }

    expect cy.client.delete("/shifts/{shift}").status() == 409
    expect volunteers_in("/notices").is_empty()

    for right in ["signups/{ann.id}", "waitlist/{bob.id}"] {
      expect cy.client.delete("/shifts/{shift}/{right}").status() == 204
    }

    expect ann.notices() == [("removed", shift, true)]
    expect bob.notices() == [("removed", shift, false)]

    expect volunteers_in("/notices?limit=1") == [bob.id]
    next = cy.client.get("/notices?limit=1").text_at("next")
    expect volunteers_in("/notices?after={next}") == [ann.id]
  })
}

// Volunteer 2 has the only place, and 3 is waiting for it.
const one_full_shift: Sql = """
  insert into site (name) values ('Hall');
  insert into account (name, role) values ('ann', 'volunteer'), ('bob', 'volunteer');
  insert into volunteer values (2, 40), (3, 40);
  insert into shift values
    (1, 'Lunch', 1, '2027-03-02 09:00Z', '2027-03-02 12:00Z', 1, array[]::text[], array[]::text[]);
  insert into signup (shift_id, volunteer_id) values (1, 2);
  insert into waitlist_entry (shift_id, volunteer_id) values (1, 3)
  """

test "a database from before there were notices keeps its data, and starts with none" {
  steps = database.Migrations.steps
  first_notice_step = steps.find_where(step => step.statement().opening().contains("table notice"))
    else panic("a step creates that table")
  with_rows([one_full_shift], migrations: steps[..first_notice_step], () => {
    expect staff_of(1) == [2] and waiting_for(1) == [3] and volunteers_in("/notices").is_empty()
    expect admin().delete("/shifts/1/signups/2").status() == 204
    expect volunteers_in("/notices") == [3, 2]
  })
}
