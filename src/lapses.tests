import keys
import server/scenarios { wait }
import ./scenes { Draft, admin, at, enroll, open_site, pages, staff_of, test_keys, with_server }

with scenarios, Keys, keys.KeyChecks = test_keys()

// Reads the report a page of one at a time.
fn report() -> List<(Int, Text, Text)> {
  pages("/lapses", 1, item => {
    (item.at("shift_id").int(), item.at("volunteer_name").text(), item.at("clearance").text())
  }).flat_map(page => page)
}

test "the report has each required clearance that's been shortened or withdrawn" {
  with_server(() => {
    (ann, bo, site_id) = (enroll("ann"), enroll("bo"), open_site("Hall"))
    draft = Draft { site_id, capacity: 2, clearances: ["dbs", "food"] }
    (late, soon) = (Draft { ..draft, from: 57h, until: 60h }.publish(), draft.publish())
    for person in [ann, bo] {
      for clearance in ["dbs", "food", "unneeded"] { person.clear(clearance, at(60h)) }
      expect person.claim(late).status() == 201 and person.claim(soon).status() == 201
    }

    ann.clear("unneeded", at(0h))
    expect report().is_empty()

    ann.clear("dbs", at(60h - 1s))
    expect report() == [(late, "ann", "dbs")]
    expect admin().get("/lapses").text_at("items.0.expires_at") == "2027-03-03T11:59:59.000Z"

    expect admin().delete("{ann.path()}/clearances/food").status() == 204
    expect report() == [(soon, "ann", "food"), (late, "ann", "dbs"), (late, "ann", "food")]
    expect admin().get("/lapses").json_at("items.0.expires_at") == "null"
    expect staff_of(soon) == [ann.id, bo.id]
    expect bo.client.get("/lapses").status() == 403

    ann.give_up(late)
    ann.clear("food", at(36h))
    expect report().is_empty()
  })
}

test "no page of the report skips someone who ties with the last" {
  with_server(() => {
    (ann, bo, cy) = (enroll("ann"), enroll("bo"), enroll("cy"))
    draft = Draft { site_id: open_site("Hall"), capacity: 2, clearances: ["food", "dbs"] }
    (first, second) = (draft.publish(), draft.publish())
    for (person, shift) in [(ann, second), (bo, first), (cy, first)] {
      for clearance in draft.clearances { person.clear(clearance, at(36h)) }
      expect person.claim(shift).status() == 201
      for clearance in draft.clearances { person.clear(clearance, at(36h - 1us)) }
    }

    expect report() == [
      (first, "bo", "dbs"),
      (first, "bo", "food"),
      (first, "cy", "dbs"),
      (first, "cy", "food"),
      (second, "ann", "dbs"),
      (second, "ann", "food"),
    ]
  })
}

test "a shift stays in the report until it ends" {
  with_server(() => {
    ann = enroll("ann")
    shift =
      Draft { site_id: open_site("Hall"), from: 10h, until: 11h, clearances: ["dbs"] }.publish()
    ann.clear("dbs", at(11h))
    expect ann.claim(shift).status() == 201
    ann.clear("dbs", at(9h))
    wait(90m)
    expect report() == [(shift, "ann", "dbs")]
    wait(30m)
    expect report().is_empty()
  })
}
