import keys
import server/scenarios { wait }
import ./scenes {
  Draft, admin, enroll, open_site, passed_over_for, staff_of, test_keys, with_server,
}

with scenarios, Keys, keys.KeyChecks = test_keys()

test "shifts are listed in order of their start, until they end" {
  with_server(() => {
    (ann, site_id) = (enroll("ann"), open_site("Hall"))
    late = Draft { site_id, from: 12h, until: 14h, skills: ["cooking", "cooking"] }.publish()
    early = Draft { site_id, from: 10h, until: 11h }.publish()

    first = ann.client.get("/shifts?limit=1")
    second = ann.client.get("/shifts?after={first.text_at("next")}")
    expect first.int_at("items.0.id") == early and second.int_at("items.0.id") == late
    expect second.json_at("items.0.required_skills") == `["cooking"]`

    wait(2h)
    expect ann.client.get("/shifts").int_at("items.size") == 1
    expect ann.client.get("/shifts/{early}").text_at("ends_at") == "2027-03-01T11:00:00.000Z"
    expect ann.client.get("/shifts/99").status() == 404
  })
}

test "only a coordinator publishes a shift, and it has to make sense" {
  with_server(() => {
    good = Draft { site_id: open_site("Hall"), from: 10h, until: 178h }
    expect enroll("ann").client.post("/shifts", good.body()).status() == 403
    expect admin().post("/shifts", good.body()).status() == 201

    too_many = List.filled_by(51, i => "name-{i}")
    for bad in [
      Draft { ..good, from: 8h, until: 12h },
      Draft { ..good, until: 10h },
      Draft { ..good, until: 178h + 1s },
      Draft { ..good, site_id: 99 },
      Draft { ..good, capacity: 0 },
      Draft { ..good, capacity: 1001 },
      Draft { ..good, skills: too_many },
      Draft { ..good, clearances: too_many },
      Draft { ..good, skills: ["x".repeat(65)] },
      Draft { ..good, clearances: ["Not a name"] },
    ] {
      expect admin().post("/shifts", bad.body()).status() == 400
    }
  })
}

test "a shift whose requirements are left out isn't opened to everyone" {
  with_server(() => {
    body = Draft { site_id: open_site("Hall") }.body()
    for field in [`,"required_skills":[]`, `,"required_clearances":[]`] {
      expect admin().post("/shifts", body.replace(field, "")).status() == 400
    }
  })
}

test "a shift that's sent again with the same key is published once" {
  with_server(() => {
    body = Draft { site_id: open_site("Hall") }.body()
    sender = admin().with_header("idempotency-key", "k")
    expect sender.post("/shifts", body).int_at("id") == sender.post("/shifts", body).int_at("id")
    expect admin().get("/shifts").int_at("items.size") == 1
  })
}

test "more capacity promotes people in order, and less can't overfill the shift" {
  with_server(() => {
    people =
      List.filled_by(5, i => enroll("person{i}", weekly_cap_hours: if i == 1 { 0 } else { 9 }))
    shift = Draft { site_id: open_site("Hall") }.publish()
    for person in people { expect person.join(shift).status() == 201 }

    path = "/shifts/{shift}/capacity"
    expect people[4].client.put(path, `{"capacity":9}`).status() == 403
    expect admin().put(path, `{"capacity":3}`).status() == 204
    expect staff_of(shift) == [people[0].id, people[2].id, people[3].id]
    expect passed_over_for(shift) == [people[1].id]
    expect admin().put(path, `{"capacity":2}`).text_at("code") == "places_taken"

    listing = people[4].client.get("/shifts/{shift}")
    expect ["capacity", "taken", "waiting"].map(field => listing.int_at(field)) == [3, 3, 2]
  })
}

test "calling off a shift frees its people for others" {
  with_server(() => {
    (ann, site_id) = (enroll("ann"), open_site("Hall"))
    draft = Draft { site_id, from: 10h, until: 12h }
    (first, second) = (draft.publish(), draft.publish())
    expect ann.claim(first).status() == 201 and ann.join(second).status() == 201

    expect ann.client.delete("/shifts/{first}").status() == 403
    expect admin().delete("/shifts/{first}").status() == 204
    expect admin().get("/shifts/{first}").status() == 404
    expect staff_of(first).is_empty() and staff_of(second) == [ann.id]

    wait(1h)
    expect admin().delete("/shifts/{second}").text_at("code") == "shift_started"
    expect admin().put("/shifts/{second}/capacity", `{"capacity":2}`).status() == 409
  })
}
