import keys
import server/scenarios
import ./scenes { admin, at, enroll, test_keys, with_server }

with scenarios, Keys, keys.KeyChecks = test_keys()

const expiry: Str = `{"expires_at":"2027-06-01T01:00:00+01:00"}`

test "a coordinator records and withdraws skills and clearances" {
  with_server(() => {
    ann = enroll("ann")
    for _ in 0..2 { ann.add_skill("first-aid") }

    expect admin().put("{ann.path()}/clearances/dbs", expiry).status() == 204
    ann.set_cap(6)

    profile = ann.client.get(ann.path())
    expect profile.text_at("name") == "ann" and profile.int_at("weekly_cap_hours") == 6
    expect profile.json_at("skills") == `["first-aid"]`
    expect profile.json_at("clearances")
      == `[{"name":"dbs","expires_at":"2027-06-01T00:00:00.000Z"}]`

    for record in ["skills/first-aid", "clearances/dbs"] {
      expect admin().delete("{ann.path()}/{record}").status() == 204
      expect admin().delete("{ann.path()}/{record}").status() == 404
    }

    emptied = admin().get(ann.path())
    expect emptied.int_at("skills.size") == 0 and emptied.int_at("clearances.size") == 0
  })
}

test "a change to one record leaves the person's others alone, and everyone else's" {
  with_server(() => {
    (ann, bo) = (enroll("ann"), enroll("bo"))
    for person in [ann, bo] {
      for name in ["a", "b"] {
        person.add_skill(name)
        person.clear(name, at(100h))
      }
    }

    before = admin().get(bo.path()).body
    ann.remove_skill("a")
    expect admin().delete("{ann.path()}/clearances/b").status() == 204
    ann.set_cap(6)
    ann.clear("a", at(24h))

    profile = admin().get(ann.path())
    expect profile.json_at("skills") == `["b"]`
    expect profile.json_at("clearances") == `[{"name":"a","expires_at":"2027-03-02T00:00:00.000Z"}]`
    expect admin().get(bo.path()).body == before
  })
}

test "a volunteer can't change their own records, or see another's" {
  with_server(() => {
    (ann, bo) = (enroll("ann"), enroll("bo"))
    expect ann.client.put("{ann.path()}/skills/first-aid", "").status() == 403
    expect ann.client.put("{ann.path()}/clearances/dbs", expiry).status() == 403
    expect ann.client.put("{ann.path()}/weekly-cap", `{"weekly_cap_hours":99}`).status() == 403
    expect ann.client.post("/accounts/{bo.id}/token", "").status() == 403
    expect ann.client.get(bo.path()).status() == 404
    expect ann.client.get("/volunteers").int_at("items.size") == 1
    expect admin().get("/volunteers").int_at("items.size") == 2
  })
}

test "bad records are refused" {
  with_server(() => {
    ann = enroll("ann")
    expect admin().put("{ann.path()}/skills/First-Aid", "").status() == 404
    expect admin().put("{ann.path()}/clearances/dbs", "\{}").status() == 400
    expect admin().put("{ann.path()}/weekly-cap", `{"weekly_cap_hours":169}`).status() == 400
    expect admin().put("{ann.path()}/weekly-cap", `{"weekly_cap_hours":-1}`).status() == 400

    // Account 1 is a coordinator's, so nobody can vouch for themselves.
    expect admin().put("/volunteers/1/skills/first-aid", "").status() == 404
    expect admin().put("/volunteers/1/clearances/dbs", expiry).status() == 404
  })
}

test "an expiry at either end of the calendar reads back" {
  with_server(() => {
    ann = enroll("ann")
    for expires_at in ["0000-01-01T00:00:00.000Z", "9999-12-31T23:59:59.999999Z"] {
      ann.clear("dbs", expires_at)
      expect admin().get(ann.path()).text_at("clearances.0.expires_at") == expires_at
    }
  })
}
