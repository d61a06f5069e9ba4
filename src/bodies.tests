// No write succeeds while ignoring something that was sent in its body.
import keys
import server/scenarios { anonymous }
import ./scenes {
  Draft, admin, appoint, assignment, enroll, open_site, staff_of, test_keys, waiting_for,
  with_server,
}

with scenarios, Keys, keys.KeyChecks = test_keys()

test "a skill with an expiry is refused, and promotes nobody" {
  with_server(() => {
    ann = enroll("ann")
    shift = Draft { site_id: open_site("Hall"), skills: ["first-aid"] }.publish()
    expect ann.join(shift).text_at("status") == "waiting"

    (path, expiry) = ("{ann.path()}/skills/first-aid", `{"expires_at": "2020-01-01T00:00:00Z"}`)
    expect admin().put(path, expiry).status() == 400
    expect admin().get(ann.path()).int_at("skills.size") == 0
    expect ann.notices().is_empty() and waiting_for(shift) == [ann.id]
    expect ann.client.put(path, expiry).status() == 403
    expect anonymous().put(path, expiry).status() == 401

    client = each(admin(), admin().with_header("content-type", "application/json"))
    expect client.call_with_bytes("PUT", path, []).status() == 204
    expect staff_of(shift) == [ann.id]
    expect admin().put("{ann.path()}/skills/cooking", "\{}").status() == 204
  })
}

test "a claim or a call-off that names a volunteer is refused" {
  with_server(() => {
    (ann, bob) = (enroll("ann"), enroll("bob"))
    shift = Draft { site_id: open_site("Hall"), capacity: 2 }.publish()
    expect ann.client.post("/shifts/{shift}/signups", assignment(bob.id)).status() == 400
    expect staff_of(shift).is_empty()
    expect ann.claim(shift).status() == 201

    expect admin().call("DELETE", "/shifts/{shift}", assignment(ann.id)).status() == 400
    expect staff_of(shift) == [ann.id] and ann.notices().is_empty()
  })
}

test "a request for a token gets its 403 before the 400 for a body, and that before any other" {
  with_server(() => {
    (ann, cy) = (enroll("ann"), appoint("cy"))
    for (id, status) in [(1, 403), (cy.id, 403), (ann.id, 400), (99, 400)] {
      expect cy.client.post("/accounts/{id}/token", `{"days":1}`).status() == status
      expect admin().post("/accounts/{id}/token", `{"days":1}`).status() == 400
    }
  })
}
