// No write succeeds while ignoring something that was sent in its body.
import json
import keys
import server/scenarios { BodyType, TestClient, anonymous, served_routes }
import server/test_db
import ./scenes {
  Draft, Move, admin, appoint, assignment, at, enroll, open_site, staff_of, test_keys, waiting_for,
  with_server,
}

with scenarios, Keys, keys.KeyChecks = test_keys()

test "a skill with an expiry is refused, and promotes nobody" {
  with_server(() => {
    ann = enroll("ann")
    shift = Draft { site_id: open_site("Hall"), skills: ["first-aid"] }.publish()
    ann.wait_for(shift)

    (path, expiry) = ("{ann.path()}/skills/first-aid", `{"expires_at": "2020-01-01T00:00:00Z"}`)
    expect admin().put(path, expiry).status() == 400
    expect admin().get(ann.path()).int_at("skills.size") == 0
    expect ann.notices().is_empty() and waiting_for(shift) == [ann.id]
    expect ann.client.put(path, expiry).status() == 403
    expect anonymous().put(path, expiry).status() == 401

    client = each(admin(), admin().with_header("content-type", "application/json"))
    expect client.call_with_bytes("PUT", path, []).status() == 204
    expect staff_of(shift) == [ann.id]
    expect admin().put("{ann.path()}/skills/cooking", "\{}").status() == 204
  })
}

test "a claim or a call-off that names a volunteer is refused" {
  with_server(() => {
    (ann, bob) = (enroll("ann"), enroll("bob"))
    shift = Draft { site_id: open_site("Hall"), capacity: 2 }.publish()
    expect ann.client.post("/shifts/{shift}/signups", assignment(bob.id)).status() == 400
    expect staff_of(shift).is_empty()
    expect ann.claim(shift).status() == 201

    expect admin().call("DELETE", "/shifts/{shift}", assignment(ann.id)).status() == 400
    expect staff_of(shift) == [ann.id] and ann.notices().is_empty()
  })
}

test "a request for a token gets its 403 before the 400 for a body, and that before any other" {
  with_server(() => {
    (ann, cy) = (enroll("ann"), appoint("cy"))
    for (id, status) in [(1, 403), (cy.id, 403), (ann.id, 400), (99, 400)] {
      expect cy.client.post("/accounts/{id}/token", `{"days":1}`).status() == status
      expect admin().post("/accounts/{id}/token", `{"days":1}`).status() == 400
    }
  })
}

test "a bad body's 400 comes before a claim's or a move's other refusals, but not an assignment's" {
  with_server(() => {
    bob = enroll("bob")
    held = bob.work(Draft { site_id: open_site("Hall") })
    for (shift, status) in [(99, 404), (held, 409)] {
      expect bob.claim(shift).status() == status
      for body in [" ", `{"x": 1}`] {
        expect bob.client.post("/shifts/{shift}/signups", body).status() == 400
      }
    }

    expect admin().post("/shifts/99/move", `{}`).status() == 400
    expect admin().post("/shifts/99/assign", `{}`).status() == 404
  })
}

// ## Every write

// A request that succeeds. Its body is empty if the route takes none.
data Write { client: TestClient, method: Text, path: Text, body: Text = "" }

// Returns one for each route that writes, in an order in which they all succeed.
fn sound_writes() -> Map<Text, Write> {
  (ann, bob, site_id) = (enroll("ann"), enroll("bob"), open_site("Hall"))
  _ = Draft { site_id, capacity: 2 }.publish()
  _ = Draft { site_id, skills: ["juggling"] }.publish()
  move = Move { site_id, from: 34h, until: 37h }
  expiry = json.object().put("expires_at", at(500h)).finish()

  writes: List<(TestClient, Text, Text, Text)> = [
    (admin(), "POST /coordinators", "/coordinators", `{"name":"Cy"}`),
    (admin(), "POST /volunteers", "/volunteers", `{"name":"Di","weekly_cap_hours":8}`),
    (admin(), "POST /accounts/:id/token", "/accounts/{bob.id}/token", ""),
    (
      admin(),
      "PUT /volunteers/:id/weekly-cap",
      "{ann.path()}/weekly-cap",
      `{"weekly_cap_hours":8}`,
    ),
    (admin(), "PUT /volunteers/:id/skills/:skill", "{ann.path()}/skills/cooking", ""),
    (admin(), "DELETE /volunteers/:id/skills/:skill", "{ann.path()}/skills/cooking", ""),
    (admin(), "PUT /volunteers/:id/clearances/:clearance", "{ann.path()}/clearances/dbs", expiry),
    (admin(), "DELETE /volunteers/:id/clearances/:clearance", "{ann.path()}/clearances/dbs", ""),
    (admin(), "POST /sites", "/sites", `{"name":"Farm"}`),
    (admin(), "PUT /travel-times/:from/:to", "/travel-times/1/2", `{"minutes":30}`),
    (admin(), "POST /shifts", "/shifts", Draft { site_id }.body()),
    (admin(), "PUT /shifts/:id/capacity", "/shifts/1/capacity", `{"capacity":3}`),
    (admin(), "POST /shifts/:id/move", "/shifts/1/move", move.body()),
    (admin(), "POST /shifts/:id/assign", "/shifts/1/assign", assignment(bob.id)),
    (ann.client, "POST /shifts/:id/signups", "/shifts/1/signups", ""),
    (ann.client, "DELETE /shifts/:id/signups/:volunteer_id", "/shifts/1/signups/{ann.id}", ""),
    (ann.client, "POST /shifts/:id/waitlist", "/shifts/2/waitlist", ""),
    (ann.client, "DELETE /shifts/:id/waitlist/:volunteer_id", "/shifts/2/waitlist/{ann.id}", ""),
    (admin(), "DELETE /shifts/:id", "/shifts/1", ""),
  ]

  Map.of(writes, ((client, route, path, body)) => {
    (copy route, Write { client, method: route.cut(' ').0, path, body })
  })
}

// Returns bodies that each hold something which the route has no use for.
fn Write.overfull_bodies(self) -> List<(Text, BodyType)> {
  fields = @body.trim_prefix("\{").trim_suffix("}")
  var extras: List<Text> = [`"note":"urgent"`, `"note":null`, `"":{}`]
  if not fields.is_empty() { extras.push(fields.cut(',').0) }  // Its first field, a second time.

  var bodies = extras.map(extra => {
    ("\{" + [fields, extra].filter(part => not part.is_empty()).join(",") + "}", BodyType.json)
  })

  for other in ["null", "[]", "0", `""`, "\{", "\{{fields}}\{{fields}}"] {
    bodies.push((other, :json))
  }

  bodies + [("note=urgent", :form), (`{"note":"urgent"}`, :text)]
}

fn every_row() -> List<List<Text?>> {
  test_db.rows("""
    select query_to_xml('table ' || tablename, false, false, '')::text from pg_tables
    where schemaname = 'public' order by tablename
    """)
}

test "every write refuses a body that it can't use all of, and changes nothing" {
  set_time_limit(120s)
  (no_fields, its_type) = each(("", BodyType.json), ("\{}", :json), (" \{ }\n", :form))
  with_server(() => {
    writes = sound_writes()
    routes = served_routes().filter(route => route.0 != "GET").map(route => "{route.0} {route.1}")
    expect Set.of(routes) == Set.of(writes.keys())

    for _, write in writes {
      before = every_row()
      for (body, body_type) in write.overfull_bodies() {
        expect write.client.call(write.method, write.path, body, body_type).status() == 400
      }

      expect every_row() == before
      reply = if write.body.is_empty() {
        write.client.call(write.method, write.path, no_fields, its_type)
      } else {
        write.client.call(write.method, write.path, write.body)
      }

      expect reply.status() is 200 | 201 | 204
    }
  })
}
