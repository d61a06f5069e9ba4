import keys
import tasks
import server/scenarios { anonymous, fill_in_path, served_routes }
import server/test_db
import ./scenes {
  Draft, Person, admin, appoint, enroll, open_site, staff_of, test_keys, with_new_token,
  with_server, with_token,
}

with scenarios, Keys, keys.KeyChecks = test_keys()

test "a coordinator signs in by token, and a new token ends the last one" {
  with_server(() => {
    body = `{"name":"Cy"}`
    expect anonymous().post("/coordinators", body).status() == 401

    id = admin().post("/coordinators", body).int_at("id")
    cy = with_new_token("cy", id)
    expect cy.post("/sites", body).status() == 201

    _ = with_new_token("cy", id)
    expect cy.post("/coordinators", body).status() == 401
    expect admin().post("/accounts/99/token", "").status() == 404
  })
}

test "a volunteer's claim gets 401 once they've been issued a new token, until they use it" {
  with_server(() => {
    (ann, shift) = (enroll("ann"), Draft { site_id: open_site("Hall") }.publish())
    renewed = Person { id: ann.id, client: with_new_token("ann", ann.id) }
    expect ann.claim(shift).status() == 401
    expect renewed.claim(shift).status() == 201
  })
}

test "a volunteer who's shut out is still promoted, and their new token shows the notice" {
  with_server(() => {
    (ann, bob) = (enroll("ann"), enroll("bob"))
    shift = ann.work(Draft { site_id: open_site("Hall") })
    bob.wait_for(shift)
    renewed = Person { id: bob.id, client: with_new_token("bob", bob.id) }
    ann.give_up(shift)

    expect staff_of(shift) == [bob.id]
    expect bob.client.get("/notices").status() == 401
    expect renewed.notices() == [("promoted", shift, false)]
  })
}

test "a token that's asked for twice with one idempotency key is issued twice" {
  with_server(() => {
    path = "/accounts/{enroll("ann").id}/token"
    sender = admin().with_header("idempotency-key", "k")
    (first, second) = (sender.post(path, ""), sender.post(path, ""))
    expect first.status() == 201 and second.status() == 201
    expect first.text_at("token") != second.text_at("token")
    expect with_token("first", first.text_at("token")).get("/sites").status() == 401
    expect with_token("second", second.text_at("token")).get("/sites").status() == 200
  })
}

// Has the account's token replaced while this request's body is still arriving, and returns the
// request's status.
fn shut_out_during(account_id: Int, method: Str, path: Str) -> Int {
  client = with_new_token("leaver", account_id).with_slow_body(2s)
  statuses = tasks.map_index(2, i => {
    if i == 0 { return client.call(method, path, `{        }`).status() }
    _ = Timer.sleep(1s)
    admin().post("/accounts/{account_id}/token", "").status()
  })

  expect statuses[1] == 201
  statuses[0]
}

test "a coordinator who's shut out can't get back in by a request that they'd kept open" {
  with_server(() => {
    id = admin().post("/coordinators", `{"name":"Cy"}`).int_at("id")
    expect shut_out_during(id, "POST", "/accounts/{id}/token") == 401
  })
}

test "no route takes a write from someone who was shut out while it was arriving" {
  with_server(() => {
    (ann, cy) = (enroll("ann").id, admin().post("/coordinators", `{"name":"Cy"}`).int_at("id"))
    for (method, pattern) in served_routes().filter(route => route.0 != "GET") {
      path = fill_in_path(pattern, ["99"])[0]
      for id in [ann, cy] {
        may_call = with_new_token("caller", id).call(method, path, "").status() != 403
        expect shut_out_during(id, method, path) == if may_call { 401 } else { 403 }
      }
    }
  })
}

test "nobody is told that they've replaced the admin's token, which is a setting" {
  with_server(() => {
    expect appoint("cy").client.post("/accounts/1/token", "").status() == 403
    reply = admin().post("/accounts/1/token", "")
    expect reply.status() == 409 and reply.text_at("code") == "token_is_a_setting"
  })
}

test "a second coordinator can't make a spare account or token, and so stays shut out" {
  with_server(() => {
    cy = appoint("cy")
    expect cy.client.post("/coordinators", `{"name":"Spare"}`).status() == 403
    for id in [cy.id, 1] {
      expect cy.client.post("/accounts/{id}/token", "").status() == 403
    }

    expect cy.client.post("/accounts/999/token", "").status() == 404

    added = cy.client.post("/volunteers", `{"name":"Ann","weekly_cap_hours":8}`)
    issued = cy.client.post("/accounts/{added.int_at("id")}/token", "")
    expect added.status() == 201 and issued.status() == 201

    // The volunteer's token outlives Cy's, but is no way back in.
    _ = with_new_token("nobody", cy.id)
    ann = with_token("ann", issued.text_at("token"))
    expect cy.client.get("/sites").status() == 401 and ann.get("/sites").status() == 200
    expect ann.post("/accounts/{cy.id}/token", "").status() == 403
  })
}

fn coordinator_rows() -> List<List<Text?>> {
  test_db.rows("select account::text from account where role = 'coordinator' order by id")
}

test "on every route, only the first coordinator changes a coordinator's account or gets its token" {
  set_time_limit(120s)
  with_server(() => {
    (ann, cy, di) = (enroll("ann"), appoint("cy"), appoint("di"))
    ids = [1, ann.id, cy.id, di.id, di.id + 1].map(id => "{id}")
    before = coordinator_rows()
    for caller in [ann, cy] {
      for (method, pattern) in served_routes() {
        for path in fill_in_path(pattern, ids) {
          for body in ["", `{"name":"Spare"}`, `{"name":"Spare","weekly_cap_hours":8}`] {
            reply = caller.client.call(method, path, body)
            if reply.body.contains(`"token":`) {
              expect with_token("spare", reply.text_at("token")).get("/lapses").status() == 403
            }
          }
        }

        expect coordinator_rows() == before
      }
    }
  })
}

test "any coordinator can list the coordinators, and nobody else can" {
  with_server(() => {
    (ann, cy) = (enroll("ann"), appoint("cy"))
    for client in [admin(), cy.client] {
      expect client.get("/coordinators").body
        == `{"items":[{"id":1,"name":"admin"},{"id":3,"name":"cy"}]}`
      next = client.get("/coordinators?limit=1").text_at("next")
      expect client.get("/coordinators?after={next}").body == `{"items":[{"id":3,"name":"cy"}]}`
    }

    expect ann.client.get("/coordinators").status() == 403
    expect anonymous().get("/coordinators").status() == 401
  })
}
