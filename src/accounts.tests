import keys
import server/scenarios { anonymous }
import ./scenes { Draft, Person, admin, enroll, open_site, test_keys, with_new_token, with_server }

with scenarios, Keys, keys.KeyChecks = test_keys()

test "a coordinator signs in by token, and a new token ends the last one" {
  with_server(() => {
    body = `{"name":"Cy"}`
    expect anonymous().post("/coordinators", body).status() == 401

    id = admin().post("/coordinators", body).int_at("id")
    cy = with_new_token("cy", id)
    expect cy.post("/coordinators", body).status() == 201

    _ = with_new_token("cy", id)
    expect cy.post("/coordinators", body).status() == 401
    expect admin().post("/accounts/99/token", "").status() == 404
  })
}

test "a volunteer's claim gets 401 once they've been issued a new token, until they use it" {
  with_server(() => {
    (ann, shift) = (enroll("ann"), Draft { site_id: open_site("Hall") }.publish())
    renewed = Person { id: ann.id, client: with_new_token("ann", ann.id) }
    expect ann.claim(shift).status() == 401
    expect renewed.claim(shift).status() == 201
  })
}
