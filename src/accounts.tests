import keys
import server/scenarios { anonymous }
import ./scenes { admin, test_keys, with_new_token, with_server }

with scenarios, Keys, keys.KeyChecks = test_keys()

test "a coordinator signs in by token, and a new token ends the last one" {
  with_server(() => {
    body = `{"name":"Cy"}`
    expect anonymous().post("/coordinators", body).status() == 401

    id = admin().post("/coordinators", body).int_at("id")
    cy = with_new_token("cy", id)
    expect cy.post("/coordinators", body).status() == 201

    _ = with_new_token("cy", id)
    expect cy.post("/coordinators", body).status() == 401
    expect admin().post("/accounts/99/token", "").status() == 404
  })
}
