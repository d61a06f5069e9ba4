import json
import keys
import server/scenarios { Reply }
import ./scenes { admin, enroll, open_site, set_trip, test_keys, with_server }

with scenarios, Keys, keys.KeyChecks = test_keys()

test "coordinators add sites, and everyone sees them" {
  with_server(() => {
    ann = enroll("ann")
    _ = open_site("Hall")
    expect admin().post("/sites", `{"name":"Hall"}`).status() == 409
    expect ann.client.post("/sites", `{"name":"Home"}`).status() == 403
    expect ann.client.get("/sites").json_at("items") == `[{"id":1,"name":"Hall"}]`
  })
}

fn send_site(name: Str) -> Reply {
  admin().post("/sites", json.object().put("name", name).finish())
}

test "a site's name has 1 to 200 characters, and is compared exactly" {
  with_server(() => {
    expect send_site("é".repeat(200)).status() == 201
    again = send_site("é".repeat(200))
    expect again.status() == 409 and again.text_at("code") == "name_taken"
    for bad in ["é".repeat(201), ""] { expect send_site(bad).status() == 400 }
    for name in ["Hall", "hall"] { expect send_site(name).status() == 201 }
  })
}

test "a travel time is for one direction, and replaces the last" {
  with_server(() => {
    (hall, depot) = (open_site("Hall"), open_site("Depot"))
    set_trip(hall, depot, 30)
    set_trip(hall, depot, 45)
    expect admin().get("/travel-times").json_at("items")
      == `[{"from_site_id":1,"to_site_id":2,"minutes":45}]`

    expect admin().put("/travel-times/1/1", `{"minutes":5}`).status() == 400
    expect admin().put("/travel-times/1/9", `{"minutes":5}`).status() == 404
    expect admin().put("/travel-times/1/2", `{"minutes":-1}`).status() == 400
    expect admin().put("/travel-times/1/2", `{"minutes":1441}`).status() == 400
    expect enroll("ann").client.put("/travel-times/1/2", `{"minutes":0}`).status() == 403
  })
}
