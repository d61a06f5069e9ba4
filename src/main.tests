// Tests of the whole program. Some go through every route, including any that are added later.
import keys { FakeKeys }
import sql { Sql }
import server/access_test { Customer }
import server/request_search
import server/scenarios { anonymous, run_command }
import server/test_db
import ./scenes {
  Draft, Move, admin, assign, at, enroll, open_site, passed_over_for, set_trip, staff_of, test_keys,
  volunteers_in, waiting_for, with_rows, with_server,
}

with scenarios, Keys, keys.KeyChecks = test_keys()

// Gives a volunteer two of each kind of record, so that every list has a second page.
fn set_up_volunteer(name: Str) -> Customer {
  (person, site_id) = (enroll(name), open_site("{name}'s hall"))
  depot = open_site("{name}'s depot")
  set_trip(site_id, depot, 30)
  set_trip(depot, site_id, 30)
  person.add_skill("cooking")
  person.clear("dbs", at(500h))
  for day in 1..=2 {
    draft = Draft { site_id, from: 24h * day, until: 24h * day + 2h, clearances: ["dbs"] }
    (held, wanted) = (draft.publish(), draft.publish())
    expect person.claim(held).status() == 201 and person.join(wanted).status() == 201
    expect admin().put("/shifts/{wanted}/capacity", `{"capacity":2}`).status() == 204
  }

  spare = Draft { site_id, skills: ["juggling"] }.publish()
  expect person.join(spare).status() == 201
  expect person.client.delete("/shifts/{spare}/waitlist/{person.id}").status() == 204

  // This place is left free, so that the claim works again when the request search replays it.
  free = Draft { site_id, from: 72h, until: 74h, capacity: 2 }.publish()
  expect person.claim(free).status() == 201
  person.give_up(free)

  // They stand in for someone there, and leave it free again.
  other = enroll("someone")
  expect assign(free, other.id).status() == 201
  expect assign(free, person.id, in_place_of: other.id).status() == 201
  person.give_up(free)

  // They're promoted to this one at once, and taken off it after it has moved.
  brief = Draft { site_id, from: 96h, until: 98h }.publish()
  expect person.join(brief).status() == 201
  expect Move { site_id, from: 97h, until: 99h, release: true }.send(brief).status() == 200
  expect admin().delete("/shifts/{brief}/signups/{person.id}").status() == 204

  for list in ["/signups", "/waitlist", "/pass-overs", "/notices", "/travel-times"] {
    _ = person.client.get("{list}?after={person.client.get("{list}?limit=1").text_at("next")}")
  }

  Customer {
    people: [person.client],
    staff: [admin()],
    staff_only: [
      "/coordinators",
      "/accounts/*",
      "POST /volunteers",
      "PUT DELETE /volunteers/:id/*",
      "POST /sites",
      "PUT /travel-times/*",
      "POST /shifts",
      "DELETE /shifts/:id",
      "PUT /shifts/:id/capacity",
      "POST /shifts/:id/move",
      "POST /shifts/:id/assign",
      "GET /lapses",
      "GET /conflicts",
    ],
    never_changes: [
      ([person.client], "select * from skill"),
      ([person.client], "select * from clearance"),
      ([person.client], "select * from volunteer"),
    ],
  }
}

test "each route keeps volunteers apart, and out of the coordinators' work" {
  set_time_limit(5m)
  access_test.run(with_server, set_up_volunteer, read_rows: test_db.rows, [
    :shared("GET /sites"),
    :shared("GET /travel-times"),
    :shared("GET /shifts"),
    :shared("GET /shifts/:id"),
    :shared_input("POST /shifts/:id/signups", "id"),
    :shared_input("POST /shifts/:id/waitlist", "id"),
  ])
}

// The search replays `POST /accounts/:id/token`, but its clients go on sending the token that this
// ends. So its database keeps each volunteer's first one, or all that they sent next would get 401.
const keep_first_tokens: Sql = """
  create function keep_row() returns trigger language plpgsql as 'begin return old; end';
  create trigger keep_first_token before update of token_hash on account for each row
    when (old.role = 'volunteer' and old.token_hash is not null) execute function keep_row()
  """

fn with_lasting_tokens(scene: fn()) { with_rows([keep_first_tokens], scene) }

test "no request panics or gets a 500" (seed: request_search.Seed) {
  set_time_limit(5m)
  request_search.run(with_lasting_tokens, seed, set_up_volunteer, requests: 120)
}

test "whatever fails, a place that's given up is handed on exactly once" {
  set_time_limit(5m)
  with_server(() => {
    people = List.filled_by(4, i => enroll("person{i}", if i == 1 { 0 } else { 9 }))
    shift = Draft { site_id: open_site("Hall") }.publish()
    for person in people { expect person.join(shift).status() == 201 }

    leaver = people[0].client.with_header("idempotency-key", "k")
    path = "/shifts/{shift}/signups/{people[0].id}"
    _ = simulate(() => leaver.delete(path))
    expect leaver.delete(path).status() == 204

    expect staff_of(shift) == [people[2].id] and passed_over_for(shift) == [people[1].id]
    expect waiting_for(shift) == [people[1].id, people[3].id]
    expect volunteers_in("/notices") == [people[2].id, people[0].id]
  })
}

test "the program won't start without an ADMIN_TOKEN of at least 16 bytes"
    with Keys, keys.KeyChecks = FakeKeys.with_keys([("DATABASE_URL", "".bytes)]) {
  if each(false, true) { Keys.put("ADMIN_TOKEN", "x".repeat(15).bytes) }
  test_db.run(main, [], autostart: false, () => {
    run = run_command("")
    expect run.exit_code != 0 and run.stderr.contains("ADMIN_TOKEN")
  })
}

test "the health check needs no token, though a list does" {
  with_server(() => {
    expect anonymous().get("/healthz").status() == 200
    expect anonymous().get("/sites").status() == 401
  })
}
