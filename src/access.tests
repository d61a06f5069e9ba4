// Plays a scene in two worlds that differ only in Ann's records. Nothing that Bo is sent
// may differ, including a count, an order or a refusal.
import keys
import server/scenarios { Reply, anonymous }
import server/two_worlds
import ./scenes { Draft, Move, Person, admin, at, enroll, open_site, test_keys, with_server }

with scenarios, Keys, keys.KeyChecks = test_keys()

// Returns the last reply, since `secretly` needs one.
fn record_secrets(person: Person) -> Reply {
  person.clear("dbs", at(35h))
  person.add_skill("cooking")
  admin().put("{person.path()}/weekly-cap", `{"weekly_cap_hours":1}`)
}

test "Bo can't tell Ann's skills, clearances or cap, or why she was passed over or released" {
  set_time_limit(5m)
  two_worlds.run(with_server, worlds => {
    (ann, bo, site_id) = (enroll("ann"), enroll("bo"), open_site("Hall"))
    held = ann.work(Draft { site_id, from: 200h, until: 203h })
    _ = worlds.secretly(
      owner: ann.client,
      outsiders: [bo.client, anonymous()],
      () => record_secrets(ann),
    )

    // She's ahead of him on two waitlists. In both worlds she can't have either place, but for
    // different reasons. He's promoted past her on one, and is passed over with her on the other.
    draft = Draft { site_id, skills: ["cooking", "driving"], clearances: ["dbs"] }
    (wanted, rival) = (draft.publish(), draft.publish())
    for person in [ann, bo] {
      for shift in [wanted, rival] { expect person.join(shift).status() == 201 }
    }

    expect bo.claim(wanted).text_at("code") == "not_eligible"
    for skill in draft.skills { bo.add_skill(skill) }

    bo.clear("dbs", at(36h))
    expect admin().put("/shifts/{rival}/capacity", `{"capacity":2}`).status() == 204
    expect bo.claim(rival).text_at("code") == "not_eligible"

    // In both worlds she's released for her cap, but in one it's for two weeks.
    move = Move { site_id, from: 333h, until: 400h, release: true }
    expect move.send(held).int_at("released.size") == 1
    worlds.also_get([
      "/pass-overs?volunteer_id={ann.id}",
      "/pass-overs?limit=1",
      ann.path(),
      "/notices?volunteer_id={ann.id}",
      "/notices?shift_id={held}",
      "/notices?limit=1",
    ])
  })
}
