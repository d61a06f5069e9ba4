import keys
import server/scenarios
import ./scenes { Draft, admin, at, enroll, open_site, test_keys, with_server }

with scenarios, Keys, keys.KeyChecks = test_keys()

// Returns the shift and the volunteer of each item in a list.
fn places_in(path: Str) -> List<(Int, Int)> {
  list = admin().get(path)
  List.filled_by(list.int_at("items.size"), i => {
    (list.int_at("items.{i}.shift_id"), list.int_at("items.{i}.volunteer_id"))
  })
}

test "a list applies both of its filters, and ignores one that it doesn't have" {
  with_server(() => {
    (ann, bob) = (enroll("ann"), enroll("bob"))
    draft = Draft { site_id: open_site("Hall"), capacity: 2, clearances: ["dbs"] }
    (p, q) = (draft.publish(), Draft { ..draft, from: 57h, until: 60h }.publish())
    for person in [ann, bob] {
      person.clear("dbs", at(60h))
      for shift in [p, q] { expect person.claim(shift).status() == 201 }
      expect admin().delete("{person.path()}/clearances/dbs").status() == 204
    }

    both = "shift_id={q}&volunteer_id={ann.id}"
    for list in ["/signups", "/conflicts"] { expect places_in("{list}?{both}") == [(q, ann.id)] }

    everyone = [(p, ann.id), (p, bob.id), (q, ann.id), (q, bob.id)]
    expect places_in("/lapses?{both}") == everyone
    expect places_in("/conflicts?shift={q}") == everyone
  })
}

test "a filter has to be a number" {
  with_server(() => {
    for list in ["/signups", "/waitlist", "/pass-overs", "/notices", "/conflicts"] {
      expect admin().get("{list}?shift_id=x").status() == 400
    }
  })
}

test "a page has 200 items unless it's asked for fewer, and never more" {
  with_server(() => {
    for i in 0..201 { _ = open_site("Site {i}") }
    for path in ["/sites?limit=200", "/sites"] {
      first = admin().get(path)
      expect first.int_at("items.size") == 200
      expect admin().get("/sites?after={first.text_at("next")}").body
        == `{"items":[{"id":201,"name":"Site 200"}]}`
    }

    for limit in [0, 201] { expect admin().get("/sites?limit={limit}").status() == 400 }
  })
}
