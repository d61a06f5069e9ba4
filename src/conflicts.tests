import json
import keys
import sql { Sql }
import tasks
import server/scenarios { anonymous, move_clock, set_peer }
import ./scenes {
  Draft, admin, at, enroll, open_site, pages, set_trip, test_keys, volunteers_in, with_rows,
  with_server,
}

with scenarios, Keys, keys.KeyChecks = test_keys()

// Returns the shift and the obstacles of each item on a page.
fn report(query: Str = "") -> List<(Int, Text)> {
  page = admin().get("/conflicts?{query}")
  List.filled_by(page.int_at("items.size"), i => {
    (page.int_at("items.{i}.shift_id"), page.json_at("items.{i}.obstacles"))
  })
}

test "only coordinators read the conflict report" {
  with_server(() => {
    expect admin().get("/conflicts").body == `{"items":[]}`
    expect enroll("ann").client.get("/conflicts").status() == 403
    expect anonymous().get("/conflicts").status() == 401
  })
}

test "losing the middle of three shifts lists both ends of a trip that doesn't fit" {
  is_called_off = each(false, true)
  with_server(() => {
    (hall, depot, farm) = (open_site("Hall"), open_site("Depot"), open_site("Farm"))
    set_trip(hall, depot, 30)
    set_trip(depot, farm, 30)
    set_trip(hall, farm, 600)
    ann = enroll("ann", weekly_cap_hours: 8)
    a = ann.work(Draft { site_id: hall, from: 33h, until: 34h })
    b = ann.work(Draft { site_id: depot, from: 35h, until: 36h })
    c = ann.work(Draft { site_id: farm, from: 37h, until: 38h })
    expect report().is_empty()

    if is_called_off {
      expect admin().delete("/shifts/{b}").status() == 204
    } else {
      ann.give_up(b)
    }

    trip: Text =
      `[{"reason":"too_little_travel_time","from_shift_id":1,"to_shift_id":3,"minutes_needed":600}]`
    expect report() == [(a, trip), (c, trip)]
    expect report("shift_id={c}") == [(c, trip)]

    set_trip(hall, farm, 180)
    expect report().is_empty()
    set_trip(hall, farm, 181)
    expect report() == [(a, trip.replace("600", "181")), (c, trip.replace("600", "181"))]
  })
}

test "a lowered cap lists each unended place in a week that's over it" {
  with_server(() => {
    (ann, site_id) = (enroll("ann", weekly_cap_hours: 8), open_site("Hall"))
    for from in [177h, 201h, 345h] { _ = ann.work(Draft { site_id, from, until: from + 4h }) }
    expect report().is_empty()

    ann.set_cap(7)
    week: Text = `[{"reason":"over_weekly_cap","week_of":"2027-03-08"}]`
    expect report() == [(1, week), (2, week)]
    expect volunteers_in("/signups").size == 3

    move_clock(180h)
    expect report() == [(2, week)]
    expect admin().delete("/shifts/2/signups/{ann.id}").status() == 204
    expect report().is_empty()
  })
}

test "a place is one item with all of its obstacles, and someone who's waiting is none" {
  with_server(() => {
    (ann, bo, cy, site_id) = (enroll("ann"), enroll("bo"), enroll("cy"), open_site("Hall"))
    shift = Draft { site_id, capacity: 2, skills: ["cook"], clearances: ["dbs"] }.publish()
    for person in [ann, bo] {
      person.add_skill("cook")
      person.clear("dbs", at(36h))
      expect person.claim(shift).status() == 201
    }

    expect cy.join(shift).status() == 201
    ann.remove_skill("cook")
    ann.clear("dbs", at(36h - 1m))
    expect admin().get("/conflicts").body
      == [
        `{"items":[{"shift_id":1,"title":"Soup kitchen","starts_at":"2027-03-02T09:00:00.000Z",`,
        `"ends_at":"2027-03-02T12:00:00.000Z","volunteer_id":2,"volunteer_name":"ann",`,
        `"obstacles":[{"reason":"missing_skill","skill":"cook"},`,
        `{"reason":"clearance_lapses","clearance":"dbs","expires_at":"2027-03-02T11:59:00.000Z"}]}]}`,
      ].join("")
    expect volunteers_in("/lapses") == [ann.id] and volunteers_in("/pass-overs").is_empty()
  })
}

test "a conflict is listed until its shift ends" {
  with_server(() => {
    ann = enroll("ann")
    ann.add_skill("cook")
    shift = ann.work(Draft { site_id: open_site("Hall"), from: 10h, until: 11h, skills: ["cook"] })
    ann.remove_skill("cook")
    for step in [90m, 30m] {
      expect report() == [(shift, `[{"reason":"missing_skill","skill":"cook"}]`)]
      move_clock(step)
    }

    expect report().is_empty()
  })
}

test "a page shows one moment, when a shift is called off while it's being read" {
  set_time_limit(120s)
  with_server(() => {
    site_id = open_site("Hall")
    var sizes = Set<Int>()
    for lag in 0..16 {
      person = enroll("person{lag}")
      shifts = [33h, 57h].map(from => person.work(Draft { site_id, from, until: from + 3h }))
      person.set_cap(3)

      set_peer("sql", :slow(10ms))
      seen = tasks.map_index(2, i => {
        if i == 0 { return admin().delete("/shifts/{shifts[1]}").status() }
        _ = Timer.sleep(15ms * lag)
        report().size
      })

      set_peer("sql", :ok)
      expect seen[0] == 204
      _ = sizes.add(seen[1])
    }

    expect sizes == Set.of([2, 0])
  })
}

// ## Paging

// Volunteers 2 to 501 are each on five shifts. Those are a day apart, and shift 5 is the soonest.
const five_full_shifts: Sql = """
  insert into site (name) values ('Hall');
  insert into account (name, role) select 'someone', 'volunteer' from generate_series(2, 501);
  insert into volunteer select id, 40 from account where role = 'volunteer';
  insert into skill select id, 'skill-' || day from volunteer, generate_series(1, 5) as day;
  insert into shift
    select id, 'Lunch', 1, timestamptz '2027-03-07 11:00Z' - interval '24 hours' * id,
      timestamptz '2027-03-07 12:00Z' - interval '24 hours' * id, 500, array['skill-' || id],
      array[]::text[]
    from generate_series(1, 5) as id;
  insert into signup (shift_id, volunteer_id) select shift.id, volunteer.id from shift, volunteer
  """

fn place_of(item: json.Node) -> (Int, Int) {
  (item.at("shift_id").int(), item.at("volunteer_id").int())
}

test "only the last page is short, however many sound places lie among the conflicts" {
  set_time_limit(120s)
  cases: List<List<(Int, Int)>> = [
    [(4, 2), (3, 2), (2, 2)],  // After 500 sound places.
    [(5, 2), (5, 3)],  // With only sound places after them.
    [(5, 2), (1, 501)],  // The first and the last, with a whole batch between them.
    [(4, 500), (4, 501), (3, 2), (3, 3), (2, 501), (1, 2)],  // At the edges of the batches.
  ]

  with_rows([five_full_shifts], () => {
    expect admin().get("/conflicts?after=nonsense").status() == 400
    for broken in cases {
      expect admin().get("/conflicts?limit=1").body == `{"items":[]}`
      skills = broken.map(((shift, id)) => "/volunteers/{id}/skills/skill-{shift}")
      for path in skills { expect admin().delete(path).status() == 204 }
      for limit in [1, 2, 200] {
        expect pages("/conflicts", limit, item => place_of(item))
          == broken.chunks(limit).map(page => copy page)
      }

      for path in skills { expect admin().put(path, "").status() == 204 }
    }
  })
}
