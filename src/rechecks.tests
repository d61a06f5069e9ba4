// A place that the whole waitlist was passed over for stays free. These test that each change which
// can make someone eligible hands it to them.
import keys
import sql { Sql }
import tasks
import server/scenarios { set_peer }
import server/test_db
import ./scenes {
  Draft, Move, Person, admin, assign, at, enroll, open_site, passed_over_for, set_trip, staff_of,
  test_keys, volunteers_in, with_rows, with_server,
}

with scenarios, Keys, keys.KeyChecks = test_keys()

test "a new skill promotes someone, and records who was ahead" {
  with_server(() => {
    (ann, bo) = (enroll("ann"), enroll("bo"))
    shift = Draft { site_id: open_site("Hall"), skills: ["cooking"] }.publish()
    ann.wait_for(shift)
    bo.wait_for(shift)
    bo.add_skill("driving")
    expect passed_over_for(shift).is_empty()

    bo.add_skill("cooking")
    expect staff_of(shift) == [bo.id] and passed_over_for(shift) == [ann.id]
  })
}

test "a renewed clearance promotes someone" {
  with_server(() => {
    ann = enroll("ann")
    shift = Draft { site_id: open_site("Hall"), clearances: ["dbs"] }.publish()
    ann.clear("dbs", at(35h))
    ann.wait_for(shift)
    ann.clear("dbs", at(36h))
    expect staff_of(shift) == [ann.id]
  })
}

test "a raised cap goes to the soonest shift that someone waits for" {
  with_server(() => {
    (ann, site_id) = (enroll("ann", weekly_cap_hours: 0), open_site("Hall"))
    (late, soon) = (Draft { site_id, from: 57h, until: 60h }.publish(), Draft { site_id }.publish())
    ann.wait_for(late)
    ann.wait_for(soon)
    ann.set_cap(5)
    expect staff_of(soon) == [ann.id] and staff_of(late).is_empty()
  })
}

test "a travel time promotes someone, to either end of the trip" {
  with_server(() => {
    (ann, hall, depot) = (enroll("ann"), open_site("Hall"), open_site("Depot"))
    expect ann.claim(Draft { site_id: hall }.publish()).status() == 201
    before = Draft { site_id: depot, from: 31h, until: 32h }.publish()
    after = Draft { site_id: depot, from: 37h, until: 38h }.publish()
    ann.wait_for(before)
    ann.wait_for(after)

    set_trip(hall, depot, 60)
    expect staff_of(after) == [ann.id] and staff_of(before).is_empty()
    set_trip(depot, hall, 60)
    expect staff_of(before) == [ann.id]
  })
}

test "giving up a place frees someone for a shift that overlapped it" {
  with_server(() => {
    (ann, site_id) = (enroll("ann"), open_site("Hall"))
    (held, wanted) = (Draft { site_id }.publish(), Draft { site_id }.publish())
    expect ann.claim(held).status() == 201
    ann.wait_for(wanted)
    ann.give_up(held)
    expect staff_of(wanted) == [ann.id]
  })
}

test "a new place can put another within reach, however it was given" {
  with_server(() => {
    (ann, bo) = (enroll("ann"), enroll("bo"))
    (hall, depot, farm) = (open_site("Hall"), open_site("Depot"), open_site("Farm"))
    set_trip(hall, depot, 30)
    set_trip(depot, farm, 30)
    expect ann.claim(Draft { site_id: hall }.publish()).status() == 201
    between = Draft { site_id: depot, from: 37h, until: 38h }.publish()
    last = Draft { site_id: farm, from: 39h, until: 40h }.publish()
    ann.wait_for(last)

    match each("claim", "join", "assignment", "promotion") {
      "claim" => expect ann.claim(between).status() == 201
      "join" => expect ann.join(between).status() == 201
      "assignment" => expect assign(between, ann.id).status() == 201
      else => {
        expect bo.claim(between).status() == 201
        ann.wait_for(between)
        bo.give_up(between)
      }
    }

    expect staff_of(last) == [ann.id]
  })
}

test "a shift that comes within reach partway through a recheck still goes before a later one" {
  with_server(() => {
    (hall, depot, farm) = (open_site("Hall"), open_site("Depot"), open_site("Farm"))
    set_trip(farm, depot, 30)
    set_trip(depot, hall, 30)
    ann = enroll("ann", weekly_cap_hours: 3)
    expect ann.claim(Draft { site_id: hall }.publish()).status() == 201

    // Rechecking `first` finds nothing until ann has the place between it and the hall.
    first = Draft { site_id: farm, from: 29h, until: 30h }.publish()
    between = Draft { site_id: depot, from: 31h, until: 32h }.publish()
    last = Draft { site_id: hall, from: 40h, until: 41h }.publish()
    for shift in [last, between, first] { ann.wait_for(shift) }

    ann.set_cap(5)
    expect [first, between, last].map(shift => staff_of(shift).size) == [1, 1, 0]
  })
}

test "giving up a place frees its hours for the other end of the week" {
  with_server(() => {
    (ann, site_id) = (enroll("ann", weekly_cap_hours: 1), open_site("Hall"))
    monday = Draft { site_id, from: 168h, until: 169h }.publish()
    sunday = Draft { site_id, from: 335h, until: 336h }.publish()
    (held, wanted) = each((monday, sunday), (sunday, monday))
    expect ann.claim(held).status() == 201
    ann.wait_for(wanted)
    ann.give_up(held)
    expect staff_of(wanted) == [ann.id]
  })
}

// Each request alone finds nothing to do, so one has to see what the other did.
test "someone is promoted when the last two things in their way are removed together" {
  with_server(() => {
    (ann, bo, site_id) = (enroll("ann"), enroll("bo"), open_site("Hall"))
    set_peer("sql", :slow(100ms))

    // The second request is sent this many of the database's replies after the first.
    for lag in 0..16 {
      (skill, from) = ("skill-{lag}", 100h + 1h * lag)
      shift = Draft { site_id, from, until: from + 1h, skills: [skill] }.publish()
      ann.add_skill(skill)
      expect ann.claim(shift).status() == 201
      bo.wait_for(shift)

      _ = tasks.map_index(2, i => {
        if i == 0 { return ann.give_up(shift) }
        _ = Timer.sleep(100ms * lag)
        bo.add_skill(skill)
      })

      expect staff_of(shift) == [bo.id]
    }
  })
}

// ## The cost of a recheck

test "someone on 100 waitlists can have their cap raised, when the database is 5 ms away" {
  set_time_limit(120s)
  with_server(() => {
    (ann, site_id) = (enroll("ann", weekly_cap_hours: 0), open_site("Hall"))
    for i in 0..100 {
      from = 24h + 1h * i
      skills: List<Text> = if i < 50 { ["juggling"] } else { [] }
      ann.wait_for(Draft { site_id, from, until: from + 1h, skills }.publish())
    }

    set_peer("sql", :slow(5ms))
    ann.set_cap(168)
    expect admin().get("/signups?limit=200").int_at("items.size") == 50
  })
}

// Volunteers 2 to 121 each wait for 20 shifts at the hall, for which they lack the skill. Each also
// waits for one that they could take, if they could get there from their place at the depot.
const busy_hall: Sql = """
  insert into site (name) values ('Hall'), ('Depot');
  insert into account (name, role) select 'someone', 'volunteer' from generate_series(2, 121);
  insert into volunteer select id, 40 from account where role = 'volunteer';
  insert into shift
    select id, 'Show', 1, '2027-03-09 09:00Z', '2027-03-09 10:00Z', 1, array['juggling'], array[]::text[]
    from generate_series(1, 2400) as id;
  insert into shift
    select id, 'Lunch', 1, '2027-03-02 11:00Z', '2027-03-02 12:00Z', 1, array[]::text[], array[]::text[]
    from generate_series(2401, 2520) as id;
  insert into waitlist_entry (shift_id, volunteer_id) select id, 2 + id % 120 from shift;
  insert into shift values
    (3000, 'Packing', 2, '2027-03-02 09:00Z', '2027-03-02 10:00Z', 120, array[]::text[], array[]::text[]);
  insert into signup (shift_id, volunteer_id) select 3000, id from volunteer
  """

test "a trip to a site with 2,500 waitlists can be recorded, when the database is 5 ms away" {
  set_time_limit(120s)
  with_rows([busy_hall], () => {
    set_peer("sql", :slow(5ms))
    set_trip(2, 1, 60)
    expect test_db.rows("select count(*) from signup where shift_id <> 3000") == [["120"]]
  })
}

// What keeps someone off every shift that they wait for, and so which request frees them.
type Hindrance =
  | skill
  | clearance
  | cap
  | trip
  | place_to_give_up
  | shift_to_call_off
  | shift_to_move

// Has this person wait for a shift for each of `can_take`. Returns the one place that they hold.
fn Person.wait_with(self, hindrance: Hindrance, can_take: [Bool]) -> Int {
  (hall, depot) = (open_site("Hall"), open_site("Depot"))
  is_overlap = hindrance is :place_to_give_up | :shift_to_call_off | :shift_to_move
  held = @work(Draft {
    site_id: if hindrance is :trip { depot } else { hall },
    from: 23h,
    until: if is_overlap { 40h } else { 24h },
  })

  if hindrance is :cap { @set_cap(1) }

  for i, is_possible in can_take {
    var draft = Draft { site_id: hall, from: 24h + 1h * i, until: 25h + 1h * i }
    if hindrance is :skill { draft.skills.push("cooking") }
    if hindrance is :clearance { draft.clearances.push("dbs") }
    if not is_possible { draft.skills.push("juggling") }
    @wait_for(draft.publish())
  }

  held
}

// Returns how long the request took.
fn Person.time_freeing(self, hindrance: Hindrance, held: Int) -> Duration {
  began = Clock.now()
  match hindrance {
    :skill => @add_skill("cooking")
    :clearance => @clear("dbs", at(100h))
    :cap => @set_cap(40)
    :trip => set_trip(2, 1, 0)
    :place_to_give_up => @give_up(held)
    :shift_to_call_off => expect admin().delete("/shifts/{held}").status() == 204
    :shift_to_move => expect Move { site_id: 1, from: 22h, until: 23h }.send(held).status() == 200
  }

  Clock.now() - began
}

test "a request's calls to the database grow with its promotions, and not with its waitlists" (
  hindrance: Hindrance,
  can_take: [Bool; 16],
) {
  set_time_limit(120s)
  with_server(() => {
    ann = enroll("ann")
    held = ann.wait_with(hindrance, can_take)

    // A request takes about 22 of the database's replies, and each promotion takes 23 more. A move
    // judges its own shift as well.
    promotions = can_take.count(is_possible => is_possible)
    offers = if hindrance is :shift_to_move { promotions + 1 } else { promotions }
    set_peer("sql", :slow(10ms))
    expect ann.time_freeing(hindrance, held) <= 10ms * (30 + 25 * offers)
    expect volunteers_in("/waitlist").size == 16 - promotions
  })
}

test "a long change isn't held off by someone else's requests, and they get their usual answers" {
  set_time_limit(5m)
  (hindrance, pause) = (each(Hindrance.all), each(0s, 2s))
  with_server(() => {
    (ann, bo) = (enroll("ann"), enroll("bo"))
    held = ann.wait_with(hindrance, [true; 16])
    far_off = Draft { site_id: 1, from: 3000h, until: 3001h }.publish()

    // Alone, the change takes up to 5 s. That's too long for the library to pause others for it.
    set_peer("sql", :slow(15ms))
    ends = Clock.now() + 10s
    _ = tasks.map_index(2, i => {
      if i == 0 {
        _ = Timer.sleep(100ms)
        expect ann.time_freeing(hindrance, held) < 8s
        return
      }

      while Clock.now() < ends {
        expect bo.claim(far_off).status() == 201
        _ = Timer.sleep(pause)
        bo.give_up(far_off)
        _ = Timer.sleep(pause)
      }
    })

    expect volunteers_in("/waitlist").is_empty()
      and ann.notices().count(one => one.0 == "promoted") == 16
  })
}

test "a read doesn't wait for a long change, and sees none of it" {
  with_server(() => {
    ann = enroll("ann")
    held = ann.wait_with(:skill, [true; 16])
    set_peer("sql", :slow(15ms))
    _ = tasks.map_index(2, i => {
      if i == 0 {
        expect ann.time_freeing(:skill, held) > 2s
        return
      }

      _ = Timer.sleep(500ms)
      expect ann.client.get(ann.path()).int_at("skills.size") == 0
      expect volunteers_in("/signups") == [ann.id]
    })
  })
}
