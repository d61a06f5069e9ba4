// Only some places and travel times are read. These test that none which matters is left out.
import keys
import server/scenarios { move_clock }
import server/test_db
import ./scenes {
  Draft, Move, enroll, open_site, set_trip, test_keys, with_history_if, with_scattered_shifts,
  with_server,
}

with scenarios, Keys, keys.KeyChecks = test_keys()

test "a place that has ended still needs time to travel from" {
  with_history_if(each(false, true), () => {
    (ann, hall, farm) = (enroll("ann"), open_site("Hall"), open_site("Farm"))
    _ = ann.work(Draft { site_id: farm, from: 10h, until: 11h })
    shift = Draft { site_id: hall, from: 14h, until: 15h }.publish()
    move_clock(3h)

    refusal = ann.claim(shift)
    expect refusal.status() == 409 and refusal.text_at("code") == "not_eligible"
    expect refusal.text_at("obstacles.0.reason") == "travel_time_unknown"
    set_trip(farm, hall, 30)
    expect ann.claim(shift).status() == 201
  })
}

test "the scenes' history and scattered ids are enough to have places found by spans" {
  with_scattered_shifts(() => {
    (_, site_id) = (enroll("ann"), open_site("Hall"))
    for _ in 0..6 { _ = Draft { site_id }.publish() }
    expect test_db.rows("select (count(*) > {few_places})::text from signup") == [["true"]]
    expect test_db.rows("""
      select count(*) from shift where site_id = 1 group by id / {ids_per_span} order by min(id)
      """)
      == [["2"], ["2"], ["1"], ["1"]]
  })
}

test "each nearby place is found once, however far apart the shifts' ids are" {
  with_scattered_shifts(() => {
    (ann, site_id) = (enroll("ann", weekly_cap_hours: 12), open_site("Hall"))
    held =
      List.filled_by(6, i => ann.work(Draft { site_id, from: 30h + 1h * i, until: 31h + 1h * i }))
    expect held == [1, 601, 1201, 1801, 2401, 3001]

    refusal = ann.claim(Draft { site_id, from: 30h, until: 36h }.publish())
    expect List.filled_by(refusal.int_at("obstacles.size"), i => {
      refusal.int_at("obstacles.{i}.shift_id")
    }) == held
  })
}

test "a shift that moves past its own old time is judged by the trips to its real neighbors" {
  with_server(() => {
    (ann, hall, farm) = (enroll("ann"), open_site("Hall"), open_site("Farm"))
    set_trip(farm, hall, 30)
    set_trip(hall, farm, 30)
    for from in [30h, 40h] {
      _ = ann.work(Draft { site_id: farm, from, until: from + 1h })
    }

    shift = ann.work(Draft { site_id: hall, from: 35h, until: 36h })
    from = each(33h, 37h)
    expect Move { site_id: hall, from, until: from + 1h }.send(shift).status() == 200
  })
}
