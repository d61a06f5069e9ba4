// Makes and saves offers. No other module can add a signup, and this one adds only those that
// `queue.offer` chose, from facts that were read in the same transaction. The claims in main.stet
// prove that.
import json
import sql { Row }
import server/db { Tx }
import ./access
import ./eligibility { Reasons, routes }
import ./facts
import ./notices
import ./queue { Turn }
import ./roster { Shift }

// Offers the shift's free places, and any leaver's, to these volunteers in order. It saves nothing.
pub fn make(edit tx: Tx, shift: Shift, ids: [Int], leaver: Int? = none) -> List<Turn> {
  claim before queue.offer(places, demands, people, trips) {
    not shift.has_started
      and places == shift.capacity - shift.taken + (if leaver is none { 0 } else { 1 })
      and demands == shift.demands
      and people.map(person => person.id) == ids
      and (last facts.volunteers(_, _, asked) returned found
        and asked == [demands]
        and identical(found, people))
      and (last facts.travel_times(_, needed) returned times
        and needed == people.flat_map(person => routes(person, demands.slot))
        and identical(times, trips))
  }

  staying = if leaver is none { shift.taken } else { shift.taken - 1 }
  free =
    Size.of(shift.capacity - staying) else panic("the database keeps a shift within its capacity")
  if free == 0 or ids.is_empty() or shift.has_started { return [] }

  volunteers = facts.volunteers(edit tx, ids, [shift.demands])
  trips = facts.travel_times(edit tx, volunteers.flat_map(person => routes(person, shift.slot())))
  queue.offer(free, shift.demands, volunteers, trips)
}

data PassOver is Row { shift_id: Int, volunteer_id: Int, obstacles: json.AsText<Reasons> }

// Returns the ids of those who got a place. Those who were passed over stay on the waitlist, where
// they were. It leaves no notices.
pub fn save(edit tx: Tx, shift: Shift, turns: [Turn]) -> List<Int> {
  // Nobody is left out. The claims in main.stet say what these two calls are given.
  claim if succeeds {
    result == queue.chosen(turns)
      and (result.is_empty() or give_places returned _)
      and (queue.passed_over(turns).is_empty() or record_pass_overs returned _)
  }

  placed = turns.filter(turn => turn.gets_place()).map(turn => turn.volunteer_id)
  if not placed.is_empty() { give_places(edit tx, shift.id(), placed) }

  passed_over = turns.filter(turn => not turn.gets_place())
  if not passed_over.is_empty() { record_pass_overs(edit tx, shift.id(), passed_over) }
  placed
}

// Saves an offer that was made only to the waitlist, and tells those who got a place.
pub fn promote(edit tx: Tx, shift: Shift, turns: [Turn]) -> List<Int> {
  promoted = save(edit tx, shift, turns)
  notices.tell_promoted(edit tx, shift.id(), promoted)
  promoted
}

fn give_places(edit tx: Tx, shift_id: Int, ids: [Int]) {
  tx.execute("""
    insert into {access.signups_to_give()} (shift_id, volunteer_id)
    select {shift_id}, unnest({ids}::bigint[])
    """)
  tx.execute("""
    delete from {access.waitlists_to_promote()}
    where shift_id = {shift_id} and volunteer_id = any({ids})
    """)
}

// If someone's latest record for the shift has the same reasons, it counts this time too. Otherwise
// anyone could add a row for everyone waiting, as often as they took a place and gave it up.
fn record_pass_overs(edit tx: Tx, shift_id: Int, turns: [Turn]) {
  ids = turns.map(turn => turn.volunteer_id)
  reasons = turns.map(turn => json.encode(Reasons(turn.obstacles)))
  repeated = Set.of(tx.execute_all<Int>("""
    update {access.pass_overs_to_record()} set times = times + 1, last_repeated_at = now()
    where id in (
        select max(earlier.id) from {access.pass_overs_to_record()} earlier
        where earlier.shift_id = {shift_id} group by earlier.volunteer_id)
      and (volunteer_id, obstacles) in (
        select turn.id, turn.reasons::jsonb
        from unnest({ids}::bigint[], {reasons}::text[]) as turn (id, reasons))
    returning volunteer_id
    """))
  pass_overs = turns.filter(turn => not repeated.has(turn.volunteer_id)).map(turn => PassOver {
    shift_id,
    volunteer_id: turn.volunteer_id,
    obstacles: json.AsText(Reasons(turn.obstacles)),
  })

  _ = tx.insert_all(access.pass_overs_to_record(), pass_overs)
}
