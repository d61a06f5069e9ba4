// Coordinators move a shift to another time or site, with its staff and its waitlist.
import json { Json }
import sql { Row }
import server/db { Tx }
import server/http
import server/row_ids
import server/verbs { Verbs }
import ./access { Coordinator }
import ./eligibility {
  Demands, Obstacle, Reasons, Slot, TravelTimes, Volunteer, apart_from, applies, is_eligible,
  obstacles_to_keeping, routes_to_keeping,
}
import ./facts
import ./notices
import ./rechecks
import ./roster
import ./shifts

pub fn add_routes(edit router: http.Router<access.Identity>) {
  // Listing 1,000 people with 100 obstacles each takes about half of the usual limit on CPU time.
  router.with(http.Options { cpu: 2s }, group => group.change("POST /shifts/:id/move", move_shift))
}

data Move is Json { site_id: Int, starts_at: Moment, ends_at: Moment, release: Bool = false }

// Someone who can't keep their place.
data Unfit { volunteer_id: Int, obstacles: List<Obstacle> }

fn move_shift(coordinator: Coordinator, edit tx: Tx, id: Int, move: Move) -> Outcome {
  // The shift goes where it was asked to, before it starts, and releases nobody unless that's
  // allowed.
  claim before save(_, _, moving, slot, released) {
    (last roster.find(_, asked) returned found and asked == id and found == moving)
      and not moving.has_started
      and slot.shift_id == moving.id()
      and (slot.site_id, slot.starts_at, slot.ends_at)
        == (move.site_id, move.starts_at, move.ends_at)
      and (released.is_empty() or move.release)
  }

  // Those who are released are exactly the unfit among all of its staff, on the facts that were
  // read for its new time and site.
  claim before save(_, _, moving, slot, released) {
    last unfit_among(judged, wanted, trips) returned verdict
      and verdict == released
      and wanted == Demands { ..moving.demands, slot }
      and (last roster.Shift.staff(of, _) returned ids
        and of == moving
        and judged.map(person => person.id) == ids)
      and (last facts.volunteers(_, _, asked) returned found
        and asked == [wanted]
        and identical(found, judged))
      and (last facts.travel_times(_, needed) returned times
        and needed == judged.flat_map(person => routes_to_keeping(person, slot))
        and identical(times, trips))
  }

  // It's refused only for someone who can't be kept or released, and then nothing is saved.
  claim if succeeds and result is :moved(_) { save returned _ }
  claim if succeeds and result is :refused(_) {
    not move.release
      and (last unfit_among(_, _, _) returned verdict and not verdict.is_empty())
      and save never called
      and notices.record never called
  }

  shift = roster.find(edit tx, id)
  shift.check_not_started()
  shifts.check_time_and_site(edit tx, move.site_id, move.starts_at, move.ends_at)

  to = Slot {
    ..shift.slot(),
    site_id: move.site_id,
    starts_at: move.starts_at,
    ends_at: move.ends_at,
  }

  demands = Demands { ..shift.demands, slot: to }
  staff = shift.staff(edit tx)
  people = facts.volunteers(edit tx, staff, [demands])
  routes = people.flat_map(person => routes_to_keeping(person, to))
  unfit = unfit_among(people, demands, facts.travel_times(edit tx, routes))
  listed = with_names(coordinator, edit tx, unfit)
  if not unfit.is_empty() and not move.release {
    return :refused(Refusal {
      error: "Some of the shift's staff wouldn't be eligible for it.",
      code: "staff_not_eligible",
      volunteers: listed,
    })
  }

  save(coordinator, edit tx, shift, to, unfit)
  rechecks.after_move(edit tx, shift, staff)
  :moved(Moved { released: listed })
}

fn unfit_among(staff: [Volunteer], shift: Demands, travel: TravelTimes) -> List<Unfit> {
  // Nobody stays who isn't eligible.
  claim every person in staff {
    is_eligible(apart_from(shift.slot, person), shift, travel)
      or any one in result { one.volunteer_id == person.id }
  }

  // Nobody who is eligible loses their place, and each who does has every true reason and no other.
  claim every one in result {
    any person in staff {
      person.id == one.volunteer_id
        and not is_eligible(apart_from(shift.slot, person), shift, travel)
        and every obstacle: Obstacle {
          one.obstacles.has(obstacle)
            == applies(obstacle, apart_from(shift.slot, person), shift, travel)
        }
    }
  }

  staff
    .map(one => Unfit { volunteer_id: one.id, obstacles: obstacles_to_keeping(one, shift, travel) })
    .filter(one => not one.obstacles.is_empty())
}

// The shift is changed first, since the notices copy its new details.
fn save(coordinator: Coordinator, edit tx: Tx, shift: roster.Shift, to: Slot, released: [Unfit]) {
  tx.execute("""
    update {access.shifts(coordinator)}
    set site_id = {to.site_id}, starts_at = {to.starts_at}, ends_at = {to.ends_at}
    where id = {to.shift_id}
    """)

  tx.execute("""
    delete from {access.signups(coordinator)}
    where shift_id = {to.shift_id} and volunteer_id = any({released.map(one => one.volunteer_id)})
    """)
  with_reasons = released.map(one => (one.volunteer_id, Reasons(one.obstacles)))
  notices.tell_released(edit tx, shift.slot(), with_reasons)

  if to != shift.slot() {
    (staff, waiting) = (shift.staff(edit tx), shift.waiting(edit tx))
    notices.tell_moved(edit tx, shift.slot(), staff, waiting)
  }
}

// ## The reply

data Listed is Json { volunteer_id: Int, volunteer_name: Text, obstacles: List<Obstacle> }

// Accounts are never deleted or renamed, and a repeat should give the reasons as they were.
Listed is row_ids.Searchable {
  skip volunteer_name
  skip obstacles
}

data Account is Row { id: Int, name: Text }

fn with_names(coordinator: Coordinator, edit tx: Tx, unfit: [Unfit]) -> List<Listed> {
  ids = unfit.map(one => one.volunteer_id)
  accounts =
    tx.all<Account>("select id, name from {access.accounts(coordinator)} where id = any({ids})")
  names = Map.of(accounts, account => (account.id, copy account.name))
  unfit.map(one => Listed {
    volunteer_id: one.volunteer_id,
    volunteer_name: names.get(one.volunteer_id) else panic("every volunteer has an account"),
    obstacles: one.obstacles,
  })
}

data Moved is Json { released: List<Listed> }

// The library's form of an error, with the people added.
data Refusal is Json { error: Literal, code: Literal, volunteers: List<Listed> }

type Outcome = moved(Moved) | refused(Refusal)
Outcome is row_ids.Searchable

Outcome is http.Reply {
  fn respond(take self) -> http.Response {
    match self {
      :moved(moved) => http.json(200, json.encode(moved))
      :refused(refusal) => http.json(409, json.encode(refusal))
    }
  }
}
