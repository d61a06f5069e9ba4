// Runs generated requests on the server and on a plain model, and compares them after each one. The
// model is written from SPEC.md and NOTES.md, counts in whole hours, and calls none of the program.
import json
import keys
import server/scenarios { Reply }
import ./scenes { Draft, Person, admin, at, enroll, open_site, set_trip, test_keys, with_server }

with scenarios, Keys, keys.KeyChecks = test_keys()

type Who = Int where 0 <= it < 3
type Which = Int where 0 <= it < 5
type Site = Int where 0 <= it < 3
type Few = Int where 0 <= it <= 3

type Action =
  | claim_place(Who, Which)
  | join(Who, Which)
  | everyone_joins(Which)
  | give_up(Who, Which)
  | empty_shift(Which)  // A random `give_up` seldom names a place that's held.
  | leave(Who, Which)
  | toggle_skill(Who)
  | set_clearance(Who, Few)
  | set_cap(Who, Few)
  | set_travel(Site, Site, Few)
  | set_capacity(Which, Few)

type Actions = List<Action> where it.size <= 30

// The hours count from the first Monday, so the next week begins at 168.
data Plan { site: Site, from: Int, until: Int, needs_skill: Bool, needs_clearance: Bool }

// In order of their start.
const plans: List<Plan> = [
  Plan { site: 0, from: 160, until: 162, needs_skill: false, needs_clearance: false },
  Plan { site: 0, from: 161, until: 163, needs_skill: true, needs_clearance: false },
  Plan { site: 1, from: 164, until: 165, needs_skill: false, needs_clearance: true },
  Plan { site: 2, from: 166, until: 170, needs_skill: false, needs_clearance: true },
  Plan { site: 2, from: 170, until: 172, needs_skill: false, needs_clearance: false },
]

type Model {
  has_skill: List<Bool> = [true, false, true],
  cleared_until: List<Int> = [170, 170, 165],
  caps: List<Int> = [6, 4, 4],
  travel: Map<(Int, Int), Int> = Map.of_pairs([((0, 1), 1), ((1, 2), 1)]),
  capacities: List<Int> = [1, 1, 1, 1, 1],
  places: List<(Int, Int)> = [],       // Each of these three holds (shift, volunteer).
  waiting: List<(Int, Int)> = [],      // In order of joining.
  passed_over: List<(Int, Int)> = [],  // In order of happening.
}

fn Model.is_eligible(self, who: Int, which: Int) -> Bool {
  plan = plans[which]
  if plan.needs_skill and not @has_skill[who] { return false }
  if plan.needs_clearance and @cleared_until[who] < plan.until { return false }

  // Lay out their hours with the new shift among them.
  var hours = Map<Int, Int>()
  for (shift, holder) in @places + [(which, who)] {
    if holder != who { continue }
    for hour in plans[shift].from..plans[shift].until {
      if hours.has(hour) { return false }
      hours[hour] = shift
    }
  }

  busy = hours.keys().sorted()
  for hour in plan.from..plan.until {
    if busy.count(other => other / 168 == hour / 168) > @caps[who] { return false }
  }

  for i in 1..busy.size {
    (before, after) = (hours.get(busy[i - 1]), hours.get(busy[i]))
    if before != some(which) and after != some(which) { continue }
    (from, to) = (plans[before else panic("busy")].site, plans[after else panic("busy")].site)
    if from != to and busy[i] - busy[i - 1] - 1 < (@travel.get((from, to)) else 24) { return false }
  }

  true
}

fn Model.has_room(self, which: Int) -> Bool {
  @places.count(place => place.0 == which) < @capacities[which]
}

fn Model.offer(edit self, which: Int) {
  for entry in copy @waiting {
    if entry.0 != which or not @has_room(which) { continue }
    if @is_eligible(entry.1, which) {
      @places.push(entry)
      @waiting.retain(other => other != entry)
    } else {
      @passed_over.push(entry)
    }
  }
}

// No place stays free while someone who's waiting for it could take it.
fn Model.settle(edit self) {
  loop {
    takers = @waiting.filter(entry => @has_room(entry.0) and @is_eligible(entry.1, entry.0))
    @offer(takers.map(entry => entry.0).min() else return)
  }
}

fn Model.join(edit self, person: Person, who: Int, which: Int) {
  is_new = not @places.has((which, who)) and not @waiting.has((which, who))
  expect person.join(which + 1).status() == if is_new { 201 } else { 409 }
  if is_new { @waiting.push((which, who)) }
  @settle()
}

fn put_number(path: Str, field: Str, value: Int) -> Int {
  admin().put(path, json.object().put(field, value).finish()).status()
}

// Sends the action to the server, and applies it to the model. The server's ids start at 1.
fn Model.apply(edit self, people: [Person], action: Action) {
  match action {
    :claim_place(who, which) => {
      is_granted = @has_room(which) and @is_eligible(who, which)
      expect people[who].claim(which + 1).status() == if is_granted { 201 } else { 409 }
      if is_granted {
        @waiting.push((which, who))
        @offer(which)
      }
    }
    :join(who, which) => @join(people[who], who, which)
    :everyone_joins(which) => for who, person in people { @join(person, who, which) }
    :give_up(who, which) => {
      had_place = @places.has((which, who))
      reply = people[who].client.delete("/shifts/{which + 1}/signups/{people[who].id}")
      expect reply.status() == if had_place { 204 } else { 404 }
      @places.retain(place => place != (which, who))
      if had_place { @offer(which) }
    }
    :empty_shift(which) => for (shift, holder) in copy @places {
      if shift == which { @apply(people, :give_up(holder, which)) }
    }
    :leave(who, which) => {
      reply = people[who].client.delete("/shifts/{which + 1}/waitlist/{people[who].id}")
      expect reply.status() == if @waiting.has((which, who)) { 204 } else { 404 }
      @waiting.retain(entry => entry != (which, who))
    }
    :toggle_skill(who) => {
      method = if @has_skill[who] { "DELETE" } else { "PUT" }
      expect admin().call(method, "{people[who].path()}/skills/cooking", "").status() == 204
      @has_skill[who] = not @has_skill[who]
    }
    :set_clearance(who, choice) => {
      @cleared_until[who] = [164, 165, 169, 170][choice]
      people[who].clear("dbs", at(1h * @cleared_until[who]))
    }
    :set_cap(who, choice) => {
      @caps[who] = [1, 3, 4, 9][choice]
      expect put_number("{people[who].path()}/weekly-cap", "weekly_cap_hours", @caps[who]) == 204
    }
    :set_travel(from, to, hours) => if from != to {
      @travel[(from, to)] = hours
      set_trip(from + 1, to + 1, hours * 60)
    }
    :set_capacity(which, capacity) => {
      taken = @places.count(place => place.0 == which)
      expected = if capacity == 0 { 400 } else if capacity < taken { 409 } else { 204 }
      expect put_number("/shifts/{which + 1}/capacity", "capacity", capacity) == expected
      if expected != 204 { return }
      if replace(edit @capacities[which], capacity) < capacity { @offer(which) }
    }
  }

  @settle()
}

// Gives the server the model's starting facts.
fn Model.set_up(self) -> List<Person> {
  for name in ["Hall", "Depot", "Farm"] { _ = open_site(name) }
  for (from, to), hours in @travel { set_trip(from + 1, to + 1, hours * 60) }
  for plan in plans {
    _ = Draft {
      site_id: plan.site + 1,
      from: 1h * plan.from,
      until: 1h * plan.until,
      skills: if plan.needs_skill { ["cooking"] } else { [] },
      clearances: if plan.needs_clearance { ["dbs"] } else { [] },
    }.publish()
  }

  List.filled_by(3, who => {
    person = enroll("person{who}", @caps[who])
    person.clear("dbs", at(1h * @cleared_until[who]))
    if @has_skill[who] {
      expect admin().put("{person.path()}/skills/cooking", "").status() == 204
    }

    person
  })
}

// Returns a list's items as the model's (shift, volunteer). The admin has the first account.
fn listed(path: Str) -> List<(Int, Int)> {
  list = admin().get(path)
  List.filled_by(list.int_at("items.size"), i => {
    (list.int_at("items.{i}.shift_id") - 1, list.int_at("items.{i}.volunteer_id") - 2)
  })
}

fn compare(actions: [Action]) {
  with_server(() => {
    var model = Model {}
    people = model.set_up()
    for action in actions {
      model.apply(people, action)
      expect listed("/signups") == model.places.sorted()
      expect listed("/waitlist") == model.waiting.sorted_by(entry => entry.0)
      expect listed("/pass-overs") == model.passed_over
      expect listed("/lapses") == model.places.sorted().filter(((which, who)) => {
        plans[which].needs_clearance and model.cleared_until[who] < plans[which].until
      })
    }
  })
}

test "the server agrees with the model" (actions: Actions) {
  set_time_limit(120s)
  compare(actions)
}

test "the server agrees with the model when every shift has a queue" (actions: Actions) {
  set_time_limit(120s)
  compare([2, 1, 3, 0, 4].map(which => Action.everyone_joins(which)) + actions)
}
