// Runs generated requests on the server and on a plain model, and compares them after each one. The
// model is written from SPEC.md and NOTES.md, counts in whole hours, and calls none of the program.
import json
import keys
import server/scenarios { Reply, move_clock }
import ./scenes {
  Draft, Move, Person, admin, at, enroll, first_past_shift, open_site, set_trip, test_keys,
  with_history_if,
}

with scenarios, Keys, keys.KeyChecks = test_keys()

type Who = Int where 0 <= it < 3
type Which = Int where 0 <= it < 5
type Site = Int where 0 <= it < 3
type Few = Int where 0 <= it <= 3
type Choice = Int where 0 <= it < 5

type Action =
  | claim_place(Who, Which)
  | assign(Who, Which, Who?)  // In place of that person, who may have no place.
  | stand_in(Who, Which)      // In place of the first person who has one, if anybody does.
  | join(Who, Which)
  | everyone_joins(Which)
  | give_up(Who, Which)
  | empty_shift(Which)  // By a coordinator. A random `give_up` seldom names a place that's held.
  | leave(Who, Which, Bool)  // By their own wish, or a coordinator's.
  | toggle_skill(Who)
  | set_clearance(Who, Which, Bool)  // To that shift's end, or an hour short of it.
  | withdraw_clearance(Who)
  | set_cap(Who, Choice)
  | set_travel(Site, Site, Few)
  | set_capacity(Which, Few)
  | move(Which, Destination, Bool)  // With `release`, or without.
  | call_off(Which)
  | go_to_next_start
  | go_to_next_end

type Destination =
  | nudged(Choice)     // By up to two hours either way, or not at all.
  | after(Which, Few)  // From an hour before that shift ends to two hours after.
  | other_site(Site)
  | anywhere(Sketch)

type Actions = List<Action> where it.size <= 30

// The hours count from the first Monday, so the next week begins at 168.
data Plan { site: Site, from: Int, until: Int, needs_skill: Bool, needs_clearance: Bool }

fn Plan.hours(self) -> List<Int> { List.filled_by(@until - @from, i => @from + i) }

// These are close enough that each gets in the way of the others.
const crowded_plans: List<Plan> = [
  Plan { site: 0, from: 160, until: 162, needs_skill: false, needs_clearance: false },
  Plan { site: 0, from: 161, until: 163, needs_skill: true, needs_clearance: false },
  Plan { site: 1, from: 164, until: 165, needs_skill: false, needs_clearance: true },
  Plan { site: 2, from: 166, until: 170, needs_skill: false, needs_clearance: true },
  Plan { site: 2, from: 170, until: 172, needs_skill: false, needs_clearance: false },
]

// A generated shift. It starts within a few hours of one of five times: the scene's first morning,
// the end of its week, a day to either side of that, and the end of the next week.
data Sketch {
  site: Site,
  around: Choice,
  delay: Choice,
  length: Choice,
  needs_skill: Bool,
  needs_clearance: Bool,
}

fn Sketch.plan(self) -> Plan {
  from = [165, 140, 190, 10, 333][@around] + @delay
  Plan {
    site: @site,
    from,
    until: from + [1, 2, 3, 24, 168][@length],
    needs_skill: @needs_skill,
    needs_clearance: @needs_clearance,
  }
}

// Each reason is in JSON. They're sorted, since the API promises no order.
data PassOver { shift: Int, who: Int, reasons: List<Text>, times: Int = 1 }

// A shift's site, start and end, in JSON.
fn Plan.setting(self) -> List<Text> {
  ["{@site + 1}", json.quote(at(1h * @from)), json.quote(at(1h * @until))]
}

data Notice {
  shift: Int,
  who: Int,
  kind: Text,
  had_place: Bool,
  setting: List<Text>,
  was: List<Text>,  // These two are empty if the notice doesn't have them.
  reasons: List<Text>,
}

type Model {
  plans: List<Plan> = crowded_plans,
  now: Int = 9,  // The server's clock is just after this hour.
  has_skill: List<Bool> = [true, false, true],
  cleared_until: List<Int?> = [170, 170, 165],
  caps: List<Int> = [6, 4, 4],
  travel: Map<(Int, Int), Int> = Map.of_pairs([((0, 1), 1), ((1, 2), 1)]),
  capacities: List<Int> = [1, 1, 1, 1, 1],
  called_off: List<Int> = [],
  places: List<(Int, Int)> = [],     // Each of these two holds (shift, volunteer).
  waiting: List<(Int, Int)> = [],    // In order of joining.
  passed_over: List<PassOver> = [],  // These two are in order of happening.
  notices: List<Notice> = [],
}

fn reason(name: Str) -> json.Writer { json.object().put("reason", name) }

// Returns the reason, if someone can't get from one shift to the other.
fn Model.trip_problem(self, first: Int, second: Int) -> Text? {
  (from, to) = (@plans[first].site, @plans[second].site)
  hours = @travel.get((from, to))
  if from == to or @plans[first].until + (hours else 24) <= @plans[second].from { return none }
  match hours {
    none =>
      reason("travel_time_unknown").put("from_site_id", from + 1).put("to_site_id", to + 1).finish()
    some(needed) => reason("too_little_travel_time")
      .put("from_shift_id", first + 1)
      .put("to_shift_id", second + 1)
      .put("minutes_needed", needed * 60)
      .finish()
  }
}

fn Model.lacks_clearance(self, who: Int, which: Int) -> Bool {
  @plans[which].needs_clearance and (@cleared_until[who] else 0) < @plans[which].until
}

fn Model.reasons(self, who: Int, which: Int) -> List<Text> {
  plan = @plans[which]
  var found = List<Text>()
  if plan.needs_skill and not @has_skill[who] {
    found.push(reason("missing_skill").put("skill", "cooking").finish())
  }

  if @lacks_clearance(who, which) {
    found.push(match @cleared_until[who] {
      none => reason("missing_clearance").put("clearance", "dbs").finish()
      some(hour) =>
        reason("clearance_lapses").put("clearance", "dbs").put("expires_at", at(1h * hour)).finish()
    })
  }

  // Lay out every hour that they'd work, with this shift's among them once.
  var hours = plan.hours(), before: Int? = none, after: Int? = none
  held = @places.filter(place => place.1 == who and place.0 != which).map(place => place.0)
  for other in held.sorted_by(shift => @plans[shift].from) {
    hours.append(@plans[other].hours())
    if @plans[other].hours().any(hour => plan.from <= hour < plan.until) {
      found.push(reason("overlap").put("shift_id", other + 1).finish())
    } else if @plans[other].from < plan.from {
      before = other
    } else if after is none {
      after = other
    }
  }

  if before is some(other) and @trip_problem(other, which) is some(why) { found.push(why) }
  if after is some(other) and @trip_problem(which, other) is some(why) { found.push(why) }

  for week in Set.of(plan.hours().map(hour => hour / 168)) {
    if hours.count(hour => hour / 168 == week) > @caps[who] {
      found.push(reason("over_weekly_cap").put("week_of", at(168h * week).cut('T').0).finish())
    }
  }

  found.sorted()
}

// Returns the outcome of asking for a change to a shift that's no longer open to any.
fn Model.refusal_for(self, which: Int) -> Text? {
  if @called_off.has(which) { return "404" }
  if @plans[which].from <= @now { "shift_started" } else { none }
}

fn Model.taken(self, which: Int) -> Int { @places.count(place => place.0 == which) }

fn Model.has_room(self, which: Int) -> Bool {
  @refusal_for(which) is none and @taken(which) < @capacities[which]
}

// A person's record for a shift grows only when their reasons change.
fn Model.pass_over(edit self, which: Int, who: Int, reasons: [Text]) {
  latest = @passed_over.find_last_where(earlier => earlier.shift == which and earlier.who == who)
  if latest is some(i) and @passed_over[i].reasons == reasons {
    @passed_over[i].times += 1
  } else {
    @passed_over.push(PassOver { shift: which, who, reasons })
  }
}

// Call this before the person gains or loses their place.
fn Model.tell(edit self, which: Int, who: Int, kind: Str, was: [Text] = [], reasons: [Text] = []) {
  (had_place, setting) = (@places.has((which, who)), @plans[which].setting())
  @notices.push(Notice { shift: which, who, kind, had_place, setting, was, reasons })
}

fn Model.offer(edit self, which: Int, assigned: Int? = none) {
  for entry in copy @waiting {
    if entry.0 != which or not @has_room(which) { continue }
    reasons = @reasons(entry.1, which)
    if reasons.is_empty() {
      @tell(which, entry.1, if entry.1 == assigned { "assigned" } else { "promoted" })
      @places.push(entry)
      @waiting.retain(other => other != entry)
    } else {
      @pass_over(which, entry.1, reasons)
    }
  }
}

// No place stays free while someone who's waiting for it could take it.
fn Model.settle(edit self) {
  loop {
    takers = @waiting.filter(entry => @has_room(entry.0) and @reasons(entry.1, entry.0).is_empty())
    (_, soonest) = takers.map(entry => (@plans[entry.0].from, entry.0)).min() else return
    @offer(soonest)
  }
}

fn Model.lapses(self) -> List<(Int, Int)> {
  @places
    .filter(((which, who)) => @now < @plans[which].until and @lacks_clearance(who, which))
    .sorted_by(place => (@plans[place.0].from, place))
}

// Returns each place that no longer holds, with its reasons.
fn Model.conflicts(self) -> List<((Int, Int), List<Text>)> {
  @places
    .filter(((which, who)) => @now < @plans[which].until and not @reasons(who, which).is_empty())
    .sorted_by(place => (@plans[place.0].from, place))
    .map(place => (place, @reasons(place.1, place.0)))
}

// Returns a 409's code, and any other reply's status.
fn outcome(reply: Reply) -> Text {
  if reply.status() == 409 { reply.text_at("code") } else { "{reply.status()}" }
}

fn reasons_at(reply: Reply, path: Str) -> List<Text> {
  List.filled_by(reply.int_at("{path}.size"), i => reply.json_at("{path}.{i}")).sorted()
}

fn Model.claim_place(edit self, person: Person, who: Int, which: Int) {
  (reply, reasons) = (person.claim(which + 1), @reasons(who, which))
  if @refusal_for(which) is some(refusal) {
    expect outcome(reply) == refusal
  } else if @places.has((which, who)) {
    expect outcome(reply) == "already_signed_up"
  } else if not @has_room(which) {
    expect outcome(reply) == "shift_full"
  } else if not reasons.is_empty() {
    expect outcome(reply) == "not_eligible" and reasons_at(reply, "obstacles") == reasons
  } else {
    expect outcome(reply) == "201"
    @offer(which)  // Everyone waiting is passed over, or the place wouldn't have been free.
    @places.push((which, who))
  }
}

// Whether a place is left once everyone eligible who is ahead of this person has had one.
fn Model.has_place_for(self, who: Int, which: Int, leaver: Int?) -> Bool {
  queue = @waiting.filter(entry => entry.0 == which).map(entry => entry.1)
  ahead = queue[..(queue.find(who) else queue.size)]
  staying = @places.count(place => place.0 == which and place.1 != leaver)
  staying + ahead.count(other => @reasons(other, which).is_empty()) < @capacities[which]
}

fn Model.assign(edit self, people: [Person], who: Int, which: Int, leaver: Int?) {
  reply = scenes.assign(which + 1, people[who].id, leaver.map(other => people[other].id))
  reasons = @reasons(who, which)
  if @refusal_for(which) is some(refusal) {
    expect outcome(reply) == refusal
  } else if @places.has((which, who)) {
    expect outcome(reply) == "already_signed_up"
  } else if leaver is some(other) and not @places.has((which, other)) {
    expect outcome(reply) == "not_signed_up"
  } else if not @has_place_for(who, which, leaver) {
    expect outcome(reply) == "shift_full"
  } else if not reasons.is_empty() {
    expect outcome(reply) == "not_eligible" and reasons_at(reply, "obstacles") == reasons
  } else {
    expect outcome(reply) == "201"
    if leaver is some(other) {
      @tell(which, other, "removed")
      @places.retain(place => place != (which, other))
    }

    _ = @waiting.push_unique((which, who))
    @offer(which, assigned: who)
  }
}

fn Model.join(edit self, person: Person, who: Int, which: Int) {
  reply = person.join(which + 1)
  if @refusal_for(which) is some(refusal) {
    expect outcome(reply) == refusal
  } else if @places.has((which, who)) {
    expect outcome(reply) == "already_signed_up"
  } else if @waiting.has((which, who)) {
    expect outcome(reply) == "already_waiting"
  } else {
    expect outcome(reply) == "201"
    @waiting.push((which, who))
    @settle()
    expect reply.body
      == if @places.has((which, who)) {
        `{"status":"promoted"}`
      } else {
        position = @waiting.count(entry => entry.0 == which)
        json.object().put("status", "waiting").put("position", position).finish()
      }
  }
}

// A volunteer gives up their place, or a coordinator takes them off it.
fn Model.remove(edit self, person: Person, who: Int, which: Int, is_own_wish: Bool) {
  client = if is_own_wish { person.client } else { admin() }
  reply = client.delete("/shifts/{which + 1}/signups/{person.id}")
  if is_own_wish and @refusal_for(which) is some(refusal) {
    expect outcome(reply) == refusal
  } else if not @places.has((which, who)) {
    expect outcome(reply) == "404"
  } else {
    expect outcome(reply) == "204"
    if not is_own_wish { @tell(which, who, "removed") }
    @places.retain(place => place != (which, who))
    @offer(which)
    @settle()
  }
}

fn Model.leave(edit self, person: Person, who: Int, which: Int, is_own_wish: Bool) {
  client = if is_own_wish { person.client } else { admin() }
  reply = client.delete("/shifts/{which + 1}/waitlist/{person.id}")
  expect reply.status() == if @waiting.has((which, who)) { 204 } else { 404 }
  if @waiting.has((which, who)) and not is_own_wish { @tell(which, who, "removed") }
  @waiting.retain(entry => entry != (which, who))
}

fn Model.resize(edit self, which: Int, capacity: Int) {
  body = json.object().put("capacity", capacity).finish()
  got = outcome(admin().put("/shifts/{which + 1}/capacity", body))
  if capacity == 0 {
    expect got == "400"
  } else if @refusal_for(which) is some(refusal) {
    expect got == refusal
  } else if capacity < @taken(which) {
    expect got == "places_taken"
  } else {
    expect got == "204"
    if replace(edit @capacities[which], capacity) < capacity { @offer(which) }
  }
}

fn Model.plan_at(self, which: Int, destination: Destination) -> Plan {
  plan = @plans[which]
  (site, from, length) = match destination {
    :nudged(choice) => (plan.site, plan.from + choice - 2, plan.hours().size)
    :after(other, gap) => (plan.site, @plans[other].until + gap - 1, plan.hours().size)
    :other_site(other) => (other, plan.from, plan.hours().size)
    :anywhere(sketch) => (sketch.site, sketch.plan().from, sketch.plan().hours().size)
  }

  Plan { ..plan, site, from, until: from + length }
}

// Returns each person in a move's reply, with their reasons.
fn people_at(reply: Reply, path: Str) -> List<(Int, List<Text>)> {
  List.filled_by(reply.int_at("{path}.size"), i => {
    who = reply.int_at("{path}.{i}.volunteer_id") - 2
    expect reply.text_at("{path}.{i}.volunteer_name") == "person{who}"
    (who, reasons_at(reply, "{path}.{i}.obstacles"))
  })
}

fn Model.move(edit self, which: Int, to: Plan, release: Bool) {
  move = Move { site_id: to.site + 1, from: 1h * to.from, until: 1h * to.until, release }
  reply = move.send(which + 1)
  if @refusal_for(which) is not none or to.from <= @now {
    expect outcome(reply) == (@refusal_for(which) else "400")
    return
  }

  was = replace(edit @plans[which], to)
  unfit = @places.sorted()
    .filter(((shift, who)) => shift == which and not @reasons(who, which).is_empty())
    .map(((_, who)) => (who, @reasons(who, which)))
  if not unfit.is_empty() and not release {
    expect outcome(reply) == "staff_not_eligible" and people_at(reply, "volunteers") == unfit
    @plans[which] = was
    return
  }

  expect outcome(reply) == "200" and people_at(reply, "released") == unfit
  for (who, reasons) in unfit {
    @tell(which, who, "released", was.setting(), reasons)
    @places.retain(place => place != (which, who))
  }

  for (shift, who) in @places + @waiting {
    if shift == which and to != was { @tell(which, who, "moved", was.setting()) }
  }

  has_taker = @waiting.any(((shift, who)) => shift == which and @reasons(who, which).is_empty())
  if not unfit.is_empty() or has_taker { @offer(which) }
}

fn Model.call_off(edit self, which: Int) {
  expect outcome(admin().delete("/shifts/{which + 1}")) == (@refusal_for(which) else "204")
  if @refusal_for(which) is not none { return }
  for (shift, who) in @places + @waiting {
    if shift == which { @tell(which, who, "called_off") }
  }

  @called_off.push(which)
  @places.retain(place => place.0 != which)
  @waiting.retain(entry => entry.0 != which)
  @passed_over.retain(pass_over => pass_over.shift != which)
}

// Moves both clocks to the first of these hours that's still to come.
fn Model.go_to_next(edit self, hours: [Int]) {
  next = hours.filter(hour => hour > @now).min() else return
  move_clock(1h * (next - @now))
  @now = next
}

// Sends the action to the server, and applies it to the model. The server's ids start at 1.
fn Model.apply(edit self, people: [Person], action: Action) {
  match action {
    :claim_place(who, which) => @claim_place(people[who], who, which)
    :assign(who, which, leaver) => @assign(people, who, which, leaver)
    :stand_in(who, which) => {
      leaver = @places.first_where(place => place.0 == which).map(place => place.1)
      @assign(people, who, which, leaver)
    }
    :join(who, which) => @join(people[who], who, which)
    :everyone_joins(which) => for who, person in people { @join(person, who, which) }
    :give_up(who, which) => @remove(people[who], who, which, is_own_wish: true)
    :empty_shift(which) => for (shift, who) in copy @places {
      if shift == which { @remove(people[who], who, which, is_own_wish: false) }
    }
    :leave(who, which, is_own_wish) => @leave(people[who], who, which, is_own_wish)
    :toggle_skill(who) => {
      person = people[who]
      if @has_skill[who] { person.remove_skill("cooking") } else { person.add_skill("cooking") }
      @has_skill[who] = not @has_skill[who]
    }
    :set_clearance(who, which, lasts) => {
      hour = @plans[which].until - if lasts { 0 } else { 1 }
      @cleared_until[who] = hour
      people[who].clear("dbs", at(1h * hour))
    }
    :withdraw_clearance(who) => {
      expected = if @cleared_until[who].take() is none { 404 } else { 204 }
      expect admin().delete("{people[who].path()}/clearances/dbs").status() == expected
    }
    :set_cap(who, choice) => {
      @caps[who] = [1, 3, 4, 9, 168][choice]
      people[who].set_cap(@caps[who])
    }
    :set_travel(from, to, hours) => if from != to {
      @travel[(from, to)] = hours
      set_trip(from + 1, to + 1, hours * 60)
    }
    :set_capacity(which, capacity) => @resize(which, capacity)
    :move(which, destination, release) => @move(which, @plan_at(which, destination), release)
    :call_off(which) => @call_off(which)
    :go_to_next_start => @go_to_next(@plans.map(plan => plan.from))
    :go_to_next_end => @go_to_next(@plans.map(plan => plan.until))
  }

  @settle()
}

// Gives the server the model's starting facts.
fn Model.set_up(self) -> List<Person> {
  for name in ["Hall", "Depot", "Farm"] { _ = open_site(name) }
  for (from, to), hours in @travel { set_trip(from + 1, to + 1, hours * 60) }
  for plan in @plans {
    _ = Draft {
      site_id: plan.site + 1,
      from: 1h * plan.from,
      until: 1h * plan.until,
      skills: if plan.needs_skill { ["cooking"] } else { [] },
      clearances: if plan.needs_clearance { ["dbs"] } else { [] },
    }.publish()
  }

  List.filled_by(3, who => {
    person = enroll("person{who}", @caps[who])
    if @cleared_until[who] is some(hour) { person.clear("dbs", at(1h * hour)) }
    if @has_skill[who] { person.add_skill("cooking") }

    person
  })
}

// Returns a list's items, each made from its (shift, volunteer) in the model's numbers, the reply
// and its path there. The admin has the first account.
fn listed<T: Owned>(path: Str, filter: Str, item: fn((Int, Int), Reply, Str) -> T) -> List<T> {
  list = admin().get("{path}?limit=200&{filter}")
  List.filled_by(list.int_at("items.size"), i => {
    pair = (list.int_at("items.{i}.shift_id") - 1, list.int_at("items.{i}.volunteer_id") - 2)
    item(pair, list, "items.{i}")
  })
}

fn pairs_in(path: Str, filter: Str = "") -> List<(Int, Int)> {
  listed(path, filter, (pair, _, _) => pair).filter(((which, _)) => which + 1 < first_past_shift)
}

fn pass_overs() -> List<PassOver> {
  listed("/pass-overs", "", ((shift, who), list, item) => {
    reasons = reasons_at(list, "{item}.obstacles")
    PassOver { shift, who, reasons, times: list.int_at("{item}.times") }
  })
}

fn conflicts(filter: Str = "") -> List<((Int, Int), List<Text>)> {
  listed("/conflicts", filter, (pair, list, item) => (pair, reasons_at(list, "{item}.obstacles")))
}

fn setting_at(reply: Reply, path: Str) -> List<Text> {
  ["site_id", "starts_at", "ends_at"].map(field => reply.json_at("{path}.{field}"))
}

// Returns them oldest first.
fn notices(filter: Str = "") -> List<Notice> {
  listed("/notices", filter, ((shift, who), list, item) => {
    whole = list.json_at(item)
    Notice {
      shift,
      who,
      kind: list.text_at("{item}.kind"),
      had_place: list.json_at("{item}.had_place") == "true",
      setting: setting_at(list, item),
      was: if whole.contains(`"was"`) { setting_at(list, "{item}.was") } else { [] },
      reasons: if whole.contains(`"obstacles"`) {
        reasons_at(list, "{item}.obstacles")
      } else {
        []
      },
    }
  }).reversed()
}

// A notice never changes, so they're compared just once, at the end. Those that one request leaves
// for different people may be in any order.
fn Model.check_notices(self, people: [Person]) {
  all = notices()
  expect all.sorted_by(notice => notice.who) == @notices.sorted_by(notice => notice.who)
  expect notices("shift_id=3") == all.filter(notice => notice.shift == 2)
  expect notices("volunteer_id={people[1].id}") == all.filter(notice => notice.who == 1)
  for who, person in people {
    own = all.filter(notice => notice.who == who).reversed()
    expect person.notices() == own.map(notice => (notice.kind, notice.shift + 1, notice.had_place))
  }
}

// Checks the lists' filters and counts, which follow from the rows that are compared at each step.
fn Model.check_views(self, people: [Person]) {
  passed_over = @passed_over.map(pass_over => (pass_over.shift, pass_over.who))
  entries = @waiting.sorted_by(entry => entry.0)
  for (path, pairs) in [
    ("/signups", @places.sorted()),
    ("/waitlist", entries),
    ("/pass-overs", passed_over),
  ] {
    expect pairs_in(path, "shift_id=3") == pairs.filter(pair => pair.0 == 2)
    expect pairs_in(path, "volunteer_id={people[1].id}") == pairs.filter(pair => pair.1 == 1)
  }

  expect conflicts("shift_id=3") == @conflicts().filter(((place, _)) => place.0 == 2)
  expect conflicts("volunteer_id={people[1].id}")
    == @conflicts().filter(((place, _)) => place.1 == 1)

  positions = listed("/waitlist", "", (_, list, item) => list.int_at("{item}.position"))
  for i, entry in entries {
    expect positions[i] == entries[..i + 1].count(ahead => ahead.0 == entry.0)
  }

  shifts = admin().get("/shifts")
  upcoming = [0, 1, 2, 3, 4]
    .filter(which => not @called_off.has(which) and @now < @plans[which].until)
    .sorted_by(which => @plans[which].from)
  expect shifts.int_at("items.size") == upcoming.size
  for i, which in upcoming {
    expect ["id", "capacity", "taken", "waiting"].map(field => shifts.int_at("items.{i}.{field}"))
      == [which + 1, @capacities[which], @taken(which), @waiting.count(entry => entry.0 == which)]
  }
}

fn compare(start: Model, actions: [Action], has_history: Bool = false) {
  with_history_if(has_history, () => {
    var model = copy start
    people = model.set_up()
    for action in actions {
      model.apply(people, action)
      expect pairs_in("/signups") == model.places.sorted()
      expect pairs_in("/waitlist") == model.waiting.sorted_by(entry => entry.0)
      expect pass_overs() == model.passed_over
      expect pairs_in("/lapses") == model.lapses()
      expect conflicts() == model.conflicts()
    }

    model.check_views(people)
    model.check_notices(people)
  })
}

test "the server agrees with the model" (actions: Actions) {
  set_time_limit(120s)
  compare(Model {}, actions)
}

fn queues() -> List<Action> { [2, 1, 3, 0, 4].map(which => Action.everyone_joins(which)) }

test "the server agrees with the model when every shift has a queue" (actions: Actions) {
  set_time_limit(120s)
  compare(Model {}, queues() + actions)
}

test "the server agrees with the model on generated shifts" (
  sketches: [Sketch; 5],
  actions: Actions,
  has_history: Bool,
) {
  set_time_limit(120s)
  start = Model {
    plans: sketches.map(sketch => sketch.plan()),
    cleared_until: [999, 170, 335],
    caps: [4, 27, 168],
  }

  compare(start, queues() + actions, has_history)
}

// Few places are given when the facts are tight, so this starts with facts that allow any which
// don't overlap, and tightens them once the places are held.
test "the server agrees with the model when places that are held stop fitting" (
  sketches: [Sketch; 5],
  caps: [Choice; 3],
  hours: Few,
  actions: Actions,
  has_history: Bool,
) {
  set_time_limit(120s)
  trips: List<(Site, Site)> = [(0, 1), (0, 2), (1, 0), (1, 2), (2, 0), (2, 1)]
  start = Model {
    plans: sketches.map(sketch => sketch.plan()),
    has_skill: [true, true, true],
    cleared_until: [999, 999, 999],
    caps: [168, 168, 168],
    travel: Map.of(trips, ((from, to)) => ((Int(from), Int(to)), 0)),
  }

  filling = queues() + [0, 1, 2, 3, 4].map(which => Action.set_capacity(which, 3))
  tightening = trips.map(((from, to)) => Action.set_travel(from, to, hours))
    + [0, 1, 2].map(who => Action.set_cap(who, caps[who]))
  compare(start, filling + tightening + actions, has_history)
}

// A random action is seldom a move of a shift that has people on it.
test "the server agrees with the model when shifts with staff and queues are moved" (
  capacities: [Few; 5],
  caps: [Choice; 3],
  moves: [(Which, Destination, Bool); 8],
) {
  set_time_limit(120s)
  filling = queues() + [0, 1, 2, 3, 4].map(which => Action.set_capacity(which, capacities[which]))
  moving = moves.map(((which, destination, release)) => Action.move(which, destination, release))
  compare(Model { caps: caps.map(choice => [4, 6, 9, 168, 168][choice]) }, filling + moving)
}

// Each round has someone join a waitlist, may change their cap, and then asks for a stand-in.
test "the server agrees with the model when stand-ins meet waitlists" (
  rounds: [(Which, Who, Choice?, Who); 8],
) {
  set_time_limit(120s)
  var actions = [0, 1, 2, 3, 4].map(which => Action.assign(which % 3, which, none))
  for (which, waiter, cap, stand_in) in rounds {
    actions.push(:join(waiter, which))
    if cap is some(choice) { actions.push(:set_cap(waiter, choice)) }
    actions.push(:stand_in(stand_in, which))
  }

  compare(Model { has_skill: [true, true, true], caps: [9, 9, 9] }, actions)
}
