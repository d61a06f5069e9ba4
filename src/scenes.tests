// Helpers for the tests that run the real server beside an empty database, on a simulated network
// and clock. The clock starts on Monday 2027-03-01, just after 09:00 UTC.
import json
import keys { FakeKeys }
import sql { Sql }
import time
import server/db { Schema, Step }
import server/scenarios { Reply, TestClient, as_user }
import server/test_db
import ./database
import ./main

const admin_token: Str = "the admin's token for tests"

// The test database accepts any client, so its password is empty.
pub fn test_keys() -> FakeKeys {
  FakeKeys.with_keys([("DATABASE_URL", "".bytes), ("ADMIN_TOKEN", admin_token.bytes)])
}

// Runs the scene on a database that's had these migrations, and then these statements. The server
// runs any later migrations as it starts.
pub fn with_rows(inserts: [Sql], migrations: [Step] = database.Migrations.steps, scene: fn()) {
  test_db.run(main.main, migrations, inserts: inserts, scene)
}

pub fn with_server(scene: fn()) { with_rows([], scene) }

pub const first_past_shift = 900_001

// Someone's places are found by spans of shift ids once they have more than a few. These two
// numbers make that happen, both in `facts.places_in` and in database_rules.stet. A test in
// facts.tests checks them against the first.

// This has to be more than `facts.few_places`, and than the rules' 20.
const past_places: Sql = "30"

// This has to be a little over half of `facts.ids_per_span`, and of the rules' 1,000. Some spans
// then have two shifts, and some have one.
const shift_id_step: Sql = "600"

// Gives each new volunteer `past_places` from last year, on the shifts from `first_past_shift` on.
const history: Sql = """
  insert into site values (900000, 'Old hall');
  insert into shift
    select 900000 + n, 'Past', 900000, begins, begins + interval '1 minute', 9, '\{}', '\{}'
    from generate_series(1, {past_places}) n,
      lateral (select timestamptz '2026-01-01' + interval '1 day' * n) t (begins);
  create function add_history() returns trigger language plpgsql as
    'begin insert into signup select id, new.id from shift where id > 900000; return new; end';
  create trigger add_history after insert on volunteer for each row execute function add_history()
  """

pub fn with_history_if(has_history: Bool, scene: fn()) {
  if has_history { with_rows([history], scene) } else { with_server(scene) }
}

const scatter_ids: Sql = "alter sequence shift_id_seq increment by {shift_id_step}"

// Everyone has a history, and new shifts get the ids 1, 601, 1201 and so on.
pub fn with_scattered_shifts(scene: fn()) { with_rows([history, scatter_ids], scene) }

pub fn with_token(name: Str, token: Str) -> TestClient {
  as_user(name).with_header("authorization", "Bearer {token}")
}

pub fn admin() -> TestClient { with_token("admin", admin_token) }

pub fn with_new_token(name: Str, account_id: Int) -> TestClient {
  with_token(name, admin().post("/accounts/{account_id}/token", "").text_at("token"))
}

pub data Person { id: Int, client: TestClient }

pub fn enroll(name: Str, weekly_cap_hours: Int = 40) -> Person {
  body = json.object().put("name", name).put("weekly_cap_hours", weekly_cap_hours).finish()
  id = admin().post("/volunteers", body).int_at("id")
  Person { id, client: with_new_token(name, id) }
}

// Has the first coordinator add another.
pub fn appoint(name: Str) -> Person {
  id = admin().post("/coordinators", json.object().put("name", name).finish()).int_at("id")
  Person { id, client: with_new_token(name, id) }
}

pub fn Person.path(self) -> Text { "/volunteers/{@id}" }

pub fn Person.set_cap(self, hours: Int) {
  body = json.object().put("weekly_cap_hours", hours).finish()
  expect admin().put("{@path()}/weekly-cap", body).status() == 204
}

pub fn Person.add_skill(self, skill: Str) {
  expect admin().put("{@path()}/skills/{skill}", "").status() == 204
}

pub fn Person.remove_skill(self, skill: Str) {
  expect admin().delete("{@path()}/skills/{skill}").status() == 204
}

pub fn Person.clear(self, clearance: Str, expires_at: Str) {
  body = json.object().put("expires_at", expires_at).finish()
  expect admin().put("{@path()}/clearances/{clearance}", body).status() == 204
}

pub fn open_site(name: Str) -> Int {
  admin().post("/sites", json.object().put("name", name).finish()).int_at("id")
}

pub fn set_trip(from: Int, to: Int, minutes: Int) {
  body = json.object().put("minutes", minutes).finish()
  expect admin().put("/travel-times/{from}/{to}", body).status() == 204
}

// Returns the time that's this long after the midnight that began the scene's Monday.
pub fn moment(offset: Duration) -> Moment {
  (time.parse("2027-03-01T00:00:00Z") else panic("the date is valid")) + offset
}

pub fn at(offset: Duration) -> Text { time.format(moment(offset)) }

// A shift to publish, whose times are as for `at`. By default it's on Tuesday from 9:00 to 12:00.
pub data Draft {
  site_id: Int,
  from: Duration = 33h,
  until: Duration = 36h,
  capacity: Int = 1,
  skills: List<Text> = [],
  clearances: List<Text> = [],
}

pub fn Draft.body(self) -> Text {
  json.object()
    .put("title", "Soup kitchen")
    .put("site_id", @site_id)
    .put("starts_at", at(@from))
    .put("ends_at", at(@until))
    .put("capacity", @capacity)
    .put("required_skills", @skills)
    .put("required_clearances", @clearances)
    .finish()
}

pub fn Draft.publish(self) -> Int { admin().post("/shifts", @body()).int_at("id") }

// A request to move a shift, whose times are as for `at`.
pub data Move { site_id: Int, from: Duration, until: Duration, release: Bool? = none }

pub fn Move.body(self) -> Text {
  body =
    json.object().put("site_id", @site_id).put("starts_at", at(@from)).put("ends_at", at(@until))
  if @release is some(release) { body.put("release", release).finish() } else { body.finish() }
}

pub fn Move.send(self, shift: Int) -> Reply { admin().post("/shifts/{shift}/move", @body()) }

pub fn Person.claim(self, shift: Int) -> Reply { @client.post("/shifts/{shift}/signups", "") }

pub fn assignment(volunteer_id: Int, in_place_of: Int? = none) -> Text {
  body = json.object().put("volunteer_id", volunteer_id)
  if in_place_of is some(id) { body.put("in_place_of", id).finish() } else { body.finish() }
}

pub fn assign(shift: Int, volunteer_id: Int, in_place_of: Int? = none) -> Reply {
  admin().post("/shifts/{shift}/assign", assignment(volunteer_id, in_place_of))
}

// Publishes the shift, has this person claim it, and returns its id.
pub fn Person.work(self, draft: Draft) -> Int {
  shift = draft.publish()
  expect @claim(shift).status() == 201
  shift
}

pub fn Person.give_up(self, shift: Int) {
  expect @client.delete("/shifts/{shift}/signups/{@id}").status() == 204
}

// Returns the `volunteer_id` of each item in a list, as a coordinator sees it.
pub fn volunteers_in(path: Str) -> List<Int> {
  list = admin().get(path)
  List.filled_by(list.int_at("items.size"), i => list.int_at("items.{i}.volunteer_id"))
}

// Reads a whole list as a coordinator, so many items at a time, and returns each page's.
pub fn pages<T: Owned>(path: Str, limit: Int, read_item: fn(json.Node) -> T) -> List<List<T>> {
  var found = List<List<T>>(), after = ""
  loop {
    page = json.parse(admin().get("{path}?limit={limit}&after={after}").body)
    found.push(page.at("items").items().map(item => read_item(item)))
    after = page.at("next").opt_text() else return found
  }
}

pub fn staff_of(shift: Int) -> List<Int> { volunteers_in("/signups?shift_id={shift}") }

pub fn Person.join(self, shift: Int) -> Reply { @client.post("/shifts/{shift}/waitlist", "") }

// Joins the waitlist, and isn't promoted at once.
pub fn Person.wait_for(self, shift: Int) { expect @join(shift).text_at("status") == "waiting" }

pub fn waiting_for(shift: Int) -> List<Int> { volunteers_in("/waitlist?shift_id={shift}") }

pub fn passed_over_for(shift: Int) -> List<Int> { volunteers_in("/pass-overs?shift_id={shift}") }

// Returns the `kind`, `shift_id` and `had_place` of each notice that this person sees.
pub fn Person.notices(self) -> List<(Text, Int, Bool)> {
  json.parse(@client.get("/notices?limit=200").body).at("items").items().map(item => {
    (item.at("kind").text(), item.at("shift_id").int(), item.at("had_place").bool())
  })
}
