// Volunteers, and the skills, clearances and caps that coordinators record for them.
import error
import json { Json }
import sql { Row }
import server/db { Page, Tx }
import server/http { Created }
import server/verbs { Verbs }
import ./access { Coordinator, User }
import ./accounts { Added, Name }
import ./bodies { NoBody }
import ./eligibility { CapHours }
import ./lists { Paging }
import ./rechecks

pub fn add_routes(edit router: http.Router<access.Identity>) {
  router.change("POST /volunteers", add_volunteer)
  router.read("GET /volunteers", list_volunteers)
  router.query("GET /volunteers/:id", show_volunteer)
  router.change("PUT /volunteers/:id/weekly-cap", set_cap)
  router.change("PUT /volunteers/:id/skills/:skill", record_skill)
  router.change("DELETE /volunteers/:id/skills/:skill", withdraw_skill)
  router.change("PUT /volunteers/:id/clearances/:clearance", record_clearance)
  router.change("DELETE /volunteers/:id/clearances/:clearance", withdraw_clearance)
}

// The name of a skill or a clearance. They're compared exactly, so there's one way to spell each.
pub type Qualification = Text
  where 1 <= it.size <= 64 and it.bytes.all(c => c is 'a'..='z' | '0'..='9' | '-'),
    "must be 1 to 64 lower-case letters, digits and hyphens"

data NewVolunteer is Json { name: Name, weekly_cap_hours: CapHours }

fn add_volunteer(coordinator: Coordinator, edit tx: Tx, new: NewVolunteer) -> Created<Added> {
  id = accounts.add(coordinator, edit tx, new.name, :volunteer)
  tx.execute("""
    insert into {access.volunteers(coordinator)} (id, weekly_cap_hours)
    values ({id}, {new.weekly_cap_hours})
    """)
  Created(Added { id })
}

data Summary is Json, Row { id: Int, name: Text, weekly_cap_hours: Int }

fn summaries(user: User) -> sql.Rows<Summary> {
  """
    select volunteer.id, account.name, volunteer.weekly_cap_hours
    from {access.visible_volunteers(user)} join {access.visible_accounts(user)} using (id)
    """
}

fn list_volunteers(user: User, paging: Paging) -> Page<Summary> {
  db.page<Summary>(summaries(user), "id", paging.page())
}

data Clearance is Json, Row { name: Text, expires_at: Moment }

data Profile is Json {
  id: Int,
  name: Text,
  weekly_cap_hours: Int,
  skills: List<Text>,
  clearances: List<Clearance>,
}

fn show_volunteer(user: User, edit tx: Tx, id: Int) -> Profile {
  summary = error.found(tx.find<Summary>(summaries(user), id))
  skills = tx.all<Text>(
    "select name from {access.visible_skills(user)} where volunteer_id = {id} order by name"
  )
  clearances = tx.all<Clearance>("""
    select name, expires_at from {access.visible_clearances(user)}
    where volunteer_id = {id} order by name
    """)
  Profile { id, name: summary.name, weekly_cap_hours: summary.weekly_cap_hours, skills, clearances }
}

data NewCap is Json { weekly_cap_hours: CapHours }

fn set_cap(coordinator: Coordinator, edit tx: Tx, id: Int, new: NewCap) {
  tx.must_change("""
    update {access.volunteers(coordinator)} set weekly_cap_hours = {new.weekly_cap_hours}
    where id = {id}
    """)
  rechecks.after_volunteer_change(edit tx, id)
}

pub fn exists(coordinator: Coordinator, edit tx: Tx, id: Int) -> Bool {
  tx.one<Int>("select id from {access.volunteers(coordinator)} where id = {id}") is not none
}

fn check_exists(coordinator: Coordinator, edit tx: Tx, id: Int) {
  if not exists(coordinator, edit tx, id) { fail error.not_found() }
}

fn record_skill(coordinator: Coordinator, edit tx: Tx, id: Int, skill: Qualification, _: NoBody) {
  check_exists(coordinator, edit tx, id)
  tx.execute("""
    insert into {access.skills(coordinator)} (volunteer_id, name) values ({id}, {skill})
    on conflict (volunteer_id, name) do nothing
    """)
  rechecks.after_volunteer_change(edit tx, id)
}

fn withdraw_skill(coordinator: Coordinator, edit tx: Tx, id: Int, skill: Qualification, _: NoBody) {
  tx.must_change(
    "delete from {access.skills(coordinator)} where volunteer_id = {id} and name = {skill}"
  )
}

data Expiry is Json { expires_at: Moment }

// The new expiry replaces the old one, whether it's later or sooner.
fn record_clearance(
  coordinator: Coordinator,
  edit tx: Tx,
  id: Int,
  clearance: Qualification,
  new: Expiry,
) {
  check_exists(coordinator, edit tx, id)
  tx.execute("""
    insert into {access.clearances(coordinator)} (volunteer_id, name, expires_at)
    values ({id}, {clearance}, {new.expires_at})
    on conflict (volunteer_id, name) do update set expires_at = excluded.expires_at
    """)
  rechecks.after_volunteer_change(edit tx, id)
}

fn withdraw_clearance(
  coordinator: Coordinator,
  edit tx: Tx,
  id: Int,
  clearance: Qualification,
  _: NoBody,
) {
  tx.must_change(
    "delete from {access.clearances(coordinator)} where volunteer_id = {id} and name = {clearance}"
  )
}
