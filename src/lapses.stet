// The coordinators' report of people who won't be cleared for a shift that they have a place on.
// That happens when a clearance is shortened or withdrawn after the place was given.
import json { Json }
import sql { Row }
import server/db { Page }
import server/http
import server/verbs { Verbs }
import ./access { Coordinator }
import ./lists { Paging }

pub fn add_routes(edit router: http.Router<access.Identity>) {
  router.read("GET /lapses", list_lapses)
}

data Lapse is Row {
  shift_id: Int,
  title: Text,
  starts_at: Moment,
  ends_at: Moment,
  volunteer_id: Int,
  volunteer_name: Text,
  clearance: Text,
  expires_at: Moment?,  // None if the clearance was withdrawn.
}

Lapse is Json { writes_null = true }

// A shift that's under way is included, since there's still time to act.
fn list_lapses(coordinator: Coordinator, paging: Paging) -> Page<Lapse> {
  lapses: sql.Rows<Lapse> = """
    select signup.shift_id, shift.title, shift.starts_at, shift.ends_at, signup.volunteer_id,
      account.name as volunteer_name, required.name as clearance, clearance.expires_at
    from {access.shifts(coordinator)}
      cross join unnest(shift.required_clearances) as required (name)
      join {access.all_signups()} on signup.shift_id = shift.id
      join {access.accounts(coordinator)} on account.id = signup.volunteer_id
      left join {access.clearances(coordinator)}
        on clearance.volunteer_id = signup.volunteer_id and clearance.name = required.name
    where shift.ends_at > {Clock.now()}
      and (clearance.expires_at is null or clearance.expires_at < shift.ends_at)
    """
  db.page<Lapse>(lapses, "starts_at, shift_id, volunteer_id, clearance", paging.page())
}
