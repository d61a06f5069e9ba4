// The coordinators' report of places whose holders are no longer eligible for them. Nobody loses a
// place when their facts change, so this is where such a change shows.
import error
import format
import json { Json }
import sql { Row }
import tasks
import server/db { Page, Tx }
import server/http
import server/verbs { Verbs }
import ./access { Coordinator }
import ./eligibility { Obstacle, Route }
import ./facts
import ./lists { Filter, Paging }

pub fn add_routes(edit router: http.Router<access.Identity>) {
  // Without a time limit of its own, only two long reports could run on a core at once.
  router.with(
    http.Options { time_limit: 30s },
    group => group.query("GET /conflicts", list_conflicts),
  )
}

data Place is Json, Row {
  shift_id: Int,
  title: Text,
  starts_at: Moment,
  ends_at: Moment,
  volunteer_id: Int,
  volunteer_name: Text,
}

data Conflict is Json { place: format.Flat<Place>, obstacles: List<Obstacle> }

// This many places are judged at a time, which bounds the facts that are in memory.
const batch_size = 1000

fn list_conflicts(
  coordinator: Coordinator,
  edit tx: Tx,
  filter: Filter,
  paging: Paging,
) -> Page<Conflict> {
  (places, wanted) = (unended_places(coordinator, filter), paging.page())

  // One more than fits on the page shows that there's another.
  var found = List<Conflict>(), after = wanted.after
  while found.size <= wanted.limit {
    batch = page_of(edit tx, places, db.PageRequest { after, limit: batch_size })
    found.append(conflicts_among(edit tx, batch.items))
    after = batch.next else break
  }

  next = cursor_after(edit tx, places, found, wanted.limit)
  found.truncate(wanted.limit)
  Page { items: found, next }
}

fn unended_places(coordinator: Coordinator, filter: Filter) -> sql.Rows<Place> {
  rows: sql.Rows<Place> = """
    select signup.shift_id, shift.title, shift.starts_at, shift.ends_at, signup.volunteer_id,
      account.name as volunteer_name
    from {access.shifts(coordinator)}
      join {access.all_signups()} on signup.shift_id = shift.id
      join {access.accounts(coordinator)} on account.id = signup.volunteer_id
    where shift.ends_at > {Clock.now()}
    """
  filter.applied_to(rows)
}

fn page_of(edit tx: Tx, places: sql.Rows<Place>, wanted: db.PageRequest) -> Page<Place> {
  tx.page<Place>(places, "starts_at, shift_id, volunteer_id", wanted)
}

// Returns the `next` of a page that has the first `limit` of these. Only the library can write one,
// so it's asked for that page of their places.
fn cursor_after(edit tx: Tx, places: sql.Rows<Place>, found: [Conflict], limit: Int) -> Text? {
  if found.size <= limit { return none }
  shift_ids = found.map(conflict => conflict.place.value.shift_id)
  volunteer_ids = found.map(conflict => conflict.place.value.volunteer_id)
  theirs = places.where("""
    (shift_id, volunteer_id) in (
      select * from unnest({shift_ids}::bigint[], {volunteer_ids}::bigint[]))
    """)
  page_of(edit tx, theirs, db.PageRequest { limit }).next
}

// Crowded schedules are slow to go through, and a request that holds its core for long is stopped.
fn share_the_core() {
  if not tasks.yield_now() {
    fail error.unavailable("The report was canceled or ran out of time.")
  }
}

fn conflicts_among(edit tx: Tx, places: [Place]) -> List<Conflict> {
  if places.is_empty() { return [] }
  known = facts.batch(
    edit tx,
    places.map(place => place.shift_id),
    places.map(place => place.volunteer_id),
  )

  var routes = List<Route>()
  for place in places {
    share_the_core()
    slot = known.shift(place.shift_id).slot
    routes.append(eligibility.routes_to_keeping(known.volunteer(place.volunteer_id), slot))
  }

  trips = facts.travel_times(edit tx, routes)
  var found = List<Conflict>()
  for place in places {
    share_the_core()
    holder = known.volunteer(place.volunteer_id)
    obstacles = eligibility.obstacles_to_keeping(holder, known.shift(place.shift_id), trips)
    if not obstacles.is_empty() {
      found.push(Conflict { place: format.Flat(place), obstacles })
    }
  }

  found
}
