// Sites, and how long it takes to get from one to another.
import error
import json { Json }
import sql { Row }
import server/db { Page, Tx }
import server/http { Created }
import server/verbs { Verbs }
import ./access { Coordinator, User }
import ./accounts { Added, Name }
import ./eligibility { TripMinutes }
import ./lists { Paging }
import ./rechecks

pub fn add_routes(edit router: http.Router<access.Identity>) {
  router.change("POST /sites", add_site)
  router.read("GET /sites", list_sites)
  router.change("PUT /travel-times/:from/:to", set_travel_time)
  router.read("GET /travel-times", list_travel_times)
}

data NewSite is Json { name: Name }

fn add_site(coordinator: Coordinator, edit tx: Tx, new: NewSite) -> Created<Added> {
  id = tx.execute_one<Int>("""
    insert into {access.sites(coordinator)} (name) values ({new.name})
    on conflict (name) do nothing returning id
    """)
    else fail error.conflict("A site already has that name.", code: "name_taken")
  Created(Added { id })
}

data Site is Json, Row { id: Int, name: Text }

fn list_sites(_: User, paging: Paging) -> Page<Site> {
  db.page<Site>(access.visible_sites(), "id", paging.page())
}

pub fn exists(edit tx: Tx, id: Int) -> Bool {
  tx.find<Site>(access.visible_sites(), id) is not none
}

data NewTravelTime is Json { minutes: TripMinutes }

// This sets one direction, since the way back may take longer.
fn set_travel_time(coordinator: Coordinator, edit tx: Tx, from: Int, to: Int, new: NewTravelTime) {
  if not exists(edit tx, from) or not exists(edit tx, to) { fail error.not_found() }
  error.check(from != to, "There's no travel within one site.")
  tx.execute("""
    insert into {access.travel_times(coordinator)} (from_site_id, to_site_id, minutes)
    values ({from}, {to}, {new.minutes})
    on conflict (from_site_id, to_site_id) do update set minutes = excluded.minutes
    """)
  rechecks.after_trip_change(edit tx, from, to)
}

pub data TravelTime is Json, Row { from_site_id: Int, to_site_id: Int, minutes: TripMinutes }

fn list_travel_times(_: User, paging: Paging) -> Page<TravelTime> {
  db.page<TravelTime>(access.visible_travel_times(), "from_site_id, to_site_id", paging.page())
}
