stet 55 sha384:26ddffcae810c9e652173bd82c143449b901fbec22662ef3d37be99e9c436ea6b13803723d2f2c6d0cbd96cded67af8a

// All that this program may access.
limits src/main.stet
  may listen on ($HOST or 127.0.0.1):($PORT or 8080)
  may connect to $DATABASE_URL

  // One file says which rows a statement can reach. Plain SQL could reach any.
  only src/access may use server/tables
  nobody may use db.unchecked

  // A route takes one of src/access's callers, which check that its token is still current, and
  // have writes take turns by one lock.
  nobody may use http.SignedIn.admit, http.Staff.admit, http.MaybeStaff.admit, verbs.HasRole.admit
  only src/access may use owned.any_tenant

  // These reach every volunteer's rows, whoever is calling.
  only src/facts may use src/access.all_volunteers, src/access.all_skills, src/access.all_clearances
  only src/conflicts, src/facts, src/lapses, src/roster, src/shifts, src/takers may use src/access.all_signups
  only src/roster, src/shifts, src/takers, src/waitlists may use src/access.all_waitlists
  only src/conflicts, src/moves, src/offers, src/takers may use src/facts.volunteers, src/facts.batch
  only src/offers may use src/access.signups_to_give
  only src/offers may use src/access.waitlists_to_promote, src/access.pass_overs_to_record
  only src/notices may use src/access.notices_to_record
