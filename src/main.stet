// An HTTP service that signs volunteers up for shifts. Any number of copies can share its database.
// NOTES.md lists the rules that must always hold, and README.md says how they're checked.

import cores
import keys
import settings
import system
import server/config
import server/db { Db }
import server/http
import ./access { Role }
import ./accounts
import ./assignments
import ./conflicts
import ./database
import ./grants
import ./lapses
import ./moves
import ./notices
import ./offers
import ./queue
import ./roster
import ./shifts
import ./signups
import ./sites
import ./volunteers
import ./waitlists

// These cover every route, including any that are added later.

// A write waits for its turn before it reads any facts or saves anything.
claim never uses Db.write except [
  db.Tx.execute,
  db.Tx.execute_one,
  db.Tx.execute_all,
  db.Tx.must_change,
  db.Tx.insert_all,
]

claim before db.Tx.one(_, _) inside db.change, db.snapshot { db.Tx.lock returned _ }
claim before db.Tx.all(_, _) inside db.change, db.snapshot { db.Tx.lock returned _ }
claim before db.Tx.execute(_, _) inside db.change { db.Tx.lock returned _ }
claim before db.Tx.execute_one(_, _) inside db.change { db.Tx.lock returned _ }
claim before db.Tx.execute_all(_, _) inside db.change { db.Tx.lock returned _ }
claim before db.Tx.must_change(_, _) inside db.change { db.Tx.lock returned _ }
claim before db.Tx.insert_all(_, _, _) inside db.change { db.Tx.lock returned _ }

// An offer is made to a shift's waitlist in order, and then to at most one more person. Both were
// read in the same transaction. The claim on `offers.make` covers the rest of what it's given.
claim never uses queue.offer except [offers.make]

claim before offers.make(_, shift, ids) inside db.change {
  (last roster.find(_, _) returned found and found == shift)
    and (last roster.Shift.waiting(of, _) returned waiting
      and of == shift
      and waiting.is_prefix_of(ids)
      and ids.size <= waiting.size + 1)
}

// A shift's places go to exactly those whom the transaction's latest offer chose for that shift.
claim never uses access.signups_to_give except [offers.give_places]
claim never uses access.waitlists_to_promote except [offers.give_places]

claim before offers.give_places(_, shift_id, ids) inside db.change {
  last queue.offer(_, shift, _, _) returned turns
    and shift.slot.shift_id == shift_id
    and ids == queue.chosen(turns)
}

// A place that was offered as a leaver's isn't given until they've been taken off that shift.
claim before offers.give_places(_, shift_id, _) inside db.change {
  last offers.make(_, _, _, leaver) returned _
    and if leaver is some(id) { grants.take_off(_, _, shift_id, id) returned _ }
}

// Those who are recorded as passed over are exactly the rest of that offer, with its reasons.
claim never uses access.pass_overs_to_record except [offers.record_pass_overs]

claim before offers.record_pass_overs(_, shift_id, recorded) inside db.change {
  last queue.offer(_, shift, _, _) returned turns
    and shift.slot.shift_id == shift_id
    and recorded == queue.passed_over(turns)
}

fn add_routes(edit router: http.Router<access.Identity>) {
  accounts.add_routes(edit router)
  volunteers.add_routes(edit router)
  sites.add_routes(edit router)
  shifts.add_routes(edit router)
  moves.add_routes(edit router)
  signups.add_routes(edit router)
  assignments.add_routes(edit router)
  waitlists.add_routes(edit router)
  lapses.add_routes(edit router)
  conflicts.add_routes(edit router)
  notices.add_routes(edit router)
  router.health("/healthz", () => true)
}

// HOSTS lists the names that the server answers to, and DATABASE_URL names the database.
pub fn main() {
  system.private_file_modes()  // so that this machine's other users can't read what it saves
  host = settings.host("HOST") else "127.0.0.1"
  port = settings.port("PORT") else 8080
  admin_token = Keys.get("ADMIN_TOKEN") else fail config.invalid("ADMIN_TOKEN", "it isn't set")
  if not keys.has_min_size(admin_token, 16) {
    fail config.invalid("ADMIN_TOKEN", "it's under 16 bytes, so it could be guessed")
  }

  http_config = http.Config { max_body: 65_536, staff_role: Int(Role.coordinator) }

  // Check the settings first, since a migration can't be undone.
  http_config.validate(host)

  // Writes take turns by the lock in access.stet, and each has to see what the last one saved. A
  // serializable one wouldn't, and a long one would be rolled back for each short one that it met.
  var opened = db.open_from_settings(db.all_read_committed())
  opened.migrate<database.Migrations>()

  cores.each(config.core_count(port), _ => {
    with Db = opened {
      http.serve(
        host,
        port,
        http_config,
        request => access.sign_in(request, admin_token),
        http.json_errors,
        add_routes,
      )
    }
  })
}
