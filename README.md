# Volunteer shifts

This is an HTTP service that signs volunteers up for a charity's shifts, and keeps its data in
Postgres. Coordinators publish shifts, and record each volunteer's skills and clearances. A clearance
is an approval that expires, such as a background check. Volunteers claim places or join waitlists.

Someone is *eligible* for a shift if they have its required skills, stay cleared until it ends, have no
overlapping place, can travel from their shift before it and to their shift after it, and stay within
their cap on hours in each week that it touches. Nobody else is given a place.

When a place opens, the service makes an *offer*: it goes down the waitlist in order, and promotes the
first person who is eligible now. They don't have to accept. Everyone ahead of them keeps their
position, and gets a *pass-over*, which is a record of why they weren't eligible. If nobody is
eligible, the place stays free, and anyone eligible may claim it. Any change that might make someone
eligible, such as a new skill, ends with a *recheck*, which offers the free places again.

NOTES.md has the rules that must always hold, and the finer points.

## Starting it
You need Stet, and Postgres 14 or later. Run these commands in bash, from this folder:

```sh
stet build                                   # This writes tmp/main.
export ADMIN_TOKEN=$(openssl rand -hex 16)   # This is the first coordinator's token.
kit/bin/with-database tmp/main > tmp/server.log 2>&1 &
until curl -fs 127.0.0.1:8080/healthz; do sleep 1; done
```

The last command waits until the service answers. If it never does, tmp/server.log says why. The
service won't start unless ADMIN_TOKEN has at least 16 bytes. It listens on 127.0.0.1:8080, unless you
set HOST or PORT.

It creates its tables in the database that DATABASE_URL names. If that isn't set, `with-database` starts
a database for development. Any number of copies can share a database, and their writes take turns by
a lock in it. If an older build has used yours, read the warnings below first.

## An example
Ann has the only place on a shift that requires a `dbs` clearance. Bob, who has none, is first on the
waitlist, and Cy is second. Paste this into the same shell, while the database is still new. Each comment
that begins with `#>` shows a reply, with `…` for what's left out.

```sh
api() {  # api TOKEN METHOD PATH [BODY]
  curl -s "127.0.0.1:8080$3" -X "$2" -H "Authorization: Bearer $1" \
    -H "Content-Type: application/json" -d "${4:-}" -w '\n'
}

# The coordinator adds a site, three volunteers, two clearances and the shift.
api $ADMIN_TOKEN POST /sites '{"name": "Hall"}'                             #> {"id":1}
api $ADMIN_TOKEN POST /volunteers '{"name": "Ann", "weekly_cap_hours": 8}'  #> {"id":2}
api $ADMIN_TOKEN POST /volunteers '{"name": "Bob", "weekly_cap_hours": 8}'  #> {"id":3}
api $ADMIN_TOKEN POST /volunteers '{"name": "Cy", "weekly_cap_hours": 8}'   #> {"id":4}
api $ADMIN_TOKEN PUT /volunteers/2/clearances/dbs '{"expires_at": "2101-01-01T00:00:00Z"}'
api $ADMIN_TOKEN PUT /volunteers/4/clearances/dbs '{"expires_at": "2101-01-01T00:00:00Z"}'
api $ADMIN_TOKEN POST /shifts '{"title": "Youth club", "site_id": 1, "capacity": 1,
  "starts_at": "2100-05-01T17:00:00Z", "ends_at": "2100-05-01T20:00:00Z",
  "required_skills": [], "required_clearances": ["dbs"]}'                   #> {"id":1}

# Each volunteer is issued a token. Ann claims the place, and the others join the waitlist.
ANN=$(api $ADMIN_TOKEN POST /accounts/2/token | cut -d'"' -f4)
BOB=$(api $ADMIN_TOKEN POST /accounts/3/token | cut -d'"' -f4)
CY=$(api $ADMIN_TOKEN POST /accounts/4/token | cut -d'"' -f4)
api $ANN POST /shifts/1/signups   #> {"shift_id":1,"volunteer_id":2}
api $BOB POST /shifts/1/waitlist  #> {"status":"waiting","position":1}
api $CY POST /shifts/1/waitlist   #> {"status":"waiting","position":2}

# Ann gives up her place. Bob is passed over but stays first, and Cy is promoted.
api $ANN DELETE /shifts/1/signups/2
api $BOB GET /pass-overs  #> {"items":[{…"obstacles":[{"reason":"missing_clearance","clearance":"dbs"}]…}]}
api $BOB GET /waitlist    #> {"items":[{…"shift_id":1,"volunteer_id":3,"position":1,…}]}
api $CY GET /signups      #> {"items":[{"shift_id":1,"volunteer_id":4,…}]}
api $CY GET /notices      #> {"items":[{…"kind":"promoted","shift_id":1,…}]}

# Cy's clearance is withdrawn. Cy keeps the place, and the lapse report shows the problem.
api $ADMIN_TOKEN DELETE /volunteers/4/clearances/dbs
api $ADMIN_TOKEN GET /lapses  #> {"items":[{…"volunteer_name":"Cy","clearance":"dbs","expires_at":null}]}
```

To stop the service, run `kill $!`.

## Warnings
- Skills never expire. Record anything that does, such as a first-aid certificate, as a clearance.
- To shut someone out, issue them a new token and don't hand it over. A volunteer who's shut out keeps
  their places and waitlists, and can be promoted, until a coordinator takes them off.
- A volunteer's token outlives the coordinator who issued it. So after shutting out a coordinator,
  replace any tokens that they may have kept.
- A list ignores a filter that it doesn't have, and the lapse report has none.
- `/healthz` doesn't ask the database, so it can answer 200 while other requests fail.

Take care with older builds:
- A build from before writes took turns ignores the lock. So stop its copies before starting this
  build's, and the other way round if you go back.
- A build from before assignments can't list notices once anyone has been assigned.
- Early builds let any coordinator add coordinators and issue their tokens. Those still work, and
  nothing records who made them, so the first coordinator should replace each one's token once.

## Routes
In this table, C is a coordinator, and V is a volunteer. "Own" means that a volunteer reaches only
their own rows.

| Route | Who | Body, or what it does |
|-|-|-|
| `POST /coordinators` | The first C | `name` |
| `GET /coordinators` | C | Each one's `id` and `name` |
| `POST /volunteers` | C | `name`, `weekly_cap_hours` |
| `POST /accounts/:id/token` | C | Returns a new `token`, and ends the last one. Only the first C may ask for a coordinator's. To replace account 1's, change ADMIN_TOKEN and restart |
| `GET /volunteers`, `GET /volunteers/:id` | C, own | The second has their skills and clearances |
| `PUT /volunteers/:id/weekly-cap` | C | `weekly_cap_hours` |
| `PUT`, `DELETE /volunteers/:id/skills/:skill` | C | |
| `PUT`, `DELETE /volunteers/:id/clearances/:clearance` | C | `expires_at`, for a `PUT` |
| `POST /sites` | C | `name` |
| `PUT /travel-times/:from/:to` | C | `minutes`, from one site's id to another's |
| `POST /shifts` | C | The fields in the example, which are all required |
| `PUT /shifts/:id/capacity` | C | `capacity` |
| `POST /shifts/:id/move` | C | `site_id`, `starts_at`, `ends_at`, and `release`, which is false if left out |
| `DELETE /shifts/:id` | C | Calls the shift off |
| `GET /sites`, `/travel-times`, `/shifts`, `/shifts/:id` | C, V | `/shifts` lists those that haven't ended |
| `POST /shifts/:id/signups` | V | Claims a place |
| `POST /shifts/:id/assign` | C | Gives `volunteer_id` a place. With `in_place_of`, that person comes off the shift |
| `POST /shifts/:id/waitlist` | V | Joins the waitlist |
| `DELETE /shifts/:id/signups/:volunteer_id` | C, own | Gives up a place |
| `DELETE /shifts/:id/waitlist/:volunteer_id` | C, own | Leaves the waitlist |
| `GET /signups`, `/waitlist`, `/pass-overs` | C, own | Filter by `?shift_id=` and `?volunteer_id=` |
| `GET /notices` | C, own | Newest first, with the same filters |
| `GET /lapses` | C | Each shift, person and required clearance that won't last |
| `GET /conflicts` | C | Each place whose holder is no longer eligible for it. It has the same filters |
| `GET /healthz` | Anyone | Says that the server is running. It doesn't ask the database |

### Lists, bodies and errors
A list is `{"items": […], "next": …}`. A page has up to 200 items, and `?limit=` asks for any number
from 1 to 200. For the next page, send `next` as `?after=`. The last page has no `next`.

A write gets 400 if its body has a field that the route doesn't take. If it takes none, the body has
to be absent, empty or `{}`. A 401 or a 403 comes first. A write that's repeated with the same
`idempotency-key` header is done once, apart from issuing a token.

An error has an `error` message, and a 409 has a `code`. A `not_eligible` refusal and a pass-over both
list their `obstacles`. Each has a `reason`, with details: `missing_skill`, `missing_clearance`,
`clearance_lapses`, `overlap`, `too_little_travel_time`, `travel_time_unknown` or `over_weekly_cap`.

### Assignments
A coordinator can assign a volunteer to a free place, or as a *stand-in* who replaces someone else. An
assignment is judged and answered as a claim is. A full shift can take a stand-in, but not ahead of
someone eligible on its waitlist.

A refusal changes nothing, and is the first of these that applies: 404, `shift_started`, 400 if
`volunteer_id` isn't a volunteer's, `already_signed_up`, `not_signed_up` if `in_place_of` has no place,
`shift_full` if none is left for the volunteer, and `not_eligible`.

### Moves
A move keeps a shift's staff and its waitlist. If any of the staff wouldn't be eligible at the new time
and site, it gets 409 `staff_not_eligible`, whose `volunteers` has each one's `volunteer_id`,
`volunteer_name` and `obstacles`. With `release`, they lose their places instead, and the reply lists
them as `released`. Any free places then go to the waitlist.

### Conflicts
The conflict report covers every place on a shift that hasn't ended. An item has the `shift_id`,
`title`, `starts_at`, `ends_at`, `volunteer_id`, `volunteer_name` and all of its `obstacles`. They're
in order of start, shift and volunteer, and an empty first page means that all is well.

### Notices
A notice has an `id`, `created_at`, `volunteer_id` and `kind`, and the shift's `shift_id`, `title`,
`site_id`, `starts_at` and `ends_at` as they then stood, which for a move are the new ones. `had_place`
says whether the person had a place on it just before.

| `kind` | Who gets it | It also has |
|-|-|-|
| `promoted` | Whoever gets a place from the waitlist, even at once on joining | |
| `assigned` | Whoever a coordinator put on the shift. If they were waiting, it stands instead of `promoted` | |
| `moved` | Everyone who keeps their place or was waiting, if the time or site changed | `was`, with the old `site_id`, `starts_at` and `ends_at` |
| `released` | Whoever a move cost their place | `was` and `obstacles` |
| `removed` | Whoever a coordinator took off the shift or its waitlist, or replaced with a stand-in | |
| `called_off` | Everyone who had a place or was waiting | |

## What's checked
`stet prove` checks the proofs, and `stet test --scripts` runs the tests, including the example above.

**These are proved,** about what the service decides from the records that it has loaded, and what it
then asks the database to save:
- **Eligibility** is decided exactly as it's described above, with every true reason and no other. A
  place that's already held is judged against its holder's other places. Only the cap, the required
  skills and clearances, the places within 7 days and the trips to and from the neighboring places
  matter. Withdrawing a skill or a clearance never makes anyone eligible.
- **An offer** follows the waitlist as it was loaded, and then comes to anyone who is claiming or being
  assigned. It chooses only eligible people, and no more than there are places. It passes over only
  those who aren't eligible, and an eligible person goes without only if every place went to someone
  ahead. It uses records that were loaded in the same transaction, for a shift that hadn't started by
  then. The places and pass-overs that are saved are exactly the offer's, with its reasons.
- **A claim or an assignment** is granted only if the place that its answer names is saved. If the
  volunteer isn't chosen, no place changes, and there's no pass-over or notice. Only the person to be
  replaced can be taken off, and only once their stand-in is chosen, who then gets the place unless the
  whole request fails.
- **A move** is saved only for a shift that hadn't started. It releases exactly those who aren't
  eligible at the new time and site, with their reasons, and only if `release` is true. It gets
  `staff_not_eligible` only if someone isn't eligible and `release` is false, and then isn't saved and
  leaves no notice.
- **Every write** takes a lock before it reads a shift's or a person's facts, or saves anything.

**The database checks at every commit** that no shift has more people than places, and that each new
place's holder is eligible. It doesn't check the places that are kept when a shift moves.

**Everything else is only tested,** which includes these:
- The right rows are loaded and saved, a waitlist is read in order, and each offer and recheck is made
  and saved when it should be. An assignment acts on the two people in the request, and the one who's
  replaced does come off and frees a place. The replies, refusals, notices and both reports are right.
  For these, the server is compared with a plain model on generated requests.
- All writes take the same lock, it keeps them apart, and a request that fails is undone. The tests
  inject faults, race requests, and race two real copies of the server.
- Each caller sees and changes only what they may, a replaced token stops working, and no write ignores
  part of its body. These are tried on every route that they apply to.
- The limits on sizes and times hold. The scripts in test/ time large requests, and count the rows that
  they read.
