# Volunteer shifts

An HTTP service on Postgres that signs volunteers up for a charity's shifts. It checks skills,
clearances, travel time and weekly hours, and promotes people from waitlists in order. NOTES.md has
the choices made where SPEC.md is silent.

## Running it
Build it with `stet build`, which writes tmp/main. It needs Postgres 14 or later, and creates its own
tables. Any number of copies can share a database, and their writes take turns by a lock in it.

Take care with older builds:
- One from before writes took turns ignores that lock. So stop its copies before starting this build's,
  and the other way round if you go back.
- One from before assignments can't list notices once anyone has been assigned.

To start it:

    export ADMIN_TOKEN=$(openssl rand -hex 16)   # the first coordinator's token
    kit/bin/with-database tmp/main &             # uses DATABASE_URL, or else a development database

It listens on 127.0.0.1:8080, unless you set HOST or PORT. On a new database:

    api() { curl -s "127.0.0.1:8080$3" -X "$2" -H "Authorization: Bearer $1" ${4:+--json} ${4:+"$4"}; }
    api $ADMIN_TOKEN POST /sites '{"name": "Hall"}'                                # {"id":1}
    api $ADMIN_TOKEN POST /volunteers '{"name": "Ann", "weekly_cap_hours": 8}'     # {"id":2}
    ANN=$(api $ADMIN_TOKEN POST /accounts/2/token | cut -d'"' -f4)
    api $ADMIN_TOKEN POST /shifts '{"title": "Youth club", "site_id": 1, "capacity": 2,
      "starts_at": "2040-05-01T17:00:00Z", "ends_at": "2040-05-01T20:00:00Z",
      "required_skills": [], "required_clearances": ["dbs"]}'                      # {"id":1}
    api $ANN POST /shifts/1/signups      # 409, with the obstacle "missing_clearance"
    api $ANN POST /shifts/1/waitlist     # {"status":"waiting","position":1}
    api $ADMIN_TOKEN PUT /volunteers/2/clearances/dbs '{"expires_at": "2041-01-01T00:00:00Z"}'
    api $ANN GET /signups                # Ann has been promoted.
    api $ADMIN_TOKEN DELETE /volunteers/2/clearances/dbs
    api $ADMIN_TOKEN GET /lapses         # The youth club, with Ann's clearance.

## Routes
C is a coordinator, and V is a volunteer. "Own" means that a volunteer reaches only their own rows.

| Route | Who | Body, or what it does |
|-|-|-|
| `POST /coordinators` | The first C | `name` |
| `GET /coordinators` | C | Each one's `id` and `name` |
| `POST /volunteers` | C | `name`, `weekly_cap_hours` |
| `POST /accounts/:id/token` | C | Returns a new `token`, and ends the last one. Only the first C may ask for a coordinator's. Account 1's is always ADMIN_TOKEN |
| `GET /volunteers`, `GET /volunteers/:id` | C, own | The second has their skills and clearances |
| `PUT /volunteers/:id/weekly-cap` | C | `weekly_cap_hours` |
| `PUT`, `DELETE /volunteers/:id/skills/:skill` | C | |
| `PUT`, `DELETE /volunteers/:id/clearances/:clearance` | C | `expires_at`, for a `PUT` |
| `POST /sites` | C | `name` |
| `PUT /travel-times/:from/:to` | C | `minutes`, from one site's id to another's |
| `POST /shifts` | C | As above |
| `PUT /shifts/:id/capacity` | C | `capacity` |
| `POST /shifts/:id/move` | C | `site_id`, `starts_at`, `ends_at`, and `release`, which is false if left out |
| `DELETE /shifts/:id` | C | Calls the shift off |
| `GET /sites`, `/travel-times`, `/shifts`, `/shifts/:id` | C, V | `/shifts` lists those that haven't ended |
| `POST /shifts/:id/signups` | V | Claims a place |
| `POST /shifts/:id/assign` | C | Gives `volunteer_id` a place. With `in_place_of`, that person comes off the shift |
| `POST /shifts/:id/waitlist` | V | Joins the waitlist |
| `DELETE /shifts/:id/signups/:volunteer_id` | C, own | Gives up a place |
| `DELETE /shifts/:id/waitlist/:volunteer_id` | C, own | Leaves the waitlist |
| `GET /signups`, `/waitlist`, `/pass-overs` | C, own | Filter by `?shift_id=` and `?volunteer_id=` |
| `GET /notices` | C, own | Newest first, with the same filters |
| `GET /lapses` | C | Each shift, person and required clearance that won't last |
| `GET /conflicts` | C | Each place whose holder is no longer eligible for it. It has the same filters |
| `GET /healthz` | Anyone | Says that the server is running. It doesn't ask the database |

Skills never expire. Record anything that does, such as a first-aid certificate, as a clearance.

To shut someone out, issue them a new token and don't hand it over. A volunteer's token outlives the
coordinator who issued it, so after shutting out a coordinator, replace any that they may have kept.
A volunteer who's shut out keeps their places and waitlists, and can be promoted, until a coordinator
takes them off.

A list is `{"items": […], "next": …}`. For the next page, send `next` as `?after=`. A filter that a
list doesn't have is ignored, and the lapse report has none.

A write gets 400 if its body has a field that the route doesn't take. If it takes none, the body has
to be absent, empty or `{}`. A 401 or a 403 comes first. A write that's repeated with the same
`idempotency-key` header is done once, apart from issuing a token.

An error has an `error` message, and a 409 has a `code`. A `not_eligible` refusal and a pass-over both
list their `obstacles`. Each has a `reason`, with details: `missing_skill`, `missing_clearance`,
`clearance_lapses`, `overlap`, `too_little_travel_time`, `travel_time_unknown` or `over_weekly_cap`.

An assignment is answered as a claim is. A full shift can take a stand-in, but not ahead of someone
eligible on its waitlist. A refusal changes nothing, and is the first of these that applies: 404,
`shift_started`, 400 if `volunteer_id` isn't a volunteer's, `already_signed_up`, `not_signed_up` if
`in_place_of` has no place, `shift_full` if none is left for the volunteer, and `not_eligible`.

The conflict report covers every place on a shift that hasn't ended. An item has the `shift_id`,
`title`, `starts_at`, `ends_at`, `volunteer_id`, `volunteer_name` and all of its `obstacles`. They're
in order of start, shift and volunteer, and an empty first page means that all is well.

A move keeps a shift's staff and its waitlist. If any of the staff wouldn't be eligible at the new time
and site, it gets 409 `staff_not_eligible`, whose `volunteers` has each one's `volunteer_id`,
`volunteer_name` and `obstacles`. With `release`, they lose their places instead, and the reply lists
them as `released`. The waitlist is then offered any free places.

A notice has an `id`, `created_at`, `volunteer_id` and `kind`, and the shift's `shift_id`, `title`,
`site_id`, `starts_at` and `ends_at` as they then stood, which for a move are the new ones. `had_place`
says whether the person had a place on it just before.

| `kind` | Who gets it | It also has |
|-|-|-|
| `promoted` | Whoever gets a place from the waitlist, even at once on joining | |
| `assigned` | Whoever a coordinator put on the shift. If they were waiting, it stands instead of `promoted` | |
| `moved` | Everyone who keeps their place or was waiting, if the time or site changed | `was`, with the old `site_id`, `starts_at` and `ends_at` |
| `released` | Whoever a move cost their place | `was` and `obstacles` |
| `removed` | Whoever a coordinator took off the shift or its waitlist, or replaced with a stand-in | |
| `called_off` | Everyone who had a place or was waiting | |

## What's checked
The proofs cover what the service decides from the records that it has loaded, and what it then asks
the database to save. Loading the right records for each person, saving the right rows, and undoing a
request that fails are only tested. So is that a free place is offered, and the result saved, whenever
it should be.

**Proved,** about who is eligible (src/eligibility.stet and src/reach.stet):
- Someone is found eligible exactly when they have every required skill, stay cleared through the
  shift's end, have no overlapping place, can travel from the shift before and to the shift after,
  and stay within their cap in each week that the shift touches.
- Each reason that's given is true in every detail, and no true reason is left out.
- A place that's already held is judged as a new claim would be, against its holder's other places.
  It never overlaps itself, and its hours count once.
- All that matters is the person's cap, their places within 7 days of the shift, the skills and
  clearances that it requires, and the trips from the place just before it and to the one just after.
  So nothing else has to be loaded.
- Withdrawing a skill or a clearance never makes anyone eligible.

**Proved,** about who gets a place, on every route (src/queue.stet, src/roster.stet, src/signups.stet
and src/main.stet):
- Free places are offered to the waitlist in the order that it was loaded in. Someone who claims or is
  assigned without being on it comes last.
- Only eligible people are chosen, and no more of them than there are places to offer.
- An eligible person goes without only if every place went to someone ahead. Everyone who's passed
  over is ineligible, and has at least one reason.
- Each offer uses records that were loaded in the same transaction, for a shift that hadn't started
  by then.
- The places that are saved are exactly those of the people chosen. The pass-overs that are saved are
  exactly those of the people passed over, with their reasons.
- A claim is granted only if the claimant's place is saved, on the shift that they asked for.

**Proved,** about an assignment (src/assignments.stet and src/roster.stet):
- Only the person to be replaced can be taken off, from that shift, and only once their stand-in has
  been chosen. The stand-in then gets the place, unless the whole request fails.
- If the volunteer isn't chosen, no place changes, and there's no pass-over or notice.
- The answer is 201 only if the place that it names is saved.

That the person to be replaced does come off, and that their place counts as free for the stand-in, are
only tested. So is that the two people are the ones in the request.

**Proved,** about a move (src/moves.stet):
- Everyone on the shift is judged at the new time and site. Exactly those who aren't eligible there
  are released, each with every true reason and no other.
- Nobody is released unless `release` is true, and a shift that had already started isn't moved.
- The answer is `staff_not_eligible` only if someone isn't eligible and `release` is false. The move
  then isn't saved, and leaves no notice.

**Proved,** about requests that arrive together (src/main.stet):
- Every write takes a lock before it reads a shift's or a person's facts, and before it saves anything.
  That it's the same lock for all of them, and keeps them apart, is only tested.

**Checked by the database at every commit,** from the stored rows (src/database.stet):
- A shift never has more people than places.
- A new place has the required skills and clearances, overlaps no other, leaves time to travel, and
  is within the cap. It doesn't check the places that are kept when a shift moves.

**Only tested:**
- What each statement reads and writes, including the order of a waitlist, when waitlists are
  rechecked, the lapse report, the limits, and how replies are written. A plain model is compared with
  the server on generated shifts and requests, as the clock moves and shifts are moved or called off.
- Which notices each request leaves and what they say, and how a move is saved. These are compared
  with the model too. A script times moves with 1,000 people on a shift and 1,000 waiting.
- Which refusal an assignment gets, and that it's granted whenever none applies. That's compared with
  the model too. A script runs stand-ins on a shift with 1,000 people, and past 999 who are waiting.
- Which places the conflict report judges and lists, the facts that it reads for them, and its order,
  filters and pages. It's compared with the model too. A script times it on 20,000 places, at up to
  1,400 sites. Another counts the travel times that requests read, out of a million.
- That a recheck's calls to the database grow with the places that it gives, and not with each
  waitlist that it looks at. A script checks the rows that it reads, with up to 10 waitlists each.
- That giving and taking places reads no more rows as past shifts and places pile up. A script counts
  them, and times large changes after 80,000 past shifts.
- That no write ignores part of its body. Every one is tried with extra fields and other shapes.
- Who may see or change what. Every route is tried as a volunteer, and one scene is played with and
  without a volunteer's records, to see that nothing which is sent to another differs. Every write
  is tried with a token that's replaced while the request is arriving. Every route is tried as a
  second coordinator, to see that no coordinator's account changes and none of their tokens is sent.
- Requests that arrive together, and failures partway through one. The tests inject faults into giving
  up a place, a move and a replacement. They race moves and stand-ins against claims and each other,
  and race two real copies of the server. Each kind of long change is run beside a busy volunteer.
