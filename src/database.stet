// The tables.
import server/db
import server/db_rules
import server/idempotency_sql

pub type Migrations {}

// At startup the server runs any of these that it hasn't run before. To change a table, add a step
// at the end, and never edit one that has run.
pub Migrations is db.Schema {
  steps = [
    db.app_id("56f513c3f4015bae"),
    idempotency_sql.create_table,
    db.step(
      "create_account",
      """
        create table account (
          id bigserial primary key,
          name text not null,
          role text not null check (role in ('volunteer', 'coordinator')),
          token_hash bytea unique);
        insert into account (name, role) values ('admin', 'coordinator')
        """,
    ),
    db.step(
      "create_volunteer",
      """
        create table volunteer (
          id bigint primary key references account,
          weekly_cap_hours integer not null check (weekly_cap_hours between 0 and 168));
        create table skill (
          volunteer_id bigint not null references volunteer,
          name text not null,
          primary key (volunteer_id, name));
        create table clearance (
          volunteer_id bigint not null references volunteer,
          name text not null,
          expires_at timestamptz not null,
          primary key (volunteer_id, name))
        """,
    ),
    db.step(
      "create_site",
      """
        create table site (id bigserial primary key, name text not null unique);
        create table travel_time (
          from_site_id bigint not null references site,
          to_site_id bigint not null references site,
          minutes integer not null check (minutes between 0 and 1440),
          primary key (from_site_id, to_site_id),
          check (from_site_id <> to_site_id));
        create index travel_time_by_destination on travel_time (to_site_id)
        """,
    ),
    db.step(
      "create_shift",
      """
        create table shift (
          id bigserial primary key,
          title text not null,
          site_id bigint not null references site,
          starts_at timestamptz not null,
          ends_at timestamptz not null,
          capacity integer not null check (capacity > 0),
          required_skills text[] not null,
          required_clearances text[] not null,
          check (starts_at < ends_at));
        create index shift_by_start on shift (starts_at, id);
        create index shift_by_end on shift (ends_at)
        """,
    ),
    db.step(
      "create_signup",
      """
        create table signup (
          shift_id bigint not null references shift on delete cascade,
          volunteer_id bigint not null references volunteer,
          signed_up_at timestamptz not null default now(),
          primary key (shift_id, volunteer_id));
        create index signup_by_volunteer on signup (volunteer_id, shift_id)
        """,
    ),
    db_rules.always(
      "shift_is_not_overfilled",
      "shift",
      "capacity >= (select count(*) from signup where shift_id = shift.id)",
    ),
    db.step(
      "create_waitlist",
      """
        create table waitlist_entry (
          id bigserial primary key,  -- A shift's queue is in order of this.
          shift_id bigint not null references shift on delete cascade,
          volunteer_id bigint not null references volunteer,
          joined_at timestamptz not null default now(),
          unique (volunteer_id, shift_id));
        create index waitlist_in_order on waitlist_entry (shift_id, id);
        create table pass_over (
          id bigserial primary key,
          shift_id bigint not null references shift on delete cascade,
          volunteer_id bigint not null references volunteer,
          obstacles jsonb not null,
          passed_over_at timestamptz not null default now());
        create index pass_over_by_shift on pass_over (shift_id, id);
        create index pass_over_by_volunteer on pass_over (volunteer_id, id)
        """,
    ),

    // These check each new place again, against every stored row, so that a slip in reading the
    // facts or saving a decision is rolled back. A place that's already held isn't checked.
    db_rules.on_insert(
      "new_place_is_qualified",
      "signup",
      """
        exists (
          select 1 from shift
          where shift.id = new.shift_id
            and shift.required_skills <@ array(
              select skill.name from skill where skill.volunteer_id = new.volunteer_id)
            and shift.required_clearances <@ array(
              select clearance.name from clearance
              where clearance.volunteer_id = new.volunteer_id
                and clearance.expires_at >= shift.ends_at))
        """,
    ),

    // It overlaps no other place, and there's time for each leg that begins or ends with it.
    db_rules.on_insert(
      "new_place_is_reachable",
      "signup",
      """
        not exists (
          select 1 from shift wanted
            join signup held on held.volunteer_id = new.volunteer_id and held.shift_id <> wanted.id
            join shift other on other.id = held.shift_id
          where wanted.id = new.shift_id
            and other.starts_at < wanted.ends_at and wanted.starts_at < other.ends_at)
        and not exists (
          select 1 from (
            select shift.id, shift.site_id, shift.starts_at,
              lag(shift.id) over (order by shift.starts_at) as last_id,
              lag(shift.site_id) over (order by shift.starts_at) as last_site_id,
              lag(shift.ends_at) over (order by shift.starts_at) as last_ends_at
            from signup join shift on shift.id = signup.shift_id
            where signup.volunteer_id = new.volunteer_id) leg
          where new.shift_id in (leg.last_id, leg.id) and leg.last_site_id <> leg.site_id
            and leg.starts_at < leg.last_ends_at + interval '1 minute' * coalesce((
              select trip.minutes from travel_time trip
              where trip.from_site_id = leg.last_site_id and trip.to_site_id = leg.site_id), 1440))
        """,
    ),
    db_rules.on_insert(
      "new_place_is_within_cap",
      "signup",
      """
        not exists (
          select 1 from shift wanted
            cross join generate_series(
              date_trunc('week', wanted.starts_at, 'UTC'),
              wanted.ends_at - interval '1 microsecond',
              interval '168 hours') as week (begins)
            join volunteer on volunteer.id = new.volunteer_id
          where wanted.id = new.shift_id and interval '1 hour' * volunteer.weekly_cap_hours < (
            select sum(
              least(shift.ends_at, week.begins + interval '168 hours')
                - greatest(shift.starts_at, week.begins))
            from signup join shift on shift.id = signup.shift_id
            where signup.volunteer_id = new.volunteer_id
              and shift.ends_at > week.begins
              and shift.starts_at < week.begins + interval '168 hours'))
        """,
    ),

    // The first account's only token is ADMIN_TOKEN, so changing that shuts out whoever had it.
    db.step(
      "admin_has_no_stored_token",
      """
        update account set token_hash = null where id = 1;
        alter table account add constraint admin_has_no_stored_token
          check (id <> 1 or token_hash is null)
        """,
    ),
    db.step(
      "count_repeated_pass_overs",
      """
        alter table pass_over
          add column times bigint not null default 1,
          add column last_repeated_at timestamptz
        """,
    ).ignorable(),
    db.step(
      "create_notice",
      """
        create table notice (
          id bigserial primary key,
          created_at timestamptz not null default clock_timestamp(),
          volunteer_id bigint not null references volunteer,
          kind text not null,
          had_place boolean not null,
          shift_id bigint not null,  -- It has no foreign key, since a notice outlives its shift.
          title text not null,
          site_id bigint not null,
          starts_at timestamptz not null,
          ends_at timestamptz not null);
        create index notice_by_shift on notice (shift_id, id);
        create index notice_by_volunteer on notice (volunteer_id, id)
        """,
    ),
    db.step(
      "add_notice_move_details",
      "alter table notice add column was jsonb, add column obstacles jsonb",
    ),
    db.step(
      "index_shift_by_time",
      """
        create index concurrently if not exists shift_by_time
          on shift using gist (tstzrange(starts_at, ends_at))
        """,
    ),

    // These replace the two rules above that read all of a person's history. They find the places
    // near the new one as `facts.places_in` does, which explains how.
    db_rules.on_insert(
      "new_place_fits_its_neighbors",
      "signup",
      """
        not exists (
          select 1 from shift wanted
            cross join lateral (
              select held.id, held.site_id, held.starts_at, held.ends_at,
                lag(held.id) over (order by held.starts_at) as last_id,
                lag(held.site_id) over (order by held.starts_at) as last_site_id,
                lag(held.ends_at) over (order by held.starts_at) as last_ends_at
              from unnest(case
                  when exists (
                    select 1 from signup where signup.volunteer_id = new.volunteer_id
                    order by signup.shift_id offset 20)
                  then array(
                    select int8range(min(shift.id), max(shift.id), '[]') from shift
                    where tstzrange(shift.starts_at, shift.ends_at) && tstzrange(
                      wanted.starts_at - interval '24 hours', wanted.ends_at + interval '24 hours')
                    group by shift.id / 1000)
                  else array[int8range(0, 9223372036854775807)] end) as span (ids)
                cross join lateral (
                  select signup.shift_id from signup
                  where signup.volunteer_id = new.volunteer_id
                    and signup.shift_id >= lower(span.ids) and signup.shift_id < upper(span.ids)
                  offset 0) place
                cross join lateral (
                  select shift.id, shift.site_id, shift.starts_at, shift.ends_at from shift
                  where shift.id = place.shift_id offset 0) held) leg
          where wanted.id = new.shift_id and (
            leg.id <> wanted.id and leg.starts_at < wanted.ends_at and wanted.starts_at < leg.ends_at
            or wanted.id in (leg.last_id, leg.id) and leg.last_site_id <> leg.site_id
              and leg.starts_at < leg.last_ends_at + interval '1 minute' * coalesce((
                select trip.minutes from travel_time trip
                where trip.from_site_id = leg.last_site_id and trip.to_site_id = leg.site_id), 1440)))
        """,
    ),
    db_rules.on_insert(
      "new_place_fits_its_weeks",
      "signup",
      """
        not exists (
          select 1 from shift wanted
            cross join generate_series(
              date_trunc('week', wanted.starts_at, 'UTC'),
              wanted.ends_at - interval '1 microsecond',
              interval '168 hours') as week (begins)
            join volunteer on volunteer.id = new.volunteer_id
          where wanted.id = new.shift_id and interval '1 hour' * volunteer.weekly_cap_hours < (
            select sum(
              least(held.ends_at, week.begins + interval '168 hours')
                - greatest(held.starts_at, week.begins))
            from unnest(case
                when exists (
                  select 1 from signup where signup.volunteer_id = new.volunteer_id
                  order by signup.shift_id offset 20)
                then array(
                  select int8range(min(shift.id), max(shift.id), '[]') from shift
                  where tstzrange(shift.starts_at, shift.ends_at)
                    && tstzrange(week.begins, week.begins + interval '168 hours')
                  group by shift.id / 1000)
                else array[int8range(0, 9223372036854775807)] end) as span (ids)
              cross join lateral (
                select signup.shift_id from signup
                where signup.volunteer_id = new.volunteer_id
                  and signup.shift_id >= lower(span.ids) and signup.shift_id < upper(span.ids)
                offset 0) place
              cross join lateral (
                select shift.starts_at, shift.ends_at from shift
                where shift.id = place.shift_id offset 0) held
            where held.ends_at > week.begins
              and held.starts_at < week.begins + interval '168 hours'))
        """,
    ),
    db_rules.drop("new_place_is_reachable"),
    db_rules.drop("new_place_is_within_cap"),
  ]
}
