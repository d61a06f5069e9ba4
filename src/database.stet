// The tables, as the migrations that made them. The rules that the database checks today are in
// database_rules.stet.
import server/db
import server/db_rules
import server/idempotency_sql
import ./database_rules
import ./dropped_rules

pub type Migrations {}

// At startup the server runs any of these that it hasn't run before. To change a table, add a step
// at the end, and never edit one that has run.
pub Migrations is db.Schema {
  steps = [
    db.app_id("56f513c3f4015bae"),
    idempotency_sql.create_table,
    db.step(
      "create_account",
      """
        create table account (
          id bigserial primary key,
          name text not null,
          role text not null check (role in ('volunteer', 'coordinator')),
          token_hash bytea unique);
        insert into account (name, role) values ('admin', 'coordinator')
        """,
    ),
    db.step(
      "create_volunteer",
      """
        create table volunteer (
          id bigint primary key references account,
          weekly_cap_hours integer not null check (weekly_cap_hours between 0 and 168));
        create table skill (
          volunteer_id bigint not null references volunteer,
          name text not null,
          primary key (volunteer_id, name));
        create table clearance (
          volunteer_id bigint not null references volunteer,
          name text not null,
          expires_at timestamptz not null,
          primary key (volunteer_id, name))
        """,
    ),
    db.step(
      "create_site",
      """
        create table site (id bigserial primary key, name text not null unique);
        create table travel_time (
          from_site_id bigint not null references site,
          to_site_id bigint not null references site,
          minutes integer not null check (minutes between 0 and 1440),
          primary key (from_site_id, to_site_id),
          check (from_site_id <> to_site_id));
        create index travel_time_by_destination on travel_time (to_site_id)
        """,
    ),
    db.step(
      "create_shift",
      """
        create table shift (
          id bigserial primary key,
          title text not null,
          site_id bigint not null references site,
          starts_at timestamptz not null,
          ends_at timestamptz not null,
          capacity integer not null check (capacity > 0),
          required_skills text[] not null,
          required_clearances text[] not null,
          check (starts_at < ends_at));
        create index shift_by_start on shift (starts_at, id);
        create index shift_by_end on shift (ends_at)
        """,
    ),
    db.step(
      "create_signup",
      """
        create table signup (
          shift_id bigint not null references shift on delete cascade,
          volunteer_id bigint not null references volunteer,
          signed_up_at timestamptz not null default now(),
          primary key (shift_id, volunteer_id));
        create index signup_by_volunteer on signup (volunteer_id, shift_id)
        """,
    ),
    database_rules.shift_is_not_overfilled,
    db.step(
      "create_waitlist",
      """
        create table waitlist_entry (
          id bigserial primary key,  -- A shift's queue is in order of this.
          shift_id bigint not null references shift on delete cascade,
          volunteer_id bigint not null references volunteer,
          joined_at timestamptz not null default now(),
          unique (volunteer_id, shift_id));
        create index waitlist_in_order on waitlist_entry (shift_id, id);
        create table pass_over (
          id bigserial primary key,
          shift_id bigint not null references shift on delete cascade,
          volunteer_id bigint not null references volunteer,
          obstacles jsonb not null,
          passed_over_at timestamptz not null default now());
        create index pass_over_by_shift on pass_over (shift_id, id);
        create index pass_over_by_volunteer on pass_over (volunteer_id, id)
        """,
    ),
    database_rules.new_place_is_qualified,
    dropped_rules.new_place_is_reachable,
    dropped_rules.new_place_is_within_cap,

    // The first account's only token is ADMIN_TOKEN, so changing that shuts out whoever had it.
    db.step(
      "admin_has_no_stored_token",
      """
        update account set token_hash = null where id = 1;
        alter table account add constraint admin_has_no_stored_token
          check (id <> 1 or token_hash is null)
        """,
    ),
    db.step(
      "count_repeated_pass_overs",
      """
        alter table pass_over
          add column times bigint not null default 1,
          add column last_repeated_at timestamptz
        """,
    ).ignorable(),
    db.step(
      "create_notice",
      """
        create table notice (
          id bigserial primary key,
          created_at timestamptz not null default clock_timestamp(),
          volunteer_id bigint not null references volunteer,
          kind text not null,
          had_place boolean not null,
          shift_id bigint not null,  -- It has no foreign key, since a notice outlives its shift.
          title text not null,
          site_id bigint not null,
          starts_at timestamptz not null,
          ends_at timestamptz not null);
        create index notice_by_shift on notice (shift_id, id);
        create index notice_by_volunteer on notice (volunteer_id, id)
        """,
    ),
    db.step(
      "add_notice_move_details",
      "alter table notice add column was jsonb, add column obstacles jsonb",
    ),
    db.step(
      "index_shift_by_time",
      """
        create index concurrently if not exists shift_by_time
          on shift using gist (tstzrange(starts_at, ends_at))
        """,
    ),
    database_rules.new_place_fits_its_neighbors,
    database_rules.new_place_fits_its_weeks,
    db_rules.drop("new_place_is_reachable"),
    db_rules.drop("new_place_is_within_cap"),
  ]
}
