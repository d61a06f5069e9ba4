// These rules are no longer in force, since they read all of a person's history. They're kept only
// because they're migrations that have run. A new database adds them, and then drops them again.
import server/db_rules

// `new_place_fits_its_neighbors` has replaced this.
pub const new_place_is_reachable = db_rules.on_insert(
  "new_place_is_reachable",
  "signup",
  """
    not exists (
      select 1 from shift wanted
        join signup held on held.volunteer_id = new.volunteer_id and held.shift_id <> wanted.id
        join shift other on other.id = held.shift_id
      where wanted.id = new.shift_id
        and other.starts_at < wanted.ends_at and wanted.starts_at < other.ends_at)
    and not exists (
      select 1 from (
        select shift.id, shift.site_id, shift.starts_at,
          lag(shift.id) over (order by shift.starts_at) as last_id,
          lag(shift.site_id) over (order by shift.starts_at) as last_site_id,
          lag(shift.ends_at) over (order by shift.starts_at) as last_ends_at
        from signup join shift on shift.id = signup.shift_id
        where signup.volunteer_id = new.volunteer_id) leg
      where new.shift_id in (leg.last_id, leg.id) and leg.last_site_id <> leg.site_id
        and leg.starts_at < leg.last_ends_at + interval '1 minute' * coalesce((
          select trip.minutes from travel_time trip
          where trip.from_site_id = leg.last_site_id and trip.to_site_id = leg.site_id), 1440))
    """,
)

// `new_place_fits_its_weeks` has replaced this.
pub const new_place_is_within_cap = db_rules.on_insert(
  "new_place_is_within_cap",
  "signup",
  """
    not exists (
      select 1 from shift wanted
        cross join generate_series(
          date_trunc('week', wanted.starts_at, 'UTC'),
          wanted.ends_at - interval '1 microsecond',
          interval '168 hours') as week (begins)
        join volunteer on volunteer.id = new.volunteer_id
      where wanted.id = new.shift_id and interval '1 hour' * volunteer.weekly_cap_hours < (
        select sum(
          least(shift.ends_at, week.begins + interval '168 hours')
            - greatest(shift.starts_at, week.begins))
        from signup join shift on shift.id = signup.shift_id
        where signup.volunteer_id = new.volunteer_id
          and shift.ends_at > week.begins
          and shift.starts_at < week.begins + interval '168 hours'))
    """,
)
