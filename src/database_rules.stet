// The four rules that are in force in the database, which checks them before each commit. They
// catch a slip in reading the facts or saving a decision, so they share no code with those.
//
// Each is a migration that has run, so don't edit one, even its numbers. To change it, add a rule
// with a new name, drop the old one by a later step, and move that to dropped_rules.stet.
import server/db_rules

pub const shift_is_not_overfilled = db_rules.always(
  "shift_is_not_overfilled",
  "shift",
  "capacity >= (select count(*) from signup where shift_id = shift.id)",
)

// The rest check each new place, from the stored rows. A place that's already held isn't checked.

pub const new_place_is_qualified = db_rules.on_insert(
  "new_place_is_qualified",
  "signup",
  """
    exists (
      select 1 from shift
      where shift.id = new.shift_id
        and shift.required_skills <@ array(
          select skill.name from skill where skill.volunteer_id = new.volunteer_id)
        and shift.required_clearances <@ array(
          select clearance.name from clearance
          where clearance.volunteer_id = new.volunteer_id
            and clearance.expires_at >= shift.ends_at))
    """,
)

// The last two find the person's nearby places by the steps that `facts.places_in` explains. Here,
// 20 stands for its `few_places`, 1000 for `ids_per_span`, and the range from 0 for `every_id`.

// It overlaps no other place, and there's time for each leg that begins or ends with it.
pub const new_place_fits_its_neighbors = db_rules.on_insert(
  "new_place_fits_its_neighbors",
  "signup",
  """
    not exists (
      select 1 from shift wanted
        cross join lateral (
          select held.id, held.site_id, held.starts_at, held.ends_at,
            lag(held.id) over (order by held.starts_at) as last_id,
            lag(held.site_id) over (order by held.starts_at) as last_site_id,
            lag(held.ends_at) over (order by held.starts_at) as last_ends_at
          from unnest(case
              when exists (
                select 1 from signup where signup.volunteer_id = new.volunteer_id
                order by signup.shift_id offset 20)
              then array(
                select int8range(min(shift.id), max(shift.id), '[]') from shift
                where tstzrange(shift.starts_at, shift.ends_at) && tstzrange(
                  wanted.starts_at - interval '24 hours', wanted.ends_at + interval '24 hours')
                group by shift.id / 1000)
              else array[int8range(0, 9223372036854775807)] end) as span (ids)
            cross join lateral (
              select signup.shift_id from signup
              where signup.volunteer_id = new.volunteer_id
                and signup.shift_id >= lower(span.ids) and signup.shift_id < upper(span.ids)
              offset 0) place
            cross join lateral (
              select shift.id, shift.site_id, shift.starts_at, shift.ends_at from shift
              where shift.id = place.shift_id offset 0) held) leg
      where wanted.id = new.shift_id and (
        leg.id <> wanted.id and leg.starts_at < wanted.ends_at and wanted.starts_at < leg.ends_at
        or wanted.id in (leg.last_id, leg.id) and leg.last_site_id <> leg.site_id
          and leg.starts_at < leg.last_ends_at + interval '1 minute' * coalesce((
            select trip.minutes from travel_time trip
            where trip.from_site_id = leg.last_site_id and trip.to_site_id = leg.site_id), 1440)))
    """,
)

// The person stays within their cap in each week that it touches.
pub const new_place_fits_its_weeks = db_rules.on_insert(
  "new_place_fits_its_weeks",
  "signup",
  """
    not exists (
      select 1 from shift wanted
        cross join generate_series(
          date_trunc('week', wanted.starts_at, 'UTC'),
          wanted.ends_at - interval '1 microsecond',
          interval '168 hours') as week (begins)
        join volunteer on volunteer.id = new.volunteer_id
      where wanted.id = new.shift_id and interval '1 hour' * volunteer.weekly_cap_hours < (
        select sum(
          least(held.ends_at, week.begins + interval '168 hours')
            - greatest(held.starts_at, week.begins))
        from unnest(case
            when exists (
              select 1 from signup where signup.volunteer_id = new.volunteer_id
              order by signup.shift_id offset 20)
            then array(
              select int8range(min(shift.id), max(shift.id), '[]') from shift
              where tstzrange(shift.starts_at, shift.ends_at)
                && tstzrange(week.begins, week.begins + interval '168 hours')
              group by shift.id / 1000)
            else array[int8range(0, 9223372036854775807)] end) as span (ids)
          cross join lateral (
            select signup.shift_id from signup
            where signup.volunteer_id = new.volunteer_id
              and signup.shift_id >= lower(span.ids) and signup.shift_id < upper(span.ids)
            offset 0) place
          cross join lateral (
            select shift.starts_at, shift.ends_at from shift
            where shift.id = place.shift_id offset 0) held
        where held.ends_at > week.begins
          and held.starts_at < week.begins + interval '168 hours'))
    """,
)
