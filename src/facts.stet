// Reads what the rules in eligibility.stet need to know, for any volunteers, whoever is calling.
import sql { Row }
import server/db { Tx }
import ./access
import ./eligibility { CapHours, Demands, Slot, TravelTimes, TripMinutes, Volunteer }

// Returns what each of these shifts demands, once for each shift and in any order.
pub fn demands(edit tx: Tx, shift_ids: [Int]) -> List<Demands> {
  tx.all<Demands>("""
    select id as shift_id, site_id, starts_at, ends_at, required_skills as skills,
      required_clearances as clearances
    from {access.visible_shifts()} where id = any({shift_ids})
    """)
}

data Cap is Row { id: Int, weekly_cap_hours: CapHours }
data HeldSkill is Row { volunteer_id: Int, name: Text }
data HeldClearance is Row { volunteer_id: Int, name: Text, expires_at: Moment }
data HeldPlace is Row { volunteer_id: Int, slot: Slot }

type Found { by_id: Map<Int, Volunteer> }

fn Found.volunteer(self, id: Int) -> edit Volunteer {
  @by_id.get(id) else panic("foreign keys give every such id a volunteer")
}

// Returns the volunteers in the order of `ids`, each with the facts that bear on these shifts.
pub fn volunteers(edit tx: Tx, ids: [Int], shifts: [Demands]) -> List<Volunteer> {
  require not shifts.is_empty()
  claim if succeeds { result.map(volunteer => volunteer.id) == ids }

  skill_names = Set.of(shifts.flat_map(shift => shift.skills)).keys()
  clearance_names = Set.of(shifts.flat_map(shift => shift.clearances)).keys()
  caps =
    tx.all<Cap>("select id, weekly_cap_hours from {access.all_volunteers()} where id = any({ids})")
  skills = tx.all<HeldSkill>("""
    select volunteer_id, name from {access.all_skills()}
    where volunteer_id = any({ids}) and name = any({skill_names})
    """)
  clearances = tx.all<HeldClearance>("""
    select volunteer_id, name, expires_at from {access.all_clearances()}
    where volunteer_id = any({ids}) and name = any({clearance_names})
    """)
  near = eligibility.reach_of_all(shifts)
  places = tx.all<HeldPlace>("""
    select signup.volunteer_id, signup.shift_id, shift.site_id, shift.starts_at, shift.ends_at
    from {access.all_signups()} join {access.visible_shifts()} on shift.id = signup.shift_id
    where signup.volunteer_id = any({ids})
      and shift.ends_at > {near.from} and shift.starts_at < {near.until}
    order by shift.starts_at
    """)

  var found = Found {
    by_id: Map.of(caps, cap => {
      (cap.id, Volunteer { id: cap.id, weekly_cap_hours: cap.weekly_cap_hours })
    }),
  }

  for held in skills { _ = found.volunteer(held.volunteer_id).skills.add(held.name) }
  for held in clearances {
    found.volunteer(held.volunteer_id).cleared_until[held.name] = held.expires_at
  }

  for held in places { found.volunteer(held.volunteer_id).schedule.push(held.slot) }
  ids.map(id => copy found.volunteer(id))
}

data Trip is Row { from_site_id: Int, to_site_id: Int, minutes: TripMinutes }

// Returns the times of the trips to and from these sites.
pub fn travel_times(edit tx: Tx, site_ids: [Int]) -> TravelTimes {
  trips = tx.all<Trip>("""
    select * from {access.visible_travel_times()}
    where from_site_id = any({site_ids}) or to_site_id = any({site_ids})
    """)
  Map.of(trips, trip => ((trip.from_site_id, trip.to_site_id), trip.minutes))
}
