// Whether a volunteer may have a place on a shift, and if not, why. Each rule is written twice: as
// a `spec fn` in the spec's words, and as code that lists what stands in the way. Claims tie the
// two together, so they mustn't share helpers.
import json { Json }
import sql { Row }

// When and where a shift is. It includes `starts_at`, and doesn't include `ends_at`.
pub data Slot is Row { shift_id: Int, site_id: Int, starts_at: Moment, ends_at: Moment }
  where starts_at < ends_at

pub data Demands { slot: Slot, skills: List<Text>, clearances: List<Text> }

pub data Volunteer { id: Int, skills: Set<Text> = Set(), cleared_until: Map<Text, Moment> = Map() }

pub type Obstacle = missing_skill(Skill) | missing_clearance(Clearance) | clearance_lapses(Lapse)

pub Obstacle is Json { tag = :member("reason") }

pub data Skill { skill: Text }
pub data Clearance { clearance: Text }
pub data Lapse { clearance: Text, expires_at: Moment }

pub spec fn is_eligible(volunteer: Volunteer, shift: Demands) -> Bool {
  has_skills(volunteer, shift) and stays_cleared(volunteer, shift)
}

// Lists everything that keeps the volunteer off the shift.
pub fn obstacles(volunteer: Volunteer, shift: Demands) -> List<Obstacle> {
  claim result.is_empty() == is_eligible(volunteer, shift)

  skill_obstacles(volunteer, shift) + clearance_obstacles(volunteer, shift)
}

// ## Skills and clearances

spec fn has_skills(volunteer: Volunteer, shift: Demands) -> Bool {
  every skill in shift.skills { volunteer.skills.has(skill) }
}

fn skill_obstacles(volunteer: Volunteer, shift: Demands) -> List<Obstacle> {
  claim result.is_empty() == has_skills(volunteer, shift)

  var found = List<Obstacle>()
  for skill in shift.skills {
    if not volunteer.skills.has(skill) { found.push(:missing_skill(Skill { skill })) }
  }

  found
}

spec fn stays_cleared(volunteer: Volunteer, shift: Demands) -> Bool {
  every clearance in shift.clearances {
    volunteer.cleared_until.get(clearance) is some(expiry) and shift.slot.ends_at <= expiry
  }
}

fn clearance_obstacles(volunteer: Volunteer, shift: Demands) -> List<Obstacle> {
  claim result.is_empty() == stays_cleared(volunteer, shift)

  var found = List<Obstacle>()
  for clearance in shift.clearances {
    match volunteer.cleared_until.get(clearance) {
      none => found.push(:missing_clearance(Clearance { clearance }))
      some(expires_at) => if expires_at < shift.slot.ends_at {
        found.push(:clearance_lapses(Lapse { clearance, expires_at }))
      }
    }
  }

  found
}
