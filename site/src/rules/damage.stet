// Which districts' lines the storm hits hardest, and how much work each needs.
import ./clock { steps_per_hour }
import ./course { Shift }
import ./islands { District }
import ./survey { Survey }

pub const most_targets = 3

// How far the wind goes over the poles' rating, added up over every step of the five tracks.
pub fn damage(district: District, survey: Survey) -> Int {
  rating = district.poles.rating
  survey.at(:district(district)).by_track.sum(winds => winds.sum(wind => max(wind - rating, 0)))
}

// An hour of wind that's this far over the rating, in km/h, takes a crew an hour to repair.
const excess_per_crew_hour = 30

// The crew-hours that a district needs. It's an average over the five tracks, rounded up.
pub fn work_needed(district: District, survey: Survey) -> Int {
  spec one_hour = 30 * 6 * 5  // 30 km/h, in six steps, on five tracks.
  claim (result - 1) * one_hour < damage(district, survey) <= result * one_hour
  claim result >= 0

  damage(district, survey).ceil_div(excess_per_crew_hour * steps_per_hour * Shift.all.size)
}

pub data Target { district: District, damage: Int }

// Each target is damaged and listed once, worst first, and none that's left out is worse.
pub spec fn are_hardest_hit(targets: [Target], survey: Survey) -> Bool {
  targets.size <= most_targets
    and (every target in targets {
      target.damage == damage(target.district, survey) and target.damage > 0
    })
    and (every i, later in targets {
      every earlier in targets[..i] {
        earlier.district != later.district and earlier.damage >= later.damage
      }
    })
    and (every district: District {
      if damage(district, survey) > 0 and not targets.any(target => target.district == district) {
        targets.size == most_targets
          and targets.all(target => target.damage >= damage(district, survey))
      }
    })
}

// The lines that crews are sent to.
pub fn hardest_hit(survey: Survey) -> List<Target> {
  claim are_hardest_hit(result, survey)

  var targets = District.all.map(district => Target { district, damage: damage(district, survey) })
  targets.retain(target => target.damage > 0)
  targets.sort_by(target => -target.damage)
  targets.truncate(most_targets)
  targets
}
