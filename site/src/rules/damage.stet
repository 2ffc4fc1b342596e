// Which districts' lines the storm hits hardest.
import ./islands { District }
import ./survey { Survey }

pub const most_targets = 3

// How far the wind goes over the poles' rating, added up over every step of every tested track.
pub fn damage(district: District, survey: Survey) -> Int {
  rating = district.poles.rating
  survey.at(:district(district)).by_track.sum(winds => winds.sum(wind => max(wind - rating, 0)))
}

pub data Target { district: District, damage: Int }

// The lines that crews are sent to, worst first.
pub fn hardest_hit(survey: Survey) -> List<Target> {
  claim result.size <= most_targets
  claim every target in result {
    target.damage == damage(target.district, survey) and target.damage > 0
  }

  claim every i in 1..result.size { result[i - 1].damage >= result[i].damage }
  claim every district: District {
    if damage(district, survey) > 0 and not result.any(target => target.district == district) {
      result.size == most_targets
        and result.all(target => target.damage >= damage(district, survey))
    }
  }

  var targets = District.all.map(district => Target { district, damage: damage(district, survey) })
  targets.retain(target => target.damage > 0)
  targets.sort_by(target => -target.damage)
  targets.truncate(most_targets)
  targets
}
