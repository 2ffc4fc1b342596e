// The journeys that repair crews could make. Planning asks for the same ones many times over, so
// each search is only done once.
import ./clock { WeekHour, forecast_hours, week_hours }
import ./islands { District, Place }
import ./journey { Journey, Leg, Link, fastest_to_each_district, is_fastest, is_safe, links }
import ./survey { Survey }

// Calm is only assumed after the forecast if the storm has left by then.
pub fn plan_end(survey: Survey) -> WeekHour {
  if survey.ends_in_storm() { forecast_hours } else { week_hours }
}

// By the timetable, the place isn't closed at this hour or any later one, even after the forecast.
pub spec fn is_open_from(place: Place, hour: Int, survey: Survey) -> Bool {
  if survey.at(place).closure is some(closed) {
    closed.reopens <= hour and closed.reopens < forecast_hours
  }
}

pub spec fn can_be_taken(link: Link, hour: Int, survey: Survey) -> Bool {
  is_open_from(link.from, hour, survey)
    and is_open_from(link.to, hour, survey)
    and (if link.ferry is some(ferry) { is_open_from(:ferry(ferry), hour, survey) })
}

// What's calm for the rest of the forecast is open for the rest of the plan.
pub proof fn keeps_to_the_timetable(leg: Leg, survey: Survey) {
  require is_safe(leg.link, leg.departs, survey) and leg.arrives <= plan_end(survey)
  claim can_be_taken(leg.link, leg.departs, survey)
}

pub type Atlas {
  pub readonly survey: read Survey,
  pub readonly deadline: WeekHour,
  // For a place and an hour to set out, the journey to each district.
  known: Map<(Place, WeekHour), List<Journey?>> = Map(),
}
  claim @deadline == plan_end(@survey)
  claim every origin, journeys in @known {
    journeys.size == District.all.size
      and (every district: District {
        is_fastest(
          journeys[Int(district)],
          links,
          @survey,
          origin.0,
          origin.1,
          @deadline,
          :district(district),
        )
      })
  }

pub fn Atlas.new(survey: Survey) -> Atlas { Atlas { survey, deadline: plan_end(survey) } }

// A crew sets out once it's free and the district's worst wind has passed.
pub fn Atlas.journey(edit self, from: Place, free: WeekHour, to: District) -> Journey? {
  spec sets_out = max(free, (old @survey).peak_over(to))
  claim is_fastest(result, links, @survey, from, sets_out, @deadline, :district(to))
  claim identical(@survey, old @survey)

  ready = max(free, @survey.peak_over(to))
  if @known.get((from, ready)) is some(journeys) { return journeys[Int(to)] }
  journeys = fastest_to_each_district(links, @survey, from, ready, @deadline)
  @known[(from, ready)] = journeys
  journeys[Int(to)]
}
