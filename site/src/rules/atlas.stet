// The journeys that repair crews could make. Planning asks for the same ones many times over, so
// each search is only done once.
import ./clock { Hour, WeekHour, forecast_hours, week_hours }
import ./islands { District, Place }
import ./journey { Journey, fastest_to_each_district, is_fastest, links }
import ./survey { Survey }

// Calm is only assumed after the forecast if the storm has left by then.
pub fn plan_end(survey: Survey) -> WeekHour {
  if survey.ends_in_storm() { forecast_hours } else { week_hours }
}

pub type Atlas {
  pub readonly survey: read Survey,
  pub readonly deadline: WeekHour,
  // For each district, the hour by which its worst wind has passed.
  peaks_over: List<Hour>,
  // For a place and an hour to set out, the journey to each district.
  known: Map<(Place, WeekHour), List<Journey?>> = Map(),
}
  claim @deadline == plan_end(@survey)
  claim @peaks_over == District.all.map(district => @survey.at(:district(district)).peak_over())
  claim every origin, journeys in @known {
    journeys.size == District.all.size
      and (every district: District {
        is_fastest(
          journeys[Int(district)],
          links,
          @survey,
          origin.0,
          origin.1,
          @deadline,
          :district(district),
        )
      })
  }

pub fn Atlas.new(survey: Survey) -> Atlas {
  peaks_over = District.all.map(district => survey.at(:district(district)).peak_over())
  Atlas { survey, deadline: plan_end(survey), peaks_over }
}

// A crew sets out once it's free and the district's worst wind has passed.
pub fn Atlas.journey(edit self, from: Place, free: WeekHour, to: District) -> Journey? {
  spec sets_out = max(free, (old @survey).at(:district(to)).peak_over())
  claim is_fastest(result, links, @survey, from, sets_out, @deadline, :district(to))
  claim identical(@survey, old @survey)

  ready = max(free, @peaks_over[Int(to)])
  if @known.get((from, ready)) is some(journeys) { return journeys[Int(to)] }
  journeys = fastest_to_each_district(links, @survey, from, ready, @deadline)
  @known[(from, ready)] = journeys
  journeys[Int(to)]
}
