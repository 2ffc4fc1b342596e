// No crew sets out for a line before its worst wind has passed, going by the wind itself.
import ./clock { step_count, steps_per_hour }
import ./damage { work_needed }
import ./islands { District }
import ./plan { Drill, ForecastError, Plan }
import ./repairs { Repairs }
import ./samples { Stops, bent_drill, track_of }
import ./scenarios { Scenario }
import ./survey { Limits }
import ./wind_model { real_wind }

// The model can miss this much of a wind, in km/h.
const missed = 0.1

// The hours at which crews set out for a district, from any site and for any stint.
fn departures(district: District, plan: Plan, repairs: Repairs) -> List<Int> {
  var hours = List<Int>()
  for journey in plan.sites.flat_map(site => site.journeys.filter_map(found => found)) {
    if journey.end() == :district(district) { hours.push(journey.legs[0].departs) }
  }

  for crew in repairs.crews {
    var left_at: Int? = none
    for order in crew.orders {
      since = left_at else order.starts
      if order.duty == :work(district) { hours.push(since) }
      left_at = if order.duty is :travel(_) { since } else { none }
    }
  }

  hours
}

// The wind in each step, or 0 where it can't be within 2 km/h of the worst. plan.tests checks the
// figures that rule those steps out.
fn winds_near_worst(district: District, plan: Plan) -> List<F64> {
  figures = plan.survey.at(:district(district)).worst
  var winds = List.filled(step_count, 0.0), most = 0.0
  for step in List.filled_by(step_count, i => i).sorted_by(step => -figures[step]) {
    if F64(figures[step] + 3) < most { break }
    winds[step] = real_wind(district, plan.course(:far_left), plan.course(:far_right), step)
    most = max(most, winds[step])
  }

  winds
}

fn expect_crews_to_wait(drill: Drill, pick: u8) {
  plan = Plan(drill)
  damaged = District.all.filter(district => work_needed(district, plan.survey) > 0)
  if damaged.is_empty() { return }
  district = damaged[pick % damaged.size]
  passed = plan.survey.at(:district(district)).peak_over()
  expect departures(district, plan, Repairs(plan, 6)).all(hour => hour >= passed)

  winds = winds_near_worst(district, plan)
  before = winds[..passed * steps_per_hour].max() else 0.0
  after = winds[passed * steps_per_hour..].max() else 0.0
  expect after < (before + missed).floor()
}

test "however a ready-made storm is bent, a line's wind is below its worst once a crew sets out" (
  scenario: Scenario,
  index: u8,
  x: u8,
  y: u8,
  pick: u8,
) {
  set_time_limit(120s)
  expect_crews_to_wait(bent_drill(scenario, index % 5, 200 + Int(x) * 3, 50 + Int(y) * 3), pick)
}

test "on any drill, a line's wind is below its worst once a crew sets out" (
  stops: Stops,
  error: ForecastError,
  limits: Limits,
  pick: u8,
) {
  set_time_limit(120s)
  expect_crews_to_wait(Drill { track: track_of(stops), error, limits }, pick)
}
