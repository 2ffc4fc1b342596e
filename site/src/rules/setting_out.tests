// No crew sets out for a line before its worst wind has passed, going by the wind itself.
import ./clock { step_count, steps_per_hour }
import ./damage { work_needed }
import ./islands { District }
import ./plan { Drill, ForecastError, Plan }
import ./repairs { Repairs }
import ./samples { Stops, bent_drill, track_of }
import ./scenarios { Scenario }
import ./survey { Limits }
import ./wind_model { real_wind }

// The model can miss this much of a wind, in km/h.
const missed = 0.1

// The hours at which crews set out for a district, from any site and for any stint.
fn departures(district: District, plan: Plan, repairs: Repairs) -> List<Int> {
  var hours = List<Int>()
  for journey in plan.sites.flat_map(site => site.journeys.filter_map(found => found)) {
    if journey.end() == :district(district) { hours.push(journey.legs[0].departs) }
  }

  for crew in repairs.crews {
    var left_at: Int? = none
    for order in crew.orders {
      since = left_at else order.starts
      if order.duty == :work(district) { hours.push(since) }
      left_at = if order.duty is :travel(_) { since } else { none }
    }
  }

  hours
}

// The wind in each step, or 0 where it can't be within 2 km/h of the worst. plan.tests checks the
// figures that rule those steps out.
fn winds_near_worst(district: District, plan: Plan, grid: Int) -> List<F64> {
  figures = plan.survey.at(:district(district)).figures
  var winds = List.filled(step_count, 0.0), most = 0.0
  for step in List.filled_by(step_count, i => i).sorted_by(step => -figures[step]) {
    if F64(figures[step] + 3) < most { break }
    winds[step] = real_wind(district, plan.course(:far_left), plan.course(:far_right), step, grid)
    most = max(most, winds[step])
  }

  winds
}

type Timing = early | right | late

// It's late if its last hour has neither the highest figure nor a wind that's nearly the worst.
fn timing(district: District, plan: Plan, grid: Int) -> Timing {
  exposure = plan.survey.at(:district(district))
  end = plan.survey.peak_over(district) * steps_per_hour
  winds = winds_near_worst(district, plan, grid)
  before = winds[..end].max() else 0.0
  if winds[end..].any(wind => wind >= (before + missed).floor()) { return :early }
  start = end - steps_per_hour
  if exposure.figures[start..end].has(exposure.peak()) { return :right }
  if winds[start..end].any(wind => wind > before - 1.1 - missed) { :right } else { :late }
}

fn expect_crews_to_wait(drill: Drill, pick: u8) {
  plan = Plan(drill)
  damaged = District.all.filter(district => work_needed(district, plan.survey) > 0)
  if damaged.is_empty() { return }
  district = damaged[pick % damaged.size]
  passed = plan.survey.peak_over(district)
  expect departures(district, plan, Repairs(plan, 6)).all(hour => hour >= passed)

  // The coarse grid is quick, but now and then misses a narrow peak.
  grid = if timing(district, plan, 2) == :right { 2 } else { 8 }
  expect timing(district, plan, grid) == :right
}

test "however a ready-made storm is bent, crews wait until a line's worst wind has passed" (
  scenario: Scenario,
  index: u8,
  x: u8,
  y: u8,
  pick: u8,
) {
  set_time_limit(120s)
  expect_crews_to_wait(bent_drill(scenario, index % 5, 200 + Int(x) * 3, 50 + Int(y) * 3), pick)
}

test "on any drill, crews wait until a line's worst wind has passed" (
  stops: Stops,
  error: ForecastError,
  limits: Limits,
  pick: u8,
) {
  set_time_limit(120s)
  expect_crews_to_wait(Drill { track: track_of(stops), error, limits }, pick)
}
