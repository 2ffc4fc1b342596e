import ./geometry { Point }
import ./islands { places }
import ./samples {
  Stops, bent_drill, blow, drill_of, no_safe_site_drill, slipping_drill, small_storm, track_of,
  westward,
}
import ./scenarios { Scenario }

test "a storm along y = 650 hits Orosa's wooden lines, and leaves the northern depots" {
  plan = Plan(Drill { track: westward(650), error: 0 })
  expect Set.of(plan.targets.map(target => target.district)) == Set.of([:mirra, :osha, :quilo])
  expect plan.sites.size == 5
  expect plan.sites.all(site => site.depot.position.y < 400.0)
}

test "a plan's closing times follow the drill's own limits" {
  // Along y = 375, winds of 40 km/h are over this ferry from 46:17 to 79:43. Winds of 120 km/h
  // reach 40 km, and are over Galang works, 20 km off the track, from 37:44 to 44:40.
  plan = Plan(Drill { track: westward(375), error: 0, limits: Limits { crews: 120, ferries: 40 } })
  expect plan.survey.at(:ferry(:faro_kessa)).closure == Closure { closes: 46, reopens: 80 }
  expect plan.survey.at(:depot(:galang_works)).closure == Closure { closes: 37, reopens: 45 }
}

test "a small storm that stays over Lomi damages one line, and all eight depots are ranked" {
  var track = westward(400)
  for end in 0..2 { track.move_to(end, 960, 470) }
  plan = Plan(Drill { track, error: 0 })
  expect plan.targets.map(target => target.district) == [:lomi]
  expect plan.sites.size == 8
}

test "nothing is recommended when every depot gets the limit's wind" {
  expect Plan(no_safe_site_drill()).recommended() is none
}

test "a depot isn't ranked if a storm that turns back would hit it by straying to one side" {
  plan = Plan(bent_drill(:recurving, 4, 930, 610))

  // By Wed 04:00, the storm may be 54 km to the left of its forecast.
  var storm = plan.course(:forecast).storm_at(52 * 60)
  ahead = (plan.course(:forecast).storm_at(52 * 60 + 10).eye - storm.eye).direction()
  storm.eye = storm.eye - ahead.turned_right() * 54.0
  expect storm.wind_at(Depot.corvo_airfield.position) > 90.0
  expect not plan.sites.any(site => site.depot == :corvo_airfield)
}

test "of two sites whose crews arrive together, the one that needs less travel is recommended" {
  sites = Plan(bent_drill(:crossing, 1, 1100, 720)).sites
  expect sites[0].average_arrival() == sites[1].average_arrival()
  expect sites[..2].map(site => (site.depot, site.journeys.filter_map(it => it?.travel_hours())))
    == [(:pandi_camp, [15, 14, 11]), (:mirra_mill, [12, 21, 8])]
}

fn closure_at(plan: Plan, place: Place) -> Closure {
  plan.survey.at(place).closure else panic("{place.label()} stays open")
}

test "a depot isn't ranked if the eye can pass over it between two of the five tracks" {
  plan = Plan(slipping_drill())
  ranked = plan.sites.map(site => site.depot)
  expect not ranked.has(:galang_works) and not ranked.has(:emba_wharf) and ranked.has(:pandi_camp)
  expect plan.survey.at(:depot(:galang_works)).peak() == 200
  closed = closure_at(plan, :depot(:galang_works))
  expect closed.closes <= 48 + 8 and closed.reopens >= 48 + 18
}

test "more forecast error doesn't let a depot back in" {
  plan = Plan(Drill { track: small_storm((1180, 705), (20, 705), 220), error: each(20, 80) })
  expect not plan.sites.any(site => site.depot == :quilo_school)
  closed = closure_at(plan, :depot(:quilo_school))
  expect closed.closes <= 72 + 2 and closed.reopens >= 72 + 9
}

test "a ferry is closed for as long as a storm between the five tracks is over it" {
  plan = Plan(drill_of(:stalling, error: 80))
  expect closure_at(plan, :ferry(:mirra_quilo)).closes <= 48 + 5
  expect closure_at(plan, :ferry(:kessa_quilo)).reopens >= 72 + 11
}

// What a place's closure would be if the storm could take only these tracks.
fn closure_on(courses: [Course], place: Place, limits: Limits) -> Closure? {
  Exposure(winds_at(place, courses), blow(0, 0, 0), limits.at(place)).closure
}

fn is_within_an_hour(found: Closure?, wanted: Closure?) -> Bool {
  (some(one), some(other)) = (found, wanted) else return found == wanted
  (one.closes - other.closes).abs() <= 1 and (one.reopens - other.reopens).abs() <= 1
}

test "on a ready-made storm at 25 km a day, the tracks between move no time by over an hour" {
  plan = Plan(drill_of(Scenario.all[each(0..Scenario.all.size)]))
  for place in places {
    of_five = closure_on(plan.courses, place, Limits {})
    expect is_within_an_hour(plan.survey.at(place).closure, of_five)
  }
}

test "on a ready-made storm at 80 km a day, each time is within an hour of that for 41 tracks" {
  set_time_limit(120s)
  track = Scenario.all[each(0..Scenario.all.size)].track()
  plan = Plan(Drill { track, error: 80 })
  courses = List.filled_by(41, i => Course(track, :far_right, 4 * i - 80))
  for place in places {
    expect is_within_an_hour(plan.survey.at(place).closure, closure_on(courses, place, Limits {}))
  }
}

// The claims speak of each step's ceiling. This reads the wind itself, minute by minute.
test "no ranked site or sailing meets the limit's wind on any tested track" {
  for scenario in Scenario.all {
    plan = Plan(drill_of(scenario))
    expect plan.targets.size == 3 and plan.recommended()?.reached_count() == 3
    for site in plan.sites {
      expect strongest_at(plan, site.depot.position, 0, 96) < 60.0
      for leg in site.journeys.flat_map(journey => journey?.legs else []) {
        ferry = leg.link.ferry else continue
        for along in 0..=10 {
          at_sea = ferry.from_pier.toward(ferry.to_pier, F64(along) / 10.0)
          expect strongest_at(plan, at_sea, leg.departs, leg.arrives) < 50.0
        }
      }
    }
  }
}

fn strongest_at(plan: Plan, position: Point, from: Hour, until: Hour) -> F64 {
  var most = 0.0
  for course in plan.courses {
    for minute in from * 60..=until * 60 {
      most = max(most, course.storm_at(minute).wind_at(position))
    }
  }

  most
}

fn landmarks(place: Place) -> List<Point> {
  match place {
    :district(district) => [district.town] + district.line_ends()
    :depot(depot) => [depot.position]
    :ferry(ferry) => [ferry.from_pier, (ferry.from_pier + ferry.to_pier) / 2.0, ferry.to_pier]
  }
}

// This is what the claims take for granted.
test "any drill has a plan, and no minute is windier than its survey says" (
  stops: Stops,
  off_grid: (u8, u8)?,
  error: ForecastError,
  limits: Limits,
  shift: Shift,
  place: Place,
) {
  set_time_limit(120s)
  var track = track_of(stops)
  if off_grid is some((x, y)) { track.move_to(1, Int(x) * 4, Int(y) * 3) }
  winds = Plan(Drill { track, error, limits }).survey.at(place).by_track[Int(shift)]
  (course, points) = (Course(track, shift, error), landmarks(place))
  for step, wind in winds {
    expect stops.any(stop => wind <= stop.strength)
    for minute in step * 10..=step * 10 + 10 {
      storm = course.storm_at(minute)

      // The survey drops each wind's fraction.
      expect points.all(point => storm.wind_at(point) < F64(wind + 1) + 1e-9)
    }
  }
}

// This reads the wind itself on 32 evenly spaced tracks, and once in each step. `nudge` moves the
// tracks, so that any share of the error can come up.
fn expect_allowed_for(drill: Drill, plan: Plan, place: Place, nudge: u8, first_minute: Int) {
  (exposure, points) = (plan.survey.at(place), landmarks(place))
  is_ranked = plan.sites.any(site => place == :depot(site.depot))
  left = Course(drill.track, :far_left, drill.error)
  right = Course(drill.track, :far_right, drill.error)
  for minute in first_minute..96 * 60 by 10 {
    var wind = 0.0
    for i in 0..32 {
      share = (F64(i) + F64(nudge) / 255.0) / 32.0
      storm = left.storm_at(minute).toward(right.storm_at(minute), share)
      for point in points { wind = max(wind, storm.wind_at(point)) }
    }

    expect wind < F64(exposure.figures[minute / 10] + 1) + 1e-9
    if wind >= F64(drill.limits.at(place)) + 1e-9 {
      expect exposure.is_closed_at(minute) and not is_ranked
    }
  }
}

test "no storm from far left to far right is windier than the plan says, or finds a place open" (
  stops: Stops,
  error: ForecastError,
  limits: Limits,
  place: Place,
  nudge: u8,
  first_minute: u8,
) {
  set_time_limit(120s)
  drill = Drill { track: track_of(stops), error, limits }
  expect_allowed_for(drill, Plan(drill), place, nudge, first_minute % 10)
}

test "on each ready-made storm, the plan allows for every track at every place" {
  set_time_limit(120s)
  drill = drill_of(Scenario.all[each(0..Scenario.all.size)], error: each(25, 80))
  plan = Plan(drill)
  for place in places { expect_allowed_for(drill, plan, place, 128, 0) }
}
