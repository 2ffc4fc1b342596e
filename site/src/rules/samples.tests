// Winds, tracks and surveys for tests to build on.
import ./clock { step_count, step_minutes, steps_per_hour }
import ./closure { Winds }
import ./crew { Crew }
import ./exposure { Exposure }
import ./islands { Place }
import ./plan { Drill }
import ./scenarios { Scenario }
import ./survey { Limits, Survey }
import ./track { Radius, Strength, Track, Waypoint }

// A light breeze, but for a blow of this strength from one minute until another.
pub fn blow(wind: Int, from: Int, until: Int) -> Winds {
  List.filled_by(step_count, step => if from <= step * step_minutes < until { wind } else { 10 })
}

// A place whose limit is 60 km/h, and which gets only a light breeze between these tracks.
pub fn exposure_to(by_track: List<Winds>) -> Exposure { Exposure(by_track, blow(10, 0, 0), 60) }

// A round storm of 220 km/h that goes due west from x = 1080 at 10 km/h, with gales out to 100 km.
pub fn westward(y: Int) -> Track {
  Track([
    Waypoint { hour: 0, x: 1080, y, strength: 220, radii: [100; 4] },
    Waypoint { hour: 96, x: 120, y, strength: 220, radii: [100; 4] },
  ])
}

// A straight track whose gales reach only 40 km, so that it fits between two of the five tracks.
pub fn small_storm(from: (Int, Int), to: (Int, Int), strength: Strength) -> Track {
  Track([
    Waypoint { hour: 0, x: from.0, y: from.1, strength, radii: [40; 4] },
    Waypoint { hour: 96, x: to.0, y: to.1, strength, radii: [40; 4] },
  ])
}

// Its eye can pass over Galang works, though none of the five tracks brings that 50 km/h.
pub fn slipping_drill() -> Drill {
  Drill { track: small_storm((1020, 780), (680, 20), 200), error: 80 }
}

// A ready-made storm, with a new drill's limits and crews.
pub fn drill_of(scenario: Scenario, error: Int = 25) -> Drill {
  Drill { track: scenario.track(), error }
}

// A ready-made storm with one of its waypoints dragged somewhere else.
pub fn bent_drill(scenario: Scenario, index: Size, x: Int, y: Int) -> Drill {
  var drill = drill_of(scenario)
  drill.track.move_to(index, x, y)
  drill
}

// "Straight across", but it turns back and is still by Iloa's pier when the forecast ends.
pub fn lingering_drill() -> Drill { bent_drill(:crossing, 4, 650, 520) }

// "Super typhoon", with so much error and so low a limit that every depot closes.
pub fn no_safe_site_drill() -> Drill {
  Drill { ..drill_of(:giant, error: 80), limits: Limits { crews: 40 } }
}

// A weak, small storm that passes south of every island.
pub fn harmless_drill() -> Drill {
  track = Track([
    Waypoint { hour: 0, x: 1180, y: 780, strength: 70, radii: [30; 4] },
    Waypoint { hour: 96, x: 20, y: 780, strength: 70, radii: [30; 4] },
  ])

  Drill { track, error: 25 }
}

// Waypoints are on a coarse grid, so that a track often stalls, doubles back or leaps the chart.
pub type Cell = Int where 0 <= it <= 4
pub data Stop { column: Cell, row: Cell, hours_to_next: u8, strength: Strength, radii: [Radius; 4] }
pub type Stops = List<Stop> where 2 <= it.size <= 9

pub fn track_of(stops: Stops) -> Track {
  var waypoints = List<Waypoint>(), hour = 0
  for i, stop in stops {
    left = stops.size - 1 - i
    hour = if left == 0 { 96 } else { min(hour, 96 - 3 * left) }
    (x, y) = (20 + 290 * stop.column, 20 + 190 * stop.row)
    waypoints.push(Waypoint { hour, x, y, strength: stop.strength, radii: stop.radii })
    hour += 3 + stop.hours_to_next % 40
  }

  Track(waypoints)
}

// Its five tracks differ, and neither limit is the default, so a mix-up of those changes its times.
pub fn uncertain_drill() -> Drill {
  Drill { track: westward(650), error: 30, limits: Limits { crews: 70, ferries: 45 } }
}

// A survey of made-up winds. They blow just as their figures say, so a district's worst wind has
// passed once its highest figure has.
pub fn survey_of(exposure_at: fn(Place) -> Exposure) -> Survey {
  Survey.of(exposure_at, (_, exposure) => {
    highest = exposure.peak()
    last = exposure.figures.find_last_where(wind => wind == highest) else panic("it's in a step")
    last / steps_per_hour + 1
  })
}

// A survey in which each of these places has 100 km/h from hour 1 until the hour that's given.
pub fn closed_until(closures: [(Place, Int)]) -> Survey {
  survey_of(place => {
    until = closures.first_where(((closed, _)) => closed == place)?.1 else 0
    exposure_to([blow(100, 60, until * 60)])
  })
}

pub fn orders_text(crew: Crew) -> Text {
  crew.orders
    .map(order => {
      verb = match order.duty {
        :travel(_) => "to"
        :work(_) => "work"
        :rest(_) => "rest"
      }

      "{order.starts}-{order.ends} {verb} {order.to().label()}"
    })
    .join(", ")
}
