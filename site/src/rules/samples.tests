// Winds, tracks and surveys for tests to build on.
import ./clock { step_count, step_minutes }
import ./closure { Winds }
import ./exposure { Exposure }
import ./islands { Place }
import ./plan { Drill }
import ./survey { Limits, Survey }
import ./track { Track, Waypoint }

// A light breeze, but for a blow of this strength from one minute until another.
pub fn blow(wind: Int, from: Int, until: Int) -> Winds {
  List.filled_by(step_count, step => if from <= step * step_minutes < until { wind } else { 10 })
}

// A round storm of 220 km/h that goes due west from x = 1080 at 10 km/h, with gales out to 100 km.
pub fn westward(y: Int) -> Track {
  Track([
    Waypoint { hour: 0, x: 1080, y, strength: 220, radii: [100; 4] },
    Waypoint { hour: 96, x: 120, y, strength: 220, radii: [100; 4] },
  ])
}

// Its five tracks differ, and neither limit is the default, so a mix-up of those changes its times.
pub fn uncertain_drill() -> Drill {
  Drill { track: westward(650), error: 30, limits: Limits { crews: 70, ferries: 45 } }
}

// A survey in which each of these places has 100 km/h from hour 1 until the hour that's given.
pub fn closed_until(closures: [(Place, Int)]) -> Survey {
  Survey.of(place => {
    until = closures.first_where(((closed, _)) => closed == place)?.1 else 0
    Exposure([blow(100, 60, until * 60)], 60)
  })
}
