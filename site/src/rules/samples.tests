// Winds for tests to build on.
import ./clock { step_count, step_minutes }
import ./closure { Winds }

// A light breeze, but for a blow of this strength from one minute until another.
pub fn blow(wind: Int, from: Int, until: Int) -> Winds {
  List.filled_by(step_count, step => if from <= step * step_minutes < until { wind } else { 10 })
}
