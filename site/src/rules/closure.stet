// When a place closes and reopens, given the strongest wind that it gets in each step of time.
import ./clock { Hour, forecast_hours, step_count, step_minutes, steps_per_hour }

// One wind for each step of the forecast, in km/h.
pub type Winds = List<Int> where it.size == step_count

// A place closes once. It stays closed through any lull, such as when a storm doubles back.
pub data Closure { closes: Hour, reopens: Hour } where closes < reopens

// Whether the wind was still at the limit in the forecast's last hour, so that nobody can say when
// the place really reopens.
pub fn Closure.is_open_ended(self) -> Bool { @reopens == forecast_hours }

// The closure covers every minute of every step in which the wind reaches the limit.
pub spec fn covers(closure: Closure?, winds: [Int], limit: Int) -> Bool {
  every step, wind in winds {
    if wind >= limit {
      closure is some(closed)
        and closed.closes * 60 <= step * step_minutes
        and (step + 1) * step_minutes <= closed.reopens * 60
    }
  }
}

// The closure's first and last hours each have wind at the limit, so neither could be given back.
pub spec fn is_tight(closure: Closure?, winds: [Int], limit: Int) -> Bool {
  if closure is some(closed) {
    is_windy_hour(winds, limit, closed.closes) and is_windy_hour(winds, limit, closed.reopens - 1)
  }
}

spec fn is_windy_hour(winds: [Int], limit: Int, hour: Int) -> Bool {
  any step in 0..winds.size { winds[step] >= limit and step * step_minutes / 60 == hour }
}

// Closing rounds earlier and reopening rounds later, to whole hours.
pub fn closure_of(winds: Winds, limit: Int) -> Closure? {
  claim covers(result, winds, limit)
  claim is_tight(result, winds, limit)

  first = try winds.find_where(wind => wind >= limit)
  last = try winds.find_last_where(wind => wind >= limit)
  Closure { closes: first / steps_per_hour, reopens: (last + 1).ceil_div(steps_per_hour) }
}
