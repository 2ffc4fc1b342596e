// What one place goes through on all of the tested tracks together. Each wind here is a figure: the
// most that the wind could be in one step, which the wind itself may stay well below.
import ./clock { Hour, Minute, WeekHour, forecast_hours, step_count, steps_per_hour }
import ./closure { Closure, Winds, closure_of, covers, is_tight }
import ./course { Shift }

pub type Exposure {
  pub readonly by_track: List<Winds>,
  // In each step, a track that lies between those brings no more than they do, or than this.
  pub readonly between: Winds,
  pub readonly limit: Int,
  // In each step, the highest figure on any track or between them.
  pub readonly figures: Winds,
  pub readonly closure: Closure?,
}
  claim is_highest_of(@figures, @by_track, @between)
  claim covers(@closure, @figures, @limit) and is_tight(@closure, @figures, @limit)

spec fn is_highest_of(figures: [Int], by_track: [Winds], between: [Int]) -> Bool {
  every step in 0..step_count {
    (every winds in by_track { winds[step] <= figures[step] })
      and between[step] <= figures[step]
      and (between[step] == figures[step]
        or (any winds in by_track { winds[step] == figures[step] }))
  }
}

pub fn Exposure.new(take by_track: List<Winds>, take between: Winds, limit: Int) -> Exposure {
  require by_track.size > 0
  claim result.by_track == by_track and result.between == between and result.limit == limit

  figures = List.filled_by(step_count, step => max(strongest(by_track, step), between[step]))
  closure = closure_of(figures, limit)
  Exposure { by_track, between, limit, figures, closure }
}

fn strongest(by_track: [Winds], step: Int) -> Int {
  claim by_track.all(winds => winds[step] <= result)
    and by_track.any(winds => winds[step] == result)

  var most = by_track[0][step]
  for winds in by_track { most = max(most, winds[step]) }
  most
}

// The wind is below the limit on each track and between them, from one hour until another.
pub spec fn Exposure.is_calm(self, from: Int, until: Int) -> Bool {
  (every winds in @by_track { is_below(winds, @limit, from, until) })
    and is_below(@between, @limit, from, until)
}

spec fn is_below(winds: [Int], limit: Int, from: Int, until: Int) -> Bool {
  every step, wind in winds {
    if from * steps_per_hour <= step < until * steps_per_hour { wind < limit }
  }
}

pub fn Exposure.stays_open(self) -> Bool {
  claim result == @is_calm(0, forecast_hours)

  @closure is none
}

// The hour from which the place is open for the rest of the forecast.
pub fn Exposure.clear_from(self) -> Hour {
  claim every hour: WeekHour { @is_calm(hour, forecast_hours) == (hour >= result) }

  @closure?.reopens else 0
}

pub fn Exposure.is_closed_at(self, minute: Minute) -> Bool {
  claim if not result { @is_calm(minute / 60, minute / 60 + 1) }

  // The forecast's very last minute goes with the hour before it.
  spec hour = min(minute / 60, forecast_hours - 1)
  claim result == (@closure is some(times) and times.closes <= hour < times.reopens)

  closed = @closure else return false
  closed.closes * 60 <= minute and (minute < closed.reopens * 60 or closed.is_open_ended())
}

// The highest figure of the whole forecast.
pub fn Exposure.peak(self) -> Int {
  claim @figures.has(result) and @figures.all(wind => wind <= result)

  @figures.max() else panic("a forecast has steps")
}

// What the closure would be if the storm were sure to take one track.
pub fn Exposure.closure_on(self, shift: Shift) -> Closure? {
  require Int(shift) < @by_track.size
  spec winds = @by_track[Int(shift)]
  claim covers(result, winds, @limit) and is_tight(result, winds, @limit)

  closure_of(@by_track[Int(shift)], @limit)
}

pub fn Exposure.closing_track_count(self) -> Int {
  @by_track.count(winds => winds.any(wind => wind >= @limit))
}

pub fn Exposure.is_closed_only_between(self) -> Bool {
  not @stays_open() and @closing_track_count() == 0
}
