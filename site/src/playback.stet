// Which moment of the forecast, and which of the tested tracks, the chart shows.
import ./rules/clock { Minute, forecast_minutes }
import ./rules/course { Shift }
import ./session

// The whole forecast plays in 24 seconds.
const minutes_a_second = 240.0

pub var minute: Minute = 38 * 60
pub var shift = Shift.forecast
pub var is_playing = false

pub live storm = session.plan.course(@shift).storm_at(@minute)

pub fn go_to(wanted: Int) {
  @is_playing = false
  @minute = wanted.clamp(0, forecast_minutes)
}

pub fn show_track(chosen: Shift) { @shift = chosen }

pub fn toggle() {
  if not @is_playing and @minute == forecast_minutes { @minute = 0 }
  @is_playing = not @is_playing
}

task play {
  run while @is_playing

  var exact = F64(@minute), last_frame = await Window.next_frame()
  while @minute < forecast_minutes {
    now = await Window.next_frame()

    // A hidden tab gets no frames, so a long gap counts as a short one.
    exact += min(now - last_frame, 250.0) / 1000.0 * minutes_a_second
    last_frame = now
    @minute = exact.to_int_clamped(0, forecast_minutes)
  }

  @is_playing = false
}
