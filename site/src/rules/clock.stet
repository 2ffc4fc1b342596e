// The drill's time. It begins on Monday at 00:00, and the storm is swept along in short steps.

pub const forecast_hours = 96
pub const forecast_minutes = forecast_hours * 60
pub const step_minutes = 10
pub const steps_per_hour = 60 / step_minutes
pub const step_count = forecast_hours * steps_per_hour

// Repairs can go on after the forecast, until Sunday is over.
pub const week_hours = 7 * 24

pub type Hour = Int where 0 <= it <= forecast_hours
pub type Minute = Int where 0 <= it <= forecast_minutes
pub type WeekHour = Int where 0 <= it <= week_hours

const day_names: List<Text> = ["Mon", "Tue", "Wed", "Thu", "Fri", "Sat", "Sun"]

pub fn day_name(hour: WeekHour) -> Text {
  require hour < week_hours

  day_names[hour / 24]
}

pub fn minute_text(minute: Minute) -> Text {
  hour = minute / 60
  "{day_name(hour)} {(hour % 24).zero_pad(2)}:{(minute % 60).zero_pad(2)}"
}

// The week's end isn't "Mon 00:00", since that's when the drill begins.
pub fn hour_text(hour: WeekHour) -> Text {
  if hour == week_hours { "Sun 24:00" } else { "{day_name(hour)} {(hour % 24).zero_pad(2)}:00" }
}

expect minute_text(0) == "Mon 00:00"
expect minute_text(47 * 60 + 50) == "Tue 23:50"
expect hour_text(forecast_hours) == "Fri 00:00"
expect [120, 167, 168].map(hour => hour_text(hour)) == ["Sat 00:00", "Sun 23:00", "Sun 24:00"]
