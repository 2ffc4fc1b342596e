// The drill's time. It begins on Monday at 00:00, and the storm is swept along in short steps.

pub const forecast_hours = 96
pub const forecast_minutes = forecast_hours * 60
pub const step_minutes = 10
pub const steps_per_hour = 60 / step_minutes
pub const step_count = forecast_hours * steps_per_hour

pub type Hour = Int where 0 <= it <= forecast_hours
pub type Minute = Int where 0 <= it <= forecast_minutes

const day_names: List<Text> = ["Mon", "Tue", "Wed", "Thu", "Fri"]

pub fn day_name(hour: Hour) -> Text { day_names[hour / 24] }

pub fn minute_text(minute: Minute) -> Text {
  hour = minute / 60
  "{day_name(hour)} {(hour % 24).zero_pad(2)}:{(minute % 60).zero_pad(2)}"
}

pub fn hour_text(hour: Hour) -> Text { minute_text(hour * 60) }

expect minute_text(0) == "Mon 00:00"
expect minute_text(47 * 60 + 50) == "Tue 23:50"
expect hour_text(forecast_hours) == "Fri 00:00"
