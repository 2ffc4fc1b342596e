// How a place stands at some moment, and the words for its times.
import ./rules/clock { Minute, forecast_hours, hour_text }
import ./rules/closure { Closure }
import ./rules/exposure { Exposure }

pub type Status = open | closing | closed | reopened

pub fn status_at(exposure: Exposure, minute: Minute) -> Status {
  // A place is never shown as open while it's too windy, or as reopened with more wind to come.
  claim if result != :closed { exposure.is_calm(minute / 60, minute / 60 + 1) }
  claim if result == :reopened { exposure.is_calm(minute / 60, forecast_hours) }
  claim if result == :closing { exposure.is_calm(0, minute / 60) }
  claim (result == :open) == exposure.is_calm(0, forecast_hours)
  claim (result == :closed) == exposure.is_closed_at(minute)

  closure = exposure.closure else return :open
  if exposure.is_closed_at(minute) { return :closed }
  if minute < closure.closes * 60 { :closing } else { :reopened }
}

// What happens next to a place, or the last thing that did.
pub fn next_change(exposure: Exposure, minute: Minute) -> Text {
  closure = exposure.closure else return ""
  match status_at(exposure, minute) {
    :closing => "closes {hour_text(closure.closes)}"
    :closed if closure.is_open_ended() => "stays closed"
    :closed => "opens {hour_text(closure.reopens)}"
    else => "opened {hour_text(closure.reopens)}"
  }
}

pub fn closes_text(closure: Closure?) -> Text {
  hour_text(closure?.closes else return "Stays open")
}

pub fn reopens_text(closure: Closure?) -> Text {
  closed = closure else return "–"
  if closed.is_open_ended() { "Fri or later" } else { hour_text(closed.reopens) }
}

pub fn closure_text(closure: Closure?) -> Text {
  if closure is none {
    "Stays open"
  } else {
    "Closed {closes_text(closure)} to {reopens_text(closure)}"
  }
}
