// Which moment of the forecast, and which of the tested tracks, the chart shows.
import ./rules/clock { Minute }
import ./rules/course { Shift }

pub var minute: Minute = 38 * 60
pub var shift = Shift.forecast
