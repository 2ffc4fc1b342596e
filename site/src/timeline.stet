// The storm's strength over time, with a handle for each waypoint's timing and strength.
import page
import ./chart/paths
import ./editing
import ./playback
import ./rules/clock { day_name, forecast_hours, forecast_minutes, hour_text }
import ./rules/geometry { Point, point }
import ./rules/track { Waypoint }
import ./session

// The winds at the plot's foot and its top, in km/h.
const foot = 20
const top = 320

fn across(hour: Int) -> F64 { F64(hour) * 100.0 / F64(forecast_hours) }
fn down(wind: Int) -> F64 { F64(top - wind) * 100.0 / F64(top - foot) }

pub view Timeline() {
  live waypoints = session.drill.track.waypoints
  live curve =
    @waypoints.map(waypoint => Point { x: across(waypoint.hour), y: down(waypoint.strength) })

  <div id="timeline" role="group" aria-label="Timing and strength">
    for hour in 0..forecast_hours by 24 {
      <span class="day" style.left="{across(hour)}%">{day_name(hour)}</span>
    }
    <svg viewBox="0 0 100 100" preserveAspectRatio="none" aria-hidden="true">
      <path class="under" d={paths.outline(@curve + [point(100, 100), point(0, 100)])}/>
      <path class="curve" d={paths.line(@curve)}/>
    </svg>
    <span
      class="playhead"
      style.left="{F64(playback.minute) * 100.0 / F64(forecast_minutes)}%"
    ></span>
    for index, waypoint in @waypoints key index { <TimingKnob index={index} waypoint={waypoint}/> }
  </div>
}

view TimingKnob(index: Size, waypoint: Waypoint) {
  fn grab(event: PointerEvent) {
    plot = page.rect("#timeline") else return
    scale = Point { x: F64(forecast_hours) / plot.width, y: F64(foot - top) / plot.height }
    editing.grab(:timing(index), event, scale)
  }

  <button
    class="plain timing"
    class.chosen={index == editing.chosen}
    class.early={waypoint.hour < 12}
    class.late={waypoint.hour > forecast_hours - 12}
    class.high={waypoint.strength > 220}
    style.left="{across(waypoint.hour)}%"
    style.top="{down(waypoint.strength)}%"
    aria-label="Timing and strength of {editing.letter(index)}"
    aria-description="{hour_text(waypoint.hour)}, {waypoint.strength} km/h"
    on.pointerdown={grab(event)}
    on.pointermove={}
    on.keydown={editing.nudge(:timing(index), event, point(1, -5))}
    on.keydown.enter={editing.choose(index)}
    on.keydown.delete={editing.remove_focused(index, event)}
  >
    <span class="face">
      {editing.letter(index)}
      <small>"{waypoint.strength} km/h"</small>
    </span>
  </button>
}
