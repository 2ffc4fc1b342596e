// The tested tracks, and the storm on the one that's shown.
import ../playback
import ../rules/clock { step_count, steps_per_hour }
import ../rules/course { Course, Shift }
import ../rules/geometry { Point, compass }
import ../rules/wind { Storm }
import ../session
import ./paths

// Winds at which the storm is shaded, in km/h. The shades add up toward the eye.
const shaded_winds = [60, 75, 90, 120, 150, 190]
const arm_count = 5

const directions: List<Point> = List.filled_by(48, i => compass(F64(i) / 48.0))

// The line round all that gets at least this wind.
pub fn contour(storm: Storm, wind: Int) -> Text {
  paths.outline(directions.filter_map(direction => storm.edge(F64(wind), direction)))
}

fn eyes(course: Course) -> List<Point> {
  List.filled_by(step_count / 3 + 1, i => course.storms[i * 3].eye)
}

// A band of cloud that spirals out to the edge of the gales. It turns counterclockwise.
fn cloud_arm(storm: Storm, start: F64) -> Text {
  var outer = List<Point>(), inner = List<Point>()
  for i in 0..=24 {
    share = F64(i) / 24.0
    gale_edge = storm.edge(60.0, compass(start + 0.8 * share.sqrt())) else continue
    middle = 0.07 + 0.88 * share
    width = 0.2 * share.sqrt() * (1.0 - share)
    outer.push(storm.eye.toward(gale_edge, middle + width))
    inner.push(storm.eye.toward(gale_edge, middle - width / 2.0))
  }

  paths.outline(outer + inner.reversed())
}

pub view Tracks() {
  live plan = session.plan
  live cone =
    paths.outline(eyes(@plan.course(:far_left)) + eyes(@plan.course(:far_right)).reversed())

  <path class="cone" d={@cone}/>
  for shift in Shift.all {
    <path
      class="track {shift.name}"
      class.shown={shift == playback.shift}
      d={paths.line(eyes(@plan.course(shift)))}
    />
  }
}

// All that the crews' limit sweeps over, on the track that's shown.
pub view Swath() {
  live storms = session.plan.course(playback.shift).storms
  live swept = List
    .filled_by(
      step_count / steps_per_hour + 1,
      hour => contour(@storms[hour * steps_per_hour], session.drill.limits.crews),
    )
    .join("")

  <path class="swath" d={@swept}/>
}

pub view Winds() {
  live storm = playback.storm
  live turns = -F64(playback.minute) / 900.0

  <g class="winds">
    for wind in shaded_winds { <path class="shade" d={contour(@storm, wind)}/> }
    for arm in 0..arm_count {
      <path class="cloud" d={cloud_arm(@storm, @turns + F64(arm) / F64(arm_count))}/>
    }
    <path class="ferry-limit" d={contour(@storm, session.drill.limits.ferries)}/>
    <path class="crew-limit" d={contour(@storm, session.drill.limits.crews)}/>
    <circle class="eye" cx={@storm.eye.x.round_to(1)} cy={@storm.eye.y.round_to(1)} r="6"/>
  </g>
}
