// The handles that bend the track, and that set the chosen waypoint's reach.
import page
import ../editing
import ../rules/clock { hour_text }
import ../rules/geometry { Point, chart_width }
import ../rules/handle { Handle, bend_position }
import ../rules/wind { Quadrant, gale }
import ../session
import ./paths
import ./weather { contour }

const key_step = Point { x: 10.0, y: 10.0 }

pub view Handles() {
  live track = session.drill.track

  <Reach/>

  // A bend that has no room is only hidden, since it may be the very one that's being dragged.
  for index in 0..@track.waypoints.size - 1 {
    <Knob
      handle={:bend(index)}
      at={bend_position(@track, session.plan.course(:forecast), index)}
      class="bend"
      class.no-room={not @track.can_add_after(index)}
      aria-hidden="true"
      data-tip="Drag to add a waypoint"
    >
      <circle r="8"/>
      <path d="M-4 0H4M0 -4V4"/>
    </Knob>
  }
  for index, waypoint in @track.waypoints key index {
    <Knob
      handle={:waypoint(index)}
      at={waypoint.eye()}
      class="waypoint"
      class.chosen={index == editing.chosen}
      tabindex="0"
      role="button"
      aria-label="Waypoint {editing.letter(index)}"
      on.keydown={editing.nudge(:waypoint(index), event, key_step)}
      on.keydown.enter={editing.choose(index)}
      on.keydown.delete={editing.remove_focused(index, event)}
    >
      <circle r="11"/>
      <text class="letter" y="4.5">{editing.letter(index)}</text>
      <text class="caption" y="30">{hour_text(waypoint.hour)}</text>
    </Knob>
  }
}

view Reach() {
  live waypoint = editing.waypoint

  <path class="reach" d={contour(@waypoint.storm(), gale)}/>
  for quadrant in Quadrant.all {
    radius = @waypoint.radius(quadrant)
    end = @waypoint.eye() + quadrant.axis() * F64(radius)
    <path class="spoke" d={paths.line([@waypoint.eye(), end])}/>
    <Knob
      handle={:radius(editing.chosen, quadrant)}
      at={end}
      class="radius"
      tabindex="0"
      role="button"
      aria-label="Reach to the {quadrant.label}"
      on.keydown={editing.nudge(:radius(editing.chosen, quadrant), event, key_step)}
    >
      <path d="M0 -10L10 0L0 10L-10 0Z"/>
      <text class="caption" x={quadrant.east * 38.0} y={quadrant.south * 12.0 + 4.0}>
        "{radius} km"
      </text>
    </Knob>
  }
}

view Knob(handle: Handle, at: Point, children: view(), ...g) {
  fn grab(event: PointerEvent) {
    drawn = page.rect("#chart") else return
    scale = F64(chart_width) / drawn.width
    editing.grab(handle, event, Point { x: scale, y: scale })
  }

  <g
    class="knob"
    transform="translate({at.x.round_to(1)} {at.y.round_to(1)})"
    on.pointerdown={grab(event)}
    on.pointermove={editing.follow(event)}
    on.pointerup={editing.release(event)}
    on.pointercancel={editing.release(event, keeps: false)}
    ...
  >
    <g class="face">
      <circle class="target" r="19"/>
      children()
    </g>
  </g>
}
