// The handles that bend the track, and that set the chosen waypoint's reach.
import page
import ../editing
import ../rules/clock { hour_text }
import ../rules/geometry { Point, chart_width }
import ../rules/handle { Handle, bend_position, chart_handles, reach_position }
import ../rules/wind { Quadrant, gale }
import ../session
import ./paths
import ./weather { contour }

const key_step = Point { x: 10.0, y: 10.0 }
const bend_tip = "Drag to add a waypoint"

// The handle that a press in the margins would grab, while the pointer is there.
var nearest: Handle? = none

pub view Handles() {
  live track = session.drill.track

  <Margins/>
  <Reach/>

  // A bend that has no room is only hidden, since it may be the very one that's being dragged.
  for index in 0..@track.waypoints.size - 1 {
    <Knob
      handle={:bend(index)}
      at={bend_position(@track, session.plan.course(:forecast), index)}
      class="bend"
      class.no-room={not @track.can_add_after(index)}
      aria-hidden="true"
      data-tip={bend_tip}
    >
      <circle r="8"/>
      <path d="M-4 0H4M0 -4V4"/>
    </Knob>
  }
  for index, waypoint in @track.waypoints key index {
    <Knob
      handle={:waypoint(index)}
      at={waypoint.eye()}
      id="waypoint-{index}"
      class="waypoint"
      class.chosen={index == editing.chosen}
      tabindex="0"
      role="button"
      aria-label="Waypoint {editing.letter(index)}"
      on.keydown={editing.nudge(:waypoint(index), event, key_step)}
      on.keydown.enter={editing.choose(index)}
      on.keydown.delete={editing.remove_focused(index, event)}
    >
      <circle r="11"/>
      <text class="letter" y="4.5">{editing.letter(index)}</text>
      <text class="caption" y="30">{hour_text(waypoint.hour)}</text>
    </Knob>
  }
}

view Reach() {
  live waypoint = editing.waypoint

  <path class="reach" d={contour(@waypoint.storm(), gale)}/>
  for quadrant in Quadrant.all {
    radius = @waypoint.radius(quadrant)
    end = reach_position(@waypoint, quadrant)
    <path class="spoke" d={paths.line([@waypoint.eye(), end])}/>
    <Knob
      handle={:radius(editing.chosen, quadrant)}
      at={end}
      id="reach-{quadrant.name}"
      class="radius"
      tabindex="0"
      role="button"
      aria-label="Reach to the {quadrant.label}"
      on.keydown={editing.nudge(:radius(editing.chosen, quadrant), event, key_step)}
    >
      <path d="M0 -10L10 0L0 10L-10 0Z"/>
      <text class="caption" x={quadrant.east * 38.0} y={quadrant.south * 12.0 + 4.0}>
        "{radius} km"
      </text>
    </Knob>
  }
}

// A press that just misses grabs the nearest handle. These lie under all of the handles, so that
// none can take a press that's on another.
view Margins() {
  live handles = chart_handles(session.drill.track, session.plan.course(:forecast), editing.chosen)

  fn aim(event: PointerEvent) {
    drawn = page.rect("#chart") else return
    pixels = Point { x: event.client_x - drawn.x, y: event.client_y - drawn.y }
    pointer = pixels * (F64(chart_width) / drawn.width)
    @nearest = @handles.min_by(((_, at)) => (at - pointer).length())?.0
  }

  fn pass_focus_on() {
    match @nearest {
      some(:radius(_, quadrant)) => Window.focus("reach-{quadrant.name}")
      else => Window.focus("waypoint-{editing.chosen}")
    }
  }

  <g
    class="margins"
    tabindex="-1"
    on.pointerdown={
      aim(event)
      if @nearest is some(handle) { grab(handle, event) }
    }
    on.pointermove={
      editing.follow(event)
      aim(event)
    }
    on.pointerup={editing.release(event)}
    on.pointercancel={editing.release(event, keeps: false)}
    on.pointerleave={@nearest = none}
    on.focus={pass_focus_on()}
  >
    for i, (handle, at) in @handles key i {
      <g
        transform={paths.moved_to(at)}
        data-tip={if handle is :bend(_) { some(bend_tip) } else { none }}
      >
        <circle class="margin" r="19"/>
      </g>
    }
  </g>
}

fn grab(handle: Handle, event: PointerEvent) {
  drawn = page.rect("#chart") else return
  scale = F64(chart_width) / drawn.width
  editing.grab(handle, event, Point { x: scale, y: scale })
}

view Knob(handle: Handle, at: Point, children: view(), ...g) {
  <g
    class="knob"
    class.nearest={@nearest == handle}
    transform={paths.moved_to(at)}
    on.pointerdown={grab(handle, event)}
    on.pointermove={editing.follow(event)}
    on.pointerup={editing.release(event)}
    on.pointercancel={editing.release(event, keeps: false)}
    ...
  >
    <g class="face">
      <circle class="focus-ring" r="19"/>
      children()
    </g>
  </g>
}
