// The handles that bend the track, and that set the chosen waypoint's reach.
import page
import ../editing
import ../rules/clock { hour_text }
import ../rules/geometry { Point, chart_width }
import ../rules/handle { Handle, Placed, chart_handles }
import ../rules/track { Track }
import ../rules/wind { gale }
import ../session
import ./paths
import ./weather { contour }

const key_step = Point { x: 10.0, y: 10.0 }
const bend_tip = "Drag to add a waypoint"

live placed_handles =
  chart_handles(session.drill.track, session.plan.course(:forecast), editing.chosen)

// The handle that a press in the margins would grab, while the pointer is there.
var nearest: Handle? = none

pub view Handles() {
  <Margins/>
  <path class="reach" d={contour(editing.waypoint.storm(), gale)}/>
  for placed in @placed_handles key id_of(placed.handle) {
    <Drawn placed={placed} track={session.drill.track}/>
  }
}

// A diamond keeps its id, and so the focus, when another waypoint is chosen.
fn id_of(handle: Handle) -> HtmlName {
  match handle {
    :radius(_, quadrant) => "reach-{quadrant.name}"
    :bend(index) => "bend-{index}"
    :waypoint(index) => "waypoint-{index}"
    :timing(index) => "timing-{index}"
  }
}

view Drawn(placed: Placed, track: Track) {
  match placed.handle {
    :radius(_, quadrant) => {
      <path class="spoke" d={paths.line([editing.waypoint.eye(), placed.at])}/>
      <Knob
        placed={placed}
        class="radius"
        tabindex="0"
        role="button"
        aria-label="Reach to the {quadrant.label}"
        on.keydown={editing.nudge(placed.handle, event, key_step)}
      >
        <path d="M0 -10L10 0L0 10L-10 0Z"/>
        <text class="caption" x={quadrant.east * 38.0} y={quadrant.south * 12.0 + 4.0}>
          "{editing.waypoint.radius(quadrant)} km"
        </text>
      </Knob>
    }
    :bend(_) => {
      <Knob placed={placed} class="bend" aria-hidden="true" data-tip={bend_tip}>
        <circle r="8"/>
        <path d="M-4 0H4M0 -4V4"/>
      </Knob>
    }
    :waypoint(index) => {
      <Knob
        placed={placed}
        class="waypoint"
        class.chosen={index == editing.chosen}
        tabindex="0"
        role="button"
        aria-label="Waypoint {editing.letter(index)}"
        on.keydown={editing.nudge(placed.handle, event, key_step)}
        on.keydown.enter={editing.choose(index)}
        on.keydown.delete={editing.remove_focused(index, event)}
      >
        <circle r="11"/>
        <text class="letter" y="4.5">{editing.letter(index)}</text>
        <text class="caption" y="30">{hour_text(track.waypoints[index].hour)}</text>
      </Knob>
    }
    :timing(_) => {}  // The timeline draws those.
  }
}

// A hidden handle is still drawn, since it may be the very one that's being dragged.
view Knob(placed: Placed, children: view(), ...g) {
  <g
    id={id_of(placed.handle)}
    class="knob"
    class.nearest={@nearest == placed.handle}
    class.no-room={placed.is_hidden}
    transform={paths.moved_to(placed.at)}
    on.pointerdown={grab(placed.handle, event)}
    on.pointermove={}
    ...
  >
    <g class="face">
      <circle class="focus-ring" r="19"/>
      children()
    </g>
  </g>
}

// A press that just misses grabs the nearest handle. These lie under all of the handles, so that
// none can take a press that's on another.
view Margins() {
  // A bend's margin lies lowest, so that its tip doesn't show beside another handle.
  live shown =
    @placed_handles.filter(placed => not placed.is_hidden).sorted_by(placed => not is_bend(placed))

  fn aim(event: PointerEvent) {
    drawn = drawn_chart() else return
    pointer = (editing.pointer_position(event) - drawn.corner) * drawn.km_per_pixel
    @nearest = @shown.min_by(placed => (placed.at - pointer).length())?.handle
  }

  // A bend takes no focus, so that goes to the waypoint that it adds.
  fn pass_focus_on() {
    match @nearest {
      some(handle) if handle is :radius(_, _) => Window.focus(id_of(handle))
      else => Window.focus(id_of(:waypoint(editing.chosen)))
    }
  }

  <g
    class="margins"
    tabindex="-1"
    on.pointerdown={
      aim(event)
      if @nearest is some(handle) { grab(handle, event) }
    }
    on.pointermove={aim(event)}
    on.pointerleave={@nearest = none}
    on.focus={pass_focus_on()}
  >
    for i, placed in @shown key i {
      <g
        transform={paths.moved_to(placed.at)}
        data-tip={if is_bend(placed) { some(bend_tip) } else { none }}
      >
        <circle class="margin" r="19"/>
      </g>
    }
  </g>
}

fn is_bend(placed: Placed) -> Bool { placed.handle is :bend(_) }

// Where the chart is in the window, and how large, which a zoom changes too.
data DrawnChart { corner: Point, km_per_pixel: F64 }

fn drawn_chart() -> DrawnChart? {
  box = try page.rect("#chart")
  DrawnChart { corner: Point { x: box.x, y: box.y }, km_per_pixel: F64(chart_width) / box.width }
}

fn grab(handle: Handle, event: PointerEvent) {
  scale = drawn_chart()?.km_per_pixel else return
  editing.grab(handle, event, Point { x: scale, y: scale })
}
