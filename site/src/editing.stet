// Which waypoint is chosen, and the drags, keys and buttons that change the drill.
import ./inspection
import ./playback
import ./rules/geometry { Point }
import ./rules/handle { Handle, drag }
import ./rules/islands { Depot }
import ./rules/plan { Drill }
import ./rules/scenarios { Scenario }
import ./rules/track { Track }
import ./session

// `scale` turns the pointer's pixels into the units of the handle's own surface.
data Grip { handle: Handle, pointer: Int, start: Point, scale: Point }

var last_chosen: Size = 2
var grip: Grip? = none

// An undo, or another tab, can take away the waypoint that was chosen.
pub live chosen: Size = min(@last_chosen, session.drill.track.waypoints.size - 1)
pub live waypoint = session.drill.track.waypoints[@chosen]

// Whatever ends the draft, such as Escape or an undo, also ends the drag.
live held = if session.has_draft { @grip } else { none }

pub fn letter(index: Size) -> Text { "ABCDEFGHI"[index..index + 1] }

// The chart goes to the waypoint's hour, so that the storm is there to be shaped.
pub fn choose(index: Size) {
  @last_chosen = index
  playback.go_to(@waypoint.hour * 60)
  playback.show_track(:forecast)
}

pub fn grab(handle: Handle, event: PointerEvent, scale: Point) {
  event.stop_propagation()
  if event.button != 0 or @held is not none { return }
  session.keep_draft()
  @grip = Grip { handle, pointer: event.id, start: pointer_position(event), scale }
  show_drag(handle, Point {})
}

pub fn follow(event: PointerEvent) {
  if @held is some(held) and held.pointer == event.id {
    moved = pointer_position(event) - held.start
    show_drag(held.handle, Point { x: moved.x * held.scale.x, y: moved.y * held.scale.y })
  }
}

pub fn release(event: PointerEvent, keeps: Bool = true) {
  if @grip?.pointer != event.id { return }
  if keeps { session.keep_draft() } else { session.drop_draft() }
  @grip = none
}

// An arrow key moves a handle as a short drag would. Shift makes it go five times as far.
pub fn nudge(handle: Handle, event: KeyEvent, step: Point) {
  way = match event.key {
    "ArrowLeft" => Point { x: -step.x }
    "ArrowRight" => Point { x: step.x }
    "ArrowUp" => Point { y: -step.y }
    "ArrowDown" => Point { y: step.y }
    else => return
  }

  event.prevent_default()
  event.stop_propagation()
  if @held is not none { return }
  show_drag(handle, if event.shift { way * 5.0 } else { way })
  session.keep_draft()
}

// A slider's change is shown as it moves, and kept when it's let go. It's ignored while another
// finger holds a handle.
pub fn slide(change: fn(edit Drill)) {
  if @held is not none { return }

  // A handle that vanishes while it's held is never let go, and would take this draft for its own.
  @grip = none
  session.preview(change)
}

pub fn slide_waypoint(change: fn(edit Track, Size)) {
  index = @chosen
  slide((edit drill) => change(edit drill.track, index))
  choose(index)
}

pub fn end_slide() {
  if @held is none { session.keep_draft() }
}

pub fn cancel_slide() {
  if @held is none { session.drop_draft() }
}

// A slider that's taken away or disabled while it's held is never let go.
task cancel_lost_slide {
  restart on inspection.panel, @chosen

  cancel_slide()
}

pub live can_add = session.drill.track.can_add_after(@chosen)
pub live can_remove = not session.drill.track.is_end(@chosen)

pub fn add_waypoint() {
  if not @can_add or @held is not none { return }
  session.keep_draft()
  show_drag(:bend(@chosen), Point {})
  session.keep_draft()
}

pub fn remove_waypoint() {
  if not @can_remove or @held is not none { return }
  index = @chosen
  session.apply((edit drill) => drill.track.remove(index))
  choose(index - 1)
}

// A handle can have the focus without being chosen, and a key that's pressed on it is meant for it.
pub fn remove_focused(index: Size, event: KeyEvent) {
  event.stop_propagation()
  if @held is not none { return }
  choose(index)
  remove_waypoint()
}

// The chief's limits, forecast error, crews and chosen site stay as they are.
pub fn load(scenario: Scenario) {
  session.apply((edit drill) => drill.track = scenario.track())
  choose(2)
}

// With none, the crews go back to following the ranking.
pub fn stage_at(choice: Depot?) {
  if @held is not none { return }
  session.keep_draft()
  session.apply((edit drill) => drill.choice = choice)
}

pub fn pointer_position(event: PointerEvent) -> Point {
  Point { x: event.client_x, y: event.client_y }
}

fn show_drag(handle: Handle, by: Point) {
  session.preview((edit drill) => drag(edit drill.track, handle, by))
  choose(handle.waypoint_index())
}
