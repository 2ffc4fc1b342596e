// Which waypoint is chosen, and the drags, keys and buttons that change the drill.
import ./inspection
import ./playback
import ./rules/geometry { Point }
import ./rules/handle { Handle, drag }
import ./rules/islands { Depot }
import ./rules/plan { Drill }
import ./rules/scenarios { Scenario }
import ./rules/track { Track }
import ./session

// `scale` turns the pointer's pixels into the units of the handle's own surface.
data Grip { handle: Handle, pointer: Int, start: Point, scale: Point }

var last_chosen: Size = 2
var grip: Grip? = none

// An undo, or another tab, can take away the waypoint that was chosen.
pub live chosen: Size = min(@last_chosen, session.drill.track.waypoints.size - 1)
pub live waypoint = session.drill.track.waypoints[@chosen]

// Whatever ends the draft, such as Escape or an undo, also ends the drag.
live held = if session.has_draft { @grip } else { none }

pub fn letter(index: Size) -> Text { "ABCDEFGHI"[index..index + 1] }

// The chart goes to the waypoint's hour, so that the storm is there to be shaped.
pub fn choose(index: Size) {
  @last_chosen = index
  playback.go_to(@waypoint.hour * 60)
  playback.show_track(:forecast)
}

// Shows a change as the draft, or refuses it while a handle is held, since a drag has the drill to
// itself. A draft starts from the saved drill, so this replaces that of a slider that's still held.
fn begin(change: fn(edit Drill)) -> Bool {
  if @held is not none { return false }

  // A handle that vanishes while it's held is never let go, and would take this draft for its own.
  @grip = none
  session.preview(change)
  true
}

// A key's or a button's change is saved at once, unless it's refused.
fn save(change: fn(edit Drill)) -> Bool {
  if not begin(change) { return false }
  session.keep_draft()
  true
}

// Saves a slider's draft, or drops it. grab, add_waypoint and stage_at call this first, since
// another finger may still be on a slider. Its number is then kept, as its own step to undo.
pub fn end_slide(keeps: Bool = true) {
  if @held is none { end_draft(keeps) }
}

fn end_draft(keeps: Bool) {
  if keeps { session.keep_draft() } else { session.drop_draft() }
}

pub fn grab(handle: Handle, event: PointerEvent, scale: Point) {
  event.stop_propagation()
  if event.button != 0 { return }
  end_slide()
  if begin((edit drill) => drag(edit drill.track, handle, Point {})) {
    @grip = Grip { handle, pointer: event.id, start: pointer_position(event), scale }
    choose(handle.waypoint_index())
  }
}

pub fn follow(event: PointerEvent) {
  if @held is some(held) and held.pointer == event.id {
    moved = pointer_position(event) - held.start
    by = Point { x: moved.x * held.scale.x, y: moved.y * held.scale.y }
    session.preview((edit drill) => drag(edit drill.track, held.handle, by))
    choose(held.handle.waypoint_index())
  }
}

pub fn release(event: PointerEvent, keeps: Bool = true) {
  if @grip?.pointer != event.id { return }
  end_draft(keeps)
  @grip = none
}

pub fn pointer_position(event: PointerEvent) -> Point {
  Point { x: event.client_x, y: event.client_y }
}

// An arrow key moves a handle as a short drag would. Shift makes it go five times as far.
pub fn nudge(handle: Handle, event: KeyEvent, step: Point) {
  way = match event.key {
    "ArrowLeft" => Point { x: -step.x }
    "ArrowRight" => Point { x: step.x }
    "ArrowUp" => Point { y: -step.y }
    "ArrowDown" => Point { y: step.y }
    else => return
  }

  event.prevent_default()
  event.stop_propagation()
  save_drag(handle, if event.shift { way * 5.0 } else { way })
}

fn save_drag(handle: Handle, by: Point) {
  if save((edit drill) => drag(edit drill.track, handle, by)) { choose(handle.waypoint_index()) }
}

// A slider's change is shown as it moves, and kept when it's let go.
pub fn slide(change: fn(edit Drill)) { _ = begin(change) }

pub fn slide_waypoint(change: fn(edit Track, Size)) {
  index = @chosen
  slide((edit drill) => change(edit drill.track, index))
  choose(index)
}

// A slider that's taken away or disabled while it's held is never let go.
task cancel_lost_slide {
  restart on inspection.panel, @chosen

  end_slide(keeps: false)
}

pub live can_add = session.drill.track.can_add_after(@chosen)
pub live can_remove = not session.drill.track.is_end(@chosen)

pub fn add_waypoint() {
  if not @can_add { return }
  end_slide()
  save_drag(:bend(@chosen), Point {})
}

pub fn remove_waypoint() {
  index = @chosen
  if @can_remove and save((edit drill) => drill.track.remove(index)) { choose(index - 1) }
}

// A handle can have the focus without being chosen, and a key that's pressed on it is meant for it.
// In mid-drag, the chosen waypoint has to stay the one that's dragged.
pub fn remove_focused(index: Size, event: KeyEvent) {
  event.stop_propagation()
  if @held is not none { return }
  choose(index)
  remove_waypoint()
}

// The chief's limits, forecast error, crews and chosen site stay as they are. This is the one edit
// that a held handle doesn't refuse, and it ends the drag.
pub fn load(scenario: Scenario) {
  session.apply((edit drill) => drill.track = scenario.track())
  choose(2)
}

// With none, the crews go back to following the ranking.
pub fn stage_at(choice: Depot?) {
  end_slide()
  _ = save((edit drill) => drill.choice = choice)
}
