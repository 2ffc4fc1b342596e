// The drill that's open, and the plan that follows from it.
import storage
import extra/undo
import ./rules/plan { Drill, Plan, fewest_crews }
import ./rules/repairs { Repairs }
import ./rules/scenarios { Scenario, scenario_of }
import ./rules/verdict { Verdict }

live saved = storage.slot(
  "drill",
  Drill { track: Scenario.crossing.track(), error: 25 },
  on.outside_change: forget_edits(),
)

// The drill while a handle or a slider is held. It's only kept, as one step to undo, on release.
var draft: Drill? = none
var history = undo.History<Drill>.new()

pub live drill = @draft else @saved.value
pub live plan = Plan(@conditions)
pub live has_draft = @draft is not none
pub live can_undo = @history.can_undo()
pub live can_redo = @history.can_redo()

// A live value is only worked out if it's read, and planning the repairs would slow each move of a
// drag. So they're hidden until it ends, and the verdict only reads them when it has to.
live planned_repairs = Repairs(@plan, @drill.crew_count)
pub live repairs: Repairs? = if @is_reshaping { none } else { @planned_repairs }
pub live verdict = Verdict(@plan, @drill.limits, () => @planned_repairs)
live is_reshaping = @conditions != conditions_of(@saved.value)

// A drill apart from its number of crews, whose slider shouldn't have the winds worked out again.
live conditions = conditions_of(@drill)
fn conditions_of(drill: Drill) -> Drill { Drill { ..drill, crew_count: fewest_crews } }

// In the middle of a drag, the storm that's shown and the one that's saved can each be the chief's.
pub fn has_own_storm() -> Bool {
  claim if not result {
    Scenario.all.any(scenario => scenario.track() == @saved.value.track)
  }

  scenario_of(@drill.track) is none or scenario_of(@saved.value.track) is none
}

// Shows what a change to the saved drill would do, in place of any earlier draft.
pub fn preview(change: fn(edit Drill)) {
  var changed = @saved.value
  change(edit changed)
  @draft = changed
}

pub fn keep_draft() {
  changed = @draft.take() else return
  if changed == @saved.value { return }
  @history.record(@saved.value)
  @saved.set(changed)
}

pub fn drop_draft() { @draft = none }

pub fn apply(change: fn(edit Drill)) {
  preview(change)
  keep_draft()
}

// In the middle of a change, going back only drops that.
pub fn step_back() {
  if @draft.take() is some(dropped) and dropped != @saved.value { return }
  var earlier = copy @saved.value
  if @history.undo(edit earlier) { @saved.set(earlier) }
}

pub fn step_forward() {
  drop_draft()
  var later = copy @saved.value
  if @history.redo(edit later) { @saved.set(later) }
}

// Another tab has saved its drill, which an undo here would erase.
fn forget_edits() {
  drop_draft()
  @history.clear()
}
