// The drill that's open, and the plan that follows from it.
import ./rules/plan { Drill, Plan }
import ./rules/scenarios { Scenario }

pub live drill = Drill { track: Scenario.crossing.track(), error: 25 }
pub live plan = Plan(@drill)
