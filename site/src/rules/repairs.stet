// The repair plan: how many of the chief's crews it uses, and when each district's power is back.
import ./atlas { Atlas, plan_end }
import ./clock { WeekHour, forecast_hours }
import ./crew { Crew, Order }
import ./damage { work_needed }
import ./islands { District }
import ./plan { CrewCount, Plan, fewest_crews }
import ./roster { Roster }
import ./staging { Site }

// A damaged district. `work` and `left` are in crew-hours, and `back` is when its power is.
pub data Repair { district: District, work: Int, left: Int, back: WeekHour? }

// `crews` is empty if there's no safe site to plan from.
pub type Repairs {
  pub readonly crew_count: CrewCount,
  pub readonly crews: List<Crew>,
  pub readonly districts: List<Repair>,
  pub readonly deadline: WeekHour,
}

pub fn Repairs.new(plan: Plan, crew_count: CrewCount) -> Repairs {
  crews = if plan.recommended() is some(site) { best_crews(site, plan, crew_count) } else { [] }
  districts = District.all
    .map(district => repair_of(district, work_needed(district, plan.survey), crews))
    .filter(repair => repair.work > 0)
    .sorted_by(repair => (repair.back is none, repair.back else 0, repair.district.label))
  Repairs { crew_count, crews, districts, deadline: plan_end(plan.survey) }
}

// Handing out stints one at a time can end later with more crews, so some may be kept standing by.
fn best_crews(site: Site, plan: Plan, crew_count: CrewCount) -> List<Crew> {
  var atlas = Atlas(plan.survey), rosters = List<Roster>()
  for count in fewest_crews..=crew_count {
    rosters.push(Roster(site, plan.targets, count, edit atlas))
  }

  best = rosters.min_by(roster => (roster.left.sum(), finish_of(roster.crews), -roster.crews.size))
    else panic("there's a roster for the fewest crews")
  best.crews + List.filled(crew_count - best.crews.size, Crew(site.depot, atlas.deadline))
}

fn repair_of(district: District, work: Int, crews: [Crew]) -> Repair {
  stints = crews.flat_map(crew => crew.orders.filter(order => order.duty == :work(district)))
  left = work - stints.sum(stint => stint.hours())
  back = if left == 0 { stints.map(stint => stint.ends).max() } else { none }
  Repair { district, work, left, back }
}

// When the last stint ends, or 0 if there's none.
fn finish_of(crews: [Crew]) -> WeekHour {
  stints = crews.flat_map(crew => crew.orders.filter(order => order.duty is :work(_)))
  stints.map(stint => stint.ends).max() else 0
}

// The orders of one of the chief's crews. It has none if it stands by.
pub fn Repairs.orders(self, crew: Size) -> [Order] {
  require crew < @crew_count

  if @crews.is_empty() { [] } else { @crews[crew].orders }
}

pub fn Repairs.finish(self) -> WeekHour { finish_of(@crews) }
pub fn Repairs.work_left(self) -> Int { @districts.sum(repair => repair.left) }

// Every journey leads to a stint, so this covers them too.
pub fn Repairs.runs_past_forecast(self) -> Bool { @finish() > forecast_hours }
