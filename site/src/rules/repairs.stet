// The repair plan: how many of the chief's crews it uses, and when each district's power is back.
import ./atlas { Atlas, plan_end }
import ./clock { WeekHour, forecast_hours }
import ./crew { Crew, Duty, Order }
import ./damage { work_needed }
import ./islands { District }
import ./plan { CrewCount, Plan, fewest_crews }
import ./roster { Roster, hours_worked, stays_clear }
import ./staging { Site }

// A damaged district. `work` and `left` are in crew-hours, and `back` is when its power is.
pub data Repair { district: District, work: Int, left: Int, back: WeekHour? }

// `crews` is empty if there's no safe site to plan from.
pub type Repairs {
  pub readonly crew_count: CrewCount,
  pub readonly crews: List<Crew>,
  pub readonly districts: List<Repair>,
  pub readonly deadline: WeekHour,
}
  claim every repair in @districts { is_borne_out(repair, @crews) and repair.left >= 0 }

// Power is called back just when the stints add up to exactly the work, and as the last one ends.
spec fn is_borne_out(repair: Repair, crews: [Crew]) -> Bool {
  done = hours_worked(crews, repair.district)
  stint = Duty.work(repair.district)
  repair.left == repair.work - done
    and (repair.back is not none) == (done == repair.work)
    and (if repair.back is some(back) {
      crews.all(crew => crew.orders.all(order => order.duty != stint or order.ends <= back))
        and crews.any(crew => crew.orders.any(order => order.duty == stint and order.ends == back))
    })
}

pub fn Repairs.new(plan: Plan, crew_count: CrewCount) -> Repairs {
  // Every damaged district is listed with its own work, and none is given more stints than that.
  claim every district: District {
    result.districts.any(repair => repair.district == district)
        == (work_needed(district, plan.survey) > 0)
      and hours_worked(result.crews, district) <= work_needed(district, plan.survey)
  }

  claim every repair in result.districts {
    repair.work == work_needed(repair.district, plan.survey)
  }

  // The crews start at the staging site, are never anywhere that's closed, and stop in time.
  claim result.crews.size == if plan.sites.is_empty() { 0 } else { crew_count }
  claim every crew in result.crews {
    crew.base == plan.staging_site()?.depot
      and stays_clear(crew, plan.survey)
      and crew.deadline == result.deadline
  }

  crews = if plan.staging_site() is some(site) { best_crews(site, plan, crew_count) } else { [] }
  districts = District.all
    .map(district => repair_of(district, work_needed(district, plan.survey), crews))
    .filter(repair => repair.work > 0)
    .sorted_by(repair => (repair.back is none, repair.back else 0, repair.district.label))
  Repairs { crew_count, crews, districts, deadline: plan_end(plan.survey) }
}

// Handing out stints one at a time can end later with more crews, so some may be kept standing by.
fn best_crews(site: Site, plan: Plan, crew_count: CrewCount) -> List<Crew> {
  proved require plan.sites.has(site)
  claim result.size == crew_count
  claim every crew in result {
    crew.base == site.depot
      and crew.deadline == plan_end(plan.survey)
      and stays_clear(crew, plan.survey)
  }

  claim every district: District {
    hours_worked(result, district) <= work_needed(district, plan.survey)
  }

  var atlas = Atlas(plan.survey), rosters = List<Roster>()
  for count in fewest_crews..=crew_count {
    invariant identical(atlas.survey, plan.survey)
    invariant every roster in rosters {
      roster.is_sound(site.depot, plan.survey) and roster.crews.size <= crew_count
    }

    rosters.push(Roster(site, plan.targets, count, edit atlas))
  }

  best = rosters.min_by(roster => (roster.left.sum(), finish_of(roster.crews), -roster.crews.size))
    else panic("there's a roster for the fewest crews")
  idle = List.filled(crew_count - best.crews.size, Crew(site.depot, atlas.deadline))
  prove every district: District { hours_worked(idle, district) == 0 }
  best.crews + idle
}

fn repair_of(district: District, work: Int, crews: [Crew]) -> Repair {
  claim result.district == district and result.work == work
  claim if work > 0 { is_borne_out(result, crews) }

  left = work - crews.sum(crew => crew.hours_done_at(district))
  last_ends = crews.filter_map(crew => crew.leaves_off_at(district))
  back = if left == 0 { last_ends.max() } else { none }
  Repair { district, work, left, back }
}

// When the last stint ends, or 0 if there's none.
fn finish_of(crews: [Crew]) -> WeekHour {
  stints = crews.flat_map(crew => crew.orders.filter(order => order.duty is :work(_)))
  stints.map(stint => stint.ends).max() else 0
}

// The orders of one of the chief's crews. It has none if it stands by.
pub fn Repairs.orders(self, crew: Size) -> [Order] {
  require crew < @crew_count

  if @crews.is_empty() { [] } else { @crews[crew].orders }
}

// The headline rests on these two.
pub fn Repairs.finish(self) -> WeekHour {
  claim every repair in @districts {
    if repair.back is some(back) { back <= result }
  }

  finish_of(@crews)
}

pub fn Repairs.work_left(self) -> Int {
  claim (result == 0) == @districts.all(repair => repair.back is not none)

  @districts.sum(repair => repair.left)
}

// Every journey leads to a stint, so this covers them too.
pub fn Repairs.runs_past_forecast(self) -> Bool { @finish() > forecast_hours }
