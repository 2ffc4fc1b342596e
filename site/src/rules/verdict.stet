// The facts that the verdict's reason reports. wording.stet puts them into words.
import ./clock { WeekHour, forecast_hours }
import ./crew { Order }
import ./damage { Target }
import ./islands { Depot, Place }
import ./journey { fastest_to_each_district, links }
import ./plan { Plan }
import ./repairs { Repairs }
import ./staging { Site }
import ./survey { Limit, Limits, Survey }

// What has become of the chief's choice of site. `first` is the site that's used in its place.
pub type Choice =
  | unmade
  | in_use(rank: Int, site_count: Int)
  | ruled_out(depot: Depot, first: Depot?)

// How crews from the staging site get to the hardest-hit lines within the forecast. A roundabout
// way is that of a crew that's already out on another repair, and so is nearer than the site.
pub type Outlook =
  | no_damage
  | direct(reached: Int, line_count: Int, last_arrives: WeekHour)
  | roundabout(line: Place, arrives: WeekHour)
  | out_of_reach

// `limit` is the crews', and there's no outlook if no site is safe.
pub data Verdict { choice: Choice, limit: Limit, outlook: Outlook?, ends_in_storm: Bool }

// Planning the repairs would slow a drag, so `repairs` is only called if the outlook turns on them.
pub fn Verdict.new(plan: Plan, limits: Limits, repairs: fn() -> Repairs) -> Verdict {
  // The reason only calls a site the chief's choice when it's the one that crews stage at.
  claim result.uses_choice() == (plan.staging_site() is some(site) and site.depot == plan.choice)

  outlook = plan.staging_site().map(site => outlook_from(site, plan.targets, plan.survey, repairs))
  Verdict {
    choice: choice_in(plan),
    limit: limits.crews,
    outlook,
    ends_in_storm: plan.survey.ends_in_storm(),
  }
}

pub fn Verdict.uses_choice(self) -> Bool { @choice is :in_use(_, _) }

fn choice_in(plan: Plan) -> Choice {
  depot = plan.choice else return :unmade
  rank = plan.choice_rank() else return :ruled_out(depot, plan.recommended()?.depot)
  :in_use(rank, plan.sites.size)
}

fn outlook_from(
  site: Site,
  targets: [Target],
  survey: Survey,
  repairs: fn() -> Repairs,
) -> Outlook {
  if targets.is_empty() { return :no_damage }
  if site.journeys.filter_map(journey => journey?.arrives()).max() is some(last) {
    return :direct(site.reached_count(), targets.size, last)
  }

  if is_cut_off(site.depot, targets, survey) { return :out_of_reach }
  stint = first_stint_at(targets, repairs()) else return :out_of_reach
  :roundabout(stint.to(), stint.starts)
}

// Whether closures keep a crew from every hardest-hit line, however soon it leaves the depot.
fn is_cut_off(depot: Depot, targets: [Target], survey: Survey) -> Bool {
  ways = fastest_to_each_district(links, survey, :depot(depot), 0, forecast_hours)
  targets.all(target => ways[Int(target.district)] is none)
}

// The first stint at any of these lines that starts within the forecast.
fn first_stint_at(targets: [Target], repairs: Repairs) -> Order? {
  repairs.crews
    .flat_map(crew => crew.orders)
    .filter(order => targets.any(target => order.duty == :work(target.district)))
    .filter(stint => stint.starts <= forecast_hours)
    .min_by(stint => stint.starts)
}
