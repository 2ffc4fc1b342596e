// Ranks the depots as staging sites.
import ./clock { Hour, forecast_hours }
import ./damage { Target }
import ./islands { Depot }
import ./journey { Journey, fastest, is_safe, links }
import ./survey { Survey }

// A depot that's safe to stage at. It sends a crew to each target, or none if there's no way there.
pub data Site { depot: Depot, peak: Int, journeys: List<Journey?> }

pub fn Site.reached_count(self) -> Int { @journeys.count(journey => journey is not none) }
fn Site.arrival_total(self) -> Int { @journeys.sum(journey => Int(journey?.arrives() else 0)) }

// The average time at which its crews arrive, in minutes.
pub fn Site.average_arrival(self) -> Int? {
  if @reached_count() == 0 { none } else { (@arrival_total() * 60).ceil_div(@reached_count()) }
}

fn Site.travel_hours(self) -> Int {
  @journeys.sum(found => if found is some(journey) { journey.travel_hours() } else { 0 })
}

// A better site reaches more targets, or else reaches them sooner. Sites often tie on that, since
// all of their crews wait for the same district to reopen. Then less travel wins, and then less
// wind.
fn Site.standing(self) -> (Int, Int, Int, Int) {
  (-@reached_count(), @arrival_total(), @travel_hours(), @peak)
}

// Nobody knows what's down until the worst wind has passed, so a crew sets out no sooner.
pub fn dispatch_hour(target: Target, survey: Survey) -> Hour {
  survey.at(:district(target.district)).peak_over()
}

pub spec fn Site.travels_safely(self, survey: Survey) -> Bool {
  every found in @journeys {
    if found is some(journey) {
      every leg in journey.legs { is_safe(leg.link, leg.departs, survey) }
    }
  }
}

fn site_at(depot: Depot, targets: [Target], survey: Survey) -> Site {
  claim result.depot == depot and result.travels_safely(survey)

  journeys = targets.map(
    target => fastest(
      links,
      survey,
      :depot(depot),
      dispatch_hour(target, survey),
      :district(target.district),
    )
  )
  Site { depot, peak: survey.at(:depot(depot)).peak(), journeys }
}

// The best site comes first. A depot that any track closes isn't in the list at all.
pub fn rank_sites(targets: [Target], survey: Survey) -> List<Site> {
  claim every depot: Depot {
    result.any(site => site.depot == depot) == survey.at(:depot(depot)).is_calm(0, forecast_hours)
  }

  claim every site in result { site == site_at(site.depot, targets, survey) }
  claim every site in result { site.travels_safely(survey) }
  claim every i in 1..result.size { result[i - 1].standing() <= result[i].standing() }

  safe = Depot.all.filter(depot => survey.at(:depot(depot)).stays_open())
  sites = safe.map(depot => site_at(depot, targets, survey))
  prove every depot: Depot { Depot.all[Int(depot)] == depot }
  prove every depot: Depot { safe.has(depot) == survey.at(:depot(depot)).stays_open() }
  prove every depot: Depot { sites.any(site => site.depot == depot) == safe.has(depot) }

  sites.sorted_by(site => site.standing())
}
