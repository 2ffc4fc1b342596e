// Ranks the depots as staging sites.
import ./clock { forecast_hours }
import ./damage { Target }
import ./islands { Depot, Place }
import ./journey { Journey, fastest, is_fastest, links }
import ./survey { Survey }

// A depot that's safe to stage at. It sends a crew to each target, or none if there's no way there.
pub data Site { depot: Depot, peak: Int, journeys: List<Journey?> }

pub fn Site.reached_count(self) -> Int { @journeys.count(journey => journey is not none) }
fn Site.arrival_total(self) -> Int { @journeys.sum(journey => Int(journey?.arrives() else 0)) }

// The average time at which its crews arrive, rounded up to a minute.
pub fn Site.average_arrival(self) -> Int? {
  claim (result is none) == (lines_reached(self) == 0)
  claim if result is some(minute) {
    (minute - 1) * lines_reached(self) < total_arrival(self) * 60 <= minute * lines_reached(self)
  }

  if @reached_count() == 0 { none } else { (@arrival_total() * 60).ceil_div(@reached_count()) }
}

fn Site.travel_hours(self) -> Int {
  @journeys.sum(found => if found is some(journey) { journey.travel_hours() } else { 0 })
}

// A better site reaches more targets, or else reaches them sooner. Sites often tie on that, since
// all of their crews wait for the same district to reopen. Then less travel wins, and then less
// wind.
fn Site.standing(self) -> (Int, Int, Int, Int) {
  (-@reached_count(), @arrival_total(), @travel_hours(), @peak)
}

// What keeps a site's crew from a target that it has no journey to.
pub type Obstacle = closure | distance

// A closure is blamed just when a crew would be in time with everything open.
pub fn obstacle(depot: Depot, target: Target, survey: Survey) -> Obstacle {
  spec line = Place.district(target.district)
  claim (result == :closure) == (any journey: Journey {
    journey.start == :depot(depot)
      and journey.ready == survey.peak_over(target.district)
      and journey.end() == line
      and (every leg in journey.legs { links.has(leg.link) and leg.arrives <= forecast_hours })
  })

  ready = survey.peak_over(target.district)
  way = fastest(
    links,
    Survey.calm(),
    :depot(depot),
    ready,
    forecast_hours,
    :district(target.district),
  )
  if way is none { :distance } else { :closure }
}

// How a site's crews fare, all told. `minute` is their average arrival at the lines that they
// reach.
pub type Summary =
  | no_lines
  | average(minute: Int, reached: Int, line_count: Int)
  | reaches_none(Obstacle)

// If the site reaches no line, this searches for journeys again, to see if a closure is to blame.
pub fn find_summary(site: Site, targets: [Target], survey: Survey) -> Summary {
  if targets.is_empty() { return :no_lines }
  if site.average_arrival() is some(minute) {
    return :average(minute, site.reached_count(), targets.size)
  }

  is_blocked = targets.any(target => obstacle(site.depot, target, survey) == :closure)
  :reaches_none(if is_blocked { :closure } else { :distance })
}

// The site has its depot's peak, and for each target in turn, the fastest journey from its depot
// that sets out once that target's worst wind is over, and arrives within the forecast.
pub spec fn Site.serves(self, targets: [Target], survey: Survey) -> Bool {
  @peak == survey.at(:depot(@depot)).peak()
    and @journeys.size == targets.size
    and (every i, target in targets {
      line = Place.district(target.district)
      is_fastest(
        @journeys[i],
        links,
        survey,
        :depot(@depot),
        survey.peak_over(target.district),
        forecast_hours,
        line,
      )
    })
}

fn site_at(depot: Depot, targets: [Target], survey: Survey) -> Site {
  claim result.depot == depot and result.serves(targets, survey)

  journeys = targets.map(
    target => fastest(
      links,
      survey,
      :depot(depot),
      survey.peak_over(target.district),
      forecast_hours,
      :district(target.district),
    )
  )
  Site { depot, peak: survey.at(:depot(depot)).peak(), journeys }
}

// The order of the sites, stated apart from Site.standing so that a slip there can't change it too.
// Of two sites that reach as many targets, the one with the lower total has the sooner average.
pub spec fn Site.is_as_good_as(self, other: Site) -> Bool {
  if lines_reached(self) != lines_reached(other) {
    return lines_reached(self) > lines_reached(other)
  }

  if total_arrival(self) != total_arrival(other) {
    return total_arrival(self) < total_arrival(other)
  }

  if total_travel(self) != total_travel(other) { return total_travel(self) < total_travel(other) }
  @peak <= other.peak
}

spec fn lines_reached(site: Site) -> Int { site.journeys.count(found => found is not none) }

spec fn total_arrival(site: Site) -> Int {
  site.journeys.sum(found => if found is some(journey) { Int(journey.arrives()) } else { 0 })
}

spec fn total_travel(site: Site) -> Int {
  site.journeys.sum(found => if found is some(journey) {
    journey.legs.sum(leg => Int(leg.link.hours))
  } else {
    0
  })
}

// No depot is listed twice, or below a worse one.
pub spec fn are_ranked(sites: [Site]) -> Bool {
  every later in 0..sites.size {
    every earlier in 0..later {
      sites[earlier].depot != sites[later].depot and sites[earlier].is_as_good_as(sites[later])
    }
  }
}

// The best site comes first.
pub fn rank_sites(targets: [Target], survey: Survey) -> List<Site> {
  // A depot is listed just when no track closes it.
  claim every depot: Depot {
    result.any(site => site.depot == depot) == survey.at(:depot(depot)).is_calm(0, forecast_hours)
  }

  // Each has the fastest safe journey to each target, and they're in order.
  claim every site in result { site.serves(targets, survey) }
  claim are_ranked(result)

  safe = Depot.all.filter(depot => survey.at(:depot(depot)).stays_open())
  sites = safe.map(depot => site_at(depot, targets, survey))

  // These are only steps of the proof. They show that each safe depot has just one site.
  prove every depot: Depot { safe.has(depot) == survey.at(:depot(depot)).stays_open() }
  prove every depot: Depot { sites.any(site => site.depot == depot) == safe.has(depot) }
  prove every later in 0..safe.size {
    every earlier in 0..later { safe[earlier] != safe[later] }
  }

  best_first(sites)
}

fn best_first(sites: [Site]) -> List<Site> {
  proved require every later in 0..sites.size {
    every earlier in 0..later { sites[earlier].depot != sites[later].depot }
  }

  claim is_permutation(result, sites) and are_ranked(result)

  sites.sorted_by(site => site.standing())
}
