// How a crew gets to a district. Crews follow the storm and never race it, so they only use a place
// once it has reopened for good. Nothing is known after the forecast ends, so a deadline that's
// later than that assumes calm.
import ./clock { Hour, WeekHour, forecast_hours }
import ./islands { Depot, District, Ferry, Island, Place, roads }
import ./survey { Survey }

// The search goes hour by hour, so it relies on every link taking some time.
pub type TravelTime = Int where 1 <= it <= forecast_hours

// One way along a road, or across on a ferry.
pub type Link {
  pub readonly from: Place,
  pub readonly to: Place,
  pub readonly hours: TravelTime,
  pub readonly ferry: Ferry? = none,
}
  // A crew is only kept off a closed ferry if its link says that it is one.
  claim match @ferry {
    some(ferry) => sails_between(ferry, @from, @to)
    none => island_of(@from) is not none and island_of(@from) == island_of(@to)
  }

pub spec fn sails_between(ferry: Ferry, one: Place, other: Place) -> Bool {
  (one == :district(ferry.from) and other == :district(ferry.to))
    or (one == :district(ferry.to) and other == :district(ferry.from))
}

pub spec fn island_of(place: Place) -> Island? {
  match place {
    :district(district) => district.island
    :depot(depot) => depot.district.island
    :ferry(_) => none
  }
}

pub const links: List<Link> = all_links()

fn all_links() -> List<Link> {
  var found =
    Depot.all.map(depot => Link { from: :depot(depot), to: :district(depot.district), hours: 1 })
  var outward = roads.map(road => Link {
    from: :district(road.from),
    to: :district(road.to),
    hours: road.hours,
  })

  for ferry in Ferry.all {
    outward.push(Link {
      from: :district(ferry.from),
      to: :district(ferry.to),
      hours: ferry.hours,
      ferry,
    })
  }

  for link in outward {
    found.extend([link, Link { ..link, from: link.to, to: link.from }])
  }

  found
}

pub data Leg { link: Link, departs: WeekHour, arrives: WeekHour }
  where arrives == departs + link.hours

// Each leg starts where the one before it ended, and no sooner.
pub type Journey {
  pub readonly start: Place,
  pub readonly ready: WeekHour,
  pub readonly legs: List<Leg>,
}
  claim every i, leg in @legs {
    leg.link.from == @place_after(i) and leg.departs >= @hour_after(i)
  }

spec fn Journey.place_after(self, count: Int) -> Place {
  if count == 0 { @start } else { @legs[count - 1].link.to }
}

spec fn Journey.hour_after(self, count: Int) -> Int {
  if count == 0 { @ready } else { @legs[count - 1].arrives }
}

pub fn Journey.end(self) -> Place { @legs.last()?.link.to else @start }
pub fn Journey.arrives(self) -> WeekHour { @legs.last()?.arrives else @ready }
pub fn Journey.travel_hours(self) -> Int { @legs.sum(leg => Int(leg.link.hours)) }

fn Journey.then(self, leg: Leg) -> Journey {
  proved require leg.link.from == @end() and leg.departs >= @arrives()

  Journey { ..self, legs: @legs + [leg] }
}

// From this hour until the forecast ends, no tested track brings the limit's wind to the link's
// ferry or to either of its ends. So it's safe to wait there afterward, too.
pub spec fn is_safe(link: Link, hour: WeekHour, survey: Survey) -> Bool {
  survey.at(link.from).is_calm(hour, forecast_hours)
    and survey.at(link.to).is_calm(hour, forecast_hours)
    and (if link.ferry is some(ferry) { survey.at(:ferry(ferry)).is_calm(hour, forecast_hours) })
}

// The journey leaves `start` no sooner than `ready`, and every leg is a safe one in the network
// that's over by the deadline.
pub spec fn Journey.is_allowed(
  self,
  network: [Link],
  survey: Survey,
  start: Place,
  ready: WeekHour,
  deadline: WeekHour,
) -> Bool {
  @start == start
    and @ready == ready
    and (every leg in @legs {
      network.has(leg.link) and is_safe(leg.link, leg.departs, survey) and leg.arrives <= deadline
    })
}

// The hour from which a link's ferry and both of its ends are open for good.
fn opens(link: Link, survey: Survey) -> Hour {
  claim every hour: WeekHour { is_safe(link, hour, survey) == (hour >= result) }

  ends = max(survey.at(link.from).clear_from(), survey.at(link.to).clear_from())
  ferry = link.ferry else return ends
  max(ends, survey.at(:ferry(ferry)).clear_from())
}

// It's an allowed journey to `end`. None arrives sooner, or as soon with less travel. It's none
// only if there isn't one.
pub spec fn is_fastest(
  found: Journey?,
  network: [Link],
  survey: Survey,
  start: Place,
  ready: WeekHour,
  deadline: WeekHour,
  end: Place,
) -> Bool {
  (if found is some(journey) {
    journey.end() == end and journey.is_allowed(network, survey, start, ready, deadline)
  })
    and (every other: Journey {
      if other.end() == end and other.is_allowed(network, survey, start, ready, deadline) {
        found is some(journey)
          and journey.arrives() <= other.arrives()
          and (if journey.arrives() == other.arrives() {
            hours_on_the_way(journey.legs) <= hours_on_the_way(other.legs)
          })
      }
    })
}

spec fn hours_on_the_way(legs: [Leg]) -> Int { legs.sum(leg => Int(leg.link.hours)) }

pub fn fastest(
  network: [Link],
  survey: Survey,
  start: Place,
  ready: WeekHour,
  deadline: WeekHour,
  end: Place,
) -> Journey? {
  claim is_fastest(result, network, survey, start, ready, deadline, end)
  claim terminates

  best_to(end, search(network, survey, start, ready, deadline))
}

// One search finds the way to every district.
pub fn fastest_to_each_district(
  network: [Link],
  survey: Survey,
  start: Place,
  ready: WeekHour,
  deadline: WeekHour,
) -> List<Journey?> {
  claim result.size == District.all.size
  claim every district: District {
    is_fastest(result[Int(district)], network, survey, start, ready, deadline, :district(district))
  }

  kept = search(network, survey, start, ready, deadline)
  District.all.map(district => best_to(:district(district), kept))
}

fn best_to(end: Place, kept: [Journey]) -> Journey? {
  kept
    .filter(journey => journey.end() == end)
    .min_by(journey => (journey.arrives(), journey.travel_hours()))
}

// Getting to a stop later but with less travel is better if the crew has to wait there anyway. So
// the search keeps a journey unless another is as soon and as short, and goes on from each in turn.
fn search(
  network: [Link],
  survey: Survey,
  start: Place,
  ready: WeekHour,
  deadline: WeekHour,
) -> List<Journey> {
  claim every journey in result { journey.is_allowed(network, survey, start, ready, deadline) }
  claim every other: Journey {
    if other.is_allowed(network, survey, start, ready, deadline) {
      is_matched(result, other.end(), other.arrives(), hours_on_the_way(other.legs))
    }
  }

  claim terminates

  var kept: List<Journey> = [Journey { start, ready, legs: [] }]
  for hour in ready..=deadline {
    invariant is_matched(kept, start, ready, 0)
    invariant every journey in kept { journey.is_allowed(network, survey, start, ready, deadline) }
    invariant every journey in kept {
      if journey.arrives() < hour { is_followed_up(journey, kept, network, survey, deadline) }
    }

    due = kept.filter(journey => journey.arrives() == hour)
    for at, so_far in due {
      invariant is_matched(kept, start, ready, 0)
      invariant every journey in kept {
        journey.is_allowed(network, survey, start, ready, deadline)
      }

      invariant every journey in kept {
        journey.arrives() > hour
          or due[at..].has(journey)
          or is_followed_up(journey, kept, network, survey, deadline)
      }

      follow_up(so_far, edit kept, network, survey, deadline)
    }
  }

  prove every other: Journey {
    if other.is_allowed(network, survey, start, ready, deadline) {
      is_matched(kept, other.end(), other.arrives(), hours_on_the_way(other.legs))
    }
  } by {
    keeps_up_with(other, other.legs.size, kept, network, survey, deadline)
  }

  kept
}

// Adds each way to go on from a journey by one link, unless it's matched already.
fn follow_up(
  so_far: Journey,
  edit kept: List<Journey>,
  network: [Link],
  survey: Survey,
  deadline: WeekHour,
) {
  claim is_followed_up(so_far, kept, network, survey, deadline)
  claim only_adds(old kept, kept, so_far, network, survey, deadline)
  claim every journey: Journey {
    if is_followed_up(journey, old kept, network, survey, deadline) {
      is_followed_up(journey, kept, network, survey, deadline)
    }
  }

  here = so_far.end()
  for at, link in network {
    invariant is_followed_up(so_far, kept, network[..at], survey, deadline)
    invariant only_adds(old kept, kept, so_far, network, survey, deadline)

    if link.from != here { continue }
    departs = max(so_far.arrives(), opens(link, survey))
    arrives = departs + link.hours
    if arrives > deadline { continue }
    next = so_far.then(Leg { link, departs, arrives })
    if not kept.any(journey => journey.matches(next)) { kept.push(next) }
  }
}

fn Journey.matches(self, other: Journey) -> Bool {
  @end() == other.end()
    and @arrives() <= other.arrives()
    and @travel_hours() <= other.travel_hours()
}

// Nothing is taken away, and all that's added arrives after `so_far` and keeps the same rules.
spec fn only_adds(
  before: [Journey],
  after: [Journey],
  so_far: Journey,
  network: [Link],
  survey: Survey,
  deadline: WeekHour,
) -> Bool {
  before.size <= after.size
    and after[..before.size] == before
    and (every added in after[before.size..] {
      added.arrives() > so_far.arrives()
        and (if so_far.is_allowed(network, survey, so_far.start, so_far.ready, deadline) {
          added.is_allowed(network, survey, so_far.start, so_far.ready, deadline)
        })
    })
}

// One of these journeys gets to the place by this hour, with no more travel than this.
spec fn is_matched(kept: [Journey], place: Place, hour: Int, travel: Int) -> Bool {
  any journey in kept {
    journey.end() == place
      and journey.arrives() <= hour
      and hours_on_the_way(journey.legs) <= travel
  }
}

// Every way to go on from `so_far` by one link is matched.
spec fn is_followed_up(
  so_far: Journey,
  kept: [Journey],
  network: [Link],
  survey: Survey,
  deadline: WeekHour,
) -> Bool {
  every link in network {
    arrives = max(so_far.arrives(), opens(link, survey)) + link.hours
    if link.from == so_far.end() and arrives <= deadline {
      is_matched(kept, link.to, arrives, hours_on_the_way(so_far.legs) + link.hours)
    }
  }
}

// Once every journey has been followed up, no other gets ahead at any of its stops.
proof fn keeps_up_with(
  other: Journey,
  count: Size,
  kept: [Journey],
  network: [Link],
  survey: Survey,
  deadline: WeekHour,
) {
  require count <= other.legs.size
  require other.is_allowed(network, survey, other.start, other.ready, deadline)
  require is_matched(kept, other.start, other.ready, 0)
  require every journey in kept { is_followed_up(journey, kept, network, survey, deadline) }
  claim is_matched(
    kept,
    other.place_after(count),
    other.hour_after(count),
    hours_on_the_way(other.legs[..count]),
  )

  if count > 0 {
    keeps_up_with(other, count - 1, kept, network, survey, deadline)
  }
}
