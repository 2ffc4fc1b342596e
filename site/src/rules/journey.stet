// How a crew gets from a depot to a district. Crews follow the storm and never race it, so they
// only use a place once it has reopened for good. Nothing is known after the forecast ends, so no
// journey runs past that.
import ./clock { Hour, forecast_hours }
import ./islands { Depot, Ferry, Island, Place, roads }
import ./survey { Survey }

// One way along a road, or across on a ferry.
pub type Link {
  pub readonly from: Place,
  pub readonly to: Place,
  pub readonly hours: Hour,
  pub readonly ferry: Ferry? = none,
}
  // A crew is only kept off a closed ferry if its link says that it is one.
  claim match @ferry {
    some(ferry) => sails_between(ferry, @from, @to)
    none => island_of(@from) is not none and island_of(@from) == island_of(@to)
  }

pub spec fn sails_between(ferry: Ferry, one: Place, other: Place) -> Bool {
  (one == :district(ferry.from) and other == :district(ferry.to))
    or (one == :district(ferry.to) and other == :district(ferry.from))
}

pub spec fn island_of(place: Place) -> Island? {
  match place {
    :district(district) => district.island
    :depot(depot) => depot.district.island
    :ferry(_) => none
  }
}

pub const links: List<Link> = all_links()

fn all_links() -> List<Link> {
  var found =
    Depot.all.map(depot => Link { from: :depot(depot), to: :district(depot.district), hours: 1 })
  var outward = roads.map(road => Link {
    from: :district(road.from),
    to: :district(road.to),
    hours: road.hours,
  })

  for ferry in Ferry.all {
    outward.push(Link {
      from: :district(ferry.from),
      to: :district(ferry.to),
      hours: ferry.hours,
      ferry,
    })
  }

  for link in outward {
    found.extend([link, Link { ..link, from: link.to, to: link.from }])
  }

  found
}

pub data Leg { link: Link, departs: Hour, arrives: Hour } where arrives == departs + link.hours

// Each leg starts where the one before it ended, and no sooner.
pub type Journey {
  pub readonly start: Place,
  pub readonly ready: Hour,
  pub readonly legs: List<Leg>,
}
  claim every i, leg in @legs {
    leg.link.from == @place_after(i) and leg.departs >= @hour_after(i)
  }

spec fn Journey.place_after(self, count: Int) -> Place {
  if count == 0 { @start } else { @legs[count - 1].link.to }
}

spec fn Journey.hour_after(self, count: Int) -> Int {
  if count == 0 { @ready } else { @legs[count - 1].arrives }
}

pub fn Journey.end(self) -> Place { @legs.last()?.link.to else @start }
pub fn Journey.arrives(self) -> Hour { @legs.last()?.arrives else @ready }
pub fn Journey.travel_hours(self) -> Int { @legs.sum(leg => Int(leg.link.hours)) }

fn Journey.then(self, leg: Leg) -> Journey {
  proved require leg.link.from == @end() and leg.departs >= @arrives()

  Journey { ..self, legs: @legs + [leg] }
}

// From this hour until the forecast ends, no tested track brings the limit's wind to the link's
// ferry or to either of its ends. So it's safe to wait there afterward, too.
pub spec fn is_safe(link: Link, hour: Hour, survey: Survey) -> Bool {
  survey.at(link.from).is_calm(hour, forecast_hours)
    and survey.at(link.to).is_calm(hour, forecast_hours)
    and (if link.ferry is some(ferry) { survey.at(:ferry(ferry)).is_calm(hour, forecast_hours) })
}

// The journey leaves `start` no sooner than `ready`, and every leg is a safe one in the network.
pub spec fn Journey.is_allowed(
  self,
  network: [Link],
  survey: Survey,
  start: Place,
  ready: Hour,
) -> Bool {
  @start == start
    and @ready == ready
    and (every leg in @legs {
      network.has(leg.link) and is_safe(leg.link, leg.departs, survey)
    })
}

// The hour from which a link's ferry and both of its ends are open for good.
fn opens(link: Link, survey: Survey) -> Hour {
  claim every hour: Hour { is_safe(link, hour, survey) == (hour >= result) }

  ends = max(survey.at(link.from).clear_from(), survey.at(link.to).clear_from())
  ferry = link.ferry else return ends
  max(ends, survey.at(:ferry(ferry)).clear_from())
}

// It's an allowed journey to `end`. None arrives sooner, or as soon with less travel. It's none
// only if there isn't one.
pub spec fn is_fastest(
  found: Journey?,
  network: [Link],
  survey: Survey,
  start: Place,
  ready: Hour,
  end: Place,
) -> Bool {
  (if found is some(journey) {
    journey.end() == end and journey.is_allowed(network, survey, start, ready)
  })
    and (every other: Journey {
      if other.end() == end and other.is_allowed(network, survey, start, ready) {
        found is some(journey)
          and journey.arrives() <= other.arrives()
          and (if journey.arrives() == other.arrives() {
            hours_on_the_way(journey.legs) <= hours_on_the_way(other.legs)
          })
      }
    })
}

spec fn hours_on_the_way(legs: [Leg]) -> Int { legs.sum(leg => Int(leg.link.hours)) }

// The best journey that's been found so far to each place.
type Best = Map<Place, Journey>

pub fn fastest(network: [Link], survey: Survey, start: Place, ready: Hour, end: Place) -> Journey? {
  claim is_fastest(result, network, survey, start, ready, end)
  claim terminates

  var best = Best(), is_settled = false
  best[start] = Journey { start, ready, legs: [] }
  while not is_settled {
    decreases room_to_improve(best, network) + if is_settled { 0 } else { 1 }
    invariant is_sound(best, network, survey, start, ready)
    invariant if is_settled {
      every link in network { has_no_shortcut(best, link, survey) }
    }

    spec room = room_to_improve(best, network)
    is_settled = true
    for at, link in network {
      invariant room_to_improve(best, network) + (if is_settled { 0 } else { 1 }) <= room
      invariant is_sound(best, network, survey, start, ready)
      invariant if is_settled {
        every tried in network[..at] { has_no_shortcut(best, tried, survey) }
      }

      so_far = best.get(link.from) else continue
      departs = max(so_far.arrives(), opens(link, survey))
      arrives = Hour.of(departs + link.hours) else continue
      if is_reached_by(best, link.to, arrives) { continue }
      spec before = best
      best[link.to] = so_far.then(Leg { link, departs, arrives })
      proof uses_up_room(before, best, network, at)
      is_settled = false
    }
  }

  prove every other: Journey {
    if other.is_allowed(network, survey, start, ready) {
      is_reached_by(best, other.end(), other.arrives())
    }
  } by {
    keeps_up_with(other, other.legs.size, best, network, survey)
  }

  best.get(end)
}

fn is_reached_by(best: Best, place: Place, hour: Int) -> Bool {
  best.get(place) is some(journey) and journey.arrives() <= hour
}

spec fn is_sound(best: Best, network: [Link], survey: Survey, start: Place, ready: Hour) -> Bool {
  is_reached_by(best, start, ready)
    and (every place, journey in best {
      journey.end() == place and journey.is_allowed(network, survey, start, ready)
    })
}

spec fn has_no_shortcut(best: Best, link: Link, survey: Survey) -> Bool {
  if best.get(link.from) is some(so_far) {
    arrives = max(so_far.arrives(), opens(link, survey)) + link.hours
    arrives > forecast_hours or is_reached_by(best, link.to, arrives)
  }
}

// Once no link is a shortcut, no other journey gets ahead at any of its stops.
proof fn keeps_up_with(other: Journey, count: Size, best: Best, network: [Link], survey: Survey) {
  require count <= other.legs.size
  require other.is_allowed(network, survey, other.start, other.ready)
  require is_reached_by(best, other.start, other.ready)
  require every link in network { has_no_shortcut(best, link, survey) }
  claim is_reached_by(best, other.place_after(count), other.hour_after(count))

  if count > 0 { keeps_up_with(other, count - 1, best, network, survey) }
}

// A place that hasn't been reached counts as reached just after the forecast ends.
spec fn best_arrival(best: Best, place: Place) -> Int {
  if best.get(place) is some(journey) { journey.arrives() } else { forecast_hours + 1 }
}

// Every shortcut lowers this, so the search can't find them forever.
spec fn room_to_improve(best: Best, network: [Link]) -> Int {
  claim result >= 0

  network.sum(link => best_arrival(best, link.to))
}

proof fn uses_up_room(before: Best, after: Best, network: [Link], at: Int) {
  require every link in network {
    best_arrival(after, link.to) <= best_arrival(before, link.to)
  }

  claim room_to_improve(after, network) <= room_to_improve(before, network)
  claim if 0 <= at < network.size
      and best_arrival(after, network[at].to) < best_arrival(before, network[at].to) {
    room_to_improve(after, network) < room_to_improve(before, network)
  }

  if network.size > 0 { uses_up_room(before, after, network[..network.size - 1], at) }
}
