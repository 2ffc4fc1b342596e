// A slow, plain model of the repair rules, written from the owner's words. It tries every way
// across the islands, and shares no code with the journeys, the crews or the roster.
import ./crew { Crew }
import ./islands { Depot, District, Ferry, Place, places, roads }
import ./survey { Survey }

pub data Stint { crew: Int, district: District, starts: Int, ends: Int, travel: Int }

// The stints in the real crews' orders, by crew and then in order of time.
pub fn stints_of(crews: [Crew]) -> List<Stint> {
  var stints = List<Stint>()
  for crew, it in crews {
    var travel = 0
    for order in it.orders {
      if order.duty is :travel(_) { travel += order.ends - order.starts }
      :work(district) = order.duty else continue
      stints.push(Stint { crew, district, starts: order.starts, ends: order.ends, travel })
      travel = 0
    }
  }

  stints
}

// When a crew gets somewhere, and after how many hours of travel.
data Arrival { hour: Int, travel: Int }
data Worker { at: District?, free: Int = 0, worked: Int = 0 }

pub type Model {
  depot: Depot,
  end: Int,
  work: List<Int>,
  peak_over: List<Int>,
  reopens: Map<Place, Int>,
  arrivals: Map<(District?, Int), List<Arrival>> = Map(),
}

pub fn Model.new(survey: Survey, depot: Depot) -> Model {
  reopens = Map.of(places, place => (place, Int(survey.at(place).closure?.reopens else 0)))
  work = District.all.map(district => {
    winds = survey.at(:district(district)).by_track.flat_map(track => track)
    excess = winds.sum(wind => max(0, wind - district.poles.rating))
    (excess + 899) / 900
  })

  Model {
    depot,
    end: if reopens.any((_, hour) => hour == 96) { 96 } else { 168 },
    work,
    peak_over: District.all.map(district => Int(survey.peak_over(district))),
    reopens,
  }
}

fn Model.opens(self, place: Place) -> Int { @reopens.get(place) else panic("it's a place") }

// Follows every path that doesn't come back on itself.
fn Model.explore(self, path: [District], so_far: Arrival, edit best: List<Arrival>) {
  here = path[path.size - 1]
  if (so_far.hour, so_far.travel) < (best[Int(here)].hour, best[Int(here)].travel) {
    best[Int(here)] = so_far
  }

  ways = roads.map(road => (road.from, road.to, road.hours, 0))
    + Ferry.all.map(ferry => (ferry.from, ferry.to, ferry.hours, @opens(:ferry(ferry))))
  for (one, other, hours, opens) in ways {
    next = if one == here { other } else { one }
    if (one != here and other != here) or path.has(next) { continue }
    leaves = max(so_far.hour, max(opens, @opens(:district(next))))
    @explore(
      path + [next],
      Arrival { hour: leaves + hours, travel: so_far.travel + hours },
      edit best,
    )
  }
}

fn Model.arrival(edit self, worker: Worker, district: District) -> Arrival {
  ready = max(worker.free, @peak_over[Int(district)])
  if @arrivals.get((worker.at, ready)) is some(known) { return known[Int(district)] }
  var best = List.filled(District.all.size, Arrival { hour: 999, travel: 0 })
  if worker.at is some(town) {
    @explore([town], Arrival { hour: ready, travel: 0 }, edit best)
  } else {
    leaves = max(ready, @opens(:district(@depot.district)))
    @explore([@depot.district], Arrival { hour: leaves + 1, travel: 1 }, edit best)
  }

  @arrivals[(worker.at, ready)] = best
  best[Int(district)]
}

fn Model.take_stint(
  edit self,
  crew: Int,
  district: District,
  edit worker: Worker,
  edit left: List<Int>,
) -> Stint {
  arrival = @arrival(worker, district)
  var hour = arrival.hour
  while left[Int(district)] > 0 and worker.worked < 12 and hour < @end {
    left[Int(district)] -= 1
    worker.worked += 1
    hour += 1
  }

  worker.at = district
  worker.free = if worker.worked == 12 { hour + 8 } else { hour }
  worker.worked %= 12
  Stint { crew, district, starts: arrival.hour, ends: hour, travel: arrival.travel }
}

// The stints if exactly this many crews are used, by crew and then in order of time.
pub fn Model.stints(edit self, worst_lines: [District], crew_count: Int) -> List<Stint> {
  var workers = List.filled(crew_count, Worker { at: none })
  var left = copy @work, stints = List<Stint>()
  for crew, district in worst_lines {
    hour = @arrival(workers[crew], district).hour
    if hour <= 96 and hour < @end {
      stints.push(@take_stint(crew, district, edit workers[crew], edit left))
    }
  }

  loop {
    var choices = List<(Int, Int, Int, Text, Int)>()
    for district in District.all {
      for crew in 0..crew_count {
        if left[Int(district)] == 0 { continue }
        Arrival { hour, travel } = @arrival(workers[crew], district)
        if hour < @end {
          choices.push((hour, travel, -left[Int(district)], district.label, crew))
        }
      }
    }

    (_, _, _, name, crew) = choices.min() else return stints.sorted_by(stint => stint.crew)
    district = District.all.first_where(it => it.label == name) else panic("it's a district")
    stints.push(@take_stint(crew, district, edit workers[crew], edit left))
  }
}

pub fn Model.best_stints(edit self, worst_lines: [District], crew_count: Int) -> List<Stint> {
  var best = @stints(worst_lines, 3)
  for count in 4..=crew_count {
    stints = @stints(worst_lines, count)
    if shortfall(stints) <= shortfall(best) { best = stints }
  }

  best
}

fn shortfall(stints: [Stint]) -> (Int, Int) {
  (-stints.sum(stint => stint.ends - stint.starts), stints.map(stint => stint.ends).max() else 0)
}
