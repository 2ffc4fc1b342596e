import ./islands { District }
import ./samples { closed_until }

fn stops(
  survey: Survey,
  depot: Depot,
  ready: WeekHour,
  district: District,
  deadline: WeekHour = forecast_hours,
) -> Text {
  journey =
    fastest(links, survey, :depot(depot), ready, deadline, :district(district)) else return "no way"
  journey.legs.map(leg => "{leg.departs}-{leg.arrives} {leg.link.to.label()}").join(", ")
}

test "in calm weather a crew goes straight through" {
  expect stops(closed_until([]), :corvo_airfield, 10, :galang)
    == "10-11 Corvo, 11-14 Dalisa, 14-18 Faro, 18-20 Galang"
}

test "a crew waits for a ferry that reopens soon" {
  survey = closed_until([(:ferry(:dalisa_faro), 16)])
  expect stops(survey, :corvo_airfield, 10, :galang)
    == "10-11 Corvo, 11-14 Dalisa, 16-20 Faro, 20-22 Galang"
}

test "a crew goes round a ferry that stays closed" {
  survey = closed_until([(:ferry(:dalisa_faro), 30)])
  expect stops(survey, :corvo_airfield, 10, :galang)
    == "10-11 Corvo, 11-15 Emba, 15-22 Hinala, 22-24 Galang"
}

test "a crew doesn't go the long way round only to wait for its district" {
  survey = closed_until([(:ferry(:dalisa_faro), 30), (:district(:iloa), 50)])
  expect stops(survey, :corvo_airfield, 10, :iloa)
    == "10-11 Corvo, 11-14 Dalisa, 30-34 Faro, 34-36 Galang, 50-52 Iloa"
}

test "a crew doesn't drive into a district that's closed" {
  expect stops(closed_until([(:district(:osha), 40)]), :pandi_camp, 10, :osha)
    == "10-11 Pandi, 40-42 Osha"
}

test "a journey has to end within the forecast" {
  expect stops(closed_until([(:district(:osha), 94)]), :pandi_camp, 0, :osha)
    == "0-1 Pandi, 94-96 Osha"
  expect stops(closed_until([(:district(:osha), 95)]), :pandi_camp, 0, :osha) == "no way"
}

test "with a later deadline, a journey can run past the forecast, but not past that" {
  survey = closed_until([(:district(:osha), 95)])
  expect stops(survey, :pandi_camp, 0, :osha, deadline: 97) == "0-1 Pandi, 95-97 Osha"
  expect stops(survey, :pandi_camp, 165, :osha, deadline: 168) == "165-166 Pandi, 166-168 Osha"
  expect stops(survey, :pandi_camp, 166, :osha, deadline: 168) == "no way"
}

test "in calm weather every depot can reach every district" {
  survey = closed_until([])
  for depot in Depot.all {
    for district in District.all { expect stops(survey, depot, 0, district) != "no way" }
  }
}

// The claims only keep a crew off a closed ferry if its link says that it is one.
test "every link between two islands names the ferry that joins its ends" {
  for link in links {
    :district(from) = link.from else continue
    :district(to) = link.to else panic("every link leads to a district")
    match link.ferry {
      some(ferry) => expect Set.of([ferry.from, ferry.to]) == Set.of([from, to])
      none => expect from.island == to.island
    }
  }
}

// The claims only say that a journey is the fastest over these links.
test "every road and ferry runs both ways in its own time, and every depot is an hour from town" {
  expect links.size == 2 * roads.size + 2 * Ferry.all.size + Depot.all.size
  for road in roads {
    expect hours_each_way(road.from, road.to) == [road.hours, road.hours]
  }

  for ferry in Ferry.all {
    expect hours_each_way(ferry.from, ferry.to) == [ferry.hours, ferry.hours]
  }

  for depot in Depot.all {
    expect hours_of(:depot(depot), :district(depot.district)) == [1]
  }
}

fn hours_of(from: Place, to: Place) -> List<Int> {
  links.filter(link => link.from == from and link.to == to).map(link => Int(link.hours))
}

fn hours_each_way(one: District, other: District) -> List<Int> {
  hours_of(:district(one), :district(other)) + hours_of(:district(other), :district(one))
}
