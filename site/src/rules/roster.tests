import ./atlas { plan_end }
import ./damage { hardest_hit }
import ./islands { Depot, Place, places }
import ./repairs_model { Model, stints_of }
import ./samples { blow, exposure_to, orders_text, survey_of }
import ./staging { rank_sites }
import ./survey { Survey }

// Each of these districts has a blow in the first hour that leaves it this many crew-hours of work,
// and each of these places is closed from then until the hour that's given.
fn after_storm(work: [(District, Int)], closures: [(Place, Int)] = []) -> Survey {
  survey_of(place => {
    until = closures.first_where(((closed, _)) => closed == place)?.1 else 0
    var winds = blow(70, 0, until * 60)
    for (district, hours) in work {
      if place == :district(district) { winds[0] = district.poles.rating + 180 * hours }
    }

    exposure_to(List.filled(5, winds))
  })
}

fn crews_from(depot: Depot, survey: Survey, crew_count: Size) -> List<Crew> {
  targets = hardest_hit(survey)
  site = rank_sites(targets, survey).first_where(site => site.depot == depot)
    else panic("the depot is safe")
  var atlas = Atlas(survey)
  Roster(site, targets, crew_count, edit atlas).crews
}

fn orders_from(depot: Depot, survey: Survey, crew_count: Size) -> List<Text> {
  crews_from(depot, survey, crew_count).map(orders_text)
}

test "the first three crews take the worst lines in order, and the next takes the nearest" {
  survey = after_storm([(:mirra, 5), (:nuvo, 4), (:osha, 3), (:pandi, 1), (:lomi, 2)])
  expect orders_from(:pandi_camp, survey, 4) == [
    "1-2 to Pandi, 2-4 to Osha, 4-7 to Nuvo, 7-9 to Mirra, 9-14 work Mirra",
    "1-2 to Pandi, 2-4 to Osha, 4-7 to Nuvo, 7-11 work Nuvo",
    "1-2 to Pandi, 2-4 to Osha, 4-7 work Osha",
    "1-2 to Pandi, 2-3 work Pandi, 3-10 to Lomi, 10-12 work Lomi",
  ]
}

test "of two districts that are as near, the one with more to hand out is first, or else by name" {
  (hinala, first) = each((14, "Hinala"), (13, "Faro"))
  survey = after_storm([(:faro, 13), (:hinala, hinala)])
  expect orders_from(:galang_works, survey, 3)[2].starts_with("1-2 to Galang, 2-4 to {first}")
}

test "crews share a district, and of two that could go on with it, the lower number does" {
  expect orders_from(:pandi_camp, after_storm([(:pandi, 30)], [(:district(:pandi), 4)]), 2) == [
    "4-5 to Pandi, 5-17 work Pandi, 17-25 rest Pandi, 25-31 work Pandi",
    "4-5 to Pandi, 5-17 work Pandi, 17-25 rest Pandi",
  ]
}

test "a line that's out of reach within the forecast is skipped at first, and repaired after it" {
  survey = after_storm([(:osha, 5), (:pandi, 2)], [(:district(:osha), 95)])

  // Any of the three could be at Osha by hour 97, and the one that's at Pandi has least travel.
  expect orders_from(:pandi_camp, survey, 3)
    == ["", "1-2 to Pandi, 2-4 work Pandi, 95-97 to Osha, 97-102 work Osha", ""]
}

test "when the forecast ends in mid-storm, so does the plan, and nobody is sent just to arrive" {
  (reopens, expected) = each((93, "1-2 to Pandi, 93-95 to Osha, 95-96 work Osha"), (94, ""))
  survey = after_storm([(:osha, 1)], [(:district(:osha), reopens), (:ferry(:aluna_jari), 96)])
  expect plan_end(survey) == 96
  expect orders_from(:pandi_camp, survey, 3) == [expected, "", ""]
}

// These are coarse, so that ties are common. A blow that begins at hour 72 can outlast the
// forecast.
type Level = Int where 0 <= it <= 4
data Blow { begins: Level, lasts: Level, strength: Level }
type FewCrews = Int where 3 <= it <= 7

test "the stints are those of a plain model, whatever blows each place gets" (
  blows: [Blow; 35],
  depot: Depot,
  crew_count: FewCrews,
  ends_in_storm: Bool,
) {
  set_time_limit(120s)
  survey = survey_of(place => {
    Blow { begins, lasts, strength } = blows[places.find(place) else panic("it's a place")]
    wind = if place == :depot(depot) { 10 } else { [50, 70, 110, 140, 170][strength] }
    until = min(begins * 18 + lasts * 6, if ends_in_storm { 96 } else { 95 })
    exposure_to(List.filled(5, blow(wind, begins * 18 * 60, until * 60)))
  })

  targets = hardest_hit(survey)
  var model = Model(survey, depot)
  expect stints_of(crews_from(depot, survey, crew_count))
    == model.stints(targets.map(target => target.district), crew_count)
}
