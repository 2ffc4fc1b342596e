import ./closure { Winds }
import ./exposure { Exposure }
import ./samples { blow, closed_until, exposure_to, survey_of }

test "damage counts how far over the rating the wind is, for how long, on each track" {
  survey = survey_of(_ => exposure_to([blow(120, 0, 60), blow(100, 0, 30)]))
  expect damage(:faro, survey) == 40 * 6 + 20 * 3
  expect damage(:hinala, survey) == 10 * 6
  expect damage(:galang, survey) == 0
}

test "the three wooden lines with the longest blows are hit hardest" {
  survey = closed_until([
    (:district(:aluna), 5), (:district(:faro), 9), (:district(:lomi), 7), (:district(:osha), 6),
    (:district(:galang), 50),
  ])

  expect hardest_hit(survey).map(target => target.district) == [:faro, :lomi, :osha]
}

expect hardest_hit(closed_until([])).is_empty()

test "damage on any one of five tracks counts, from the first step to the last" {
  var by_track = List.filled(5, blow(10, 0, 0))
  by_track[each(0..5)] = blow(141, 0, 96 * 60)
  survey = survey_of(_ => exposure_to(by_track))
  expect [District.faro, :hinala, :galang].map(district => damage(district, survey))
    == [61 * 576, 31 * 576, 576]
}

test "the wind between the five tracks adds no damage" {
  survey = survey_of(_ => Exposure([blow(90, 0, 10)], blow(200, 0, 600), 60))
  expect damage(:faro, survey) == 10
}

test "when every wooden line ties, three different ones are chosen" {
  survey = survey_of(_ => exposure_to([blow(81, 0, 10)]))
  expect hardest_hit(survey).map(target => target.district) == [:aluna, :dalisa, :emba]
}

fn work_at_faro(by_track: List<Winds>) -> Int {
  work_needed(:faro, survey_of(_ => exposure_to(by_track)))
}

test "work is a crew-hour for each 30 km/h over for an hour, averaged, and rounded up once" {
  calm = List.filled(4, blow(80, 0, 600))
  expect work_at_faro(calm + [blow(80, 0, 600)]) == 0
  expect work_at_faro(calm + [blow(81, 0, 10)]) == 1
  expect work_at_faro(calm + [blow(110, 0, 600)]) == 2
  expect work_at_faro(List.filled(5, blow(110, 0, 180))) == 3
  expect work_at_faro(List.filled(5, blow(111, 0, 180))) == 4
  expect work_at_faro(List.filled(5, blow(81, 0, 60))) == 1
}
