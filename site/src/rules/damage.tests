import ./exposure { Exposure }
import ./samples { blow, closed_until }

test "damage counts how far over the rating the wind is, for how long, on each track" {
  survey = Survey.of(_ => Exposure([blow(120, 0, 60), blow(100, 0, 30)], 60))
  expect damage(:faro, survey) == 40 * 6 + 20 * 3
  expect damage(:hinala, survey) == 10 * 6
  expect damage(:galang, survey) == 0
}

test "the three wooden lines with the longest blows are hit hardest" {
  survey = closed_until([
    (:district(:aluna), 5), (:district(:faro), 9), (:district(:lomi), 7), (:district(:osha), 6),
    (:district(:galang), 50),
  ])

  expect hardest_hit(survey).map(target => target.district) == [:faro, :lomi, :osha]
}

expect hardest_hit(closed_until([])).is_empty()
