import ./damage { hardest_hit }
import ./islands { Place }
import ./samples { blow, closed_until, exposure_to, survey_of }

fn ranking(closures: [(Place, Int)]) -> List<(Depot, Int?)> {
  survey = closed_until(closures)
  rank_sites(hardest_hit(survey), survey).map(site => (site.depot, site.average_arrival()))
}

test "the nearest depot is ranked first, unless it closes" {
  // Crews set out at hour 10. Galang works is 3 hours from Faro, and Jari quarry is 8.
  expect ranking([(:district(:faro), 10)])[0] == (:galang_works, 13 * 60)
  without =
    ranking([(:district(:faro), 10), (:depot(:galang_works), 2), (:depot(:corvo_airfield), 2)])
  expect without.size == 6 and without[0] == (:jari_quarry, 18 * 60)
}

test "a site that reaches more lines beats one that reaches fewer sooner" {
  // Orosa's ferries never reopen, so only its own depots reach Mirra and Osha.
  ranked = ranking([
    (:district(:aluna), 2), (:district(:mirra), 20), (:district(:osha), 20),
    (:ferry(:iloa_nuvo), 96), (:ferry(:lomi_pandi), 96), (:ferry(:mirra_quilo), 96),
  ])

  expect ranked[..3]
    == [(:mirra_mill, 23 * 60 + 30), (:pandi_camp, 25 * 60 + 30), (:aluna_yard, 3 * 60)]
}

test "a closure is only blamed if a crew could be there by the forecast's last moment without it" {
  // Osha is 3 hours from Pandi camp.
  (passes, expected) = each((93, Obstacle.closure), (94, Obstacle.distance))
  survey = closed_until([(:district(:osha), passes)])
  expect obstacle(:pandi_camp, hardest_hit(survey)[0], survey) == expected
}

test "with no damage, every safe depot is listed without a time" {
  ranked = ranking([])
  expect ranked.size == Depot.all.size and ranked.all(((_, average)) => average is none)
}

test "of the sites that all wait for the same district, the nearest comes first" {
  // Faro's worst wind is over by hour 2, but it only reopens at hour 50.
  var winds = blow(70, 60, 50 * 60)
  winds[6] = 200
  survey = survey_of(place => exposure_to([
    if place == :district(:faro) { winds } else { blow(10, 0, 0) },
  ]))
  sites = rank_sites(hardest_hit(survey), survey)
  expect sites.all(site => site.average_arrival() == 52 * 60)
  expect sites[..3].map(site => site.depot) == [:galang_works, :emba_wharf, :mirra_mill]
}
