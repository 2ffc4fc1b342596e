import ./journey { fastest }
import ./samples { closed_until }

expect plan_end(closed_until([(:depot(:emba_wharf), 95)])) == 168
expect plan_end(closed_until([(:depot(:emba_wharf), 96)])) == 96

test "whatever was asked before, a journey is the one that a search of its own finds" {
  survey = closed_until([(:district(:osha), 40), (:district(:iloa), 20), (:ferry(:lomi_pandi), 30)])
  var atlas = Atlas(survey)
  for from in [Place.depot(:pandi_camp), :district(:pandi), :district(:faro)] {
    for free in [0, 20, 21, 160, 20] {
      for to in District.all {
        ready = max(free, survey.peak_over(to))
        expect atlas.journey(from, free, to)
          == fastest(links, survey, from, ready, 168, :district(to))
      }
    }
  }
}
