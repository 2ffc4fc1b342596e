import ./rules/damage { hardest_hit }
import ./rules/islands { Place }
import ./rules/samples { closed_until, drill_of, harmless_drill, no_safe_site_drill }
import ./rules/scenarios { Scenario }
import ./rules/staging { rank_sites }

fn best_site(closures: [(Place, Int)]) -> Site {
  survey = closed_until(closures)
  rank_sites(hardest_hit(survey), survey)[0]
}

fn best_average(closures: [(Place, Int)]) -> Text {
  survey = closed_until(closures)
  average_text(best_site(closures), hardest_hit(survey), survey)
}

test "one damaged line is reached after a wait for its ferry" {
  closures: List<(Place, Int)> = [
    (:district(:lomi), 10), (:ferry(:hinala_lomi), 14), (:ferry(:lomi_pandi), 14),
  ]
  site = best_site(closures)
  expect prospects(site) == "Crews reach the one damaged line by Mon 18:00."
  expect best_average(closures) == "Mon 18:00"
  expect site.journeys[0].map(itinerary) == some([
    ("Mon 10:00", "Drive to Galang, 1 h"),
    ("Mon 11:00", "Drive to Hinala, 2 h"),
    ("Mon 14:00", "Ferry to Lomi, 4 h, after waiting 1 h"),
  ])
}

test "no time is promised for a line whose ferries never reopen" {
  closures: List<(Place, Int)> = [
    (:district(:lomi), 10), (:ferry(:hinala_lomi), 96), (:ferry(:lomi_pandi), 96),
  ]
  site = best_site(closures)
  expect prospects(site)
    == "No site can reach a hardest-hit line before the forecast ends, so this is simply the calmest."
  expect best_average(closures) == "No way through"
}

expect best_average([]) == ""

test "no ready-made storm is still over the islands when its forecast ends" {
  drill = drill_of(Scenario.all[each(0..Scenario.all.size)])
  expect not reason(Plan(drill), drill).contains("The forecast ends")
}

test "with no safe site, the verdict only says that the storm is still over the islands if it is" {
  var drill = no_safe_site_drill()
  expect reason(Plan(drill), drill).ends_with("Hold crews off the islands.")
  drill.track.move_to(4, 455, 290)
  expect reason(Plan(drill), drill).ends_with(
    "Hold crews off the islands. The forecast ends with the storm still over the islands."
  )
}

test "a rest that the plan's end cuts short doesn't read as a short one" {
  rest = Order { duty: :rest(:jari), starts: 165, ends: 168 }
  expect order_times(rest) == "Sun 21:00 to Sun 24:00"
  expect order_text(rest) == "Rest at Jari, past the plan's end"
}

const stays_below = "It stays below 60 km/h on all 5 tested tracks and between them."

fn verdict(drill: Drill) -> Text {
  plan = Plan(drill)
  "{headline(plan)}. {reason(plan, drill)}"
}

test "a chosen site isn't called the calmest, even when it is" {
  drill = harmless_drill()
  calmest = Plan(drill).sites[0].depot
  expect verdict(drill).ends_with("so this is simply the calmest depot.")
  expect verdict(Drill { ..drill, choice: calmest })
    == "Stage crews at {calmest.label}. Your choice, ranked 1 of 6. {stays_below} No line is damaged."
}

test "a choice that's ruled out is named as such, before the verdict that the ranking gives" {
  drill = Drill { ..drill_of(:crossing), choice: :galang_works }
  expect verdict(drill)
    == "Stage crews at Pandi camp. Your choice, Galang works, is ruled out. Pandi camp ranks first. "
      + "{stays_below} Crews reach the 3 hardest-hit lines by Wed 21:00."
  expect verdict(Drill { ..harmless_drill(), choice: :pandi_camp }).ends_with(
    "ranks first. {stays_below} No line is damaged, so this is simply the calmest depot."
  )
}

test "a choice doesn't stage crews when no site is safe" {
  expect verdict(Drill { ..no_safe_site_drill(), choice: :emba_wharf })
    == "No staging site is safe. Your choice, Emba wharf, is ruled out. "
      + "Every depot gets 40 km/h or more on at least one tested track. Hold crews off the islands."
}
