import ./rules/damage { hardest_hit }
import ./rules/islands { Place }
import ./rules/plan { Drill }
import ./rules/samples { closed_until, drill_of, harmless_drill, no_safe_site_drill }
import ./rules/scenarios { Scenario }
import ./rules/staging { Site, find_summary, rank_sites }
import ./steps { stays_below }

pub fn reason_of(drill: Drill) -> Text { reason_with(Plan(drill), drill) }

pub fn reason_with(plan: Plan, drill: Drill) -> Text {
  reason(Verdict(plan, drill.limits, () => Repairs(plan, drill.crew_count)))
}

fn best_site(closures: [(Place, Int)]) -> Site {
  survey = closed_until(closures)
  rank_sites(hardest_hit(survey), survey)[0]
}

fn best_summary(closures: [(Place, Int)]) -> Text {
  survey = closed_until(closures)
  summary_text(find_summary(best_site(closures), hardest_hit(survey), survey))
}

test "one damaged line is reached after a wait for its ferry" {
  closures: List<(Place, Int)> = [
    (:district(:lomi), 10), (:ferry(:hinala_lomi), 14), (:ferry(:lomi_pandi), 14),
  ]
  site = best_site(closures)
  expect outlook_text(:direct(1, 1, 18), false) == "Crews reach the one damaged line by Mon 18:00."
  expect best_summary(closures) == "Mon 18:00"
  expect site.journeys[0].map(itinerary) == some([
    ("Mon 10:00", "Drive to Galang, 1 h"),
    ("Mon 11:00", "Drive to Hinala, 2 h"),
    ("Mon 14:00", "Ferry to Lomi, 4 h, after waiting 1 h"),
  ])
}

test "no time is promised for a line whose ferries never reopen" {
  closures: List<(Place, Int)> = [
    (:district(:lomi), 10), (:ferry(:hinala_lomi), 96), (:ferry(:lomi_pandi), 96),
  ]
  expect outlook_text(:out_of_reach, false)
    == "No site can reach a hardest-hit line before the forecast ends, so this is simply the calmest."
  expect best_summary(closures) == "No way through"
}

expect best_summary([]) == ""

test "no ready-made storm is still over the islands when its forecast ends" {
  drill = drill_of(Scenario.all[each(0..Scenario.all.size)])
  expect not reason_of(drill).contains("The forecast ends")
}

test "with no safe site, the verdict only says that the storm is still over the islands if it is" {
  var drill = no_safe_site_drill()
  expect reason_of(drill).ends_with("Hold crews off the islands.")
  drill.track.move_to(4, 455, 290)
  expect reason_of(drill).ends_with(
    "Hold crews off the islands. The forecast ends with the storm still over the islands."
  )
}

test "a rest that the plan's end cuts short doesn't read as a short one" {
  rest = Order { duty: :rest(:jari), starts: 165, ends: 168 }
  expect order_times(rest) == "Sun 21:00 to Sun 24:00"
  expect order_text(rest) == "Rest at Jari, past the plan's end"
}

test "a chosen site isn't called the calmest, even when it is" {
  var drill = harmless_drill()
  expect reason_of(drill).ends_with("so this is simply the calmest depot.")
  calmest = Plan(drill).sites[0].depot
  drill.choice = calmest
  expect headline(Plan(drill)) == "Stage crews at {calmest.label}"
  expect reason_of(drill) == "Your choice, ranked 1 of 6. {stays_below} No line is damaged."
}

test "a choice that's ruled out is named as such, before the verdict that the ranking gives" {
  drill = Drill { ..drill_of(:crossing), choice: :galang_works }
  expect headline(Plan(drill)) == "Stage crews at Pandi camp"
  expect reason_of(drill)
    == "Your choice, Galang works, is ruled out. Pandi camp ranks first. "
      + "{stays_below} Crews reach the 3 hardest-hit lines by Wed 21:00."
  expect reason_of(Drill { ..harmless_drill(), choice: :pandi_camp }).ends_with(
    "ranks first. {stays_below} No line is damaged, so this is simply the calmest depot."
  )
}

test "a choice doesn't stage crews when no site is safe" {
  drill = Drill { ..no_safe_site_drill(), choice: :emba_wharf }
  expect headline(Plan(drill)) == "No staging site is safe"
  expect reason_of(drill)
    == "Your choice, Emba wharf, is ruled out. "
      + "Every depot gets 40 km/h or more on at least one tested track. Hold crews off the islands."
}
