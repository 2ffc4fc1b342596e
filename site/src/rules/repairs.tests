import ./clock { hour_text }
import ./islands { Depot }
import ./plan { Drill, ForecastError }
import ./repairs_model { Model, stints_of }
import ./samples {
  Stops, drill_of, harmless_drill, lingering_drill, no_safe_site_drill, orders_text, track_of,
  uncertain_drill,
}
import ./scenarios { Scenario }
import ./survey { Limits }

fn summaries(repairs: Repairs) -> List<Text> {
  repairs.districts.map(repair => {
    outcome = if repair.back is some(hour) { hour_text(hour) } else { "{repair.left} left" }
    "{repair.district.label} ({repair.work}) {outcome}"
  })
}

fn numbers_where(repairs: Repairs, is_wanted: fn(Crew) -> Bool) -> List<Int> {
  List.filled_by(repairs.crews.size, i => i + 1).filter(n => is_wanted(repairs.crews[n - 1]))
}

fn standing_by(repairs: Repairs) -> List<Int> {
  numbers_where(repairs, crew => crew.orders.is_empty())
}

fn working_at(repairs: Repairs, district: District) -> List<Int> {
  numbers_where(repairs, crew => crew.orders.any(order => order.duty == :work(district)))
}

fn all_back_by(repairs: Repairs) -> Text {
  if repairs.work_left() == 0 { hour_text(repairs.finish()) } else { "never" }
}

test "six crews have the power back after Straight across, soonest first and then by name" {
  repairs = Repairs(Plan(drill_of(:crossing)), 6)
  expect all_back_by(repairs) == "Fri 05:00" and repairs.runs_past_forecast()
  expect summaries(repairs) == [
    "Lomi (32) Wed 13:00", "Hinala (12) Wed 21:00", "Galang (18) Thu 05:00", "Faro (34) Thu 17:00",
    "Iloa (14) Thu 17:00", "Dalisa (4) Thu 19:00", "Kessa (8) Fri 04:00", "Jari (5) Fri 05:00",
  ]
}

test "crews 1 to 3 start on the worst lines, and crew 5 goes from one district to the next" {
  crews = Repairs(Plan(drill_of(:crossing)), 6).crews
  firsts = crews[..3].filter_map(crew => crew.orders.first_where(order => order.duty is :work(_)))
  expect firsts.map(stint => "{stint.to().label()} {hour_text(stint.starts)}")
    == ["Faro Wed 21:00", "Lomi Wed 01:00", "Galang Wed 13:00"]
  expect orders_text(crews[4]).ends_with(
    "49-57 work Lomi, 57-61 to Hinala, 61-63 to Galang, 63-67 work Galang, 67-75 rest Galang, "
      + "75-77 work Galang, 77-79 to Faro, 79-89 work Faro, 89-97 rest Faro"
  )
}

test "three crews take until Saturday, and twelve finish within the forecast with one to spare" {
  plan = Plan(drill_of(:crossing))
  expect all_back_by(Repairs(plan, 3)) == "Sat 23:00"
  repairs = Repairs(plan, 12)
  expect all_back_by(repairs) == "Thu 20:00" and not repairs.runs_past_forecast()
  expect standing_by(repairs) == [12]
}

test "the super typhoon needs a seventh crew to finish within the week" {
  plan = Plan(drill_of(:giant))
  repairs = Repairs(plan, 6)
  expect repairs.work_left() == 12
  expect summaries(repairs).has("Jari (21) Sun 24:00")
  expect summaries(repairs).last() == "Aluna (13) 12 left"
  expect all_back_by(Repairs(plan, 7)) == "Sun 21:00"
}

test "when the forecast ends in mid-storm, only what's behind the storm is repaired" {
  repairs = Repairs(Plan(lingering_drill()), 6)
  expect (repairs.work_left(), repairs.deadline) == (104, 96) and not repairs.runs_past_forecast()
  expect repairs.districts.filter_map(repair => repair.back) == [61]
  expect working_at(repairs, :lomi) == [1, 2, 3] and standing_by(repairs) == [4, 5, 6]
}

test "a fifth crew stands by where using it would take an hour longer" {
  plan = Plan(drill_of(:recurving, error: 40))
  expect all_back_by(Repairs(plan, 4)) == "Fri 04:00"
  repairs = Repairs(plan, 5)
  expect all_back_by(repairs) == "Fri 04:00" and standing_by(repairs) == [5]
  var atlas = Atlas(plan.survey)
  all_five = Roster(plan.sites[0], plan.targets, 5, edit atlas)
  expect hour_text(finish_of(all_five.crews)) == "Fri 05:00"
}

test "a district that never closes can still need work" {
  plan = Plan(Drill { ..drill_of(:stalling), limits: Limits { crews: 120 } })
  repairs = Repairs(plan, 6)
  expect plan.survey.at(:district(:lomi)).stays_open()
  expect summaries(repairs).has("Lomi (1) Tue 09:00") and working_at(repairs, :lomi) == [4]
  expect all_back_by(repairs) == "Thu 17:00" and standing_by(repairs) == [6]
}

test "with no safe site all the work is left, and the districts are in order of name" {
  repairs = Repairs(Plan(no_safe_site_drill()), 6)
  expect repairs.crews.is_empty() and repairs.districts.size == 16
  expect repairs.districts.all(repair => repair.left == repair.work and repair.back is none)
  worst = repairs.districts.max_by(repair => repair.work)
  expect (worst?.district, worst?.work) == (some(:lomi), some(66))
  names = repairs.districts.map(repair => Text(repair.district.label))
  expect names == names.sorted()
}

test "with no damage every crew stands by" {
  repairs = Repairs(Plan(harmless_drill()), 4)
  expect repairs.districts.is_empty() and standing_by(repairs) == [1, 2, 3, 4]
}

fn expect_as_modeled(drill: Drill, crew_count: CrewCount) {
  plan = Plan(drill)
  repairs = Repairs(plan, crew_count)
  best = plan.recommended() else {
    expect repairs.crews.is_empty()
    return
  }

  base = match drill.choice {
    some(depot) if plan.survey.at(:depot(depot)).closure is none => depot
    else => best.depot
  }

  var model = Model(plan.survey, base)
  expect repairs.crews.size == crew_count
  expect stints_of(repairs.crews)
    == model.best_stints(plan.targets.map(target => target.district), crew_count)
}

test "on each ready-made storm, the plan is that of a plain model" {
  set_time_limit(120s)
  expect_as_modeled(drill_of(Scenario.all[each(0..Scenario.all.size)], error: each(0, 40)), 12)
}

test "whichever depot is chosen, and whether or not it's safe, the plan is that of a plain model" {
  set_time_limit(120s)
  drill = each(drill_of(:crossing), lingering_drill())
  expect_as_modeled(Drill { ..drill, choice: Depot.all[each(0..Depot.all.size)] }, 6)
}

test "the plan in the golden briefing is that of a plain model" {
  expect_as_modeled(uncertain_drill(), 6)
}

test "any drill's plan is that of a plain model" (
  stops: Stops,
  error: ForecastError,
  limits: Limits,
  crew_count: CrewCount,
  choice: Depot?,
) {
  set_time_limit(120s)
  expect_as_modeled(Drill { track: track_of(stops), error, limits, choice }, crew_count)
}

test "an extra crew never leaves more work, or as much and a later finish" {
  set_time_limit(120s)
  plan = Plan(drill_of(Scenario.all[each(0..Scenario.all.size)], error: 40))
  results = List.filled_by(10, extra => {
    repairs = Repairs(plan, 3 + extra)
    (repairs.work_left(), repairs.finish())
  })

  expect results == results.sorted().reversed()
}
