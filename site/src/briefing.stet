// The whole plan as plain text, to hand out at a drill.
import ./editing { letter }
import ./rules/clock { hour_text }
import ./rules/islands { places }
import ./rules/plan { Drill, Plan }
import ./rules/repairs { Repairs }
import ./rules/staging { find_summary }
import ./rules/verdict { Verdict }
import ./rules/wind { Quadrant }
import ./status { closure_text }
import ./wording

pub fn briefing(drill: Drill, plan: Plan) -> Text {
  repairs = Repairs(plan, drill.crew_count)
  verdict = Verdict(plan, drill.limits, () => repairs)
  basis = if verdict.uses_choice() { "chosen" } else { "recommended" }
  sections = [
    "TYPHOON DRILL BRIEFING (AN EXERCISE)\n\n{wording.headline(plan)}. {wording.reason(verdict)}",
    section("The storm's waypoints", waypoints(drill)),
    section("Assumptions", assumptions(drill)),
    section("Safe sites, with average arrival", sites(plan)),
    section("Journeys from the {basis} site", journeys(plan)),
    section("Repairs", [wording.repairs_headline(repairs)] + districts(repairs)),
    section("Crews' orders", orders(repairs)),
    section("Closing times, on any tested track", closures(plan)),
  ]

  sections.filter(text => not text.is_empty()).join("\n\n") + "\n"
}

fn section(title: Str, lines: [Text]) -> Text {
  if lines.is_empty() { "" } else { "{title}\n" + lines.map(line => "  {line}").join("\n") }
}

fn waypoints(drill: Drill) -> List<Text> {
  var lines = List<Text>()
  for index, waypoint in drill.track.waypoints {
    position = "({waypoint.x}, {waypoint.y})"
    reaches = Quadrant.all.map(quadrant => "{waypoint.radius(quadrant)} km {quadrant.label}")
    lines.push(
      "{letter(index)}  {hour_text(waypoint.hour)}, at {position}, with {waypoint.strength} km/h"
    )
    lines.push("   Reach {reaches.join(", ")}")
  }

  lines
}

fn assumptions(drill: Drill) -> List<Text> {
  [
    "Crews stop at {drill.limits.crews} km/h, and ferries at {drill.limits.ferries} km/h.",
    "The track may stray {drill.error} km a day to either side.",
  ]
}

fn sites(plan: Plan) -> List<Text> {
  plan.sites.map(site => {
    summary = find_summary(site, plan.targets, plan.survey)
    "{site.depot.label} {wording.summary_text(summary)}".trim()
  })
}

fn journeys(plan: Plan) -> List<Text> {
  var lines = List<Text>()
  site = plan.staging_site() else return lines
  for index, target in plan.targets {
    lines.push("To {target.district.label}: {wording.arrival_text(site.journeys[index])}")
    journey = site.journeys[index] else continue
    for (time, step) in wording.itinerary(journey) { lines.push("  {time}  {step}") }
  }

  lines
}

fn districts(repairs: Repairs) -> List<Text> {
  repairs.districts.map(repair => {
    lead = if repair.back is none { "with" } else { "power back" }
    "{repair.district.label}: {wording.work_text(repair.work)}, {lead} {wording.outcome_text(repair)}"
  })
}

fn orders(repairs: Repairs) -> List<Text> {
  var lines = List<Text>()
  for crew in 0..repairs.crew_count {
    given = repairs.orders(crew)
    lines.push(
      if given.is_empty() { "Crew {crew + 1}: {wording.stands_by}" } else { "Crew {crew + 1}" }
    )
    for order in given {
      lines.push("  {wording.order_times(order)}  {wording.order_text(order)}")
    }
  }

  lines
}

fn closures(plan: Plan) -> List<Text> {
  places.map(place => place.label().pad_end(22) + closure_text(plan.survey.at(place).closure))
}
