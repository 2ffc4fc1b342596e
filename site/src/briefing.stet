// The whole plan as plain text, to hand out at a drill.
import ./rules/islands { places }
import ./rules/plan { Drill, Plan }
import ./status { closure_text }
import ./wording

pub fn briefing(drill: Drill, plan: Plan) -> Text {
  sections = [
    "TYPHOON DRILL BRIEFING (AN EXERCISE)\n\n{wording.headline(plan)}. {wording.reason(plan, drill)}",
    section("Assumptions", assumptions(drill)),
    section(
      "Safe sites, with average arrival",
      plan.sites.map(site => "{site.depot.label} {wording.average_text(site)}".trim()),
    ),
    section("Journeys from the recommended site", journeys(plan)),
    section("Closing times, on any tested track", closures(plan)),
  ]

  sections.filter(text => not text.is_empty()).join("\n\n") + "\n"
}

fn section(title: Str, lines: [Text]) -> Text {
  if lines.is_empty() { "" } else { "{title}\n" + lines.map(line => "  {line}").join("\n") }
}

fn assumptions(drill: Drill) -> List<Text> {
  [
    "Crews stop at {drill.limits.crews} km/h, and ferries at {drill.limits.ferries} km/h.",
    "The track may stray {drill.error} km a day to either side.",
  ]
}

fn journeys(plan: Plan) -> List<Text> {
  var lines = List<Text>()
  site = plan.recommended() else return lines
  for index, target in plan.targets {
    lines.push("To {target.district.label}: {wording.arrival_text(site.journeys[index])}")
    journey = site.journeys[index] else continue
    for (time, step) in wording.itinerary(journey) { lines.push("  {time}  {step}") }
  }

  lines
}

fn closures(plan: Plan) -> List<Text> {
  places.map(place => place.label().pad_end(22) + closure_text(plan.survey.at(place).closure))
}
