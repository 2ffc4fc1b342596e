// The plan in words.
import ./rules/clock { hour_text, minute_text }
import ./rules/course { Shift }
import ./rules/crew { Order, rest_hours }
import ./rules/damage { Target }
import ./rules/exposure { Exposure }
import ./rules/journey { Journey, Link }
import ./rules/plan { CrewCount, Plan }
import ./rules/repairs { Repair, Repairs }
import ./rules/staging { Obstacle, Summary }
import ./rules/verdict { Choice, Outlook, Verdict }

pub fn headline(plan: Plan) -> Text {
  site = plan.staging_site() else return "No staging site is safe"
  "Stage crews at {site.depot.label}"
}

// The verdict names the depot that every crew in the repair plan sets out from.
pub proof fn names_the_crews_base(plan: Plan, crew_count: CrewCount) {
  claim if Repairs.new(plan, crew_count) returns repairs {
    every crew in repairs.crews { headline(plan) == "Stage crews at {crew.base.label}" }
  }
}

const still_stormy = "The forecast ends with the storm still over the islands"

pub fn reason(verdict: Verdict) -> Text {
  lead = choice_text(verdict.choice)
  outlook = verdict.outlook else {
    warning = if verdict.ends_in_storm { " {still_stormy}." } else { "" }
    return "{lead}Every depot gets {verdict.limit} km/h or more on at least one tested track. Hold crews off the islands.{warning}"
  }

  warning = if verdict.ends_in_storm {
    " {still_stormy}, so a site that's safe until then may be hit later."
  } else {
    ""
  }

  safety =
    "It stays below {verdict.limit} km/h on all {Shift.all.size} tested tracks and between them."
  "{lead}{safety} {outlook_text(outlook, verdict.uses_choice())}{warning}"
}

fn choice_text(choice: Choice) -> Text {
  match choice {
    :unmade => ""
    :in_use(rank, site_count) => "Your choice, ranked {rank} of {site_count}. "
    :ruled_out(depot, none) => "Your choice, {depot.label}, is ruled out. "
    :ruled_out(depot, some(first)) =>
      "Your choice, {depot.label}, is ruled out. {first.label} ranks first. "
  }
}

// No site does better than the one that ranks first, but another may do better than a chosen one.
fn outlook_text(outlook: Outlook, is_chosen: Bool) -> Text {
  in_time = "a hardest-hit line before the forecast ends"
  calmest = "so this is simply the calmest"
  match outlook {
    :no_damage if is_chosen => "No line is damaged."
    :no_damage => "No line is damaged, {calmest} depot."
    :direct(reached, line_count, last_arrives) => {
      share = if reached == line_count { "" } else { "{reached} of " }
      lines = if line_count == 1 {
        "the one damaged line"
      } else {
        "the {line_count} hardest-hit lines"
      }

      "Crews reach {share}{lines} by {hour_text(last_arrives)}."
    }
    :roundabout(line, arrives) => {
      denial = if is_chosen {
        "From here, crews can't go straight to {in_time}."
      } else {
        "No crew can go straight from a site to {in_time}, {calmest}."
      }

      "{denial} One reaches {line.label()} from another repair by {hour_text(arrives)}."
    }
    :out_of_reach if is_chosen => "From here, crews can't reach {in_time}."
    :out_of_reach => "No site can reach {in_time}, {calmest}."
  }
}

pub fn summary_text(summary: Summary) -> Text {
  match summary {
    :no_lines => ""
    :average(minute, reached, line_count) if reached == line_count => minute_text(minute)
    :average(minute, reached, line_count) => "{minute_text(minute)} ({reached} of {line_count})"
    :reaches_none(:closure) => "No way through"
    :reaches_none(:distance) => "Not in time"
  }
}

pub fn arrival_text(journey: Journey?) -> Text {
  hour_text(journey?.arrives() else return "Not within the forecast")
}

pub table obstacle_text(cause: Obstacle) -> Str {
  :closure  => "The way there doesn't reopen in time for a crew to arrive before the forecast ends."
  :distance => "The line's worst wind passes too late for a crew from here to arrive before the forecast ends."
}

pub fn target_text(target: Target, exposure: Exposure) -> Text {
  poles = target.district.poles
  "{exposure.peak()} km/h on {poles.name} poles rated {poles.rating}"
}

pub fn closing_tracks_text(exposure: Exposure) -> Text {
  if exposure.is_closed_only_between() {
    return "Up to {exposure.peak()} km/h, closed between the tracks"
  }

  "Up to {exposure.peak()} km/h, closed on {exposure.closing_track_count()} of {Shift.all.size} tracks"
}

// A line for each leg, such as "Tue 20:00 Ferry to Lomi, 7 h, after waiting 3 h".
pub fn itinerary(journey: Journey) -> List<(Text, Text)> {
  var lines = List<(Text, Text)>(), free = journey.ready
  for leg in journey.legs {
    wait = if leg.departs > free { ", after waiting {leg.departs - free} h" } else { "" }
    lines.push((hour_text(leg.departs), "{link_text(leg.link)}{wait}"))
    free = leg.arrives
  }

  lines
}

fn link_text(link: Link) -> Text {
  way = if link.ferry is none { "Drive" } else { "Ferry" }
  "{way} to {link.to.label()}, {link.hours} h"
}

pub fn repairs_headline(repairs: Repairs) -> Text {
  if repairs.districts.is_empty() { return "No repairs are needed." }
  if repairs.crews.is_empty() { return "No repairs are planned without a safe site." }
  left = repairs.work_left()
  outcome = if left == 0 {
    "all power is back by {hour_text(repairs.finish())}"
  } else {
    "{left.with_noun("crew-hour is", "crew-hours are")} left at {hour_text(repairs.deadline)}"
  }

  caveat = if repairs.runs_past_forecast() {
    " This assumes calm after the forecast ends."
  } else {
    ""
  }

  "With {repairs.crew_count} crews, {outcome}.{caveat}"
}

pub fn work_text(hours: Int) -> Text { hours.with_noun("crew-hour", "crew-hours") }

pub fn outcome_text(repair: Repair) -> Text {
  hour_text(repair.back else return "{work_text(repair.left)} left")
}

pub const stands_by = "Stands by"

pub fn order_times(order: Order) -> Text { "{hour_text(order.starts)} to {hour_text(order.ends)}" }

pub fn order_text(order: Order) -> Text {
  match order.duty {
    :travel(link) => link_text(link)
    :work(district) => "Work at {district.label}, {order.hours()} h"
    :rest(district) if order.hours() < rest_hours => "Rest at {district.label}, past the plan's end"
    :rest(district) => "Rest at {district.label}, {order.hours()} h"
  }
}
