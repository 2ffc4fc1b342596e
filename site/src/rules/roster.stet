// Who goes where: hands out the stints to a given number of crews.
import ./clock { Hour, WeekHour, forecast_hours, week_hours }
import ./crew { Crew }
import ./damage { Target, work_needed }
import ./islands { District }
import ./journey { Journey, fastest, links }
import ./staging { Site }
import ./survey { Survey }

// Calm is only assumed after the forecast if the storm has left by then.
pub fn plan_end(survey: Survey) -> WeekHour {
  if survey.ends_in_storm() { forecast_hours } else { week_hours }
}

// `left` has each district's work that's still to be handed out.
pub data Roster { crews: List<Crew>, left: List<Int> }

// A stint that a crew could take next.
data Offer { crew: Size, district: District, journey: Journey }

pub fn Roster.new(site: Site, targets: [Target], survey: Survey, crew_count: Size) -> Roster {
  require targets.size <= crew_count

  deadline = plan_end(survey)
  var roster = Roster {
    crews: List.filled(crew_count, Crew(site.depot, deadline)),
    left: District.all.map(district => work_needed(district, survey)),
  }

  for crew, target in targets {
    if site.journeys[crew] is some(journey) and journey.arrives() < deadline {
      roster.hand_out(Offer { crew, district: target.district, journey })
    }
  }

  peaks_over = District.all.map(district => survey.at(:district(district)).peak_over())
  while roster.best_offer(survey, peaks_over) is some(offer) { roster.hand_out(offer) }
  roster
}

fn Roster.hand_out(edit self, offer: Offer) {
  wanted = @left[Int(offer.district)]
  @left[Int(offer.district)] -= @crews[offer.crew].take_stint(offer.journey, offer.district, wanted)
}

// It's none once no crew can start on any work before the plan ends.
fn Roster.best_offer(self, survey: Survey, peaks_over: [Hour]) -> Offer? {
  var best: Offer? = none
  for index, crew in @crews {
    for district in District.all {
      if @left[Int(district)] == 0 { continue }
      ready = max(crew.free_from(), peaks_over[Int(district)])
      journey = fastest(links, survey, crew.place(), ready, crew.deadline, :district(district))
        else continue
      if journey.arrives() == crew.deadline { continue }
      offer = Offer { crew: index, district, journey }
      if best is some(earlier) and @standing(earlier) < @standing(offer) { continue }
      best = offer
    }
  }

  best
}

// The offer whose standing is lowest is taken.
fn Roster.standing(self, offer: Offer) -> (Int, Int, Int, Str, Int) {
  Offer { crew, district, journey } = offer
  (journey.arrives(), journey.travel_hours(), -@left[Int(district)], district.label, crew)
}
