// Who goes where: hands out the stints to a given number of crews.
import ./atlas { Atlas }
import ./crew { Crew }
import ./damage { Target, work_needed }
import ./islands { District }
import ./journey { Journey }
import ./staging { Site }

// `left` has each district's work that's still to be handed out.
pub data Roster { crews: List<Crew>, left: List<Int> }

// A stint that a crew could take next.
data Offer { crew: Size, district: District, journey: Journey }

pub fn Roster.new(site: Site, targets: [Target], crew_count: Size, edit atlas: Atlas) -> Roster {
  require targets.size <= crew_count

  var roster = Roster {
    crews: List.filled(crew_count, Crew(site.depot, atlas.deadline)),
    left: District.all.map(district => work_needed(district, atlas.survey)),
  }

  for crew, target in targets {
    if site.journeys[crew] is some(journey) and journey.arrives() < atlas.deadline {
      roster.hand_out(Offer { crew, district: target.district, journey })
    }
  }

  while roster.best_offer(edit atlas) is some(offer) { roster.hand_out(offer) }
  roster
}

fn Roster.hand_out(edit self, offer: Offer) {
  wanted = @left[Int(offer.district)]
  @left[Int(offer.district)] -= @crews[offer.crew].take_stint(offer.journey, offer.district, wanted)
}

// It's none once no crew can start on any work before the plan ends.
fn Roster.best_offer(self, edit atlas: Atlas) -> Offer? {
  var best: Offer? = none
  for index, crew in @crews {
    for district in District.all {
      if @left[Int(district)] == 0 { continue }
      journey = atlas.journey(crew.place(), crew.free_from(), district) else continue
      if journey.arrives() == atlas.deadline { continue }
      offer = Offer { crew: index, district, journey }
      if best is some(earlier) and @standing(earlier) < @standing(offer) { continue }
      best = offer
    }
  }

  best
}

// The offer whose standing is lowest is taken.
fn Roster.standing(self, offer: Offer) -> (Int, Int, Int, Str, Int) {
  Offer { crew, district, journey } = offer
  (journey.arrives(), journey.travel_hours(), -@left[Int(district)], district.label, crew)
}
