// Who goes where: hands out the stints to a given number of crews.
import ./atlas { Atlas, can_be_taken, is_open_from, keeps_to_the_timetable, plan_end }
import ./crew { Crew }
import ./damage { Target, work_needed }
import ./islands { Depot, District }
import ./journey { Journey }
import ./staging { Site }
import ./survey { Survey }

// `left` has each district's work that's still to be handed out.
pub data Roster { crews: List<Crew>, left: List<Int> }

// A stint that a crew could take next.
data Offer { crew: Size, district: District, journey: Journey }

// Its depot never closes, and all that an order uses is open for good by the time that it starts.
// A crew only waits at its depot or where an order has left it, so this covers its waits too.
pub spec fn stays_clear(crew: Crew, survey: Survey) -> Bool {
  is_open_from(:depot(crew.base), 0, survey)
    and (every order in crew.orders {
      match order.duty {
        :travel(link) => can_be_taken(link, order.starts, survey)
        :work(district) | :rest(district) => is_open_from(:district(district), order.starts, survey)
      }
    })
}

pub spec fn hours_worked(crews: [Crew], district: District) -> Int {
  crews.sum(crew => crew.hours_at(district))
}

// Every crew is safe, and no hour of work is lost or handed out twice.
pub spec fn Roster.is_sound(self, depot: Depot, survey: Survey) -> Bool {
  (every crew in @crews {
    crew.base == depot and crew.deadline == plan_end(survey) and stays_clear(crew, survey)
  })
    and @left.size == District.all.size
    and (every district: District {
      @left[Int(district)] >= 0
        and @left[Int(district)] + hours_worked(@crews, district) == work_needed(district, survey)
    })
}

spec fn Offer.is_safe(self, survey: Survey) -> Bool {
  every leg in @journey.legs { can_be_taken(leg.link, leg.departs, survey) }
}

pub fn Roster.new(site: Site, targets: [Target], crew_count: Size, edit atlas: Atlas) -> Roster {
  require targets.size <= crew_count
  proved require site.serves(targets, atlas.survey)
    and is_open_from(:depot(site.depot), 0, atlas.survey)
  claim result.is_sound(site.depot, atlas.survey) and result.crews.size == crew_count
  claim identical(atlas.survey, old atlas.survey)

  var roster = Roster {
    crews: List.filled(crew_count, Crew(site.depot, atlas.deadline)),
    left: District.all.map(district => work_needed(district, atlas.survey)),
  }

  prove every district: District { hours_worked(roster.crews, district) == 0 }
  for crew, target in targets {
    invariant roster.is_sound(site.depot, atlas.survey) and roster.crews.size == crew_count

    if site.journeys[crew] is some(journey) and journey.arrives() < atlas.deadline {
      prove every leg in journey.legs { can_be_taken(leg.link, leg.departs, atlas.survey) } by {
        keeps_to_the_timetable(leg, atlas.survey)
      }

      roster.hand_out(Offer { crew, district: target.district, journey })
    }
  }

  while roster.best_offer(edit atlas) is some(offer) {
    invariant roster.is_sound(site.depot, atlas.survey) and roster.crews.size == crew_count

    roster.hand_out(offer)
  }

  roster
}

fn Roster.hand_out(edit self, offer: Offer) {
  claim @crews.size == old @crews.size
  claim every depot: Depot, survey: Survey {
    if (old self).is_sound(depot, survey) and offer.is_safe(survey) { @is_sound(depot, survey) }
  }

  wanted = @left[Int(offer.district)]
  @left[Int(offer.district)] -= @crews[offer.crew].take_stint(offer.journey, offer.district, wanted)
}

// It's none once no crew can start on any work before the plan ends.
fn Roster.best_offer(self, edit atlas: Atlas) -> Offer? {
  claim if result is some(offer) { offer.is_safe(atlas.survey) }
  claim identical(atlas.survey, old atlas.survey)

  var best: Offer? = none
  for index, crew in @crews {
    invariant if best is some(offer) { offer.is_safe(atlas.survey) }

    for district in District.all {
      if @left[Int(district)] == 0 { continue }
      journey = atlas.journey(crew.place(), crew.free_from(), district) else continue
      if journey.arrives() == atlas.deadline { continue }
      prove every leg in journey.legs { can_be_taken(leg.link, leg.departs, atlas.survey) } by {
        keeps_to_the_timetable(leg, atlas.survey)
      }

      offer = Offer { crew: index, district, journey }
      if best is some(earlier) and @standing(earlier) < @standing(offer) { continue }
      best = offer
    }
  }

  best
}

// The offer whose standing is lowest is taken.
fn Roster.standing(self, offer: Offer) -> (Int, Int, Int, Str, Int) {
  Offer { crew, district, journey } = offer
  (journey.arrives(), journey.travel_hours(), -@left[Int(district)], district.label, crew)
}
