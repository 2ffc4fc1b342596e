// Everything that the page works out from a drill, and what it promises about that.
import json { Json }
import ./clock { Hour, forecast_hours, steps_per_hour }
import ./closure { Closure }
import ./cone { Cone }
import ./course { Course, Shift }
import ./damage { Target, are_hardest_hit, hardest_hit, work_needed }
import ./exposure { Exposure }
import ./islands { Depot, District, Place }
import ./journey { Leg, is_safe, island_of, sails_between }
import ./staging { Site, are_ranked, rank_sites }
import ./survey { Limits, Survey, winds_at }
import ./track { Track }

pub const most_error = 80

// How far to each side the outermost tested tracks stray, in kilometers for each day ahead.
pub type ForecastError = Int where 0 <= it <= most_error

pub const fewest_crews = 3
pub const most_crews = 12
pub type CrewCount = Int where fewest_crews <= it <= most_crews

// All that the chief chooses. `choice` is where to stage, or none to follow the ranking.
pub data Drill {
  track: Track,
  error: ForecastError,
  limits: Limits = Limits {},
  crew_count: CrewCount = 6,
  choice: Depot? = none,
}

pub Drill is Json

pub fn Drill.course(self, shift: Shift) -> Course { Course(@track, shift, @error) }

pub type Plan {
  pub readonly courses: List<Course>,
  pub readonly survey: Survey,
  pub readonly targets: List<Target>,
  pub readonly sites: List<Site>,
  pub readonly choice: Depot?,
}
  claim are_hardest_hit(@targets, @survey)
  claim every site in @sites { site.serves(@targets, @survey) }
  claim are_ranked(@sites)
  claim every site in @sites { @survey.at(:depot(site.depot)).closure is none }

// The claims spell out a drill's winds and limits for themselves, so that a slip in Drill.course,
// winds_at or Limits.at can't change them too.
spec fn Drill.winds(self, shift: Shift, place: Place) -> [Int] {
  Course(@track, shift, @error).winds_over(place.spots())
}

spec fn Drill.winds_between(self, place: Place) -> [Int] {
  (left, right) = (Course(@track, :far_left, @error), Course(@track, :far_right, @error))
  Cone(left, right).winds_over(place.spots())
}

spec fn Drill.limit(self, place: Place) -> Int {
  match place {
    :district(_) | :depot(_) => @limits.crews
    :ferry(_) => @limits.ferries
  }
}

// The exposure has this place's limit, and its wind on each of the five tracks and between them.
spec fn Drill.gives(self, place: Place, exposure: Exposure) -> Bool {
  exposure.limit == @limit(place)
    and exposure.by_track.size == Shift.all.size
    and (every shift: Shift { exposure.by_track[Int(shift)] == @winds(shift, place) })
    and exposure.between == @winds_between(place)
}

// On every track from far left to far right, the wind here is below its limit from one hour until
// another.
spec fn Drill.is_calm(self, place: Place, from: Int, until: Int) -> Bool {
  (every shift: Shift {
    stays_under(@winds(shift, place), @limit(place), from, until)
  }) and stays_under(@winds_between(place), @limit(place), from, until)
}

spec fn stays_under(winds: [Int], limit: Int, from: Int, until: Int) -> Bool {
  every step, wind in winds {
    if from * steps_per_hour <= step < until * steps_per_hour { wind < limit }
  }
}

// The place is calm whenever it's open, and isn't in the first or the last hour that it's closed.
spec fn Drill.calls_for(self, place: Place, closure: Closure?) -> Bool {
  closed = closure else return @is_calm(place, 0, forecast_hours)
  @is_calm(place, 0, closed.closes)
    and @is_calm(place, closed.reopens, forecast_hours)
    and not @is_calm(place, closed.closes, closed.closes + 1)
    and not @is_calm(place, closed.reopens - 1, closed.reopens)
}

spec fn Drill.permits(self, leg: Leg) -> Bool {
  Leg { link, departs, arrives } = leg
  @is_calm(link.from, departs, arrives)
    and @is_calm(link.to, departs, arrives)
    and (if link.ferry is some(ferry) { @is_calm(:ferry(ferry), departs, arrives) })
}

// If the leg ends on another island, a ferry makes that crossing, and any closure of it is over.
spec fn has_open_ferry(leg: Leg, survey: Survey) -> Bool {
  if island_of(leg.link.from) != island_of(leg.link.to) {
    leg.link.ferry is some(ferry)
      and sails_between(ferry, leg.link.from, leg.link.to)
      and (if survey.at(:ferry(ferry)).closure is some(closed) { closed.reopens <= leg.departs })
  }
}

pub fn Plan.new(drill: Drill) -> Plan {
  // The tracks that are drawn, and the winds and limits that are surveyed, are this drill's.
  claim identical(result.courses, Shift.all.map(shift => Course(drill.track, shift, drill.error)))
  claim every place: Place { drill.gives(place, result.survey.at(place)) }
  claim result.choice == drill.choice

  // Closing times round earlier and reopening times round later, by less than an hour.
  claim every place: Place { drill.calls_for(place, result.survey.at(place).closure) }

  // Crews are never told to wait out the storm where it's too windy.
  claim every site in result.sites { drill.is_calm(:depot(site.depot), 0, forecast_hours) }

  // No depot that's safe is passed over.
  claim every depot: Depot {
    if drill.is_calm(:depot(depot), 0, forecast_hours) {
      result.sites.any(site => site.depot == depot)
    }
  }

  // Crews are never at sea, or on the road, when it's too windy there. Nor are they sent to a
  // ferry that the timetable says is closed.
  claim every site in result.sites {
    every found in site.journeys {
      if found is some(journey) {
        every leg in journey.legs { drill.permits(leg) and has_open_ferry(leg, result.survey) }
      }
    }
  }

  courses = Shift.all.map(shift => drill.course(shift))
  cone = Cone(courses[Int(Shift.far_left)], courses[Int(Shift.far_right)])
  survey = Survey(courses, cone, drill.limits)
  targets = hardest_hit(survey)
  sites = rank_sites(targets, survey)
  prove every place: Place { drill.gives(place, survey.at(place)) } by {
    has_each_track(drill, courses, place, survey.at(place))
  }

  prove every place: Place { agrees(drill, place, survey.at(place)) } by {
    exposure_agrees(drill, place, survey.at(place))
  }

  prove every leg: Leg {
    if is_safe(leg.link, leg.departs, survey) { drill.permits(leg) and has_open_ferry(leg, survey) }
  } by {
    safe_leg_is_permitted(drill, leg, survey)
  }

  Plan { courses, survey, targets, sites, choice: drill.choice }
}

proof fn has_each_track(drill: Drill, courses: [Course], place: Place, exposure: Exposure) {
  require identical(courses, Shift.all.map(shift => drill.course(shift)))
  require exposure.by_track == winds_at(place, courses)
  require exposure.between == drill.winds_between(place)
  require exposure.limit == drill.limits.at(place)
  claim drill.gives(place, exposure)
}

// An exposure's closure, and the hours from which it's calm for good, are right for the drill.
spec fn agrees(drill: Drill, place: Place, exposure: Exposure) -> Bool {
  drill.calls_for(place, exposure.closure)
    and (every from: Hour {
      exposure.is_calm(from, forecast_hours) == drill.is_calm(place, from, forecast_hours)
    })
}

proof fn exposure_agrees(drill: Drill, place: Place, exposure: Exposure) {
  require drill.gives(place, exposure)
  claim agrees(drill, place, exposure)
}

proof fn safe_leg_is_permitted(drill: Drill, leg: Leg, survey: Survey) {
  require every place: Place { drill.gives(place, survey.at(place)) }
  claim if is_safe(leg.link, leg.departs, survey) {
    drill.permits(leg) and has_open_ferry(leg, survey)
  }

  prove every place: Place { agrees(drill, place, survey.at(place)) } by {
    exposure_agrees(drill, place, survey.at(place))
  }
}

pub fn Plan.course(self, shift: Shift) -> read Course { @courses[Int(shift)] }

pub fn Plan.recommended(self) -> read Site? {
  claim (result is none) == @sites.is_empty()
  claim if result is some(best) {
    @sites.has(best) and (every site in @sites { best.is_as_good_as(site) })
  }

  @sites.first()
}

// The chosen site's rank, from 1. It's none if there's no choice, or if the choice is ruled out.
pub fn Plan.choice_rank(self) -> Int? {
  claim (result is none) == @sites.all(site => site.depot != @choice)
  claim if result is some(rank) {
    1 <= rank <= @sites.size and @sites[rank - 1].depot == @choice
  }

  @sites.find_where(site => site.depot == @choice).map(index => index + 1)
}

// Where the crews stage. The verdict, the repairs and the briefing all take their site from here.
pub fn Plan.staging_site(self) -> read Site? {
  claim if @sites.any(site => site.depot == @choice) {
    result?.depot == @choice
  } else {
    result == @recommended()
  }

  // No choice puts crews at a depot that closes, or leaves them without a site while one is safe.
  claim if result is some(site) {
    @sites.has(site) and @survey.at(:depot(site.depot)).closure is none
  }

  claim (result is none) == @sites.is_empty()

  if @choice_rank() is some(rank) { @sites[rank - 1] } else { @recommended() }
}

// Choosing a site changes no closing time, no district's work and no site's rank.
pub proof fn choosing_changes_nothing_else(drill: Drill, choice: Depot?) {
  spec before = Plan(drill)
  spec after = Plan(Drill { ..drill, choice })
  claim every place: Place {
    after.survey.at(place).closure == before.survey.at(place).closure
  }

  claim every district: District {
    work_needed(district, after.survey) == work_needed(district, before.survey)
  }

  claim after.sites == before.sites
}
