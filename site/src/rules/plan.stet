// Everything that the page works out from a drill, and the two promises that it makes about that.
import json { Json }
import ./clock { Hour, forecast_hours, steps_per_hour }
import ./course { Course, Shift }
import ./damage { Target, hardest_hit }
import ./islands { Place }
import ./journey { Leg, is_safe }
import ./staging { Site, rank_sites }
import ./survey { Limits, Survey, winds_at }
import ./track { Track }

pub const most_error = 80

// How far to each side the outermost tested tracks stray, in kilometers for each day ahead.
pub type ForecastError = Int where 0 <= it <= most_error

// All that the chief chooses.
pub data Drill { track: Track, error: ForecastError, limits: Limits = Limits {} }
pub Drill is Json

pub fn Drill.course(self, shift: Shift) -> Course { Course(@track, shift, @error) }

pub type Plan {
  pub readonly courses: List<Course>,
  pub readonly survey: Survey,
  pub readonly targets: List<Target>,
  pub readonly sites: List<Site>,
}

// On every tested track, the wind here is below the limit from one hour until another.
spec fn Drill.is_below(self, limit: Int, place: Place, from: Int, until: Int) -> Bool {
  every shift: Shift {
    every step, wind in @course(shift).winds_over(place.spots()) {
      if from * steps_per_hour <= step < until * steps_per_hour { wind < limit }
    }
  }
}

spec fn Drill.permits(self, leg: Leg) -> Bool {
  Leg { link, departs, arrives } = leg
  @is_below(@limits.at(link.from), link.from, departs, arrives)
    and @is_below(@limits.at(link.to), link.to, departs, arrives)
    and (if link.ferry is some(ferry) {
      @is_below(@limits.ferries, :ferry(ferry), departs, arrives)
    })
}

pub fn Plan.new(drill: Drill) -> Plan {
  // Crews are never told to wait out the storm where it's too windy.
  claim every site in result.sites {
    drill.is_below(drill.limits.crews, :depot(site.depot), 0, forecast_hours)
  }

  // Crews are never at sea, or on the road, when it's too windy there.
  claim every site in result.sites {
    every found in site.journeys {
      if found is some(journey) {
        every leg in journey.legs { drill.permits(leg) }
      }
    }
  }

  courses = Shift.all.map(shift => drill.course(shift))
  survey = Survey(courses, drill.limits)
  targets = hardest_hit(survey)
  sites = rank_sites(targets, survey)
  prove every place: Place { agrees(drill, survey, place) } by {
    survey_agrees(drill, courses, survey, place)
  }

  prove every leg: Leg {
    if is_safe(leg.link, leg.departs, survey) { drill.permits(leg) }
  }

  Plan { courses, survey, targets, sites }
}

// Whenever the survey calls a place calm for good, so does the drill that it was made from.
spec fn agrees(drill: Drill, survey: Survey, place: Place) -> Bool {
  every from: Hour {
    if survey.at(place).is_calm(from, forecast_hours) {
      drill.is_below(drill.limits.at(place), place, from, forecast_hours)
    }
  }
}

proof fn survey_agrees(drill: Drill, courses: [Course], survey: Survey, place: Place) {
  require identical(courses, Shift.all.map(shift => drill.course(shift)))
  require survey.at(place).by_track == winds_at(place, courses)
  require survey.at(place).limit == drill.limits.at(place)
  claim agrees(drill, survey, place)

  prove every shift: Shift {
    survey.at(place).by_track[Int(shift)] == drill.course(shift).winds_over(place.spots())
  }
}

pub fn Plan.course(self, shift: Shift) -> read Course { @courses[Int(shift)] }
pub fn Plan.recommended(self) -> read Site? { @sites.first() }
