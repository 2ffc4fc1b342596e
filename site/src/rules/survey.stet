// Every place's winds and closure, over all of the tested tracks.
import json { Json }
import ./clock { forecast_hours, step_count }
import ./closure { Winds }
import ./cone { Cone }
import ./course { Course, Shift }
import ./exposure { Exposure }
import ./islands { Depot, District, Ferry, Place, places }
import ./peak { real_peak_over }

pub const lowest_limit = 40
pub const highest_limit = 120
pub type Limit = Int where lowest_limit <= it <= highest_limit

// The winds at which work stops, in km/h. The crews' limit is for districts and depots alike.
pub data Limits { crews: Limit = 60, ferries: Limit = 50 }
pub Limits is Json

pub fn Limits.at(self, place: Place) -> Limit {
  if place is :ferry(_) { @ferries } else { @crews }
}

pub type Survey { districts: List<Exposure>, depots: List<Exposure>, ferries: List<Exposure> }
  // No place is left out.
  claim @districts.size == District.all.size
    and @depots.size == Depot.all.size
    and @ferries.size == Ferry.all.size

pub fn Survey.new(courses: [Course], cone: Cone, limits: Limits) -> Survey {
  require courses.size == Shift.all.size
  claim every place: Place {
    result.at(place).by_track == winds_at(place, courses)
      and result.at(place).between == cone.winds_over(place.spots())
      and result.at(place).limit == limits.at(place)
  }

  Survey.of(place => exposure_of(place, courses, cone, limits))
}

// Crews only set out for a district whose poles can be damaged, so only there is the hour of the
// worst wind looked into.
fn exposure_of(place: Place, courses: [Course], cone: Cone, limits: Limits) -> Exposure {
  claim result.by_track == winds_at(place, courses)
    and result.between == cone.winds_over(place.spots())
    and result.limit == limits.at(place)

  exposure = Exposure(winds_at(place, courses), cone.winds_over(place.spots()), limits.at(place))
  :district(district) = place else return exposure
  if exposure.peak() <= district.poles.rating { return exposure }
  (left, right) = (courses[Int(Shift.far_left)], courses[Int(Shift.far_right)])
  hour = real_peak_over(district, left, right, exposure.worst)
  exposure.peaking_until(hour)
}

pub fn Survey.of(exposure_at: fn(Place) -> Exposure) -> Survey {
  Survey {
    districts: District.all.map(district => exposure_at(:district(district))),
    depots: Depot.all.map(depot => exposure_at(:depot(depot))),
    ferries: Ferry.all.map(ferry => exposure_at(:ferry(ferry))),
  }
}

// The islands with no wind at all, and so with everything open.
pub fn Survey.calm() -> Survey {
  claim every place: Place { result.at(place).closure is none }

  still = List.filled(step_count, 0)
  exposure = Exposure([still], still, lowest_limit)
  Survey.of(_ => exposure)
}

pub fn Survey.at(self, place: Place) -> read Exposure {
  match place {
    :district(district) => @districts[Int(district)]
    :depot(depot) => @depots[Int(depot)]
    :ferry(ferry) => @ferries[Int(ferry)]
  }
}

// Whether any place is still closed when the forecast ends.
pub fn Survey.ends_in_storm(self) -> Bool {
  claim result == (any place: Place { @at(place).closure?.reopens == forecast_hours })

  places.any(place => @at(place).closure is some(closed) and closed.is_open_ended())
}

pub fn winds_at(place: Place, courses: [Course]) -> List<Winds> {
  spots = place.spots()
  courses.map(course => course.winds_over(spots))
}
