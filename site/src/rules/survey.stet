// Every place's winds and closure over all of the tested tracks, and when each district's worst
// wind has passed.
import json { Json }
import ./clock { Hour, forecast_hours, step_count }
import ./closure { Winds }
import ./cone { Cone }
import ./course { Course, Shift }
import ./exposure { Exposure }
import ./islands { Depot, District, Ferry, Place, places }
import ./peak { find_peak_over, is_past_highest_figure }

pub const lowest_limit = 40
pub const highest_limit = 120
pub type Limit = Int where lowest_limit <= it <= highest_limit

// The winds at which work stops, in km/h. The crews' limit is for districts and depots alike.
pub data Limits { crews: Limit = 60, ferries: Limit = 50 }
pub Limits is Json

pub fn Limits.at(self, place: Place) -> Limit {
  if place is :ferry(_) { @ferries } else { @crews }
}

pub type Survey {
  districts: List<Exposure>,
  depots: List<Exposure>,
  ferries: List<Exposure>,
  peaks_over: List<Hour>,
}
  // No place is left out.
  claim @districts.size == District.all.size
    and @depots.size == Depot.all.size
    and @ferries.size == Ferry.all.size
    and @peaks_over.size == District.all.size
  // No crew is sent out ahead of its district's highest figure.
  claim every i, exposure in @districts { is_past_highest_figure(@peaks_over[i], exposure) }

pub fn Survey.new(courses: [Course], cone: Cone, limits: Limits) -> Survey {
  require courses.size == Shift.all.size
  claim every place: Place {
    result.at(place).by_track == winds_at(place, courses)
      and result.at(place).between == cone.winds_over(place.spots())
      and result.at(place).limit == limits.at(place)
  }

  claim every district: District {
    result.peak_over(district) == find_peak_over(
      district,
      result.at(:district(district)),
      courses[Int(Shift.far_left)],
      courses[Int(Shift.far_right)],
    )
  }

  (left, right) = (courses[Int(Shift.far_left)], courses[Int(Shift.far_right)])
  Survey.of(
    place => Exposure(winds_at(place, courses), cone.winds_over(place.spots()), limits.at(place)),
    (district, exposure) => find_peak_over(district, exposure, left, right),
  )
}

pub fn Survey.of(
  exposure_at: fn(Place) -> Exposure,
  peak_over_at: fn(District, Exposure) -> Hour,
) -> Survey {
  districts = District.all.map(district => exposure_at(:district(district)))
  peaks_over = District.all.map(district => peak_over_at(district, districts[Int(district)]))
  Survey {
    districts,
    depots: Depot.all.map(depot => exposure_at(:depot(depot))),
    ferries: Ferry.all.map(ferry => exposure_at(:ferry(ferry))),
    peaks_over,
  }
}

// The islands with no wind at all, and so with everything open.
pub fn Survey.calm() -> Survey {
  claim every place: Place { result.at(place).closure is none }

  still = List.filled(step_count, 0)
  exposure = Exposure([still], still, lowest_limit)
  Survey.of(_ => exposure, (_, _) => forecast_hours)
}

pub fn Survey.at(self, place: Place) -> read Exposure {
  match place {
    :district(district) => @districts[Int(district)]
    :depot(depot) => @depots[Int(depot)]
    :ferry(ferry) => @ferries[Int(ferry)]
  }
}

// The hour by which the district's worst wind has passed. No crew sets out for it sooner.
pub fn Survey.peak_over(self, district: District) -> Hour { @peaks_over[Int(district)] }

// Whether any place is still closed when the forecast ends.
pub fn Survey.ends_in_storm(self) -> Bool {
  claim result == (any place: Place { @at(place).closure?.reopens == forecast_hours })

  places.any(place => @at(place).closure is some(closed) and closed.is_open_ended())
}

pub fn winds_at(place: Place, courses: [Course]) -> List<Winds> {
  spots = place.spots()
  courses.map(course => course.winds_over(spots))
}
