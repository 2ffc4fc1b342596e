// The sea, the islands and the places on them, each colored by whether it's open.
import ../inspection
import ../playback
import ../rules/geometry { Point, chart_height, chart_width, point }
import ../rules/islands { Depot, District, Ferry, Place }
import ../session
import ../status { Status, closure_text, next_change, status_at }
import ./coast { district_shapes, island_shapes }
import ./paths

pub const power_lines: List<Text> = District.all.map(
  district => district.line_ends().map(end => paths.line([district.town, end])).join("")
)

fn status_of(place: Place) -> Status { status_at(session.plan.survey.at(place), playback.minute) }

fn tip(place: Place) -> Text {
  "{place.label()}: {closure_text(session.plan.survey.at(place).closure)}"
}

pub view Sea() {
  <g class="graticule">
    for x in 100..chart_width by 100 { <line x1={x} x2={x} y1="0" y2={chart_height}/> }
    for y in 100..chart_height by 100 { <line x1="0" x2={chart_width} y1={y} y2={y}/> }
  </g>
  for shape in island_shapes { <path class="shelf" d={shape}/> }
  for shape in island_shapes { <path class="shallows" d={shape}/> }
  <g class="scale" transform={paths.moved_to(point(1075, 40))}>
    <path d="M0 -6V0H100V-6"/>
    <text x="50" y="-9">"100 km"</text>
  </g>
}

pub view Land() {
  for district in District.all {
    <Mark place={:district(district)} class="district" data-place={district.name}>
      <path class="area" d={district_shapes[Int(district)]}/>
      <path class="lines" d={power_lines[Int(district)]}/>
      <circle class="town" cx={district.town.x} cy={district.town.y} r="4"/>
    </Mark>
  }
  for ferry in Ferry.all {
    lane = paths.line([ferry.from_pier, ferry.to_pier])
    <Mark place={:ferry(ferry)} class="ferry" data-place={ferry.name} data-tip={tip(:ferry(ferry))}>
      <path class="wake" d={lane}/>
      <path class="lane" d={lane}/>
    </Mark>
  }
}

// Where a district's name and time go, from its town. Some stand aside from where a ready-made
// storm opens with a handle or a crew.
fn label_offsets(district: District) -> (Point, Point) {
  match district {
    :faro => (point(0, -10), point(-20, 21))
    :hinala => (point(0, -10), point(0, 29))
    :mirra => (point(0, -10), point(0, 26))
    :nuvo => (point(0, 24), point(0, 43))
    :pandi => (point(0, -19), point(0, 21))
    else => (point(0, -10), point(0, 21))
  }
}

// These are drawn over all else, so that they can always be read. A pointer goes through them.
pub view Labels() {
  for district in District.all {
    place = Place.district(district)
    (name, time) = label_offsets(district)
    <g
      class="label is-{status_of(place).name}"
      data-place={district.name}
      transform={paths.moved_to(district.town)}
    >
      <text class="name" x={name.x} y={name.y}>{district.label}</text>
      <text class="time" x={time.x} y={time.y}>
        {next_change(session.plan.survey.at(place), playback.minute)}
      </text>
    </g>
  }
}

// These are drawn over the storm, so that they can be read through it.
pub view Depots() {
  for depot in Depot.all { <DepotMark depot={depot}/> }
}

view DepotMark(depot: Depot) {
  live position = session.plan.sites.find_where(site => site.depot == depot)

  <Mark
    place={:depot(depot)}
    class="depot"
    data-tip={tip(:depot(depot))}
    class.staging-site={session.plan.staging_site()?.depot == depot}
    data-place={depot.name}
    transform={paths.moved_to(depot.position)}
  >
    <path d="M-11 11V-5L0 -14L11 -5V11Z"/>
    <text y="6">
      if @position is some(index) { "{index + 1}" } else { "×" }
    </text>
  </Mark>
}

// A click shows the place's winds. The timetable has a button for each, for the keyboard.
view Mark(place: Place, children: view(), ...g) {
  <g
    class="mark is-{status_of(place).name}"
    class.inspected={inspection.place == place}
    role="presentation"
    on.click={inspection.show_place(place)}
    ...
  >
    children()
  </g>
}
