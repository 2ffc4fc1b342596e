// The crews, and the damaged lines that they go to. The Repairs tab shows the whole repair plan.
// The other tabs show the first crews from the site that's open on the Staging tab.
import ../inspection
import ../playback
import ../rules/clock { Minute }
import ../rules/crew { Crew, Order, travel_order }
import ../rules/geometry { Point }
import ../rules/islands { District }
import ../rules/journey { Journey }
import ../session
import ./land { power_lines }
import ./paths
import ./route { crew_position, points_of, route }

live shows_repairs = inspection.panel == :repairs
live repair_crews: List<Crew> = session.repairs?.crews else []

// For each hardest-hit line, the journey there from the open site, and the same as a crew's orders.
live journeys: List<Journey?> = inspection.site?.journeys else []

live travel_orders: List<List<Order>> =
  @journeys.map(found => (found?.legs else []).map(travel_order))

pub view Routes() {
  if @shows_repairs {
    repairs = session.repairs else return
    for repair in repairs.districts key repair.district {
      <DamagedLine district={repair.district} class="repair"/>
    }
    <path class="route repair" d={ways_taken(@repair_crews)}/>
  } else {
    for crew, target in session.plan.targets key crew {
      <DamagedLine district={target.district} class="crew-{crew}"/>
    }
    for crew, found in @journeys key crew {
      journey = found else continue
      <path
        class="route crew-{crew}"
        d={paths.line(route(journey).map(point => point + lane(crew)))}
      />
    }
  }
}

view DamagedLine(district: District, ...path) {
  <path class="damaged" data-place={district.name} d={power_lines[Int(district)]} .../>
}

fn ways_taken(crews: [Crew]) -> Text {
  var ways = ""
  for crew in crews {
    for order in crew.orders {
      if order.duty is :travel(link) { ways.add(paths.line(points_of(link))) }
    }
  }

  ways
}

// The first crews often share a road, so each is drawn a little to one side.
fn lane(crew: Int) -> Point { Point { x: 3.5, y: 3.5 } * F64(crew - 1) }

pub view Crews() {
  if @shows_repairs { <Parties/> } else { <Trucks/> }
}

view Trucks() {
  for crew, orders in @travel_orders key crew {
    at = crew_position(orders, playback.minute) else continue
    <g class="truck crew-{crew}" transform={paths.moved_to(at + lane(crew))}>
      <circle r="11"/>
      <path d="M1.5 -7.5L-4.5 1.5H-0.5L-1.5 7.5L4.5 -1.5H0.5Z"/>
    </g>
  }
}

// Repair crews that are together share one mark, since they'd hide each other's numbers.
data Party { at: Point, numbers: List<Int> }

fn parties(crews: [Crew], minute: Minute) -> List<Party> {
  var found = List<Party>()
  for index, crew in crews {
    at = crew_position(crew.orders, minute) else continue
    match found.find_where(party => party.at == at) {
      some(joined) => found[joined].numbers.push(index + 1)
      none => found.push(Party { at, numbers: [index + 1] })
    }
  }

  found
}

view Parties() {
  for party in parties(@repair_crews, playback.minute) key party.numbers[0] {
    label = party.numbers.map(number => "{number}").join(",")
    width = 12 + 9 * label.size - 4 * (party.numbers.size - 1)
    <g class="party repair" transform={paths.moved_to(party.at)}>
      <rect x={-F64(width) / 2.0} y="-10" width={width} height="20" rx="10"/>
      <text y="5.5">{label}</text>
    </g>
  }
}
