// The damaged lines, and every crew as it follows the repair plan.
import ../playback
import ../rules/clock { Minute }
import ../rules/crew { Crew }
import ../rules/geometry { Point }
import ../session
import ./land { power_lines }
import ./paths
import ./route { points_of, position_under }

live crews: List<Crew> = session.repairs?.crews else []

pub view Routes() {
  repairs = session.repairs else return

  for repair in repairs.districts key repair.district {
    <path class="damaged" data-place={repair.district.name} d={power_lines[Int(repair.district)]}/>
  }
  <path class="route" d={ways_taken(@crews)}/>
}

fn ways_taken(crews: [Crew]) -> Text {
  var ways = ""
  for crew in crews {
    for order in crew.orders {
      if order.duty is :travel(link) { ways.add(paths.line(points_of(link))) }
    }
  }

  ways
}

// Crews that are together share one mark, since they'd hide each other's numbers.
data Party { at: Point, numbers: List<Int> }

fn parties(crews: [Crew], minute: Minute) -> List<Party> {
  var found = List<Party>()
  for index, crew in crews {
    at = position_under(crew.orders, minute) else continue
    match found.find_where(party => party.at == at) {
      some(joined) => found[joined].numbers.push(index + 1)
      none => found.push(Party { at, numbers: [index + 1] })
    }
  }

  found
}

pub view Crews() {
  for party in parties(@crews, playback.minute) key party.numbers[0] {
    label = party.numbers.map(number => "{number}").join(",")
    width = 12 + 9 * label.size - 4 * (party.numbers.size - 1)
    <g class="party" transform="translate({party.at.x.round_to(1)} {party.at.y.round_to(1)})">
      <rect x={-F64(width) / 2.0} y="-10" width={width} height="20" rx="10"/>
      <text y="5.5">{label}</text>
    </g>
  }
}
