// The hardest-hit lines, and the crews on their way to them from the site that's shown.
import ../inspection
import ../playback
import ../rules/geometry { Point }
import ../rules/journey { Journey }
import ../session
import ./land { power_lines }
import ./paths
import ./route { crew_position, route }

live journeys: List<Journey?> = inspection.site?.journeys else []

// Crews often share a road, so each is drawn a little to one side.
fn lane(crew: Int) -> Point { Point { x: 3.5, y: 3.5 } * F64(crew - 1) }

pub view Routes() {
  for crew, target in session.plan.targets key crew {
    <path
      class="damaged crew-{crew}"
      data-place={target.district.name}
      d={power_lines[Int(target.district)]}
    />
  }
  for crew, found in @journeys key crew {
    journey = found else continue
    <path
      class="route crew-{crew}"
      d={paths.line(route(journey).map(point => point + lane(crew)))}
    />
  }
}

pub view Crews() {
  for crew, found in @journeys key crew {
    journey = found else continue
    position = crew_position(journey, playback.minute) else continue
    at = position + lane(crew)
    <g class="truck crew-{crew}" transform="translate({at.x.round_to(1)} {at.y.round_to(1)})">
      <circle r="11"/>
      <path d="M1.5 -7.5L-4.5 1.5H-0.5L-1.5 7.5L4.5 -1.5H0.5Z"/>
    </g>
  }
}
