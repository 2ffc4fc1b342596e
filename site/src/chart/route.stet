// Where a journey goes on the chart, and where a crew is at any moment.
import ../rules/clock { Minute }
import ../rules/crew { Order }
import ../rules/geometry { Point }
import ../rules/journey { Journey, Link }

pub fn points_of(link: Link) -> List<Point> {
  ferry = link.ferry else return [link.from.position(), link.to.position()]
  way: List<Point> = [ferry.from.town, ferry.from_pier, ferry.to_pier, ferry.to.town]
  if link.from == :district(ferry.from) { way } else { way.reversed() }
}

pub fn route(journey: Journey) -> List<Point> {
  [journey.start.position()] + journey.legs.flat_map(leg => points_of(leg.link)[1..])
}

// It's none until the crew has set out.
pub fn crew_position(orders: [Order], minute: Minute) -> Point? {
  order = try orders.last_where(order => order.starts * 60 <= minute)
  if order.duty is :travel(link) and minute < order.ends * 60 {
    return part_way(points_of(link), F64(minute - order.starts * 60) / F64(order.hours() * 60))
  }

  order.to().position()
}

fn part_way(points: [Point], share: F64) -> Point {
  lengths = List.filled_by(points.size - 1, i => (points[i + 1] - points[i]).length())
  var left = lengths.sum() * share
  for i, length in lengths {
    if left < length { return points[i].toward(points[i + 1], left / length) }
    left -= length
  }

  points[points.size - 1]
}
