// Where a journey goes on the chart, and where its crew is at any moment.
import ../rules/clock { Minute }
import ../rules/crew { Order }
import ../rules/geometry { Point }
import ../rules/journey { Journey, Link }

pub fn points_of(link: Link) -> List<Point> {
  ferry = link.ferry else return [link.from.position(), link.to.position()]
  way: List<Point> = [ferry.from.town, ferry.from_pier, ferry.to_pier, ferry.to.town]
  if link.from == :district(ferry.from) { way } else { way.reversed() }
}

pub fn route(journey: Journey) -> List<Point> {
  [journey.start.position()] + journey.legs.flat_map(leg => points_of(leg.link)[1..])
}

// It's none until the crew has set out.
pub fn crew_position(journey: Journey, minute: Minute) -> Point? {
  leg = try journey.legs.last_where(leg => leg.departs * 60 <= minute)
  position_after(leg.link, minute - leg.departs * 60)
}

pub fn position_under(orders: [Order], minute: Minute) -> Point? {
  order = try orders.last_where(order => order.starts * 60 <= minute)
  :travel(link) = order.duty else return order.to().position()
  position_after(link, minute - order.starts * 60)
}

fn position_after(link: Link, minutes: Int) -> Point {
  if minutes >= link.hours * 60 { return link.to.position() }
  part_way(points_of(link), F64(minutes) / F64(link.hours * 60))
}

fn part_way(points: [Point], share: F64) -> Point {
  lengths = List.filled_by(points.size - 1, i => (points[i + 1] - points[i]).length())
  var left = lengths.sum() * share
  for i, length in lengths {
    if left < length { return points[i].toward(points[i + 1], left / length) }
    left -= length
  }

  points[points.size - 1]
}
