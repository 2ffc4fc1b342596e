import ../rules/crew { travel_order }
import ../rules/geometry { point }
import ../rules/journey { fastest, links }
import ../rules/samples { closed_until }

// It drives to Emba from 10 to 11, waits, and crosses to Corvo from 20 to 24.
fn emba_to_corvo() -> Journey {
  survey = closed_until([(:ferry(:corvo_emba), 20)])
  fastest(links, survey, :depot(:emba_wharf), 10, 96, :district(:corvo)) else panic("there's a way")
}

test "a route takes a ferry's piers in the order that it sails" {
  expect route(emba_to_corvo())
    == [point(940, 120), point(900, 148), point(848, 165), point(770, 178), point(705, 158)]
}

test "a crew drives, waits in town, sails and stays where it arrives" {
  orders = emba_to_corvo().legs.map(travel_order)
  expect crew_position(orders, 599) is none
  expect crew_position(orders, 630) == point(920, 134)
  expect crew_position(orders, 19 * 60) == point(900, 148)
  expect crew_position(orders, 22 * 60) is some(at_sea) and 770.0 < at_sea.x < 848.0
  expect crew_position(orders, 90 * 60) == point(705, 158)
}
