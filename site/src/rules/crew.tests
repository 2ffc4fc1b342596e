import ./journey { fastest, links }
import ./samples { closed_until, orders_text }

// Sends the crew off in calm weather, and returns how long it works.
fn send(edit crew: Crew, district: District, wanted: Int, not_before: WeekHour = 0) -> Int {
  ready = max(crew.free_from(), not_before)
  journey = fastest(
    links,
    closed_until([]),
    crew.place(),
    ready,
    crew.deadline,
    :district(district),
  ) else panic("there's a way")
  crew.take_stint(journey, district, wanted)
}

test "a crew rests after 12 hours of work, however much it travels or waits between them" {
  var crew = Crew(:pandi_camp, 168)
  expect send(edit crew, :osha, 5) == 5
  expect send(edit crew, :nuvo, 30, not_before: 40) == 7
  expect send(edit crew, :nuvo, 23) == 12
  expect orders_text(crew)
    == "0-1 to Pandi, 1-3 to Osha, 3-8 work Osha, 40-43 to Nuvo, 43-50 work Nuvo, 50-58 rest Nuvo, "
      + "58-70 work Nuvo, 70-78 rest Nuvo"
}

test "the plan's end cuts a stint or a rest short" {
  (deadline, expected) = each(
    (2, "1-2 work Pandi"),
    (13, "1-13 work Pandi"),
    (14, "1-13 work Pandi, 13-14 rest Pandi"),
    (22, "1-13 work Pandi, 13-21 rest Pandi"),
  )
  var crew = Crew(:pandi_camp, deadline)
  _ = send(edit crew, :pandi, 30)
  expect orders_text(crew) == "0-1 to Pandi, {expected}"
}
