import ./samples { blow, exposure_to }

test "a place closes for the earliest track, and reopens after the latest" {
  exposure = exposure_to([blow(70, 630, 900), blow(40, 0, 3000), blow(95, 800, 1210)])
  expect exposure.closure == Closure { closes: 10, reopens: 21 }
  expect exposure.clear_from() == 21 and not exposure.stays_open()
  expect exposure.peak() == 95
  expect exposure.closing_track_count() == 2
  expect [599, 600, 1259, 1260].map(at => exposure.is_closed_at(at)) == [false, true, true, false]
}

test "a track between the others counts toward the closure and the peak" {
  exposure = Exposure([blow(70, 630, 900), blow(95, 800, 1000)], blow(120, 500, 1270), 60)
  expect exposure.closure == Closure { closes: 8, reopens: 22 }
  expect exposure.peak() == 120
  expect exposure.closing_track_count() == 2
}

test "a place that's windy as the forecast ends is still closed in its last minute" {
  exposure = exposure_to([blow(70, 5000, 5760)])
  expect exposure.clear_from() == 96 and exposure.is_closed_at(5760)
}

test "a place that no track closes is clear from the start" {
  exposure = exposure_to([blow(59, 0, 5760)])
  expect exposure.stays_open() and exposure.clear_from() == 0 and not exposure.is_closed_at(0)
}

test "a track that only just reaches the limit counts as closing a place" {
  expect exposure_to([blow(60, 0, 10), blow(59, 0, 10)]).closing_track_count() == 1
}
