import ./samples { blow }

test "a blow from 13:50 to 20:10 closes a place from 13:00 to 21:00" {
  winds = blow(80, 13 * 60 + 50, 20 * 60 + 10)
  expect closure_of(winds, 60) == Closure { closes: 13, reopens: 21 }
}

test "times that are already whole hours don't move" {
  expect closure_of(blow(80, 13 * 60, 20 * 60), 60) == Closure { closes: 13, reopens: 20 }
}

test "a wind that's just at the limit closes a place, and one just below doesn't" {
  expect closure_of(blow(60, 90, 100), 60) == Closure { closes: 1, reopens: 2 }
  expect closure_of(blow(59, 90, 100), 60) is none
}

test "a place stays closed through a lull" {
  var winds = blow(80, 60, 120)
  winds[50 * steps_per_hour] = 80
  expect closure_of(winds, 60) == Closure { closes: 1, reopens: 51 }
}

test "only wind in the forecast's last hour leaves a closure open-ended" {
  expect closure_of(blow(80, 0, 95 * 60), 60)?.is_open_ended() == false
  expect closure_of(blow(80, 0, 95 * 60 + 10), 60)?.is_open_ended() == true
}
