fn bearing(x: Int, y: Int, heading: Degrees, level: Level = 50, call: Call? = :echo) -> Bearing {
  Bearing { from: Tile { x, y }, heading, readings: Readings { now: level, swept: [] }, call }
}

expect standings([]) == []

test "a repeat is within three tiles across and down, and 20° either side of north" {
  (east, south, heading) = (each(-4..=4), each(-4..=4), each(325, 330, 350, 10, 15, 170))
  is_repeat = east.abs() < 4 and south.abs() < 4 and heading is 330 | 350 | 10
  expect standings([bearing(9, 9, 350), bearing(9 + east, 9 + south, heading, call: :true)])
    == [:counts, if is_repeat { :repeats(0) } else { :counts }]
}

test "only a call that counts makes a later one a repeat" {
  expect standings([bearing(0, 0, 0, call: none), bearing(0, 0, 0)]) == [:uncalled, :counts]
  expect standings([bearing(0, 0, 0, 100), bearing(1, 0, 0, 99)]) == [:pinned, :counts]
  expect standings([bearing(0, 0, 0), bearing(0, 0, 20), bearing(0, 0, 40), bearing(0, 0, 45)])
    == [:counts, :repeats(0), :counts, :repeats(2)]
}

test "a call that's both pinned and a repeat is put down to the meter" {
  expect standings([bearing(0, 0, 0), bearing(1, 0, 0, 100)]) == [:counts, :pinned]
}
