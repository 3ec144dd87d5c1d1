// The positions that are cited when the last value arrives, with boundaries at 1, 2 and 3.
fn cited(pattern: Pattern, values: [F64]) -> List<Size>? {
  readings = List.filled_by(values.size, i => Reading { position: i, value: values[i] })
  found = try responsible_by_zones(
    pattern,
    Zones.by_sigma(0.0, 1.0) catch _ { panic("valid zones") },
    readings,
  )
  found.map(reading => reading.position)
}

test "a run needs all of its readings in the region" {
  three = Pattern.run(3, :same_side(0))
  expect cited(three, [0.5, 0.5]) is none
  expect cited(three, [0.5, 0.5, 0.5, 0.5]) == [1, 2, 3]
  expect cited(three, [0.5, -0.5, -0.1, -9.0]) == [1, 2, 3]
  expect cited(three, [0.5, -0.5, 0.5]) is none
  expect cited(three, [0.5, 0.0, 0.5]) is none
  expect cited(three, [0.0, 0.0, 0.0]) is none
}

test "only the same side keeps readings above and below apart" {
  expect cited(:run(2, :same_side(1)), [1.5, -1.5]) is none
  expect cited(:run(2, :either_side(1)), [1.5, -1.5]) == [0, 1]
  expect cited(:run(2, :above(1)), [-1.5, -1.5]) is none
  expect cited(:run(2, :within(1)), [1.0, -1.0]) == [0, 1]
}

test "a zone pattern cites each reading of its window that's in the region" {
  two_of_three = Pattern.zone(2, 3, :same_side(2))
  expect cited(two_of_three, [2.5, 0.0, 2.5]) == [0, 2]
  expect cited(two_of_three, [-2.5, 2.5, -2.5]) == [0, 2]
  expect cited(two_of_three, [2.5, 2.5, 2.5, 2.5]) == [1, 2, 3]
  expect cited(two_of_three, [2.5, 0.0, 0.0, 2.5]) is none
  expect cited(two_of_three, [2.0, 2.0, 2.5]) is none
}

test "a zone pattern fires before its window is full, and not on a reading outside the region" {
  expect cited(:zone(2, 3, :same_side(2)), [2.5, 2.5]) == [0, 1]
  expect cited(:zone(2, 3, :same_side(2)), [2.5, 2.5, each(0.0, -2.5)]) is none
}

test "a trend counts readings, and has a direction" {
  expect cited(:trend(3, :rising), [1.0, 2.0]) is none
  expect cited(:trend(3, each(:rising, :rising_or_falling)), [9.0, 1.0, 2.0, 3.0]) == [1, 2, 3]
  expect cited(:trend(3, each(:falling, :rising_or_falling)), [3.0, 2.0, 1.0]) == [0, 1, 2]
  expect cited(:trend(3, each(:falling, :alternating)), [1.0, 2.0, 3.0]) is none
  expect cited(:trend(3, :rising_or_falling), [1.0, 2.0, 1.0]) is none
}

test "alternating may start up or down" {
  expect cited(:trend(4, :alternating), [1.0, 3.0, 2.0, 4.0]) == [0, 1, 2, 3]
  expect cited(:trend(4, :alternating), [4.0, 2.0, 3.0, 1.0]) == [0, 1, 2, 3]
  expect cited(:trend(4, :alternating), [1.0, 3.0, 2.0, 1.0]) is none
}

test "a tie ends every kind of trend" {
  expect cited(:trend(3, each(Direction.all)), [each(0.0, 2.0), 1.0, 1.0]) is none
}
