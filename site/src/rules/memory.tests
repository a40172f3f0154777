fn yard(flood: Flood, mark: Mark) -> Memory { Memory { flood, place: :yard, mark } }

test "knee-deep at a peak of 20.84 m puts the ground from 20.19 to 20.59 m" {
  ground = ground_of([yard(:of_2017, :knee)], :yard)
  expect ground == Ground { lowest: 2019, highest: 2059, basis: :agreed }
}

test "memories that agree narrow the range from both ends" {
  memories = [yard(:of_2017, :knee), yard(:of_2019, :waist), yard(:of_1998, :dry)]
  expect ground_of(memories, :yard) == Ground { lowest: 2037, highest: 2051, basis: :agreed }
}

test "a place that has always stayed dry is only trusted up to the highest of those floods" {
  memories = [yard(:of_2004, :dry), yard(:of_2020, :dry)]
  expect ground_of(memories, :yard) == Ground { lowest: 2079, highest: gauge.top, basis: :agreed }
}

test "when memories disagree, the one that floods soonest counts" {
  memories = [yard(:of_2019, :ankle), yard(:of_2004, :waist)]
  expect ground_of(memories, :yard) == Ground { lowest: 1908, highest: 2115, basis: :disputed }
}

test "a place that nobody remembers could go under at any level" {
  ground = ground_of([yard(:of_2017, :knee)], :path)
  expect ground == Ground { lowest: gauge.bottom, highest: gauge.top, basis: :no_memory }
}

test "the order of the memories makes no difference" (memories: List<Memory>, place: Place) {
  expect ground_of(memories, place) == ground_of(memories.reversed(), place)
}
