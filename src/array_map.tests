fn at(positions: [(F64, F64)]) -> List<Detector> {
  positions.map(((east, north)) => Detector { name: "A", east, north })
}

test "north is up, and a square looks square" {
  expect place(at([(0.0, 0.0), (40.0, 0.0), (40.0, 40.0)]), 41, 11) == [(10, 10), (30, 10), (30, 0)]
}

test "a line and a stack are centered" {
  expect place(at([(-5.0, 3.0), (5.0, 3.0)]), 41, 11) == [(0, 5), (40, 5)]
  expect place(at([(7.0, 3.0), (7.0, 3.0)]), 41, 11) == [(20, 5), (20, 5)]
}
