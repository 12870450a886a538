fn found(downtime: [(Int, Int)], threshold: Threshold) -> List<(Int, Int)> {
  too_short(downtime.map(((start, end)) => Span { start, end }), threshold)
    .map(outage => (Int(outage.start), Int(outage.end)))
}

test "an outage as long as the threshold isn't too short" {
  expect found([(0, 4), (10, 15), (20, 26), (30, 31)], 5) == [(0, 4), (30, 31)]
  expect found([(0, 1)], 1) == []
  expect found([], 60) == []
}

test "adjoining pieces are one outage, and a minute between them makes two" {
  expect found([(0, 2), (2, 3), (3, 5)], 5) == []
  expect found([(0, 2), (2, 3), (3, 5)], 6) == [(0, 5)]
  expect found([(0, 3), (4, 7)], 5) == [(0, 3), (4, 7)]
}
