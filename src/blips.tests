fn found(downtime: [(Int, Int)], threshold: Threshold) -> List<(Int, Int)> {
  among(downtime.map(((start, end)) => Span { start, end }), threshold)
    .map(blip => (Int(blip.start), Int(blip.end)))
}

test "an outage as long as the threshold isn't a blip" {
  expect found([(0, 4), (10, 15), (20, 26), (30, 31)], 5) == [(0, 4), (30, 31)]
  expect found([(0, 1)], 1) == []
  expect found([], 60) == []
}

test "adjoining pieces are one outage, and a minute between them makes two" {
  expect found([(0, 2), (2, 3), (3, 5)], 5) == []
  expect found([(0, 2), (2, 3), (3, 5)], 6) == [(0, 5)]
  expect found([(0, 3), (4, 7)], 5) == [(0, 3), (4, 7)]
}
