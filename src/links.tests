import ./clock { Span }

// 1 and 2 hang from the internet, 3 from 1 and 4 from 2. 3 and 4 back each other up.
const ring = Links { feeds: [[1, 2], [3], [4], [4], [3]] }

fn cut_off(failed: [Int]) -> List<Int> {
  connected = ring.connected(List.filled_by(5, number => {
    if failed.has(number) { Mask.full() } else { Mask.empty() }
  }))

  [1, 2, 3, 4].filter(number => not connected[number].has(0))
}

expect cut_off([]) == []

test "a ring carries service in either direction" {
  expect cut_off([1]) == [1]
  expect cut_off([2]) == [2]
}

test "a failure on each path cuts off what's behind them" { expect cut_off([1, 4]) == [1, 3, 4] }

test "towers that back each other up can't keep each other connected" {
  expect cut_off([1, 2]) == [1, 2, 3, 4]
}

test "each minute of a block is searched as if it were alone" (drawn: [(Offset, Offset); 5]) {
  failed = drawn.map(((start, length)) => Mask.of(Span { start, end: start + length }, 0))
  connected = ring.connected(failed)
  for offset in 0..mask.block_size {
    expect [1, 2, 3, 4].filter(number => not connected[number].has(offset))
      == cut_off([0, 1, 2, 3, 4].filter(number => failed[number].has(offset)))
  }
}
