// 1 and 2 hang from the internet, 3 from 1 and 4 from 2. 3 and 4 back each other up.
const ring = Links { feeds: [[1, 2], [3], [4], [4], [3]] }

fn cut_off(failed: [Int]) -> List<Int> {
  is_connected = ring.connected(List.filled_by(5, number => failed.has(number)))
  [1, 2, 3, 4].filter(number => not is_connected[number])
}

expect cut_off([]) == []

test "a ring carries service in either direction" {
  expect cut_off([1]) == [1]
  expect cut_off([2]) == [2]
}

test "a failure on each path cuts off what's behind them" { expect cut_off([1, 4]) == [1, 3, 4] }

test "towers that back each other up can't keep each other connected" {
  expect cut_off([1, 2]) == [1, 2, 3, 4]
}
