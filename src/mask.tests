fn Mask.offsets(self) -> List<Int> {
  List.filled_by(block_size, offset => offset).filter(offset => @has(offset))
}

fn mask(start: Minute, end: Minute) -> Mask { Mask.of(Span { start, end }, 100) }

test "a mask has only the span's minutes that are in its block" {
  expect mask(0, 102).offsets() == [0, 1]
  expect mask(162, each(164, 165, 9999)).offsets() == [62, 63]
  expect mask(each(99, 100), 164) == Mask.full()
  expect [mask(0, 100), mask(120, 120), mask(164, 999)].all(outside => outside.is_empty())
}

test "masks are joined and subtracted minute by minute" {
  expect mask(101, 103).union(mask(102, 105)).without(mask(103, 104)).offsets() == [1, 2, 4]
}

test "the next change is the first minute that differs" {
  expect [0, 9, 10, 19, 20, 63].map(from => mask(110, 120).next_change(from))
    == [10, 10, 20, 20, 64, 64]
  expect Mask.full().next_change(each(0, 63)) == 64
}
