// A yes or a no for each of 64 minutes in a row, so that one operation answers for them all. Those
// minutes are a block, and each is known by its offset from the first.
import ./clock { Minute, Span }

pub const block_size = 64
pub type Offset = Int where 0 <= it < block_size

pub type Mask { bits: u64 }
Mask is Equal

pub fn Mask.empty() -> Mask {
  claim every offset: Offset { not result.has(offset) }

  Mask { bits: 0 }
}

pub fn Mask.full() -> Mask {
  claim every offset: Offset { result.has(offset) }

  Mask { bits: ~u64(0) }
}

// Returns the span's minutes in the block that begins at `first`.
pub fn Mask.of(span: Span, first: Minute) -> Mask {
  claim every offset: Offset {
    result.has(offset) == (span.start <= first + offset < span.end)
  }

  Mask.before(span.end - first).without(Mask.before(span.start - first))
}

fn Mask.before(end: Int) -> Mask {
  claim every offset: Offset { result.has(offset) == (offset < end) }

  if end <= 0 {
    Mask.empty()
  } else if end < block_size {
    Mask { bits: (u64(1) << end) - 1 }
  } else {
    Mask.full()
  }
}

pub fn Mask.has(self, offset: Offset) -> Bool { (@bits >> offset) & 1 == 1 }

pub fn Mask.is_empty(self) -> Bool {
  claim if result {
    every offset: Offset { not @has(offset) }
  }

  @bits == 0
}

pub fn Mask.union(self, other: Mask) -> Mask {
  claim every offset: Offset { result.has(offset) == (@has(offset) or other.has(offset)) }

  Mask { bits: @bits | other.bits }
}

pub fn Mask.without(self, other: Mask) -> Mask {
  claim every offset: Offset {
    result.has(offset) == (@has(offset) and not other.has(offset))
  }

  Mask { bits: @bits & ~other.bits }
}

// Returns the first offset after `from` that differs from it, or else the block's size.
pub fn Mask.next_change(self, from: Offset) -> Int {
  claim from < result <= block_size
  claim every offset: Offset {
    if from <= offset < result { @has(offset) == @has(from) }
  }

  differs = if @has(from) { ~@bits } else { @bits }
  min(from + (differs >> from).trailing_zeros(), block_size)
}

// What each mask says of one minute.
pub spec fn flags_at(masks: [Mask], offset: Offset) -> [Bool] {
  masks.map(each => each.has(offset))
}
