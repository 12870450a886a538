// Joins downtime into outages, and finds those that are too short to earn credit.
part proofs/outages

import ./clock { Span }

// An outage of fewer minutes than this is too short.
pub type Threshold = Int where 1 <= it <= 60

pub spec fn covers(spans: [Span], minute: Int) -> Bool {
  any span in spans { span.start <= minute < span.end }
}

pub spec fn total_minutes(spans: [Span]) -> Int { spans.sum(span => span.end - span.start) }

spec fn outages_in(downtime: [Span]) -> [Span] {
  piece = downtime.last() else return []
  earlier = outages_in(downtime[..downtime.size - 1])
  if earlier.last() is some(last) and last.end == piece.start {
    earlier[..earlier.size - 1] + [Span { start: last.start, end: piece.end }]
  } else {
    earlier + [piece]
  }
}

// `short_runs_are_too_short` says what this means for each minute.
pub spec fn too_short_in(downtime: [Span], ignore_under: Threshold?) -> [Span] {
  threshold = ignore_under else return []
  outages_in(downtime).filter(outage => outage.end - outage.start < threshold)
}

// `downtime` is all of one subscriber's in the month, in order of time. An outage that goes on from
// one row into the next comes in several pieces, and is measured whole.
pub fn too_short(downtime: [Span], threshold: Threshold) -> List<Span> {
  claim result == too_short_in(downtime, threshold)

  var outages = List<Span>()
  for at, piece in downtime {
    invariant outages == outages_in(downtime[..at])

    if edit outages.last() is some(last) and last.end == piece.start {
      last.end = piece.end
    } else {
      outages.push(piece)
    }
  }

  outages.filter(outage => outage.minutes() < threshold)
}
