// Finds the outages that are too short to earn credit.
import ./clock { Span }

// An outage of fewer minutes than this is a blip.
pub type Threshold = Int where 1 <= it <= 60

// `downtime` is all of one subscriber's in the month, in order of time. An outage that goes on from
// one row into the next comes in several pieces, and is measured whole.
pub fn among(downtime: [Span], threshold: Threshold) -> List<Span> {
  var outages = List<Span>()
  for piece in downtime {
    if edit outages.last() is some(last) and last.end == piece.start {
      last.end = piece.end
    } else {
      outages.push(piece)
    }
  }

  outages.filter(outage => outage.minutes() < threshold)
}
