part of outages

// Each span has a minute, and ends no later than those after it begin.
pub spec fn is_sorted(spans: [Span]) -> Bool {
  every at, span in spans {
    span.start < span.end and every before in 0..at { spans[before].end <= span.start }
  }
}

spec fn is_apart(spans: [Span]) -> Bool {
  every at, span in spans {
    span.start < span.end and every before in 0..at { spans[before].end < span.start }
  }
}

pub spec fn covers_all(spans: [Span], start: Int, length: Int) -> Bool {
  every minute in start..start + length { covers(spans, minute) }
}

// The minute is in an unbroken run of this length.
pub spec fn is_in_run(spans: [Span], length: Int, minute: Int) -> Bool {
  any start in minute - length + 1..=minute { covers_all(spans, start, length) }
}

pub proof fn short_runs_are_too_short(downtime: [Span], threshold: Threshold) {
  require is_sorted(downtime)

  spec found = too_short_in(downtime, threshold)
  claim is_sorted(found)
  claim every minute: Int {
    covers(found, minute)
      == (covers(downtime, minute) and not is_in_run(downtime, threshold, minute))
  }

  spec outages = outages_in(downtime)
  joining_keeps_the_minutes(downtime)
  filtering_keeps_the_order(outages, threshold)
  prove every at, outage in outages {
    every minute in outage.start..outage.end {
      is_in_run(downtime, threshold, minute) == (outage.end - outage.start >= threshold)
    }
  } by {
    runs_are_inside_outages(downtime, outages, at, threshold, minute)
  }
}

proof fn joining_keeps_the_minutes(downtime: [Span]) {
  require is_sorted(downtime)

  spec outages = outages_in(downtime)
  claim is_apart(outages)
  claim every minute: Int { covers(outages, minute) == covers(downtime, minute) }
  claim if downtime.last() is some(piece) { outages.last() is some(last) and last.end == piece.end }

  if downtime.size > 0 { joining_keeps_the_minutes(downtime[..downtime.size - 1]) }
}

proof fn filtering_keeps_the_order(outages: [Span], threshold: Threshold) {
  require is_apart(outages)
  claim is_sorted(outages.filter(outage => outage.end - outage.start < threshold))

  if outages.size > 0 {
    filtering_keeps_the_order(outages[..outages.size - 1], threshold)
  }
}

proof fn runs_are_inside_outages(
  downtime: [Span],
  outages: [Span],
  at: Int,
  length: Threshold,
  minute: Int,
) {
  require is_apart(outages), every each: Int { covers(outages, each) == covers(downtime, each) }
  require 0 <= at < outages.size, outages[at].start <= minute < outages[at].end

  spec outage = outages[at]
  claim is_in_run(downtime, length, minute) == (outage.end - outage.start >= length)

  // A long outage holds a whole run, and a run can't get past either end of a short one.
  if outage.end - outage.start >= length {
    prove covers_all(downtime, min(minute, outage.end - length), length)
  } else {
    prove not covers(downtime, outage.start - 1) and not covers(downtime, outage.end)
  }
}

pub proof fn spans_add_up(spans: [Span], start: Int, end: Int) {
  require is_sorted(spans), every span in spans { start <= span.start and span.end <= end }
  claim total_minutes(spans) == range_list(start, end).count(minute => covers(spans, minute))

  if spans.last() is some(last) {
    spec earlier = spans[..spans.size - 1]
    spans_add_up(earlier, start, last.start)
    range_list_join(start, last.start, end)
    range_list_join(last.start, last.end, end)
    prove range_list(start, last.start).count(minute => covers(spans, minute))
      == range_list(start, last.start).count(minute => covers(earlier, minute))
    prove range_list(last.start, last.end).count(minute => covers(spans, minute))
      == last.end - last.start
  }
}
