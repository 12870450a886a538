// Minutes and spans of them. Times are as a clock in Kenya shows them, which never changes for
// daylight saving, so there are no time zones here.
import time

const minutes_per_day = 24 * 60

// Minutes since 1970 began, from the start of the year 0 to the end of 9999.
pub type Minute = Int where -719_528 * minutes_per_day <= it <= 2_932_897 * minutes_per_day

// The minutes from `start` up to, but not including, `end`.
pub data Span { start: Minute, end: Minute } where start <= end

pub const all_time = Span { start: -719_528 * minutes_per_day, end: 2_932_897 * minutes_per_day }

pub fn Span.minutes(self) -> Int { @end - @start }

pub fn Span.has(self, minute: Minute) -> Bool { @start <= minute < @end }

pub fn Span.shared_minutes(self, other: Span) -> Int {
  max(min(@end, other.end) - max(@start, other.start), 0)
}

pub fn Span.overlaps(self, other: Span) -> Bool { @shared_minutes(other) > 0 }

// The part that's inside `outer`, which has no minutes if they don't overlap.
pub fn Span.within(self, outer: Span) -> Span {
  Span { start: @start.clamp(outer.start, outer.end), end: @end.clamp(outer.start, outer.end) }
}

pub fn month_span(month: time.YearMonth) -> Span {
  Span {
    start: month.first_day().day_number() * minutes_per_day,
    end: (month.last_day().day_number() + 1) * minutes_per_day,
  }
}

// Reads a time such as 2026-11-03 14:05. It may end in the :00 that a spreadsheet adds.
pub fn parse(text: Str) -> Minute? {
  (date_text, time_text) = text.cut(' ')
  date = try time.Date.parse(date_text)
  clock = try time.TimeOfDay.parse(try time_text)

  // Python's dates have no year 0.
  if date.year == 0 or clock.second != 0 or clock.ms != 0 { return none }
  date.day_number() * minutes_per_day + clock.hour * 60 + clock.minute
}

fn day_of(minute: Int) -> Int { minute.floor_div(minutes_per_day) }

fn clock_text(minute: Int, day: Int) -> Text {
  since_midnight = minute - day * minutes_per_day
  "{(since_midnight / 60).zero_pad(2)}:{(since_midnight % 60).zero_pad(2)}"
}

// Writes a time as `parse` reads it.
pub fn text(minute: Minute) -> Text {
  day = day_of(minute)
  "{time.Date.from_day_number(day)} {clock_text(minute, day)}"
}

// Writes a span with its date once if it's within a day. One that runs to midnight ends at 24:00.
pub fn Span.text(self) -> Text {
  last_day = day_of(max(@end - 1, @start))
  end_date = if last_day == day_of(@start) { "" } else { "{time.Date.from_day_number(last_day)} " }
  "{text(@start)} to {end_date}{clock_text(@end, last_day)}"
}
