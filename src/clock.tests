fn span(start: Str, end: Str) -> Span {
  Span { start: parse(start) else panic("a time"), end: parse(end) else panic("a time") }
}

test "a time reads back as it was written" {
  written = each("0001-01-01 00:00", "1969-12-31 23:59", "2028-02-29 14:05", "9999-12-31 23:59")
  expect parse(written) is some(minute) and text(minute) == written
}

expect parse("1970-01-02 01:01") == 1501
expect parse("1970-01-02 01:01:00") == 1501

test "anything but a whole minute of a real day is refused" {
  expect parse(each("", "2026-11-03", "2026-02-29 10:00", "2026-11-03 24:00")) is none
  expect parse(each("2026-11-03 10:00:30", "2026-11-03 10:00Z", "0000-01-01 00:00")) is none
  expect parse("2026-11-03 10:00:00.5") is none
}

test "a month runs from its first midnight to the next month's" {
  expect month_span(time.YearMonth { year: 2028, month: 2 })
    == span("2028-02-01 00:00", "2028-03-01 00:00")
  expect month_span(time.YearMonth { year: 9999, month: 12 }).text()
    == "9999-12-01 00:00 to 9999-12-31 24:00"
}

test "adjoining spans share no minute" {
  morning = span("2026-11-03 09:00", "2026-11-03 12:00")
  expect not morning.overlaps(span("2026-11-03 12:00", "2026-11-03 13:00"))
  expect morning.shared_minutes(span("2026-11-03 11:59", "2026-11-03 13:00")) == 1
}

expect span("2026-11-03 09:00", "2026-11-03 12:00").text() == "2026-11-03 09:00 to 12:00"
expect span("2026-11-03 23:00", "2026-11-04 00:00").text() == "2026-11-03 23:00 to 24:00"
expect span("2026-11-03 23:00", "2026-11-04 00:01").text() == "2026-11-03 23:00 to 2026-11-04 00:01"
