import ./samples { number, sample_network, ticket }
import ./scale { credit_by }

test "the old module adds up overlapping tickets, and knows nothing of backups" {
  tickets = [ticket(:fibre, 0, 100), ticket(:hill, 50, 120), ticket(:microwave, 0, 7)]
  january = time.YearMonth { year: 1970, month: 1 }
  expect old_minutes(sample_network(), tickets, [number(:hill), number(:lake)], january)
    == [170, 100]
}

test "too few or too many totals are refused" {
  totals = List.filled(each(0, 1, 3), 0)
  Legacy.downtime_minutes.answer_next(totals)
  january = time.YearMonth { year: 1970, month: 1 }
  expect old_minutes(
    sample_network(),
    [],
    [number(:hill), number(:lake)],
    january,
  ) fails :wrong_count
}

test "the scale's shares are from 0 to 100%, and don't fall as downtime rises" {
  bands = Legacy.scale().sorted_by(band => band.minutes)
  for at, band in bands {
    expect band.minutes >= 0 and 0 <= band.percent <= i128(100) * band.divisor
    if bands.get(at + 1) is some(next) {
      expect band.minutes < next.minutes
      expect i128(band.percent) * next.divisor <= i128(next.percent) * band.divisor
    }
  }
}

// A whole percentage of these fees leaves every remainder that it can, so a half is among them.
test "each band of the scale begins on its minute, and half a shilling rounds up" {
  bands = Legacy.scale()
  fees = List.filled_by(1000, at => 2500 + at) + [0, 1, Int.max_value()]
  for minutes in bands.flat_map(band => [band.minutes - 1, band.minutes, band.minutes + 1]) + [0] {
    for at, credit in credits(fees.map(monthly_fee => Downtime { minutes, monthly_fee })) {
      expect (minutes, fees[at], credit) == (minutes, fees[at], credit_by(bands, fees[at], minutes))
    }
  }
}

test "more downtime never earns less" (minutes: u16, more: u16, monthly_fee: Shillings) {
  shorter = Downtime { minutes, monthly_fee }
  longer = Downtime { minutes: Int(minutes) + more, monthly_fee }
  expect credits([shorter, longer]).is_sorted()
}

// The proofs about shillings take this for granted.
test "a downtime's credit doesn't depend on what else Python is asked" (asked: List<(u16, u16)>) {
  downtimes = asked.map(((minutes, monthly_fee)) => Downtime { minutes, monthly_fee })
  expect credits(downtimes) == downtimes.map(downtime => credits([downtime])[0])
}

test "an impossible credit is refused" {
  downtimes = [Downtime { minutes: 60, monthly_fee: 1000 }]
  Legacy.credit_shillings.answer_next([each(-1, 1001)])
  expect credits(downtimes) fails :credit_out_of_range
  Legacy.credit_shillings.answer_next(List.filled(each(0, 2), 0))
  expect credits(downtimes) fails :wrong_count
}
