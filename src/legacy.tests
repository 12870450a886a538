import ./samples { number, sample_network, ticket }

test "the old module adds up overlapping tickets, and knows nothing of backups" {
  tickets = [ticket(:fibre, 0, 100), ticket(:hill, 50, 120), ticket(:microwave, 0, 7)]
  january = time.YearMonth { year: 1970, month: 1 }
  expect old_minutes(sample_network(), tickets, [number(:hill), number(:lake)], january)
    == [170, 100]
}

test "too few or too many totals are refused" {
  totals = List.filled(each(0, 1, 3), 0)
  Legacy.downtime_minutes.answer_next(totals)
  january = time.YearMonth { year: 1970, month: 1 }
  expect old_minutes(
    sample_network(),
    [],
    [number(:hill), number(:lake)],
    january,
  ) fails :wrong_count
}

test "credits come from the Python module's scale" {
  downtimes = [0, 59, 60, 240, 4320].map(minutes => Downtime { minutes, monthly_fee: 2999 })
  expect credits(downtimes) == [0, 0, 150, 300, 2999]
}

test "more downtime never earns less" (minutes: u16, more: u16, monthly_fee: Shillings) {
  shorter = Downtime { minutes, monthly_fee }
  longer = Downtime { minutes: Int(minutes) + more, monthly_fee }
  expect credits([shorter, longer]).is_sorted()
}

// The proofs about shillings take this for granted.
test "a downtime's credit doesn't depend on what else Python is asked" (asked: List<(u16, u16)>) {
  downtimes = asked.map(((minutes, monthly_fee)) => Downtime { minutes, monthly_fee })
  expect credits(downtimes) == downtimes.map(downtime => credits([downtime])[0])
}

test "an impossible credit is refused" {
  downtimes = [Downtime { minutes: 60, monthly_fee: 1000 }]
  Legacy.credit_shillings.answer_next([each(-1, 1001)])
  expect credits(downtimes) fails :credit_out_of_range
  Legacy.credit_shillings.answer_next(List.filled(each(0, 2), 0))
  expect credits(downtimes) fails :wrong_count
}
