import ./samples { access, term }

const month = Span { start: 0, end: 100 }

test "only the terms with a minute in the month count, and only for those minutes" {
  terms = [(-90, -5), (-5, 1), (99, 100), (100, 200)].map(((start, end)) => {
    term(access(:hill), start, end)
  })

  expect Subscriber { id: "S", terms }.terms_in(month)
    == [term(access(:hill), 0, 1), term(access(:hill), 99, 100)]
}

test "the month's fee is rounded once, and a half goes up" {
  expect month_fee([term(access(:hill), 0, 50, 2999)], month) == 1500
  expect month_fee([term(access(:hill), 0, 49, 1)], month) == 0
  expect month_fee([term(access(:hill), 0, 25, 1), term(access(:lake), 75, 100, 1)], month) == 1
}

test "one fee for the whole month is the month's fee, however it's split" (
  fee: Shillings,
  position: u8,
) {
  cut = 1 + position % 99
  for each_fee in [fee, Int.max_value()] {
    terms = [term(access(:hill), 0, cut, each_fee), term(access(:hill), cut, 100, each_fee)]
    expect month_fee(terms, month) == each_fee
  }
}
