// When each subscriber had service, on which towers and at what fee.
import ./clock { Span }
import ./legacy { Shillings }
import ./network { Access }

// One row of subscribers.csv.
pub data Term { span: Span, name: Text, monthly_fee: Shillings, access: Access }

pub data Subscriber { id: Text, terms: List<Term> }
  where every at in 1..terms.size { terms[at - 1].span.end <= terms[at].span.start }

pub spec fn is_in_order(terms: [Term]) -> Bool {
  every at in 1..terms.size { terms[at - 1].span.end <= terms[at].span.start }
}

// The term has a minute in the month.
pub spec fn counts_in(term: Term, month: Span) -> Bool {
  max(term.span.start, month.start) < min(term.span.end, month.end)
}

pub fn Subscriber.has_service_in(self, month: Span) -> Bool {
  claim result == any term in @terms { counts_in(term, month) }

  @terms.any(term => term.span.overlaps(month))
}

pub spec fn cut_to(terms: [Term], month: Span) -> [Term] {
  terms
    .filter(term => term.span.overlaps(month))
    .map(term => Term { ..term, span: term.span.within(month) })
}

// Returns the terms that have a minute in the month, cut to it.
pub fn Subscriber.terms_in(self, month: Span) -> List<Term> {
  claim result == cut_to(@terms, month)

  @terms
    .filter(term => term.span.overlaps(month))
    .map(term => Term { ..term, span: term.span.within(month) })
}

// The fee is the nearest whole number to `fee_minutes` over the month's minutes, and a half goes
// up.
pub spec fn is_rounded_share(fee: Int, fee_minutes: Int, month: Span) -> Bool {
  minutes = month.end - month.start
  2 * fee * minutes - minutes <= 2 * fee_minutes < 2 * fee * minutes + minutes
}

pub spec fn fee_minutes(terms: [Term]) -> Int {
  terms.sum(term => term.monthly_fee * (term.span.end - term.span.start))
}

// `terms` have to be cut to the month.
pub fn month_fee(terms: [Term], month: Span) -> Shillings {
  require month.start < month.end
  claim is_rounded_share(result, fee_minutes(terms), month)

  var total: i128 = 0
  for term in terms { total += i128(term.monthly_fee) * term.span.minutes() }
  Int((2 * total + month.minutes()) / (2 * month.minutes()))
}
