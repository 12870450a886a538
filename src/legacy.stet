// Calls the provider's old Python module, legacy/outage_credits.py, and checks its answers.
// legacy.py answers the port.

// Money is in whole shillings.
pub type Shillings = Int where it >= 0

pub data Downtime { minutes: Int, monthly_fee: Shillings }

pub port Legacy {
  credit_shillings(downtimes: [Downtime]) readonly -> List<Int>
}

pub table WrongAnswer | message: Str {
  wrong_count         | "gave the wrong number of answers"
  credit_out_of_range | "gave a credit that's negative or above the monthly fee"
}

// Returns the credit that the old scale gives for each downtime.
pub fn credits(downtimes: [Downtime]) -> List<Int> {
  // Whatever Python says, nobody is charged for an outage or credited more than they pay.
  claim if succeeds {
    result.size == downtimes.size
      and every at, credit in result { 0 <= credit <= downtimes[at].monthly_fee }
  }

  answers = Legacy.credit_shillings(downtimes)
  if answers.size != downtimes.size { fail WrongAnswer.wrong_count }
  for at, credit in answers {
    if not 0 <= credit <= downtimes[at].monthly_fee { fail WrongAnswer.credit_out_of_range }
  }

  answers
}
