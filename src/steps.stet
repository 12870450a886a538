// The steps in shillings from a subscriber's old credit to their new one.
import ./account { Account }
import ./prices { Prices }
import ./reasons { Change, Reason }

// A change, and the shillings by which it moves one subscriber's credit.
pub data Step { reason: Reason, minutes: Int, shillings: Int }

// The scale has bands, so a step's shillings depend on the steps before it.
pub fn steps_of(prices: Prices, account: Account) -> List<Step> {
  // The steps lead all the way from the old credit to where `fee_step` begins.
  claim prices.old_credit(account) + result.sum(step => step.shillings)
    == prices.credit_at_last_fee(account, account.new_minutes())
  claim result.map(step => Change { reason: step.reason, minutes: step.minutes }) == account.changes

  // No step takes another's shillings: after each, the credit is the one for the minutes so far.
  claim every done in 0..=result.size { adds_up(prices, account, result[..done]) }

  var steps = List<Step>(), total = account.old_minutes, credit = prices.old_credit(account)
  for at, change in account.changes {
    invariant total == account.old_minutes + account.changes[..at].sum(each => each.minutes)
    invariant credit == prices.credit_at_last_fee(account, total)
    invariant credit == prices.old_credit(account) + steps.sum(step => step.shillings)
    invariant steps.map(step => Change { reason: step.reason, minutes: step.minutes })
      == account.changes[..at]

    total += change.minutes
    before = replace(edit credit, prices.credit_at_last_fee(account, total))
    steps.push(Step { reason: change.reason, minutes: change.minutes, shillings: credit - before })
  }

  steps
}

// Returns the shillings by which the month's fee moves the credit after all the other steps, if it
// isn't the fee that they're priced at.
pub fn fee_step(prices: Prices, account: Account) -> Int? {
  claim (result is none) == (account.month_fee == account.last_term().monthly_fee)

  // It leaves nothing between the other steps and the new credit.
  claim prices.credit_at_last_fee(account, account.new_minutes()) + (result else 0)
    == prices.new_credit(account)

  rest = prices.new_credit(account) - prices.credit_at_last_fee(account, account.new_minutes())
  if account.month_fee == account.last_term().monthly_fee { none } else { rest }
}

spec fn adds_up(prices: Prices, account: Account, steps: [Step]) -> Bool {
  minutes = account.old_minutes + steps.sum(step => step.minutes)
  Int.min_value() <= minutes <= Int.max_value()
    and prices.old_credit(account) + steps.sum(step => step.shillings)
      == prices.credit_at_last_fee(account, minutes)
}
