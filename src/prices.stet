// Turns the accounts' minutes into shillings, with one call to the old module's scale.
import ./account { Account }
import ./legacy { Downtime, has_priced_by }

pub type Prices { credits: Map<Downtime, Int> }
  // No credit is negative, or more than the fee that it's for.
  claim every downtime, credit in @credits { 0 <= credit <= downtime.monthly_fee }

// Prices the old minutes and the total after each change at the last term's fee, and the new
// minutes at the month's.
pub fn Prices.new(accounts: [Account]) -> Prices {
  claim if succeeds {
    every account in accounts { result.has_credits(account) }
  }

  claim every scale: Map<Downtime, Int> {
    if succeeds and has_priced_by(scale) { result.follows(scale) }
  }

  var needed = Set<Downtime>()
  for at, account in accounts {
    invariant every each in accounts[..at] {
      needed.has(Downtime { minutes: each.old_minutes, monthly_fee: each.last_term().monthly_fee })
        and needed.has(Downtime { minutes: each.new_minutes(), monthly_fee: each.month_fee })
    }

    monthly_fee = account.last_term().monthly_fee
    var minutes = account.old_minutes
    needed.add(Downtime { minutes, monthly_fee })
    needed.add(Downtime { minutes: account.new_minutes(), monthly_fee: account.month_fee })
    for change in account.changes {
      minutes += change.minutes
      needed.add(Downtime { minutes, monthly_fee })
    }
  }

  downtimes = needed.keys()
  var credits = Map<Downtime, Int>()
  for at, credit in legacy.credits(downtimes) { credits[downtimes[at]] = credit }
  Prices { credits }
}

pub fn Prices.old_credit(self, account: Account) -> Int {
  claim 0 <= result <= account.last_term().monthly_fee

  @credit_at_last_fee(account, account.old_minutes)
}

pub fn Prices.new_credit(self, account: Account) -> Int {
  claim 0 <= result <= account.month_fee

  @credits.get(Downtime { minutes: account.new_minutes(), monthly_fee: account.month_fee })
    else panic("the new minutes were priced")
}

// `minutes` has to be the account's old minutes, or the total after one of the changes.
pub fn Prices.credit_at_last_fee(self, account: Account, minutes: Int) -> Int {
  @credits.get(Downtime { minutes, monthly_fee: account.last_term().monthly_fee })
    else panic("each running total was priced")
}

pub spec fn Prices.has_credits(self, account: Account) -> Bool {
  monthly_fee = account.last_term().monthly_fee
  @credits.has(Downtime { minutes: account.old_minutes, monthly_fee })
    and @credits.has(Downtime { minutes: account.new_minutes(), monthly_fee: account.month_fee })
}

pub spec fn Prices.follows(self, scale: Map<Downtime, Int>) -> Bool {
  every downtime, credit in @credits { scale.get(downtime) == credit }
}
