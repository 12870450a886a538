// The table that compares the old credits with the new, and how its numbers are written.
import time
import unicode { Align }
import ./recount { Recount }

// Compares the old and the new credit, with a row for each subscriber.
pub fn comparison(recount: Recount) -> Text {
  var rows: List<List<Text>> = [
    ["Subscriber", "Name", "Fee", "Old min", "New min", "Old credit", "New credit", "Difference"],
  ]

  var old_total: i128 = 0, new_total: i128 = 0
  for account in recount.accounts {
    old_credit = recount.prices.old_credit(account)
    new_credit = recount.prices.new_credit(account)
    old_total += old_credit
    new_total += new_credit
    rows.push([
      account.id,
      account.last_term().name,
      number(account.month_fee),
      number(account.old_minutes),
      number(account.new_minutes()),
      number(old_credit),
      number(new_credit),
      signed(new_credit - old_credit),
    ])
  }

  rows.push([
    "Total",
    "",
    "",
    "",
    "",
    number(old_total),
    number(new_total),
    signed(new_total - old_total),
  ])
  alignments: List<Align> = [:left, :left, :right, :right, :right, :right, :right, :right]
  month = "{time.month_names[recount.month.month - 1]} {recount.month.year}"
  ignoring = recount.ignore_under.map(minutes => ", ignoring outages under {minutes} min") else ""
  "Outage credits for {month}, in KSh{ignoring}\n{unicode.format_table(rows, alignments)}"
}

pub fn number(amount: i128) -> Text { "{amount}".with_commas() }

pub fn signed(amount: i128) -> Text {
  if amount > 0 { "+{number(amount)}" } else { number(amount) }
}
