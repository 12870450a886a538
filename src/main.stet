// outage-credits FOLDER MONTH [--subscriber ID] [--summary] [--ignore-under MINUTES]
import cli
import io
import system
import time
import ./outages { Threshold }
import ./records
import ./recount { Recount }
import ./report
import ./rows
import ./statement

// Recounts a month's downtime so that overlapping failures count once, and compares each
// subscriber's credit with the old calculation's.
data Options {
  folder: cli.File,          // has network.csv, subscribers.csv, tickets.csv and maintenance.csv
  month: time.YearMonth,     // such as 2026-11
  subscriber: Text?,         // show only this subscriber
  summary: Bool,             // leave out the timelines and explanations
  ignore_under: Threshold?,  // give no credit for an outage that's shorter than this
}

Options is cli.Cli {
  folder as "FOLDER",
  month as "MONTH",
  subscriber as "--subscriber ID",
  ignore_under as "--ignore-under MINUTES"
}

data Failure { exit_code: u8, message: Text }

fn run(options: Options) {
  folder = options.folder.path()
  var parsed = records.parse(file => io.read_text("{folder}/{file.name}.csv")) catch e {
    fail match e {
      rows.Mistake(mistake) => Failure { exit_code: 1, message: "{mistake}" }
      io.Error(error) => Failure { exit_code: 2, message: "{error}" }
    }
  }

  if options.subscriber is some(id) {
    parsed.subscribers.retain(subscriber => subscriber.id == id)
    if parsed.subscribers.is_empty() {
      fail Failure { exit_code: 1, message: "\"{id}\" isn't in subscribers.csv" }
    }
  }

  recount = Recount(parsed, options.month, options.ignore_under) catch e {
    fail Failure { exit_code: 1, message: "the old Python module {e.message}" }
  }

  if options.subscriber is some(id) and recount.accounts.is_empty() {
    fail Failure { exit_code: 1, message: "\"{id}\" had no service in {options.month}" }
  }

  io.with_stdout(print => {
    if not options.summary {
      var writer = statement.Writer(parsed.network, recount)
      for account in recount.accounts {
        if options.subscriber is none and not statement.has_anything_to_explain(account) {
          continue
        }

        print(writer.statement(parsed.network, recount, account))
      }
    }

    print(report.comparison(recount))
  }) catch e {
    fail Failure { exit_code: 3, message: "the output is incomplete: {e}" }
  }
}

fn main() -> u8 {
  options = cli.read<Options>("outage-credits") catch e { return cli.report(e) }
  run(options) catch e {
    return io.report(e.exit_code, "outage-credits: {system.unquoted_line(e.message)}")
  }

  0
}
