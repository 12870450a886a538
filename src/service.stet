// The rule at the heart of the program: what service a subscriber had in one minute. It never runs.
// search.stet is proved to give the same answer for every minute of a month.
part proofs/service

import ./events { Events, failures, planned_work, unplanned_failures }
import ./links { has_working_path }
import ./network { Access, Network }
import ./records { Records }
import ./subscribers { Term }

// Only the minutes that are `down` can earn credit.
pub type Service = main_route | backup | maintenance | down

// A minute with no working path is maintenance only if there would have been a path but for the
// announced work, and that work alone would have cut every path.
pub spec fn service_at(network: Network, events: Events, access: Access, minute: Int) -> Service {
  opaque
  count = network.links.size()
  is_failed = failures(events, count, minute)
  if is_connected(network, is_failed, access) {
    if has_working_path(network.main_links, is_failed, access.tower) {
      :main_route
    } else {
      :backup
    }
  } else if is_connected(network, unplanned_failures(events, count, minute), access)
      and not is_connected(network, planned_work(events, count, minute), access) {
    :maintenance
  } else {
    :down
  }
}

pub spec fn is_connected(network: Network, is_failed: [Bool], access: Access) -> Bool {
  has_working_path(network.links, is_failed, access.tower)
    or any tower in access.backup_towers { has_working_path(network.links, is_failed, tower) }
}

// A row of the subscriber's covers the minute, and that row's towers were down.
pub spec fn is_down(records: Records, terms: [Term], minute: Int) -> Bool {
  any term in terms {
    term.span.start <= minute < term.span.end
      and service_at(records.network, records.events, term.access, minute) == :down
  }
}
