// A slow model of the whole calculation, on a small network. It walks every path, and uses none of
// the program's code for routes, minutes or money.
import ./clock
import ./legacy { Legacy }
import ./outages { Threshold }
import ./reasons { Reason }
import ./rows { File }
import ./scale { credit_by }
import ./service { Service }

pub type Site = a | b | c | d

const hour = 60
pub const month_end = 744 * hour

// The minutes around the start and the end of January 1970. Nothing changes between two of them.
// Their differences fall in every band of the stand-in scale. Some are only a few minutes, and
// the longest are exactly 14 days.
const times = [
  -60 * hour,
  -48 * hour,
  -3 * hour,
  0,
  hour,
  hour + 2,
  hour + 5,
  hour + 7,
  2 * hour,
  4 * hour,
  7 * hour,
  13 * hour,
  40 * hour,
  61 * hour,
  397 * hour,
  406 * hour,
  742 * hour,
  month_end - 3,
  month_end,
  747 * hour,
]

pub type Slot = Int where 0 <= it < 20

pub data Event { site: Site, one: Slot, other: Slot }

pub fn Event.start(self) -> Int { times[min(@one, @other)] }
pub fn Event.end(self) -> Int { times[max(@one, @other)] }
fn Event.covers(self, minute: Int) -> Bool { @start() <= minute < @end() }

// How long before its start the work was announced.
pub table Lead | hours: Int {
  just_enough  | 48
  an_hour_more | 49
  early        | 60
  too_short    | 47
  afterward    | -1
}

pub data Notice { work: Event, lead: Lead }

fn Notice.announced(self) -> Int { @work.start() - @lead.hours * hour }
pub fn Notice.is_in_time(self) -> Bool { @lead.hours >= 48 }
pub fn Notice.is_too_long(self) -> Bool { @work.end() - @work.start() > 14 * 24 * hour }

fn Notice.in_parts(self) -> List<Notice> {
  if not @is_too_long() { return [self] }
  middle = (@work.one + @work.other) / 2
  [@work.one, @work.other].flat_map(end => {
    Notice { ..self, work: Event { ..@work, one: middle, other: end } }.in_parts()
  })
}

// There are few fees, so that subscribers often share one. 5% of the odd ones needs rounding.
pub table Plan | fee: Int {
  home         | 2989
  shop         | 2990
  office       | 12_000
  free         | 0
}

pub data Customer { plan: Plan, tower: Site, backup_towers: List<Site> }

// From this minute on, the subscriber has a new row, or no service.
pub data Switch { who: Who, slot: Slot, to: Customer? }
pub type Who = Int where 0 <= it < 5

// A `start` or an `end` that's `unbounded` minutes away is no bound.
pub data Row { who: Who, name: Text, customer: Customer, start: Int, end: Int }
const unbounded = 9999 * hour

pub fn Row.covers(self, minute: Int) -> Bool { @start <= minute < @end }

pub data World {
  main_choices: [u8; 4],
  backups: List<(Site, Site?)>,  // An uplink of none is the internet.
  accounts: [Customer; 5],       // This is more than there are sites, so some share a tower.
  tickets: List<Event>,
  notices: List<Notice>,
  switches: List<Switch> = [],  // With none, the file has no columns for dates.
  ignore_under: Threshold? = none,
}

// Lists work that's too long for one notice as several, so that the files are accepted.
pub fn World.corrected(self) -> World {
  World { ..self, notices: @notices.flat_map(notice => notice.in_parts()) }
}

fn World.row_from(self, who: Who, name: Str, customer: Customer, start: Int) -> Row {
  later = @switches.filter(switch => switch.who == who and times[switch.slot] > start)
  Row {
    who,
    name,
    customer,
    start,
    end: later.map(switch => times[switch.slot]).min() else unbounded,
  }
}

// The rows are in the file's order, which isn't that of time or of subscribers.
fn World.rows(self) -> List<Row> {
  var rows = List.filled_by(5, at => @row_from(at, "Name{at}", @accounts[at], -unbounded))
  for at, switch in @switches {
    if @switches[..at].any(other => other.who == switch.who and other.slot == switch.slot) {
      continue
    }

    customer = switch.to else continue
    row = @row_from(switch.who, "Renamed{at}", customer, times[switch.slot])
    rows.insert(if at % 2 == 0 { 0 } else { rows.size }, row)
  }

  rows
}

// Returns the subscriber's rows that count, in order of time.
pub fn World.rows_of(self, who: Int) -> List<Row> {
  @rows()
    .filter(row => row.who == who and row.start < month_end and row.end > 0)
    .sorted_by(row => row.start)
}

pub fn World.last_row(self, who: Int) -> Row { @rows_of(who).last() else panic("a row counts") }

// Returns the subscribers that are in the comparison, in its order.
pub fn World.served(self) -> List<Int> {
  Set.of(@rows().map(row => Int(row.who))).keys().filter(who => not @rows_of(who).is_empty())
}

pub fn World.month_fee(self, who: Int) -> Int {
  total =
    @rows_of(who).sum(row => row.customer.plan.fee * (min(row.end, month_end) - max(row.start, 0)))
  total / month_end + if total % month_end >= month_end / 2 { 1 } else { 0 }
}

// Choosing among the earlier sites keeps the main uplinks from going in a circle.
fn World.main_uplink(self, site: Site) -> Site? {
  choice = Int(@main_choices[Int(site)]) % (Int(site) + 1)
  if choice == 0 { none } else { Site.all[choice - 1] }
}

fn World.backup_uplinks(self, site: Site) -> List<Site?> {
  @backups.filter(link => link.0 == site).map(link => link.1)
}

fn uplink_name(uplink: Site?) -> Text {
  if uplink is some(site) { site.name } else { "internet" }
}

pub fn Event.cells(self) -> Text { "{@site.name},{clock.text(@start())},{clock.text(@end())}" }

// The ids run backwards, so that the order of the rows isn't also their sorted order.
pub fn subscriber_id(at: Int) -> Text { "S{9 - at}" }

// Tickets may share an id, and so may notices.
pub fn ticket_id(at: Int) -> Text { "T{at / 2}" }
pub fn notice_id(at: Int) -> Text { "M{at / 2}" }

pub fn World.csv(self, file: File) -> Text {
  is_dated = not @switches.is_empty()
  rows: List<Text> = match file {
    :network => Site.all.map(site => {
      backups = @backup_uplinks(site).map(uplink_name).join(";")
      "{site.name},{uplink_name(@main_uplink(site))},{backups}"
    })
    :subscribers => @rows().map(row => {
      Customer { plan, tower, backup_towers } = row.customer
      backups = backup_towers.map(site => site.name).join(";")
      dates = [row.start, row.end].map(minute => if minute.abs() == unbounded {
        ","
      } else {
        ",{clock.text(minute)}"
      })

      "{subscriber_id(row.who)},{row.name},{plan.fee},{tower.name},{backups}"
        + if is_dated { dates.join("") } else { "" }
    })
    :tickets => List.filled_by(@tickets.size, at => "{ticket_id(at)},{@tickets[at].cells()}")
    :maintenance => List.filled_by(@notices.size, at => {
      "{notice_id(at)},{@notices[at].work.cells()},{clock.text(@notices[at].announced())}"
    })
  }

  columns = file.columns.filter(column => is_dated or not column.is_optional)
  "{columns.map(column => column.name).join(",")}\n{rows.join("\n")}"
}

// `avoided` has the sites that are down, and those that this path has already passed.
fn World.reaches(self, from: Site?, goal: Site?, avoided: List<Site>) -> Bool {
  if from == goal { return true }
  site = from else return false
  if avoided.has(site) { return false }

  // A link may be listed hundreds of times, and walking it once is enough.
  uplinks = Set.of([@main_uplink(site)] + @backup_uplinks(site))
  uplinks.any(uplink => @reaches(uplink, goal, avoided + [site]))
}

pub fn World.is_online(self, account: Customer, down: List<Site>) -> Bool {
  @reaches(account.tower, none, down)
    or account.backup_towers.any(tower => @reaches(tower, none, down))
}

pub fn World.is_on_route(self, from: Site?, wanted: Site) -> Bool {
  from is some(site) and (site == wanted or @is_on_route(@main_uplink(site), wanted))
}

pub fn World.is_on_any_path(self, account: Customer, site: Site) -> Bool {
  @reaches(account.tower, site, []) or account.backup_towers.any(tower => @reaches(tower, site, []))
}

fn World.down_at(self, minute: Int) -> List<Site> {
  @tickets.filter(ticket => ticket.covers(minute)).map(ticket => ticket.site)
}

pub fn World.counts(self, notice: Notice) -> Bool {
  if not notice.is_in_time() { return false }
  since = times.filter(minute => notice.announced() < minute <= notice.work.start())
  ([notice.announced()] + since).any(minute => not @down_at(minute).has(notice.work.site))
}

fn World.service(self, account: Customer, minute: Int) -> Service {
  down = @down_at(minute)
  noticed = @notices
    .filter(notice => notice.work.covers(minute) and @counts(notice))
    .map(notice => notice.work.site)
  unplanned = down.filter(site => not noticed.has(site))

  if not down.any(site => @is_on_route(account.tower, site)) {
    :main_route
  } else if @is_online(account, down) {
    :backup
  } else if @is_online(account, unplanned) and not @is_online(account, noticed) {
    :maintenance
  } else {
    :down
  }
}

pub data Period { start: Int, end: Int, service: Service }

pub fn Event.overlaps(self, period: Period) -> Bool {
  times.any(minute => @covers(minute) and period.start <= minute < period.end)
}

pub fn World.interruptions(self, row: Row) -> List<Period> {
  account = row.customer
  runs = times
    .filter(minute => 0 <= minute < month_end and row.covers(minute))
    .chunks_by(minute => @service(account, minute))
  periods = runs.map(run => Period {
    start: run[0],
    end: times.first_where(minute => minute > run[run.size - 1])
      else panic("the month ends after it"),
    service: @service(account, run[0]),
  })

  periods.filter(period => period.service != :main_route)
}

// Returns those of the `times` at which the subscriber was in an outage that's too short.
pub fn World.too_short(self, who: Int) -> List<Int> {
  threshold = @ignore_under else return []
  rows = @rows_of(who)
  down = times.filter(minute => {
    0 <= minute < month_end
      and rows.any(row => row.covers(minute) and @service(row.customer, minute) == :down)
  })

  down.filter(minute => {
    end = times.first_where(later => later > minute and not down.has(later))
    before = times.find_last_where(earlier => earlier < minute and not down.has(earlier))
    (end else panic("the month ends")) - times[(before else panic("the month begins")) + 1]
      < threshold
  })
}

pub data Figures { old: Int = 0, new: Int = 0, changes: Map<Reason, Int> = Map() }

pub fn World.figures(self, who: Int) -> Figures {
  rows = @rows_of(who)
  last = @last_row(who).customer
  too_short = @too_short(who)
  var figures = Figures {}
  for slot in 1..times.size {
    minute = times[slot - 1]
    minutes = times[slot] - minute
    on_route = @tickets.filter(each => each.covers(minute) and @is_on_route(last.tower, each.site))
    of_this_month = on_route.count(each => 0 <= each.start() < month_end)
    figures.old += minutes * of_this_month
    if minute >= month_end {
      figures.changes.get_or_insert(:after_month, 0) -= minutes * of_this_month
    }

    if not 0 <= minute < month_end { continue }

    last_failed = if on_route.is_empty() { 0 } else { minutes }
    figures.changes.get_or_insert(:before_month, 0) += minutes * (on_route.size - of_this_month)
    figures.changes.get_or_insert(:overlap, 0) -= minutes * on_route.size - last_failed
    row = rows.first_where(each => each.covers(minute)) else {
      figures.changes.get_or_insert(:no_service, 0) -= last_failed
      continue
    }

    service = @service(row.customer, minute)
    if row.start < rows[rows.size - 1].start {
      own_failed = if service == :main_route { 0 } else { minutes }
      figures.changes.get_or_insert(:other_tower, 0) += own_failed - last_failed
    }

    match service {
      :main_route => {}
      :backup => figures.changes.get_or_insert(:backup, 0) -= minutes
      :maintenance => figures.changes.get_or_insert(:maintenance, 0) -= minutes
      :down if too_short.has(minute) => figures.changes.get_or_insert(:too_short, 0) -= minutes
      :down => figures.new += minutes
    }
  }

  figures.changes.retain((_, minutes) => minutes != 0)
  figures
}

pub fn credit(fee: Int, minutes: Int) -> Int { credit_by(Legacy.scale(), fee, minutes) }
