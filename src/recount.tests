// Compares the recount with a slow model that walks every path, hour by hour, from the CSV text on.
import ./reasons { Reason }
import ./records { File }

type Site = a | b | c | d

// The hours around the start and the end of January 1970, which has 744.
const hours = [-3, 0, 1, 2, 4, 7, 13, 40, 742, 744, 747]
type Slot = Int where 0 <= it < 11

data Event { site: Site, one: Slot, other: Slot }

fn Event.start(self) -> Int { hours[min(@one, @other)] }
fn Event.end(self) -> Int { hours[max(@one, @other)] }
fn Event.covers(self, site: Site, hour: Int) -> Bool { @site == site and @start() <= hour < @end() }

data World {
  main_choices: [u8; 4],
  backups: List<(Site, Site?)>,  // An uplink of none is the internet.
  tower: Site,
  backup_towers: List<Site>,
  tickets: List<Event>,
  windows: List<(Event, Slot)>,
}

// Choosing among the earlier sites keeps the main uplinks from going in a circle.
fn World.main_uplink(self, site: Site) -> Site? {
  choice = Int(@main_choices[Int(site)]) % (Int(site) + 1)
  if choice == 0 { none } else { Site.all[choice - 1] }
}

fn World.backup_uplinks(self, site: Site) -> List<Site?> {
  @backups.filter(link => link.0 == site).map(link => link.1)
}

fn uplink_name(uplink: Site?) -> Text {
  if uplink is some(site) { site.name } else { "internet" }
}

fn stamp(hour: Int) -> Text { clock.text(hour * 60) }
fn Event.row(self) -> Text { "X,{@site.name},{stamp(@start())},{stamp(@end())}" }

fn World.csv(self, file: File) -> Text {
  rows: List<Text> = match file {
    :network => Site.all.map(site => {
      backups = @backup_uplinks(site).map(uplink_name).join(";")
      "{site.name},{uplink_name(@main_uplink(site))},{backups}"
    })
    :subscribers => ["S,,1000,{@tower.name},{@backup_towers.map(site => site.name).join(";")}"]
    :tickets => @tickets.map(ticket => ticket.row())
    :maintenance =>
      @windows.map(((window, announced)) => "{window.row()},{stamp(hours[announced])}")
  }

  "{file.columns.replace(" ", ",")}\n{rows.join("\n")}"
}

// `avoided` has the sites that are down, and those that this path has already passed.
fn World.reaches_internet(self, from: Site?, avoided: List<Site>) -> Bool {
  site = from else return true
  if avoided.has(site) { return false }
  @reaches_internet(@main_uplink(site), avoided + [site])
    or @backup_uplinks(site).any(uplink => @reaches_internet(uplink, avoided + [site]))
}

fn World.is_online(self, down: List<Site>) -> Bool {
  @reaches_internet(@tower, down) or @backup_towers.any(tower => @reaches_internet(tower, down))
}

fn World.is_on_route(self, from: Site?, wanted: Site) -> Bool {
  from is some(site) and (site == wanted or @is_on_route(@main_uplink(site), wanted))
}

data Tally { old: Int = 0, new: Int = 0, changes: Map<Reason, Int> = Map() }

fn World.tally(self) -> Tally {
  var tally = Tally {}
  for hour in -3..747 {
    open = @tickets.filter(each => each.covers(each.site, hour))
    on_route = open.filter(each => @is_on_route(@tower, each.site))
    of_this_month = on_route.count(each => 0 <= each.start() < 744)
    tally.old += 60 * of_this_month
    if hour >= 744 {
      tally.changes.get_or_insert(:after_month, 0) -= 60 * of_this_month
    }

    if on_route.is_empty() or not 0 <= hour < 744 { continue }

    tally.changes.get_or_insert(:before_month, 0) += 60 * (on_route.size - of_this_month)
    tally.changes.get_or_insert(:overlap, 0) -= 60 * (on_route.size - 1)
    down = open.map(each => each.site)
    unplanned = down.filter(site => not @windows.any(((window, announced)) => {
      window.covers(site, hour) and hours[announced] <= window.start()
    }))

    if @is_online(down) {
      tally.changes.get_or_insert(:backup, 0) -= 60
    } else if @is_online(unplanned) {
      tally.changes.get_or_insert(:maintenance, 0) -= 60
    } else {
      tally.new += 60
    }
  }

  tally.changes.retain((_, minutes) => minutes != 0)
  tally
}

// Returns the one subscriber's history and new credit.
fn recounted(contents: fn(File) -> Text) -> (History, Int) {
  parsed = records.parse(contents)
  recount = Recount(parsed, time.YearMonth { year: 1970, month: 1 })
  history = recount.history(parsed.subscribers[0])
  (history, recount.credit(parsed.subscribers[0], history.new_minutes))
}

test "the minutes and their reasons match the model's" (world: World) {
  (history, _) = recounted(file => world.csv(file))
  changes = Map.of(history.changes, change => (change.reason, change.minutes))
  expect Tally { old: history.old_minutes, new: history.new_minutes, changes } == world.tally()
}

test "splitting a ticket at any minute leaves the new credit as it was" (
  world: World,
  ticket: Event,
  position: u16,
) {
  cut = clock.text(ticket.start() * 60 + position % ((ticket.end() - ticket.start()) * 60 + 1))
  halves = "X,{ticket.site.name},{stamp(ticket.start())},{cut}\n"
    + "Y,{ticket.site.name},{cut},{stamp(ticket.end())}"
  (whole, whole_credit) = recounted(file => {
    world.csv(file) + if file == :tickets { "\n{ticket.row()}" } else { "" }
  })

  (split, split_credit) = recounted(file => {
    world.csv(file) + if file == :tickets { "\n{halves}" } else { "" }
  })

  expect split.timeline == whole.timeline and split_credit == whole_credit
}

// Generated tickets seldom fail enough at once to reach a second backup, so this tries them all.
test "every set of failures matches the model, however many backups there are" (
  main_choices: [u8; 4],
  has_backup: [[Bool; 5]; 4],
  tower: Site,
  backup_towers: List<Site>,
) {
  var backups = List<(Site, Site?)>()
  for site in Site.all {
    for at, is_linked in has_backup[Int(site)] {
      if is_linked {
        backups.push((site, if at < 4 { Site.all[at] } else { none }))
      }
    }
  }

  for set in 0..16 {
    failed = Site.all.filter(site => ((set >> Int(site)) & 1) == 1)
    tickets = failed.map(site => Event { site, one: 1, other: 2 })
    world = World { main_choices, backups, tower, backup_towers, tickets, windows: [] }
    (history, _) = recounted(file => world.csv(file))
    expect history.new_minutes == if world.is_online(failed) { 0 } else { 60 }
  }
}
