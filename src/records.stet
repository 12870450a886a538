// Says what each file's rows mean, and refuses any row that it would have to guess at.
import unicode
import ./clock { Minute, Span }
import ./events { Events, Ticket, Window, longest_window }
import ./network { Access, Listing, Network }
import ./rows { Column, File, Row, as_seen, rows_of }
import ./subscribers { Subscriber, Term }

const list_separator: u8 = ';'

pub data Records { network: Network, subscribers: List<Subscriber>, events: Events }

// `contents` gives the text of a file.
pub fn parse<E>(contents: fn(File) -> Text fails E) -> Records {
  network = parse_network(rows_of(:network, contents(:network)))
  subscribers = parse_subscribers(rows_of(:subscribers, contents(:subscribers)), network)
  tickets = rows_of(:tickets, contents(:tickets)).map(row => parse_ticket(row, network))
  windows = rows_of(:maintenance, contents(:maintenance)).map(row => parse_window(row, network))
  Records { network, subscribers, events: Events { tickets, windows } }
}

fn parse_network(listed: [Row]) -> Network {
  refuse_repeated_equipment(listed)
  listings = listed.map(row => Listing {
    name: equipment_name(row),
    uplink: row.text(:uplink),
    backup_uplinks: names_in(row, :backup_uplinks),
  })

  Network(listings) catch e { fail listed[e.listing].mistake(e.message) }
}

fn refuse_repeated_equipment(listed: [Row]) {
  var seen = Set<Text>()
  for row in listed {
    name = row.text(:equipment)
    if not seen.add(as_seen(name)) { fail listed_twice(row, name) }
  }
}

fn equipment_name(row: Row) -> Str {
  name = row.text(:equipment)
  if name.has(list_separator) {
    fail row.mistake("equipment can't have ; in its name, which separates backups")
  }

  name
}

fn parse_subscribers(listed: [Row], network: Network) -> List<Subscriber> {
  spans = listed.map(parse_service_span)
  groups = group_by_subscriber(listed, spans)
  terms = List.filled_by(listed.size, at => parse_term(listed[at], spans[at], network))
  groups.map((_, group) => Subscriber { id: group.id, terms: group.rows.map(at => copy terms[at]) })
}

// The positions of one subscriber's rows, in order of time.
data Group { id: Text, rows: List<Size> }

// Refuses a row that would credit the same minutes again, or under an id that only looks the same.
fn group_by_subscriber(listed: [Row], spans: [Span]) -> Map<Text, Group> {
  var groups = Map<Text, Group>()
  for at, row in listed {
    id = row.text(:subscriber)
    edit group = groups.get_or_insert(as_seen(id), Group { id, rows: [] })
    if group.id != id { fail listed_twice(row, id) }

    place = group.rows.partition_point(other => spans[other].end <= spans[at].start)
    if group.rows.get(place) is some(other) and spans[other].overlaps(spans[at]) {
      if spans[at] == clock.all_time { fail listed_twice(row, id) }
      fail row.mistake("\"{id}\" already has a row for some of this time")
    }

    group.rows.insert(place, at)
  }

  groups
}

fn parse_term(row: Row, span: Span, network: Network) -> Term {
  Term {
    span,
    name: row.cell(:name),
    monthly_fee: row.cell(:monthly_fee).parse_digits(10)
      else fail row.mistake("monthly_fee has to be whole shillings, such as 2999"),
    access: Access {
      tower: find_equipment(row, row.text(:tower), network),
      backup_towers: names_in(row, :backup_towers).map(name => find_equipment(row, name, network)),
    },
  }
}

fn parse_service_span(row: Row) -> Span {
  start = parse_bound(row, :service_start) else clock.all_time.start
  end = parse_bound(row, :service_end) else clock.all_time.end
  if end <= start {
    fail row.mistake("service_end has to be after service_start")
  }

  Span { start, end }
}

fn parse_bound(row: Row, column: Column) -> Minute? {
  if row.cell(column).is_empty() { none } else { parse_minute(row, column) }
}

fn parse_ticket(row: Row, network: Network) -> Ticket {
  Ticket {
    id: row.text(:ticket),
    equipment: find_equipment(row, row.text(:equipment), network),
    span: parse_span(row),
  }
}

fn parse_window(row: Row, network: Network) -> Window {
  id = row.text(:notice)
  equipment = find_equipment(row, row.text(:equipment), network)
  (span, announced) = (parse_span(row), parse_minute(row, :announced))
  if span.minutes() > longest_window {
    fail row.mistake(
      "the window is longer than 14 days, so correct it or list it as several notices"
    )
  }

  Window { id, equipment, span, announced }
}

fn parse_span(row: Row) -> Span {
  start = parse_minute(row, :start)
  end = parse_minute(row, :end)
  if end < start { fail row.mistake("end is before start") }
  Span { start, end }
}

fn parse_minute(row: Row, column: Column) -> Minute {
  clock.parse(row.text(column))
    else fail row.mistake("{column.name} has to be a time, such as 2026-11-03 14:05")
}

fn names_in(row: Row, column: Column) -> List<Text> {
  row.cell(column)
    .split(list_separator)
    .map(name => copy unicode.trim(name))
    .filter(name => not name.is_empty())
}

fn find_equipment(row: Row, name: Str, network: Network) -> Size {
  network.find(name) else fail row.mistake("\"{name}\" isn't equipment in network.csv")
}

fn listed_twice(row: Row, id: Str) -> rows.Mistake { row.mistake("\"{id}\" is listed twice") }
