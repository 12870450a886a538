// Reads the provider's four CSV files, and refuses any row that it would have to guess at.
import csv
import unicode
import ./clock { Minute, Span }
import ./events { Events, Ticket, Window, longest_window }
import ./network { Access, Listing, Network }
import ./subscribers { Subscriber, Term }

const list_separator: u8 = ';'

pub data Records { network: Network, subscribers: List<Subscriber>, events: Events }

// A file without an optional column reads as if it were blank.
pub table Column | is_optional: Bool {
  equipment      | false
  uplink         | false
  backup_uplinks | false
  subscriber     | false
  name           | false
  monthly_fee    | false
  tower          | false
  backup_towers  | false
  service_start  | true
  service_end    | true
  ticket         | false
  notice         | false
  start          | false
  end            | false
  announced      | false
}

// A file may have other columns too, and they may be in any order.
pub table File | columns: [Column] {
  network      | [:equipment, :uplink, :backup_uplinks]
  subscribers  | [:subscriber, :name, :monthly_fee, :tower, :backup_towers, :service_start, :service_end]
  tickets      | [:ticket, :equipment, :start, :end]
  maintenance  | [:notice, :equipment, :start, :end, :announced]
}

pub data Mistake { file: File, line: Int, message: Text }

Mistake is Shown {
  fn text(self) -> Text { "{@file.name}.csv, line {@line}: {@message}" }
}

// `contents` gives the text of a file.
pub fn parse<E>(contents: fn(File) -> Text fails E) -> Records {
  network = parse_network(rows(:network, contents(:network)))
  subscribers = parse_subscribers(rows(:subscribers, contents(:subscribers)), network)
  tickets = rows(:tickets, contents(:tickets)).map(row => Ticket {
    id: row.text(:ticket),
    equipment: row.equipment(row.text(:equipment), network),
    span: row.span(),
  })

  windows = rows(:maintenance, contents(:maintenance)).map(row => row.window(network))
  Records { network, subscribers, events: Events { tickets, windows } }
}

fn parse_network(listed: [Row]) -> Network {
  refuse_repeated_equipment(listed)
  listings = listed.map(row => Listing {
    name: row.equipment_name(),
    uplink: row.text(:uplink),
    backup_uplinks: row.names(:backup_uplinks),
  })

  Network(listings) catch e { fail listed[e.listing].mistake(e.message) }
}

fn parse_subscribers(listed: [Row], network: Network) -> List<Subscriber> {
  spans = listed.map(row => row.service_span())
  groups = group_by_subscriber(listed, spans)
  terms = List.filled_by(listed.size, at => listed[at].term(spans[at], network))
  groups.map((_, group) => Subscriber { id: group.id, terms: group.rows.map(at => copy terms[at]) })
}

// The positions of one subscriber's rows, in order of time.
data Group { id: Text, rows: List<Size> }

// Refuses a row that would credit the same minutes again, or under an id that only looks the same.
fn group_by_subscriber(listed: [Row], spans: [Span]) -> Map<Text, Group> {
  var groups = Map<Text, Group>()
  for at, row in listed {
    id = row.text(:subscriber)
    edit group = groups.get_or_insert(as_seen(id), Group { id, rows: [] })
    if group.id != id { fail row.listed_twice(id) }

    place = group.rows.partition_point(other => spans[other].end <= spans[at].start)
    if group.rows.get(place) is some(other) and spans[other].overlaps(spans[at]) {
      if spans[at] == clock.all_time { fail row.listed_twice(id) }
      fail row.mistake("\"{id}\" already has a row for some of this time")
    }

    group.rows.insert(place, at)
  }

  groups
}

fn refuse_repeated_equipment(listed: [Row]) {
  var seen = Set<Text>()
  for row in listed {
    name = row.text(:equipment)
    if not seen.add(as_seen(name)) { fail row.listed_twice(name) }
  }
}

// Leaves out the differences that a spreadsheet doesn't show, and that pasted text often has:
// invisible characters, the kind and number of spaces, and how an accent is encoded.
fn as_seen(text: Str) -> Text {
  var visible = ""
  for char in text.chars {
    is_hidden = unicode.is_default_ignorable(char) or char.is_unsafe_to_print()
    if char.is_space() or not is_hidden { visible.push_char(char) }
  }

  unicode.nfc(unicode.words(visible).join(" "))
}

// `cells` are trimmed, and are in the order of the file's `columns`.
data Row { file: File, line: Int, cells: List<Text> }

fn rows(file: File, text: Str) -> List<Row> {
  var all = List<Row>()
  {
    // A named reader would refuse a repeated heading even on columns that are ignored.
    var reader = csv.reader(text, ',')
    if not reader.next() { fail Mistake { file, line: 1, message: "the file is empty" } }
    width = reader.row.size
    positions = column_positions(file, reader.row, reader.line)
    while reader.next() {
      if reader.row.size != width {
        fail csv.ParseError { line: reader.line, kind: :wrong_cell_count }
      }

      if reader.row.all(cell => cell.is_blank()) { continue }
      cells = positions.map(position => if position is some(at) {
        copy unicode.trim(reader.row[at])
      } else {
        ""
      })

      row = Row { file, line: reader.line, cells }
      for rank, column in file.columns {
        if positions[rank] is some(at) and joins_rows(reader.row[at]) {
          fail row.stray_quote(column)
        }
      }

      all.push(row)
    }
  } catch csv.ParseError(e) {
    fail Mistake { file, line: e.line, message: "{e.kind.message()}" }
  }

  all
}

// Two stray quotes make one cell of all the rows between them, and that's still valid CSV. In the
// first or last column, its line break may be at the edge, but it then has a row's commas.
fn joins_rows(untrimmed: Str) -> Bool {
  has_line_break(untrimmed) and (untrimmed.has(',') or has_line_break(unicode.trim(untrimmed)))
}

fn has_line_break(text: Str) -> Bool { text.has('\n') or text.has('\r') }

fn column_positions(file: File, headings: [Text], line: Int) -> List<Size?> {
  names = headings.map(heading => as_seen(heading).lower_ascii())
  file.columns.map(column => {
    if names.count(name => name == column.name) > 1 {
      fail Mistake { file, line, message: "two columns are named {column.name}" }
    }

    position = names.find(column.name)
    if position is none and not column.is_optional {
      fail Mistake { file, line, message: "there's no column named {column.name}" }
    }

    // Otherwise its dates would be ignored, and the file read as if it had none.
    if position is none and headings.first_where(each => resembles(each, column)) is some(heading) {
      fail Mistake {
        file,
        line,
        message: "the heading \"{unicode.trim(heading)}\" has to be {column.name}",
      }
    }

    position
  })
}

fn resembles(heading: Str, column: Column) -> Bool {
  letters(heading).starts_with(letters(column.name))
}

fn letters(text: Str) -> Text {
  var kept = ""
  for char in unicode.lower(as_seen(text)).chars {
    if unicode.is_letter(char) { kept.push_char(char) }
  }

  kept
}

fn Row.mistake(self, message: Str) -> Mistake { Mistake { file: @file, line: @line, message } }

fn Row.listed_twice(self, id: Str) -> Mistake { @mistake("\"{id}\" is listed twice") }

fn Row.stray_quote(self, column: Column) -> Mistake {
  @mistake("{column.name} has a line break in it, so look for a stray quote")
}

fn Row.cell(self, column: Column) -> Str {
  @cells[@file.columns.find(column) else panic("the File table lists the column")]
}

fn Row.text(self, column: Column) -> Str {
  if @cell(column).is_empty() { fail @mistake("{column.name} is blank") }
  @cell(column)
}

fn Row.names(self, column: Column) -> List<Text> {
  @cell(column)
    .split(list_separator)
    .map(name => copy unicode.trim(name))
    .filter(name => not name.is_empty())
}

fn Row.equipment_name(self) -> Str {
  name = @text(:equipment)
  if name.has(list_separator) {
    fail @mistake("equipment can't have ; in its name, which separates backups")
  }

  name
}

fn Row.equipment(self, name: Str, network: Network) -> Size {
  network.find(name) else fail @mistake("\"{name}\" isn't equipment in network.csv")
}

fn Row.term(self, span: Span, network: Network) -> Term {
  Term {
    span,
    name: @cell(:name),
    monthly_fee: @cell(:monthly_fee).parse_digits(10)
      else fail @mistake("monthly_fee has to be whole shillings, such as 2999"),
    access: Access {
      tower: @equipment(@text(:tower), network),
      backup_towers: @names(:backup_towers).map(name => @equipment(name, network)),
    },
  }
}

fn Row.window(self, network: Network) -> Window {
  id = @text(:notice)
  equipment = @equipment(@text(:equipment), network)
  (span, announced) = (@span(), @minute(:announced))
  if span.minutes() > longest_window {
    fail @mistake("the window is longer than 14 days, so correct it or list it as several notices")
  }

  Window { id, equipment, span, announced }
}

fn Row.minute(self, column: Column) -> Minute {
  clock.parse(@text(column))
    else fail @mistake("{column.name} has to be a time, such as 2026-11-03 14:05")
}

fn Row.span(self) -> Span {
  start = @minute(:start)
  end = @minute(:end)
  if end < start { fail @mistake("end is before start") }
  Span { start, end }
}

fn Row.service_span(self) -> Span {
  start = @bound(:service_start) else clock.all_time.start
  end = @bound(:service_end) else clock.all_time.end
  if end <= start { fail @mistake("service_end has to be after service_start") }
  Span { start, end }
}

fn Row.bound(self, column: Column) -> Minute? {
  if @cell(column).is_empty() { none } else { @minute(column) }
}
