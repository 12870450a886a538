import csv
import ./rows { Mistake }

table sample(file: File) -> Str {
  :network     => "equipment,uplink,backup_uplinks\nfibre,internet,\nhill,fibre,internet\n"
  :subscribers => "subscriber,name,monthly_fee,tower,backup_towers\nS1,Amina,2999,hill,fibre; hill\n"
  :tickets     => "ticket,equipment,start,end\nT1,hill,1970-01-01 01:00,1970-01-01 02:00\n"
  :maintenance => "notice,equipment,start,end,announced\n"
}

fn with_file(replaced: File, text: Str) -> Records {
  parse(file => if file == replaced { copy text } else { copy sample(file) })
}

// Returns the complaint about one more row, or "" if there's none.
fn complaint(file: File, row: Str) -> Text {
  _ = with_file(file, sample(file) + row) catch e { return "{e}" }
  ""
}

test "names are turned into equipment numbers" {
  records = with_file(:tickets, sample(:tickets))
  access = Access { tower: 2, backup_towers: [1, 2] }
  term = Term { span: clock.all_time, name: "Amina", monthly_fee: 2999, access }
  expect records.subscribers == [Subscriber { id: "S1", terms: [term] }]
  expect records.events.tickets
    == [Ticket { id: "T1", equipment: 2, span: Span { start: 60, end: 120 } }]
}

test "a spreadsheet's export is read" {
  header = "\u{feff}Announced, Notice,Note,Equipment,Start,End\r\n"
  row = "1970-01-01 00:05:00,M1,\"mast, east\", hill ,1970-01-01 01:00,1970-01-01 02:00\r\n"
  expect with_file(:maintenance, header + row + ",,,,,\r\n").events.windows
    == [Window { id: "M1", equipment: 2, span: Span { start: 60, end: 120 }, announced: 5 }]
}

// The proof of the links begins at the listings, so this covers the step from the file to those.
test "the links are the uplinks and backups in the file, however it's spaced" (
  is_backup: [[Bool; 4]; 3],
  is_reversed: Bool,
) {
  names = ["internet", "hill", "hill 2", "Hill"]
  separator = each(";", " ; ", ";;")
  var lines = List<Text>(), listed = Set<(Text, Text)>()
  for at, flags in is_backup {
    backups = [0, 1, 2, 3].filter(uplink => flags[uplink]).map(uplink => copy names[uplink])
    lines.push("{backups.join(separator)}, {names[at]} ,{names[at + 1]}")
    for uplink in backups + [names[at]] { listed.add((uplink, names[at + 1])) }
  }

  if is_reversed { lines.reverse() }
  built = parse_network(rows_of(:network, "backup_uplinks,uplink,equipment\n{lines.join("\n")}"))
  var linked = Set<(Text, Text)>()
  for uplink, feeds in built.links.feeds {
    for fed in feeds { linked.add((built.names[uplink], built.names[fed])) }
  }

  expect linked == listed
}

// Names are drawn from listed equipment, and from whatever might separate a list.
const name_parts: List<Text> = ["fibre", "hill", ";", ",", " ", "/", "|", "\u{a0}", "\u{ff1b}"]

test "equipment that's accepted is read as itself wherever it's a backup" (choices: [u8; 3]) {
  cell = "\"{choices.map(choice => copy name_parts[Int(choice) % name_parts.size]).join("")}2\""
  listed = "{sample(:network)}{cell},internet,\n"
  _ = with_file(:network, listed) catch Mistake(mistake) {
    expect mistake.file == :network and mistake.line == 4 and cell.has(';')
    return
  }

  // The new equipment is number 3, and lake is 4.
  given = parse(file => match file {
    :network => "{listed}lake,internet,{cell}"
    :subscribers => "{sample(file)}S2,,1,hill,{cell}"
    else => copy sample(file)
  })

  expect given.network.links.feeds[3] == [4]
    and given.subscribers[1].terms[0].access.backup_towers == [3]
}

test "an empty file isn't taken for a month with no outages" {
  expect with_file(:tickets, each("", "ticket,equipment,start\n")) fails Mistake { line: 1, .. }
}

test "a mistake is reported with its file and line" {
  expect complaint(:network, "\nlake,core,")
    == `network.csv, line 5: the uplink "core" isn't listed`
  expect complaint(:subscribers, "S1,Amina,1,hill,")
    == `subscribers.csv, line 3: "S1" is listed twice`
  expect complaint(:subscribers, "S2,Juma,1,hill,lake")
    == `subscribers.csv, line 3: "lake" isn't equipment in network.csv`
  expect complaint(:subscribers, "S2,Juma,{each("-1", "9.50", "", "9223372036854775808")},hill,")
    == "subscribers.csv, line 3: monthly_fee has to be whole shillings, such as 2999"
  expect complaint(:tickets, "T2,hill,2026-11-03 10:00,") == "tickets.csv, line 3: end is blank"
  expect complaint(:tickets, "T2,hill,2026-11-03 10:00,2026-11-03 09:59")
    == "tickets.csv, line 3: end is before start"
  expect complaint(:tickets, "T2,hill,3/11/2026,2026-11-03 09:59")
    == "tickets.csv, line 3: start has to be a time, such as 2026-11-03 14:05"
  expect complaint(:tickets, "T2,hill").starts_with("tickets.csv, line 3: ")
}

test "a row without its id is refused" {
  hour = "1970-01-01 01:00,1970-01-01 02:00"
  expect complaint(:network, ",fibre,") == "network.csv, line 4: equipment is blank"
  expect complaint(:subscribers, ",Juma,1,hill,") == "subscribers.csv, line 3: subscriber is blank"
  expect complaint(:tickets, ",hill,{hour}") == "tickets.csv, line 3: ticket is blank"
  expect complaint(:maintenance, ",hill,{hour},1970-01-01 00:00")
    == "maintenance.csv, line 2: notice is blank"
}

test "every file has to name listed equipment, in its own case" {
  (name, hour) = (each("Hill", "hil", "internet"), "1970-01-01 01:00,1970-01-01 02:00")
  unknown = "\"{name}\" isn't equipment in network.csv"
  expect complaint(:subscribers, "S2,Juma,1,{name},") == "subscribers.csv, line 3: {unknown}"
  expect complaint(:subscribers, "S2,Juma,1,hill,{name}") == "subscribers.csv, line 3: {unknown}"
  expect complaint(:tickets, "T2,{name},{hour}") == "tickets.csv, line 3: {unknown}"
  expect complaint(:maintenance, "M1,{name},{hour},1970-01-01 00:00")
    == "maintenance.csv, line 2: {unknown}"
}

test "a space that can't be seen doesn't get a subscriber a second credit" {
  expect complaint(:subscribers, "S1{each(" ", "\t", "\u{a0}")},Amina,1,hill,")
    == `subscribers.csv, line 3: "S1" is listed twice`
}

// Each row has ways to write what a reader sees as the same thing.
const spellings: List<List<Text>> = [
  ["", "\u{200b}", "\u{feff}", "\u{200e}", "\u{ad}", "\u{2060}", "\u{fe0f}", "\u{1}"],
  ["Kĩ", "Ki\u{303}", "K\u{200d}ĩ", "Ki\u{34f}\u{303}"],
  [" ", "\u{a0}", "\u{202f}", "\t", " \u{200b} "],
  ["1", "1\u{200f}", "1 \u{200b}"],
]

fn spelled(choices: [u8; 4]) -> Text {
  List.filled_by(4, at => copy spellings[at][Int(choices[at]) % spellings[at].size]).join("")
}

test "no subscriber or equipment is listed twice, however it's written" (
  one: [u8; 4],
  other: [u8; 4],
) {
  (first, second) = (spelled(one), spelled(other))
  expect complaint(:subscribers, "{first},,1,hill,\n{second},,1,hill,")
    == "subscribers.csv, line 4: \"{second}\" is listed twice"
  expect complaint(:network, "{first},hill,\n{second},hill,")
    == "network.csv, line 5: \"{second}\" is listed twice"
}

test "ids that a reader can tell apart are both kept, as they're written" (choices: [u8; 4]) {
  (first, second) = (spelled(choices), each("Ki 1", "kĩ 1", "Kĩ1", "Kĩ-1", "Kĩ 01", "Kĩ ¹"))
  text = "{sample(:subscribers)}{first},,1,hill,\n{second},,1,hill,"
  expect with_file(:subscribers, text).subscribers.map(kept => kept.id) == ["S1", first, second]
  expect complaint(:network, "{first},hill,\n{second},hill,") == ""
}

test "a column that's there twice isn't guessed at" {
  expect with_file(
    :tickets,
    "ticket,equipment,start,end,{each("end", " End", "end\u{200b}")}\n",
  ) fails Mistake { line: 1, .. }
}

test "two columns of notes are ignored, as one is" {
  text = "ticket,Note,equipment,start,end,Note\nT1,mast,hill,1970-01-01 01:00,1970-01-01 02:00,wind"
  expect with_file(:tickets, text).events == with_file(:tickets, sample(:tickets)).events
}

test "other columns change nothing, wherever they are and whatever they're called" (
  file: File,
  others: List<(u8, u8)>,
) {
  headings = ["note", "Note", " note", "", "end date"]
  var table_cells = csv.rows(sample(file), ',')
  for (position, choice) in others {
    for line, edit cells in table_cells {
      cell = if line == 0 { headings[Int(choice) % headings.size] } else { "other" }
      cells.insert(Int(position) % (cells.size + 1), cell)
    }
  }

  widened = table_cells.map(cells => cells.join(",")).join("\n")
  expect rows_of(file, widened) == rows_of(file, sample(file))
}

test "a row with more or fewer cells than the header is refused" {
  row = each("S1,2999,hill,,Amina", "S1,2999,hill,,Wanjiru, Amina,paid")
  text = "subscriber,monthly_fee,tower,backup_towers,name,note\n{row}"
  expect with_file(:subscribers, text) fails Mistake {
    line: 2,
    message: "a row has a different number of cells than the header",
    ..,
  }
}

test "a missing column is reported on the header's own line" {
  expect with_file(:tickets, "\n\nticket,equipment,start\n") fails Mistake { line: 3, .. }
}

test "a damaged file is read or refused, and never panics" (file: File, position: u8, byte: u8?) {
  var damaged = copy sample(file).bytes
  at = Int(position) % damaged.size
  if byte is some(new_byte) { damaged[at] = new_byte } else { damaged.truncate(at) }
  _ = with_file(file, damaged.utf8_lossy()) catch Mistake(_) { return }
}

fn dated(lines: [Text]) -> List<Subscriber> {
  header = "subscriber,service_start,service_end,name,monthly_fee,tower,backup_towers"
  text = lines.map(line => "\n{line},Amina,1,hill,").join("")
  with_file(:subscribers, header + text).subscribers
}

test "a service date has to be a time, and the end has to be after the start" {
  expect dated(["S,1970-01-01 01:00,1970-01-01 {each("01:00", "00:59")}"]) fails Mistake {
    line: 2,
    message: "service_end has to be after service_start",
    ..,
  }

  expect dated(["S,1970-01-01,"]) fails Mistake {
    line: 2,
    message: "service_start has to be a time, such as 2026-11-03 14:05",
    ..,
  }
}

test "a blank date is no bound, even at the ends of the calendar" {
  expect dated(["S,,0001-01-01 00:00", "S,9999-12-31 23:59, "])[0].terms.size == 2
}

test "ids that only look alike are refused, even for different times" {
  expect dated(["S,,1970-01-01 00:00", "S\u{200b},1970-01-01 00:00,"]) fails Mistake {
    line: 3,
    message: "\"S\u{200b}\" is listed twice",
    ..,
  }
}

test "a service date's column can't be there twice" {
  header = "subscriber,name,monthly_fee,tower,backup_towers,service_end,Service_end"
  expect with_file(:subscribers, header) fails Mistake { line: 1, .. }
}

// Each row has its id, its start and its length. A bound at 0 or from 12 on is left blank.
test "rows are put in order of time, and the first that shares a minute is refused" (
  drawn: [(u8, u8, u8); 6],
) {
  var lines = List<Text>(), taken = Map<Text, Set<Int>>()
  for at, (who, position, length) in drawn {
    (id, start) = ("S{who % 3}", Int(position % 12))
    end = min(start + 1 + length % 3, 12)
    bounds = [start, end].map(bound => if bound % 12 == 0 { "" } else { clock.text(bound) })
    lines.push("{id},{bounds.join(",")}")
    for minute in start..end {
      if not taken.get_or_insert(id, Set()).add(minute) {
        message = "\"{id}\" already has a row for some of this time"
        expect dated(lines + [lines[0]]) fails Mistake { file: :subscribers, line: at + 2, message }
        return
      }
    }

    read_back = dated(lines).map(subscriber => {
      spans = subscriber.terms.map(term => term.span.within(Span { start: 0, end: 12 }))
      (subscriber.id, spans.flat_map(span => List.filled_by(span.minutes(), n => span.start + n)))
    })

    expect read_back == taken.map((each_id, minutes) => (copy each_id, minutes.keys().sorted()))
  }
}

// Ways to write the parts of a date's heading, which keep its letters at the front.
const before_words: List<Text> = ["", " ", "_", "*", "2. ", "\u{200b}", "\u{201c}"]
const between_words: List<Text> = ["_", "", " ", "-", ".", "__", " / ", "\u{a0}", "\u{2013}", "\n"]
const after_words: List<Text> = ["", "s", "ed", " Date", "_at", " (EAT)", "2", ":", " "]

fn pick(ways: [Text], choice: u8) -> Text { ways[Int(choice) % ways.size] }

// Returns the span of a subscriber who has a date in the minute 60 under each of the headings.
fn span_under(headings: [Text]) -> Span {
  header = "\nsubscriber,name,monthly_fee,tower,backup_towers,\"{headings.join("\",\"")}\""
  row = "S,Amina,1,hill,{",1970-01-01 01:00".repeat(headings.size)}"
  with_file(:subscribers, "{header}\n{row}").subscribers[0].terms[0].span
}

test "a date is read or refused, and never ignored, however its heading is written" (
  choices: [u8; 3],
  is_capital: [Bool; 12],
) {
  (word, span) = each(
    ("start", Span { ..clock.all_time, start: 60 }),
    ("end", Span { ..clock.all_time, end: 60 }),
  )
  var letters = ""
  for at, letter in "service{word}".bytes {
    letters.push_char(Char(if is_capital[at] { letter.upper_ascii() } else { letter }))
  }

  heading = pick(before_words, choices[0])
    + letters[..7]
    + pick(between_words, choices[1])
    + letters[7..]
    + pick(after_words, choices[2])
  column = "service_{word}"
  if heading.replace("\u{200b}", "").trim().lower_ascii() == column {
    expect span_under([heading]) == span
  } else {
    message = "the heading \"{heading.trim()}\" has to be {column}"
    expect span_under(["note", heading]) fails Mistake { file: :subscribers, line: 2, message }
    expect span_under([heading, column]) == span
  }
}

test "a heading whose letters begin some other way is ignored" {
  heading = each("End", "End of service", "service", "service_en", "services_end", "é service end")
  expect span_under([heading]) == clock.all_time
}

test "only subscribers.csv has dates whose heading could be mistaken" {
  expect with_file(:tickets, "ticket,equipment,start,end,Service End").events.tickets == []
}
