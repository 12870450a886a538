// Turns the text of one of the provider's CSV files into rows. It refuses headings that it would
// have to guess at, and stray quotes that would lose a row.
import csv
import unicode

// A file without an optional column reads as if it were blank.
pub table Column | is_optional: Bool {
  equipment      | false
  uplink         | false
  backup_uplinks | false
  subscriber     | false
  name           | false
  monthly_fee    | false
  tower          | false
  backup_towers  | false
  service_start  | true
  service_end    | true
  ticket         | false
  notice         | false
  start          | false
  end            | false
  announced      | false
}

// A file may have other columns too, and they may be in any order.
pub table File | columns: [Column] {
  network      | [:equipment, :uplink, :backup_uplinks]
  subscribers
    | [:subscriber, :name, :monthly_fee, :tower, :backup_towers, :service_start, :service_end]
  tickets      | [:ticket, :equipment, :start, :end]
  maintenance  | [:notice, :equipment, :start, :end, :announced]
}

pub data Mistake { file: File, line: Int, message: Text }

Mistake is Shown {
  fn text(self) -> Text { "{@file.name}.csv, line {@line}: {@message}" }
}

// `cells` are trimmed, and are in the order of the file's `columns`.
pub type Row { file: File, line: Int, cells: List<Text> }

pub fn Row.cell(self, column: Column) -> Str {
  @cells[@file.columns.find(column) else panic("the File table lists the column")]
}

// Returns a cell that has to be filled in.
pub fn Row.text(self, column: Column) -> Str {
  if @cell(column).is_empty() { fail @mistake("{column.name} is blank") }
  @cell(column)
}

pub fn Row.mistake(self, message: Str) -> Mistake { Mistake { file: @file, line: @line, message } }

fn Row.stray_quote(self, column: Column) -> Mistake {
  @mistake("{column.name} has a line break in it, so look for a stray quote")
}

// Leaves out the header, and any row that's blank.
pub fn rows_of(file: File, text: Str) -> List<Row> {
  var all = List<Row>()
  {
    // A named reader would refuse a repeated heading even on columns that are ignored.
    var reader = csv.reader(text, ',')
    if not reader.next() { fail Mistake { file, line: 1, message: "the file is empty" } }
    width = reader.row.size
    positions = column_positions(file, reader.row, reader.line)
    while reader.next() {
      if reader.row.size != width {
        fail csv.ParseError { line: reader.line, kind: :wrong_cell_count }
      }

      if reader.row.all(cell => cell.is_blank()) { continue }
      cells = positions.map(position => if position is some(at) {
        copy unicode.trim(reader.row[at])
      } else {
        ""
      })

      row = Row { file, line: reader.line, cells }
      for rank, column in file.columns {
        if positions[rank] is some(at) and joins_rows(reader.row[at]) {
          fail row.stray_quote(column)
        }
      }

      all.push(row)
    }
  } catch csv.ParseError(e) {
    fail Mistake { file, line: e.line, message: "{e.kind.message()}" }
  }

  all
}

// Two stray quotes make one cell of all the rows between them, and that's still valid CSV. In the
// first or last column, its line break may be at the edge, but it then has a row's commas.
fn joins_rows(untrimmed: Str) -> Bool {
  has_line_break(untrimmed) and (untrimmed.has(',') or has_line_break(unicode.trim(untrimmed)))
}

fn has_line_break(text: Str) -> Bool { text.has('\n') or text.has('\r') }

fn column_positions(file: File, headings: [Text], line: Int) -> List<Size?> {
  names = headings.map(heading => as_seen(heading).lower_ascii())
  file.columns.map(column => {
    if names.count(name => name == column.name) > 1 {
      fail Mistake { file, line, message: "two columns are named {column.name}" }
    }

    position = names.find(column.name)
    if position is none and not column.is_optional {
      fail Mistake { file, line, message: "there's no column named {column.name}" }
    }

    // Otherwise its dates would be ignored, and the file read as if it had none.
    if position is none and headings.first_where(each => resembles(each, column)) is some(heading) {
      fail Mistake {
        file,
        line,
        message: "the heading \"{unicode.trim(heading)}\" has to be {column.name}",
      }
    }

    position
  })
}

fn resembles(heading: Str, column: Column) -> Bool {
  letters(heading).starts_with(letters(column.name))
}

fn letters(text: Str) -> Text {
  var kept = ""
  for char in unicode.lower(as_seen(text)).chars {
    if unicode.is_letter(char) { kept.push_char(char) }
  }

  kept
}

// Leaves out the differences that a spreadsheet doesn't show, and that pasted text often has:
// invisible characters, the kind and number of spaces, and how an accent is encoded.
pub fn as_seen(text: Str) -> Text {
  var visible = ""
  for char in text.chars {
    is_hidden = unicode.is_default_ignorable(char) or char.is_unsafe_to_print()
    if char.is_space() or not is_hidden { visible.push_char(char) }
  }

  unicode.nfc(unicode.words(visible).join(" "))
}
