// Four rows, with the columns in an order that begins at `first_column`.
fn grid(file: File, first_column: Int) -> List<List<Text>> {
  names = file.columns.map(column => copy column.name)
  columns = List.filled_by(names.size, at => copy names[(first_column + at) % names.size])
  [columns] + List.filled_by(4, row => columns.map(column => "{column} {row}"))
}

// A quote stands before a cell's text or after it, or in its place, as a ditto mark does.
table quoted(text: Str, way: Int) -> Text {
  _ | 0 => "\"{text}"
  _ | 1 => "{text}\""
  _ | 2 => "\""
  _ | 3 => "\" "
  _ | _ => " \""
}

fn refused_line(file: File, text: Str) -> Int? {
  _ = rows_of(file, text) catch Mistake(mistake) { return mistake.line }
  none
}

fn second_row_with(file: File, column: Int, quoted: Str) -> Row {
  var lines = grid(file, 0)
  lines[2][column] = "\"{quoted}\""
  rows_of(file, lines.map(cells => cells.join(",")).join("\n"))[1]
}

test "two stray quotes in the columns that are used never lose a row" (
  file: File,
  first_column: u8,
  places: [(u8, u8); 2],
) {
  var lines = grid(file, first_column)
  [opened, closed] = places
      .map(((row, column)) => (1 + row % 4, Int(column) % lines[0].size))
      .sorted()
    else panic("there are two")
  lines[opened.0][opened.1].insert(0, "\"")
  lines[closed.0][closed.1].add("\"")
  text = lines.map(cells => cells.join(",")).join(each("\n", "\r\n"))
  read_rows = rows_of(file, text) catch Mistake(mistake) {
    expect mistake.file == file and mistake.line == opened.0 + 1 and opened != closed
    return
  }

  expect read_rows.size == 4
}

test "quotes in two of the cells that are used are refused at one of their lines, wherever they are" {
  (file, line_end) = (each(File.all), each("\n", "\r\n"))
  (first_way, second_way) = (each(0..5), each(0..5))
  width = file.columns.size
  for first in width..2 * width {
    for second in first + 1..5 * width {
      var lines = grid(file, 0)
      for (at, way) in [(first, first_way), (second, second_way)] {
        edit cell = lines[at / width][at % width]
        cell = quoted(cell, way)
      }

      text = lines.map(cells => cells.join(",")).join(line_end)
      expect refused_line(file, text) is some(line) and (line == 2 or line == 1 + second / width)
    }
  }
}

test "a line break is refused inside any cell that's used, and trimmed from its ends" {
  (file, line_break) = (each(File.all), each("\n", "\r\n", "\r"))
  for at, column in file.columns {
    message = "{column.name} has a line break in it, so look for a stray quote"
    expect second_row_with(file, at, "a{line_break}b") fails Mistake { file, line: 3, message }
    expect second_row_with(file, at, " {line_break}a b{line_break}").cell(column) == "a b"
  }
}

test "a cell that's used can't have both a comma and a line break, even at its edge" {
  (file, line_break) = (each(File.all), each("\n", "\r\n", "\r"))
  for at, column in file.columns {
    message = "{column.name} has a line break in it, so look for a stray quote"
    for text in ["a,b{line_break}", " {line_break}a,b", ",{line_break} "] {
      expect second_row_with(file, at, text) fails Mistake { file, line: 3, message }
    }

    expect second_row_with(file, at, "a, b").cell(column) == "a, b"
  }
}
