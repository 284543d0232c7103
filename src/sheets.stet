// Reads a CSV file with a header, as a spreadsheet saves it.
import csv
import text_search
import unicode

// `headings` has what a header may call it, in lower case and without accents.
pub data Column { name: Text, is_required: Bool, headings: Text }

pub data Refused { mistakes: List<Text> }

pub data BadCell { reason: Text }

pub data Mistake { line: Int, reason: Text }

// What was read from the good rows, and what's wrong with the others.
pub data Sheet<T> { rows: List<T> = [], mistakes: List<Mistake> = [] }

pub fn refusal(mistakes: [Mistake]) -> Refused {
  in_order = mistakes.sorted_by(each => each.line)
  Refused { mistakes: in_order.map(each => "line {each.line}: {each.reason}") }
}

// Where each column is in a row.
type Layout { positions: List<Size?>, width: Size }

pub type Row { pub readonly line: Int, layout: read Layout, cells: [Text] }

// The column is given by its position among those that were asked for. One that the file doesn't
// have reads as empty.
pub fn Row.cell(self, column: Size) -> Text {
  position = @layout.positions[column] else return ""
  unicode.words(unicode.nfc(decode(@cells[position]))).join(" ")
}

// `noun` is what a row stands for. It only fails if the file can't be split into rows, or if its
// header is bad.
pub fn read<T: Owned>(
  bytes: [u8],
  columns: [Column],
  noun: Str,
  read_row: fn(Row) -> T fails BadCell,
) -> Sheet<T> fails Refused {
  // Until a cell is decoded, it has one character for each of its bytes.
  file = Text.from_latin1(bytes.strip_prefix("\u{feff}") else bytes)
  separator = separator_of(file, columns)
  text = csv.repair(file, separator, csv.Leniency { quotes: :allow_bare, allow_lone_cr: true })
  var reader = csv.reader(text, separator)
  if not next_row(edit reader) { fail Refused { mistakes: ["the file is empty"] } }
  layout = read_layout(reader.row, columns)

  var rows = List<T>(), mistakes = List<Mistake>()
  while next_row(edit reader) {
    line = reader.line
    if reader.row.all(cell => decode(cell).is_blank()) { continue }
    has_swallowed = has_swallowed_a_row(reader.row, separator, cells => {
      _ = read_row(layout.row(line, cells)) catch BadCell(_) { return false }
      true
    })

    if has_swallowed {
      mistakes.push(Mistake { line, reason: "a quote isn't closed before the next {noun}" })
      continue
    }

    rows.push(read_row(layout.row(line, reader.row))) catch bad {
      mistakes.push(Mistake { line, reason: bad.reason })
    }
  }

  Sheet { rows, mistakes }
}

const separators: List<csv.Separator> = [',', ';', '\t']

// The header decides if it can, since credits that are full of commas would mislead a guess.
fn separator_of(file: Str, columns: [Column]) -> csv.Separator {
  first_line = file.cut_in(line_breaks).0.replace("\"", "")
  for separator in separators {
    header = first_line.split(separator).map(cell => cell.text())
    _ = read_layout(header, columns) catch Refused(_) { continue }
    return separator
  }

  csv.guess_separator(file)
}

fn next_row(edit reader: csv.Reader) -> Bool fails Refused {
  reader.next() catch e {
    fail Refused { mistakes: ["line {e.line}: {e.kind.message()}"] }
  }
}

// What Windows-1252 has in place of Latin-1's control characters, from 0x80 on.
const windows_extras = "€�‚ƒ„…†‡ˆ‰Š‹Œ�Ž��‘’“”•–—˜™š›œ�žŸ".char_list()

// A cell that isn't UTF-8 is taken to be Windows-1252, which is how a French Excel saves it.
fn decode(cell: Str) -> Text {
  if cell.is_ascii() { return cell }
  bytes = cell.chars.map(char => u8(Int(char)))
  if bytes.utf8() is some(text) { return text }
  var text = ""
  for byte in bytes {
    text.push_char(windows_extras.get(Int(byte) - 0x80) else Char(byte))
  }

  text
}

fn read_layout(header: [Text], columns: [Column]) -> Layout fails Refused {
  names = header.map(cell => text_search.fold(unicode.trim(decode(cell))).replace("_", " "))
  var positions = List<Size?>(), mistakes = List<Text>()
  for column in columns {
    var found: Size? = none
    for position, name in names {
      if not column.headings.split_text(", ").has(name) { continue }
      if found is not none { mistakes.push("two columns give the {column.name}") }
      found = position
    }

    if column.is_required and found is none {
      mistakes.push("no column gives the {column.name} (call it one of: {column.headings})")
    }

    positions.push(found)
  }

  if not mistakes.is_empty() { fail Refused { mistakes } }
  Layout { positions, width: header.size }
}

fn Layout.row(self, line: Int, cells: [Text]) -> Row fails BadCell {
  if cells.size != @width {
    fail BadCell { reason: "it has {cells.size} cells, and the header has {@width}" }
  }

  Row { line, layout: self, cells }
}

// A stray quote at the start of a cell takes in every row up to the next quote. A cell may really
// have several lines, so this is only true if its first two would read as rows without the quote.
fn has_swallowed_a_row(row: [Text], separator: csv.Separator, is_good: fn([Text]) -> Bool) -> Bool {
  for at, cell in row {
    if not cell.has('\n') and not cell.has('\r') { continue }
    lines = cell.split_in(line_breaks)
      .filter(line => not decode(line).is_blank())
      .map(line => line.split(separator).map(part => part.text()))
    [first, second, ..] = lines else continue
    next = if lines.size == 2 { second + row[at + 1..] } else { second }
    if is_good(row[..at] + first) and is_good(next) { return true }
  }

  false
}

const line_breaks = ascii_set("\r\n")
