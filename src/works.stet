// Reads the station's list of works, a CSV file that says what makes each of them whole.
import unicode
import ./sheets { BadCell, Refused, Sheet }
import ./spelling
import ./tokens { Tokens }

pub data Movement {
  names: List<Text>,  // as they're written, or its numeral if the list only gives a count
  // Each has the names of tracks that hold the movement together, as `key_of` gives them.
  ways: List<List<Text>> = [],
  is_played_alone: Bool = false,
} where names.size > 0 and ways.all(way => way.size > 0)

pub data Row {
  line: Int,
  composers: List<Text>,  // names for one composer
  titles: List<Text>,     // names for one work
  movements: List<Movement>,
  shortest_seconds: Int? = none,
} where composers.size > 0 and titles.size > 0 and movements.size > 0

// Whether it names its movements, and doesn't just count them.
pub fn Row.has_names(self) -> Bool { not @movements[0].ways.is_empty() }

// Whether this is one of its names or one of its pieces.
pub fn Movement.is_called(self, key: Text) -> Bool { @ways.any(way => way.has(key)) }

pub fn Row.lists(self, key: Text) -> Bool { @movements.any(movement => movement.is_called(key)) }

table Column | is_required: Bool | headings: Str {
  composer   | true              | "composer, compositeur"
  work       | true              | "work, oeuvre"
  movements  | true              | "movements, mouvements"
  shortest   | false             | "shortest, minimum"
}

const columns = Column.all.map(each => sheets.Column {
  name: each.name,
  is_required: each.is_required,
  headings: each.headings,
})

const max_count = 200

// Bad rows don't make it fail yet. Only the library can tell whether two rows are for one work, and
// all of the mistakes are reported together.
pub fn read_list(bytes: [u8]) -> Sheet<Row> fails Refused {
  sheets.read(bytes, columns, "work", read_row)
}

fn read_row(row: sheets.Row) -> Row fails BadCell {
  Row {
    line: row.line,
    composers: read_names(row.cell(Int(Column.composer)), "composer"),
    titles: read_names(row.cell(Int(Column.work)), "work"),
    movements: read_movements(row.cell(Int(Column.movements))),
    shortest_seconds: read_shortest(row.cell(Int(Column.shortest))),
  }
}

fn read_names(cell: Str, what: Str) -> List<Text> fails BadCell {
  names = cell.split('=').map(name => name.trim().text())
  if names.has("") { fail BadCell { reason: "a {what}'s name is empty" } }
  names
}

fn read_movements(cell: Str) -> List<Movement> fails BadCell {
  if cell.has('|') or cell.chars.any(char => unicode.is_letter(char)) {
    return cell.split('|').map(written => read_movement(written.trim()))
  }

  if cell.parse_digits(10) is some(count) and 1 <= count <= max_count {
    return List.filled_by(count, at => Movement { names: [tokens.format_roman(at + 1)] })
  }

  fail BadCell { reason: "the movements \"{cell}\" aren't a count from 1 to {max_count}, or names" }
}

fn read_movement(written: Str) -> Movement fails BadCell {
  names = read_names(written.trim_prefix("*"), "movement")
  ways = names.map(name => name.split('+').map(piece => key_of(piece)))
  if ways.any(way => way.has("")) { fail BadCell { reason: "a movement's name is empty" } }
  Movement { names, ways, is_played_alone: written.starts_with("*") }
}

// A movement's name without case, accents or punctuation. "Cake-walk" is "Cakewalk", but
// "Menuet I-II" isn't "Menuet III".
pub fn key_of(name: Str) -> Text {
  var key = "", is_after_number = false
  for token in Tokens(unicode.nfkc(name)).items {
    if token.kind is :punctuation and token.text is not ("#" | "♭") { continue }
    is_number = token.kind is :number or tokens.parse_roman(token.text) is not none
    if is_number and is_after_number { key.add(" ") }
    key.add(spelling.without_umlauts(token.text))
    is_after_number = is_number
  }

  key
}

fn read_shortest(cell: Str) -> Int? fails BadCell {
  if cell.is_empty() { return none }
  parse_minutes(cell)
    else fail BadCell { reason: "the shortest length \"{cell}\" isn't one such as 58 or 57:30" }
}

fn parse_minutes(text: Str) -> Int? {
  (minutes, after) = text.cut(':')
  whole = try (try minutes.parse_digits(10)).checked_mul(60)
  digits = after else return whole
  seconds = try digits.parse_digits(10)
  if digits.size <= 2 and seconds < 60 { whole.checked_add(seconds) } else { none }
}
