// Reads the library's export, a CSV file that has a row for each track.
import csv
import text_search
import unicode
import ./lengths { TrackSeconds }

// `id` is empty if the export has none, and then albums are told apart by their titles.
pub data Album { title: Text, id: Text = "" }

pub data Track {
  album: Album,
  disc: Size = 1,
  number: Size,
  composer: Text,
  title: Text,
  performers: Text,
  seconds: TrackSeconds,
  year: Int? = none,  // when it was recorded
  isrc: Text = "",
  id: Text = "",
}

// An export may repeat a row under another id.
pub fn Track.without_id(self) -> Track {
  // The claims that no track is lost compare these, so nothing else may be left out.
  claim Track { ..result, id: @id } == self

  Track { ..self, id: "" }
}

// Keeps the first of each repeated row.
pub fn without_repeats(take tracks: List<Track>) -> List<Track> {
  claim every kept in result { (old tracks).has(kept) }
  claim every track in old tracks {
    any kept in result { kept.without_id() == track.without_id() }
  }

  var seen = Set<Track>(), distinct = List<Track>()
  for track in take tracks {
    invariant every row in seen {
      any kept in distinct { kept.without_id() == row }
    }

    if seen.add(track.without_id()) { distinct.push(track) }
  }

  distinct
}

// A file with any mistake is refused whole. A row that was skipped could be the only sign of a
// movement, and performances that lack that movement would then pass for complete.
pub data Refused { mistakes: List<Text> }

type BadCell { reason: Text }

table Column | is_required: Bool | headings: Str {
  album      | true              | "album, album title, titre album"
  album_id   | false             | "album id, id album, upc, ean"
  disc       | false             | "disc, disc number, disque, cd"
  track      | true              | "track, track number, piste"
  composer   | true              | "composer, compositeur"
  title      | true              | "title, track title, titre"
  performers | true              | "performers, credits, artists, interpretes, artistes"
  duration   | true              | "duration, length, duree"
  recorded   | false             | "recorded, recording year, enregistrement, annee enregistrement"
  isrc       | false             | "isrc"
  id         | false             | "id, track id, id piste"
}

// Where each column is in a row.
type Layout { positions: Map<Column, Size>, width: Size }

pub fn read_tracks(bytes: [u8]) -> List<Track> fails Refused {
  // Until a cell is decoded, it has one character for each of its bytes.
  file = Text.from_latin1(bytes.strip_prefix("\u{feff}") else bytes)
  separator = separator_of(file)
  text = csv.repair(file, separator, csv.Leniency { quotes: :allow_bare, allow_lone_cr: true })
  var reader = csv.reader(text, separator)
  if not next_row(edit reader) { fail Refused { mistakes: ["the file is empty"] } }
  layout = read_layout(reader.row)

  var tracks = List<Track>(), mistakes = List<Text>()
  while next_row(edit reader) {
    if reader.row.all(cell => decode(cell).is_blank()) { continue }
    if layout.has_swallowed_a_row(reader.row, separator) {
      mistakes.push("line {reader.line}: a quote isn't closed before the next track")
      continue
    }

    tracks.push(layout.read_track(reader.row)) catch bad {
      mistakes.push("line {reader.line}: {bad.reason}")
    }
  }

  if not mistakes.is_empty() { fail Refused { mistakes } }
  tracks
}

const separators: List<csv.Separator> = [',', ';', '\t']

// The header decides if it can, since credits that are full of commas would mislead a guess.
fn separator_of(file: Str) -> csv.Separator {
  first_line = file.cut_in(line_breaks).0.replace("\"", "")
  for separator in separators {
    _ = read_layout(first_line.split(separator).map(cell => cell.text())) catch Refused(_) {
      continue
    }

    return separator
  }

  csv.guess_separator(file)
}

fn next_row(edit reader: csv.Reader) -> Bool fails Refused {
  reader.next() catch e {
    fail Refused { mistakes: ["line {e.line}: {e.kind.message()}"] }
  }
}

// What Windows-1252 has in place of Latin-1's control characters, from 0x80 on.
const windows_extras = "€�‚ƒ„…†‡ˆ‰Š‹Œ�Ž��‘’“”•–—˜™š›œ�žŸ".char_list()

// A cell that isn't UTF-8 is taken to be Windows-1252, which is how a French Excel saves it.
fn decode(cell: Str) -> Text {
  if cell.is_ascii() { return cell }
  bytes = cell.chars.map(char => u8(Int(char)))
  if bytes.utf8() is some(text) { return text }
  var text = ""
  for byte in bytes {
    text.push_char(windows_extras.get(Int(byte) - 0x80) else Char(byte))
  }

  text
}

fn read_layout(header: [Text]) -> Layout fails Refused {
  names = header.map(cell => text_search.fold(unicode.trim(decode(cell))).replace("_", " "))
  var positions = Map<Column, Size>(), mistakes = List<Text>()
  for column in Column.all {
    for position, name in names {
      if not column.headings.split_text(", ").has(name) { continue }
      if positions.has(column) { mistakes.push("two columns give the {column.name}") }
      positions[column] = position
    }

    if column.is_required and not positions.has(column) {
      mistakes.push("no column gives the {column.name} (call it one of: {column.headings})")
    }
  }

  if not mistakes.is_empty() { fail Refused { mistakes } }
  Layout { positions, width: header.size }
}

// A column that the export doesn't have reads as empty.
fn Layout.cell(self, row: [Text], column: Column) -> Text {
  position = @positions.get(column) else return ""
  unicode.words(unicode.nfc(decode(row[position]))).join(" ")
}

// A stray quote at the start of a cell takes in every row up to the next quote. A cell may really
// have several lines, so this is only true if its first two would read as tracks without the quote.
fn Layout.has_swallowed_a_row(self, row: [Text], separator: csv.Separator) -> Bool {
  for at, cell in row {
    if not cell.has('\n') and not cell.has('\r') { continue }
    lines = cell.split_in(line_breaks)
      .filter(line => not decode(line).is_blank())
      .map(line => line.split(separator).map(part => part.text()))
    [first, second, ..] = lines else continue
    next = if lines.size == 2 { second + row[at + 1..] } else { second }
    if @is_track(row[..at] + first) and @is_track(next) { return true }
  }

  false
}

const line_breaks = ascii_set("\r\n")

fn Layout.is_track(self, row: [Text]) -> Bool {
  _ = @read_track(row) catch BadCell(_) { return false }
  true
}

fn Layout.read_track(self, row: [Text]) -> Track fails BadCell {
  // A track is as long as its row says, rounded up to the second.
  claim if succeeds {
    result.seconds == lengths.seconds_written(@cell(row, :duration).bytes)
  }

  if row.size != @width {
    fail BadCell { reason: "it has {row.size} cells, and the header has {@width}" }
  }

  title = @cell(row, :title)
  if title.is_empty() { fail BadCell { reason: "the title is empty" } }
  duration = @cell(row, :duration)
  disc = @cell(row, :disc)
  recorded = @cell(row, :recorded)
  Track {
    album: Album { title: @cell(row, :album), id: @cell(row, :album_id) },
    disc: if disc.is_empty() { 1 } else { read_position(disc, "disc") },
    number: read_position(@cell(row, :track), "track"),
    composer: @cell(row, :composer),
    title,
    performers: @cell(row, :performers),
    seconds: lengths.parse(duration)
      else fail BadCell { reason: "the duration \"{duration}\" isn't a length such as 7:22" },
    year: if recorded.is_empty() { none } else { read_year(recorded) },
    isrc: @cell(row, :isrc).upper_ascii().replace("-", ""),
    id: @cell(row, :id),
  }
}

// Reads 3, or 3/12 as taggers write it.
fn read_position(cell: Str, what: Str) -> Size fails BadCell {
  if cell.cut('/').0.parse_digits(10) is some(number) and Size.of(number) is some(position) {
    return position
  }

  fail BadCell { reason: "the {what} \"{cell}\" isn't a number" }
}

// Finds the year in 1974, 1974-03-29 or 29/03/1974.
fn read_year(cell: Str) -> Int fails BadCell {
  for digits in unicode.split_where(cell, char => not char.is_digit()) {
    if digits.size == 4 and digits.to_int() is some(year) { return year }
  }

  fail BadCell { reason: "the recording date \"{cell}\" has no year" }
}
