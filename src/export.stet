// Reads the library's export, a CSV file that has a row for each track.
import unicode
import ./lengths { TrackSeconds }
import ./sheets { BadCell, Refused }

// `id` is empty if the export has none, and then albums are told apart by their titles.
pub data Album { title: Text, id: Text = "" }

pub data Track {
  album: Album,
  disc: Size = 1,
  number: Size,
  composer: Text,
  title: Text,
  performers: Text,
  seconds: TrackSeconds,
  year: Int? = none,  // when it was recorded
  isrc: Text = "",
  id: Text = "",
}

// An export may repeat a row under another id.
pub fn Track.without_id(self) -> Track {
  // The claims that no track is lost compare these, so nothing else may be left out.
  claim Track { ..result, id: @id } == self

  Track { ..self, id: "" }
}

// Keeps the first of each repeated row.
pub fn without_repeats(take tracks: List<Track>) -> List<Track> {
  claim every kept in result { (old tracks).has(kept) }
  claim every track in old tracks {
    any kept in result { kept.without_id() == track.without_id() }
  }

  var seen = Set<Track>(), distinct = List<Track>()
  for track in take tracks {
    invariant every row in seen {
      any kept in distinct { kept.without_id() == row }
    }

    if seen.add(track.without_id()) { distinct.push(track) }
  }

  distinct
}

table Column | is_required: Bool | headings: Str {
  album      | true              | "album, album title, titre album"
  album_id   | false             | "album id, id album, upc, ean"
  disc       | false             | "disc, disc number, disque, cd"
  track      | true              | "track, track number, piste"
  composer   | true              | "composer, compositeur"
  title      | true              | "title, track title, titre"
  performers | true              | "performers, credits, artists, interpretes, artistes"
  duration   | true              | "duration, length, duree"
  recorded   | false             | "recorded, recording year, enregistrement, annee enregistrement"
  isrc       | false             | "isrc"
  id         | false             | "id, track id, id piste"
}

const columns = Column.all.map(each => sheets.Column {
  name: each.name,
  is_required: each.is_required,
  headings: each.headings,
})

// A file with any mistake is refused whole. A row that was skipped could be the only sign of a
// movement, and performances that lack that movement would then pass for complete.
pub fn read_tracks(bytes: [u8]) -> List<Track> fails Refused {
  sheet = sheets.read(bytes, columns, "track", read_track)
  if not sheet.mistakes.is_empty() { fail sheets.refusal(sheet.mistakes) }
  take sheet.rows
}

fn cell_in(row: sheets.Row, column: Column) -> Text { row.cell(Int(column)) }

fn read_track(row: sheets.Row) -> Track fails BadCell {
  // A track is as long as its row says, rounded up to the second.
  claim if succeeds {
    result.seconds == lengths.seconds_written(cell_in(row, :duration).bytes)
  }

  title = cell_in(row, :title)
  if title.is_empty() { fail BadCell { reason: "the title is empty" } }
  duration = cell_in(row, :duration)
  disc = cell_in(row, :disc)
  recorded = cell_in(row, :recorded)
  Track {
    album: Album { title: cell_in(row, :album), id: cell_in(row, :album_id) },
    disc: if disc.is_empty() { 1 } else { read_position(disc, "disc") },
    number: read_position(cell_in(row, :track), "track"),
    composer: cell_in(row, :composer),
    title,
    performers: cell_in(row, :performers),
    seconds: lengths.parse(duration)
      else fail BadCell { reason: "the duration \"{duration}\" isn't a length such as 7:22" },
    year: if recorded.is_empty() { none } else { read_year(recorded) },
    isrc: cell_in(row, :isrc).upper_ascii().replace("-", ""),
    id: cell_in(row, :id),
  }
}

// Reads 3, or 3/12 as taggers write it.
fn read_position(cell: Str, what: Str) -> Size fails BadCell {
  if cell.cut('/').0.parse_digits(10) is some(number) and Size.of(number) is some(position) {
    return position
  }

  fail BadCell { reason: "the {what} \"{cell}\" isn't a number" }
}

// Finds the year in 1974, 1974-03-29 or 29/03/1974.
fn read_year(cell: Str) -> Int fails BadCell {
  for digits in unicode.split_where(cell, char => not char.is_digit()) {
    if digits.size == 4 and digits.to_int() is some(year) { return year }
  }

  fail BadCell { reason: "the recording date \"{cell}\" has no year" }
}
