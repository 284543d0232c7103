// Works out which row of the station's list, if any, names the work that a track is from.
import ./entries { Entry }
import ./export { Album }
import ./identity
import ./numerals { Count }
import ./sheets { Mistake }
import ./subtitles { Division }
import ./titles
import ./works { Row }

// One of a row's names. `subtitle` has the plain words of a subtitle or of an only movement.
data Name { row: Size, work: Text, book: Count?, subtitle: List<Text>, has_movements: Bool }

// For one composer. A row is known by its position among that composer's.
pub type Matcher { by_work: Map<Text, List<Name>>, recognition: identity.Recognition }

pub fn Matcher.new(entries: [Entry], rows: [Row]) -> Matcher {
  names = List.filled_by(rows.size, at => names_in(rows[at], at))
  written = if rows.is_empty() { [] } else { entries.map(entry => entry.title.work) }
  Matcher {
    by_work: names.flatten().group_by(name => name.work),
    recognition: identity.recognize(written, names.map(of_row => of_row.map(name => name.work))),
  }
}

fn names_in(row: Row, position: Size) -> List<Name> {
  has_movements = row.movements.size > 1
  row.titles.filter_map(written => {
    title = try titles.of_work(written, row.composers[0], has_movements)
    Name {
      row: position,
      work: title.work,
      book: title.book?.number,
      subtitle: titles.plain_words(if has_movements { title.subtitle } else { title.name }),
      has_movements,
    }
  })
}

// The rows that are for the same work as an earlier one. Two books may each have a row.
pub fn Matcher.second_rows(self, rows: [Row]) -> List<Mistake> {
  claim if rows.is_empty() { result.is_empty() }

  var seen = Map<(identity.Clue, List<Text>), List<Name>>(), mistakes = Map<Size, Mistake>()
  for name in @by_work.values().flatten().sorted_by(name => name.row) {
    edit earlier = seen.get_or_insert((@recognition.clues[name.work], name.subtitle), [])
    if earlier.first_where(other => other.row != name.row and share_a_book(name, other))
        is some(first) {
      reason = "it's a second row for the work on line {rows[first.row].line}"
      mistakes[name.row] = Mistake { line: rows[name.row].line, reason }
    }

    earlier.push(name)
  }

  mistakes.values()
}

fn share_a_book(one: Name, other: Name) -> Bool {
  one.book is none or other.book is none or one.book == other.book
}

// For tracks that have one clue. They're a work, or a set of works that share a catalog number.
pub type Chooser {
  names: List<Name>,
  division: Division,
  with_headings: Set<Album>,
  only_book: Count?,
  has_one_movement: Bool,
}

// It's none if no row has their clue.
pub fn Matcher.chooser(self, group: [Entry]) -> Chooser? {
  var names = (try @recognition.names.get(group[0].title.work)).flat_map(work => @by_work[work])
  shown = Set.of(group.map(entry => titles.plain_words(entry.title.subtitle))).keys()
  if is_nickname(names, shown) {
    for edit name in names { name.subtitle = [] }
  }

  var with_headings = Set<Album>()
  if shown.size > 1 {
    for album, entries in group.group_by(entry => entry.track.album) {
      if subtitles.are_headings(entries) { with_headings.add(album) }
    }
  }

  books = group.filter_map(entry => entry.title.book?.number) + names.filter_map(name => name.book)
  Chooser {
    division: Division(group),
    with_headings,
    only_book: if Set.of(books).size == 1 { books[0] } else { none },
    has_one_movement: has_one_movement(group),
    names,
  }
}

// A subtitle tells nothing apart if the list has no other row, and the tracks no other subtitle.
fn is_nickname(names: [Name], shown: [List<Text>]) -> Bool {
  names.all(name => name.has_movements and name.row == names[0].row)
    and shown.all(words => words.is_empty() or names.any(name => name.subtitle == words))
}

// Whether all that's known is one named movement, which is then a work, as "Má vlast: Vltava" is.
fn has_one_movement(group: [Entry]) -> Bool {
  group.all(entry => entry.title.numeral is none)
    and Set.of(group.map(entry => titles.plain_words(entry.title.name)))
        .count(words => not words.is_empty())
      == 1
}

pub fn Chooser.row_of(self, entry: Entry) -> Size? {
  book = entry.title.book?.number else @only_book

  // If its own album has them as headings, it's no matter what another makes of the subtitles.
  if @with_headings.has(entry.track.album) { return @row_named([], book) }
  subtitle = if @has_one_movement { entry.title.name } else { entry.title.subtitle }
  @row_named(titles.plain_words(subtitle), book)
    else if @division.work_of(entry).is_empty() { @row_named([], book) } else { none }
}

fn Chooser.row_named(self, subtitle: [Text], book: Count?) -> Size? {
  @names.first_where(
    name => name.subtitle == subtitle and (name.book is none or name.book == book)
  )?.row
}
