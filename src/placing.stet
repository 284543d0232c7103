// Works out which of a listed work's movements each track holds. It sees only the work's row and
// one take, with the title that follows it, so no other album has a say.
import ./cuts
import ./entries { Entry }
import ./movements { Share, Span }
import ./numerals { Count, Numeral }
import ./takes { Take }
import ./titles { Numbers, Title }
import ./works { Row }

// What a track's title says about its movement. `key` is empty if it has no name to go by.
data Label { numeral: Numeral?, part: Count?, key: Text, is_variation: Bool = false }
  where numeral is none or part == numeral?.part

type Priority = numerals_first | names_first | names_only

// A part in brackets is left out if it's the work's. Where the row has names, a variation's number
// doesn't count.
pub spec fn numeral_in(row: Row, title: Title, entries: [Entry]) -> Numeral? {
  if row.has_names() and title.variation_names.size > 0 { return none }
  if movements.are_in_parts(entries) { title.in_part?.numeral } else { title.numeral }
}

spec fn has_no_pieces(row: Row) -> Bool {
  every movement in row.movements {
    every way in movement.ways { way.size == 1 }
  }
}

pub spec fn goes_by_numerals(row: Row, entries: [Entry]) -> Bool {
  has_no_pieces(row)
    and (every entry in entries { not entry.title.is_excerpt })
    and not starts_again(entries)
}

// A V of four can't be placed.
pub spec fn is_span_of(
  span: Span?,
  numeral: Numeral,
  movement_count: Int,
  may_be_cut: Bool,
) -> Bool {
  match span {
    none => numeral.last > movement_count
    some(held) => numeral.last <= movement_count
      and held.start == numeral.first - 1
      and held.end == numeral.last
      and if numeral.part is some(part) {
        held.share == :part(part) or (may_be_cut and held.share is :fragment)
      } else {
        held.share is :whole
      }
  }
}

// The title is a later part of the movement that this span is a part of.
pub spec fn is_sequel(title: Title, span: Span?) -> Bool {
  span is some(held)
    and held.share is :part(part)
    and title.numeral is some(numeral)
    and numeral.first == held.end
    and numeral.part is some(later)
    and part < later
}

// Only a take's last part can be cut off from a later one.
spec fn may_be_cut_off(played: Take, at: Int, numeral: Numeral) -> Bool {
  at == played.entries.size - 1
    and numeral.part is some(part)
    and any title in played.next_titles { title.numeral?.part is some(later) and part < later }
}

// A track's span is none if it's an excerpt, or can't be placed.
pub fn spans_of(row: Row, played: Take) -> List<Span?> {
  claim result.size == played.entries.size
  claim if played.entries.any(entry => entry.title.is_excerpt) {
    every span in result { span is none }
  }

  // Where the list has no pieces and the numerals don't start again, they give the positions.
  claim if goes_by_numerals(row, played.entries) {
    every at, entry in played.entries {
      if numeral_in(row, entry.title, played.entries) is some(numeral) {
        is_span_of(result[at], numeral, row.movements.size, may_be_cut_off(played, at, numeral))
      }
    }
  }

  // The last track never passes for the end of a movement that goes on in the album's next.
  claim every title in played.next_titles { not is_sequel(title, result[result.size - 1]) }

  entries = played.entries
  if entries.any(entry => entry.title.is_excerpt) { return List.filled(entries.size, none) }
  if is_whole_work(row, entries) { return [Span { start: 0, end: row.movements.size }] }

  labels = labels_of(row, played)
  priority = if starts_again(entries) {
    Priority.names_only
  } else if has_a_piece(row, labels) {
    Priority.names_first
  } else {
    Priority.numerals_first
  }

  var spans = List<Span?>()
  while spans.size < labels.size {
    spans.append(next_spans(row, labels[spans.size..], spans, priority))
  }

  if spans[spans.size - 1] is some(last)
      and played.next_titles.any(next => continues_movement(row, played, last, next)) {
    spans[spans.size - 1] = Span { ..last, share: :fragment }
  }

  spans
}

// Whether `next` is a later part or piece of the movement in which the take ends.
fn continues_movement(row: Row, played: Take, last: Span, next: Title) -> Bool {
  :part(part) = last.share else return false
  if next.numeral is some(numeral) and numeral.part is some(later) and part < later {
    own = played.entries[played.entries.size - 1].title.numeral
    if numeral.first == last.end or numeral.first == own?.first { return true }
  }

  key = label_of(row, next, movements.has_titles_as_names(played), is_in_parts: false).key
  row.movements[last.start].ways.any(way => part < way.size and way[part..].has(key))
}

// Only its length can show that a track which names no movement has them all.
fn is_whole_work(row: Row, entries: [Entry]) -> Bool {
  entries is [only]
    and not only.title.says_movement()
    and row.shortest_seconds is some(shortest)
    and only.track.seconds >= shortest
}

fn labels_of(row: Row, played: Take) -> List<Label> {
  claim result.size == played.entries.size
  claim every at, entry in played.entries {
    result[at].numeral == numeral_in(row, entry.title, played.entries)
  }

  titles_are_names = movements.has_titles_as_names(played)
  is_in_parts = movements.has_parts_of_work(played.entries)
  played.entries.map(entry => label_of(row, entry.title, titles_are_names, is_in_parts))
}

fn label_of(row: Row, title: Title, is_own_name: Bool, is_in_parts: Bool) -> Label {
  numeral = title.numbers(is_in_parts).numeral
  name = if is_own_name { title.work } else { title.name }

  // "III-IV. Scherzo" has more than its name says.
  key = if numeral?.first == numeral?.last { works.key_of(name) } else { "" }
  if not row.has_names() or title.variation_names.is_empty() {
    return Label { numeral, part: numeral?.part, key }
  }

  // A theme may come before the first variation, so its number isn't its position.
  keys = title.variation_names.map(whole => works.key_of(whole))
  match keys.first_where(whole => row.lists(whole)) {
    some(whole) => Label { numeral: none, part: none, key: whole, is_variation: true }
    none => Label { numeral: none, part: numeral?.part, key, is_variation: true }
  }
}

// Whether a track's name is listed, but not for this movement. Its numeral is then in doubt.
pub fn names_another(row: Row, played: Take, position: Size) -> Bool {
  labels_of(row, played)
    .any(label => row.lists(label.key) and not row.movements[position].is_called(label.key))
}

// The I of a second act isn't the work's first movement, so no numeral there gives a position.
fn starts_again(entries: [Entry]) -> Bool {
  is_in_parts = movements.has_parts_of_work(entries)
  entries.any(entry => {
    Numbers { section, numeral } = entry.title.numbers(is_in_parts)
    numeral?.first == 1
      and ((section else 1) > 1 or entry.title.book?.number != entries[0].title.book?.number)
  })
}

// Whether some track is a piece of a movement, as "Menuet I" is. A name that's also a whole
// movement's only counts beside the other pieces.
fn has_a_piece(row: Row, labels: [Label]) -> Bool {
  claim if has_no_pieces(row) { not result }

  for movement in row.movements {
    for way in movement.ways {
      if way.size == 1 { continue }
      for at, label in labels {
        if not way.has(label.key) { continue }
        is_whole_name = row.movements.any(each => each.ways.has([label.key]))
        if not is_whole_name or starts_with(labels[at..], way) { return true }
      }
    }
  }

  false
}

fn starts_with(labels: [Label], way: [Text]) -> Bool {
  labels.first_items(way.size).map(label => label.key) == way
}

// Places the next track, and with it the other pieces if it's the first of a movement's.
fn next_spans(row: Row, rest: [Label], placed: [Span?], priority: Priority) -> List<Span?> {
  claim 1 <= result.size <= rest.size
  claim if has_no_pieces(row) { result.size == 1 }
  claim if priority is :numerals_first and rest[0].numeral is some(numeral) {
    is_span_of(result[0], numeral, row.movements.size, false)
  }

  label = rest[0]
  if label.numeral is none or priority is not :numerals_first {
    if movement_named(row, label.key, next_movement(placed, label)) is some(position) {
      return shares_of(row.movements[position], rest)
        .map(share => Span { start: position, end: position + 1, share })
    }
  }

  match label.numeral {
    some(numeral) if priority is not :names_only and numeral.last <= row.movements.size => {
      [Span { start: numeral.first - 1, end: numeral.last, share: share_of(label) }]
    }
    none if row.movements.size == 1 and not label.is_variation => [Span { start: 0, end: 1 }]
    else => [none]
  }
}

// The movement whose turn it is. A later part or piece may go on with the one before.
fn next_movement(placed: [Span?], label: Label) -> Size {
  some(some(before)) = placed.last_where(span => span is not none) else return 0
  is_later = before.share is :fragment or (label.part else 1) > 1
  if is_later { before.end - 1 } else { before.end }
}

// Movements that share a name are taken in turn.
fn movement_named(row: Row, key: Text, next: Size) -> Size? {
  var named = List<Size>()
  for position, movement in row.movements {
    if movement.is_called(key) { named.push(position) }
  }

  if named is [only] { only } else { named.first_where(position => position >= next) }
}

// The first of these tracks has one of the movement's names.
fn shares_of(movement: works.Movement, rest: [Label]) -> List<Share> {
  match movement.ways.filter(way => starts_with(rest, way)).map(way => way.size).max() {
    none => [:fragment]
    some(1) => [share_of(rest[0])]
    some(count) => List.filled_by(count, at => Share.part(at + 1))
  }
}

fn share_of(label: Label) -> Share {
  if label.part is some(part) { :part(part) } else { :whole }
}

pub fn cutting_for(row: Row) -> cuts.Cutting {
  keys = row.movements.flat_map(movement => Set.of(movement.ways.flatten()).keys())
  names = if not row.has_names() {
    cuts.Names.unlisted
  } else if Set.of(keys).size < keys.size {
    cuts.Names.shared
  } else {
    cuts.Names.distinct
  }

  cuts.Cutting { movement_count: row.movements.size, names }
}
