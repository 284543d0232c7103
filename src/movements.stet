// Works out which movements a work has, from all of its takes, and which of them each track holds.
import ./entries { Entry }
import ./numbering { Movement, Number, Place }
import ./numerals { Count, Numeral }
import ./takes { Take }
import ./titles { Numbers, Title }
import ./tokens

// How much of a listed movement a track has. Parts are counted from 1. A fragment is a named piece
// that lacks the others, or a part whose sequel is in another take. In a work that isn't listed,
// IVa is a movement of the outline.
pub type Share = whole | part(Size) | fragment

// The movements `start..end`, by their positions in the work.
pub data Span { start: Size, end: Size, share: Share = :whole } where start < end

// What numbers its movements from I again, if anything does. In a work of several books, a track
// that names no book may still name a part.
pub type Sections = undivided | acts | books

// All that's known of a work's movements.
pub type Outline {
  // In playing order, each by its numeral or its name. A work in one piece has the one name "".
  pub readonly movements: List<Movement>,
  pub readonly sections: Sections,
}
  claim numbering.are_in_order(@movements)

// A listed work's movements.
pub fn Outline.of_names(names: [Text]) -> Outline {
  claim result.movements.size == names.size

  movements = names.map(shown => Movement { place: :listed, shown })
  Outline { movements, sections: :undivided }
}

pub data Plan {
  outline: Outline,
  // For each track of each take. It's none for an excerpt, or a track that can't be placed.
  spans: List<List<Span?>>,
}

// What a title says among these tracks, which are one performance.
pub spec fn Outline.number_in(self, title: Title, entries: [Entry]) -> Number? {
  number_in(title, @sections, are_in_parts(entries))
}

// Where each act has its own numbers, a numeral says nothing without its act.
spec fn number_in(title: Title, sections: Sections, is_in_parts: Bool) -> Number? {
  numeral = if is_in_parts { (try title.in_part).numeral } else { try title.numeral }
  if sections is :books and title.book is some(book) {
    return Number { section: book.number, numeral, is_book: true }
  }

  section = if is_in_parts { title.section else title.in_part?.part } else { title.section }
  Number { section: if sections is :undivided { 1 } else { try section }, numeral }
}

// The parts in brackets are the work's: there are two tracks or more, every one has such a part,
// and no numeral is repeated.
pub spec fn are_in_parts(entries: [Entry]) -> Bool {
  entries.size >= 2 and every later in 0..entries.size {
    entries[later].title.in_part is some(one) and every earlier in 0..later {
      entries[earlier].title.in_part is some(other)
        and (other.numeral.last < one.numeral.first or one.numeral.last < other.numeral.first)
    }
  }
}

// The outline has all that these tracks' numerals name or imply, and a track that has a numeral
// holds just what that says. An excerpt holds nothing.
pub spec fn Outline.places(self, entries: [Entry], spans: [Span?]) -> Bool {
  is_excerpt = entries.any(entry => entry.title.is_excerpt)
  spans.size == entries.size and every at, entry in entries {
    (if spans[at] is some(span) { span.share is :whole and not is_excerpt })
      and if @number_in(entry.title, entries) is some(number) {
        numbering.knows(@movements, number)
          and (is_excerpt or is_span_of(spans[at], number, @movements))
      }
  }
}

pub spec fn is_span_of(span: Span?, number: Number, movements: [Movement]) -> Bool {
  span is some(held) and every at, movement in movements {
    if movement.place is :numbered(_) {
      (held.start <= at < held.end) == number.covers(movement.place)
    }
  }
}

pub spec fn Plan.places(self, all: [Take]) -> Bool {
  @spans.size == all.size and every at, each in all { @outline.places(each.entries, @spans[at]) }
}

// What a track's title says about its movement. `key` is its name in plain words.
type Label { number: Number?, name: Text, key: Text }

// The numbers that each name has been given.
type Names = Map<Text, List<Number>>

pub fn plan(all: [Take]) -> Plan {
  claim result.places(all)

  books = books_in(all).keys()
  sections = sections_of(all, books)
  is_sectioned = sections is not :undivided
  ambiguous = if books.size > 1 { names_needing_a_book(all) } else { Set() }
  var labels = all.map(each => labels_of(each, sections, ambiguous))
  is_fully_numbered = has_full_numbering(labels, is_sectioned)

  var names = Names()
  for each in labels { learn_names(edit names, each) }
  order = most_telling_first(labels)
  for at in order {
    invariant every position, each in all {
      has_numbers_of(labels[position], each.entries, sections)
    }

    if not is_sectioned { number_by_position(edit labels[at], edit names) }
  }

  var movements = numbered_movements(labels, is_sectioned)
  spec numbered = movements
  places = labels.map(each => places_of(each, names))
  unnumbered = unnumbered_books(all, books, sections)
  for at in order {
    invariant numbering.are_in_order(movements)

    // Beside a fully numbered performance, a stray "Finale" is another name for one of its
    // movements. It's only a new movement if there's no room for that, or it's from another book.
    may_be_aliases = is_fully_numbered
      and labels[at].all(label => label.number is none)
      and has_room(movements, places[at])
      and not all[at].entries.any(
        entry => entry.title.book is some(book) and unnumbered.has(book.number)
      )
    if not may_be_aliases { add_named(edit movements, labels[at], places[at]) }
  }

  // One movement isn't listed as its whole work, so it needs no other acts.
  if movements.size > 1 { add_missing_acts(edit movements, all) }

  // A work in one piece is held by any track that names no movement.
  if movements.is_empty() { movements.push(Movement { place: :named("", 1), shown: "" }) }
  outline = Outline { movements, sections }
  prove every number: Number {
    if numbering.knows(numbered, number) { numbering.knows(outline.movements, number) }
  } by {
    numbering.stays_known(numbered, outline.movements, number)
  }

  prove every at, each in all { outline.can_place(each.entries, places[at]) }
  spans = List.filled_by(all.size, at => outline.spans_of(all[at].entries, places[at]))
  Plan { outline, spans }
}

spec fn has_numbers_of(labels: [Label], entries: [Entry], sections: Sections) -> Bool {
  labels.size == entries.size and every at, entry in entries {
    if number_in(entry.title, sections, are_in_parts(entries)) is some(number) {
      labels[at].number == number
    }
  }
}

spec fn Outline.can_place(self, entries: [Entry], places: [Place]) -> Bool {
  places.size == entries.size and every at, entry in entries {
    if @number_in(entry.title, entries) is some(number) {
      places[at] == :numbered(number) and numbering.knows(@movements, number)
    }
  }
}

fn Outline.spans_of(self, entries: [Entry], places: [Place]) -> List<Span?> {
  claim if @can_place(entries, places) { @places(entries, result) }

  is_excerpt = entries.any(entry => entry.title.is_excerpt)
  places.map(place => if is_excerpt { none } else { span_of(@movements, place) })
}

// The books that the takes show, and how the titles write each.
pub fn books_in(all: [Take]) -> Map<Count, List<Text>> {
  var books = Map<Count, List<Text>>()
  for each in all {
    for entry in each.entries {
      if entry.title.book is some(book) { books.get_or_insert(book.number, []).push(book.written) }
    }
  }

  books
}

// The books that no numbered track can be from.
fn unnumbered_books(all: [Take], books: [Count], sections: Sections) -> List<Count> {
  books.filter(book => not all.any(each => each.entries.any(entry => {
    number_of(entry.title, sections, is_in_parts: false) is not none
      and (entry.title.book?.number else book) == book
  })))
}

// Each book may have a Theme, and a track with no name is a whole book.
fn names_needing_a_book(all: [Take]) -> Set<Text> {
  var first_book = Map<Text, Count>(), keys: Set<Text> = Set.of([""])
  for each in all {
    for entry in each.entries {
      book = entry.title.book else continue
      key = titles.plain_words(entry.title.name).join(" ")
      if first_book.get_or_insert(key, book.number) != book.number { keys.add(key) }
    }
  }

  keys
}

// Numbers that run on through the acts or the books have I only in the first, and get further in
// each. An only book is the whole work.
fn sections_of(all: [Take], books: [Count]) -> Sections {
  (sections, first) = match books.min() {
    some(lowest) if books.size > 1 => (Sections.books, Int(lowest))
    else => (Sections.acts, 1)
  }

  if restarts_in_brackets(all, sections, first) { return sections }
  var highest = Map<Count, Count>()
  for each in all {
    for entry in each.entries {
      Number { section, numeral, .. } =
        number_of(entry.title, sections, is_in_parts: false) else continue
      if section > first and numeral.first == 1 { return sections }
      highest[section] = max(highest.get(section) else 1, numeral.last)
    }
  }

  restarts = highest.any(
    (section, last) => highest.any((later, its_last) => later > section and its_last <= last)
  )
  if restarts { sections } else { :undivided }
}

// Parts in brackets have their own numbers if a later one has a I. That mustn't hide an album that
// numbers the whole work and names no parts.
fn restarts_in_brackets(all: [Take], sections: Sections, first: Int) -> Bool {
  var restarts = false
  for each in all {
    is_in_parts = has_parts_of_work(each.entries)
    for entry in each.entries {
      if entry.title.numeral is none { continue }
      number = number_of(entry.title, sections, is_in_parts) else return false
      restarts = restarts or (number.section > first and number.numeral.first == 1)
    }
  }

  restarts
}

// Whether the parts in brackets are the work's, as in Mahler's Fifth, and not each movement's.
pub fn has_parts_of_work(entries: [Entry]) -> Bool {
  claim result == are_in_parts(entries)

  for at, entry in entries {
    own = entry.title.in_part?.numeral else return false
    is_repeated = entries[..at].any(earlier => {
      earlier.title.in_part?.numeral is some(other)
        and other.first <= own.last
        and own.first <= other.last
    })

    if is_repeated { return false }
  }

  entries.size >= 2
}

// "Prelude in C, BWV 846" and then "Fugue in C, BWV 846" are movements, though neither says so.
pub fn has_titles_as_names(each: Take) -> Bool {
  if each.entries.any(entry => entry.title.says_movement()) { return false }
  names = Set.of(each.entries.map(entry => {
    work = entry.title.work
    titles.plain_words(if entry.title.book is none { work } else { titles.without_book(work) })
  }))

  names.count(words => not words.is_empty()) > 1
}

fn labels_of(each: Take, sections: Sections, ambiguous: Set<Text>) -> List<Label> {
  claim has_numbers_of(result, each.entries, sections)

  titles_are_names = has_titles_as_names(each)
  is_in_parts = has_parts_of_work(each.entries)
  each.entries.map(entry => {
    number = number_of(entry.title, sections, is_in_parts)
    name = if titles_are_names { entry.title.work } else { entry.title.name }
    key = titles.plain_words(name).join(" ")
    if entry.title.book is some(book) and ambiguous.has(key) and (key != "" or number is none) {
      shown = if name == "" { book.written } else { "{book.written}: {name}" }
      return Label { number, name: shown, key: "{book.number}/{key}" }
    }

    Label { number, name, key }
  })
}

fn number_of(title: Title, sections: Sections, is_in_parts: Bool) -> Number? {
  Numbers { section, numeral } = title.numbers(is_in_parts)
  match (sections, title.book) {
    (:undivided, _) => Number { section: 1, numeral: try numeral }
    (:books, some(book)) => Number { section: book.number, numeral: try numeral, is_book: true }
    else => Number { section: try section, numeral: try numeral }
  }
}

// The number of the track at this position, counted from 0.
fn nth(position: Size) -> Number? {
  count = try Count.of(position + 1)
  Number { section: 1, numeral: Numeral { first: count, last: count } }
}

fn has_full_numbering(labels: [List<Label>], is_sectioned: Bool) -> Bool {
  movements = numbered_movements(labels, is_sectioned)
  not movements.is_empty() and labels.any(each => numbers_all(each, movements))
}

fn numbers_all(labels: [Label], movements: [Movement]) -> Bool {
  movements.all(known => labels.any(label => label.number is some(n) and n.covers(known.place)))
}

// How many movements or parts there are in a take that numbers every one, if there's such a take.
pub fn count_numbered(all: [Take]) -> Int? {
  sections = sections_of(all, books_in(all).keys())
  labels = all.map(each => labels_of(each, sections, Set()))
  movements = numbered_movements(labels, sections is not :undivided)
  labels
    .filter_map(each => {
      numerals = each.filter_map(label => label.number?.numeral)
      if numerals.size < each.size or not numbers_all(each, movements) { return none }
      numerals.sum(numeral => numeral.last - numeral.first + 1)
    })
    .min()
}

fn learn_names(edit names: Names, labels: [Label]) {
  for label in labels {
    if label.number is some(number) and not label.key.is_empty() {
      names.get_or_insert(label.key, []).push_unique(number)
    }
  }
}

// The longest takes say most about the order of the movements, and of those, the ones that agree.
fn most_telling_first(labels: [List<Label>]) -> List<Int> {
  sequences = labels.map(each => each.map(label => label.key))
  var counts = Map<List<Text>, Int>()
  for sequence in sequences { counts.increment(sequence) }
  List.filled_by(labels.size, at => at).sorted_by(at => (-labels[at].size, -counts[sequences[at]]))
}

fn number_by_position(edit labels: List<Label>, edit names: Names) {
  // A position never overrules a numeral.
  claim labels.size == old labels.size
  claim every at, label in old labels { label.number is none or labels[at].number == label.number }

  if not fits_by_position(labels, names) { return }
  for position, edit label in labels { label.number = nth(position) }
  learn_names(edit names, labels)
}

// Whether a take with no numerals can be numbered from I. Some name has to confirm it, as "Clair de
// lune" does in third place if another album calls it III, and nothing may contradict it.
fn fits_by_position(labels: [Label], names: Names) -> Bool {
  claim if result {
    every label in labels { label.number is none }
  }

  var is_confirmed = false
  for position, label in labels {
    number = nth(position) else return false
    if label.number is not none or label.key.is_empty() { return false }
    if names.get(label.key) is some(numbers) {
      if not numbers.has(number) { return false }
      is_confirmed = true
    } else if names.any((_, numbers) => numbers.any(other => other.covers(:numbered(number))))
        or labels.count(other => other.key == label.key) > 1 {
      return false
    }
  }

  is_confirmed
}

fn numbered_movements(labels: [List<Label>], is_sectioned: Bool) -> List<Movement> {
  claim numbering.are_in_order(result)
  claim every each in labels {
    every label in each {
      if label.number is some(number) { numbering.knows(result, number) }
    }
  }

  numbers = labels.flat_map(each => each.filter_map(label => label.number))
  numbering.implied_by(Set.of(numbers).keys(), is_sectioned)
}

// A track with no numeral takes the next number that its name has elsewhere.
fn places_of(labels: [Label], names: Names) -> List<Place> {
  // A name never overrules a numeral.
  claim result.size == labels.size
  claim every at, label in labels {
    if label.number is some(own) { result[at] == :numbered(own) }
  }

  var places = List<Place>(), appearances = Map<Text, Int>(), reached = (0, 0, 0)
  for label in labels {
    candidates = (names.get(label.key) else []).sorted_by(number => number.order())
    if (label.number
          else candidates.first_where(each => each.order() > reached)
          else candidates.first())
        is some(number) {
      reached = number.order()
      places.push(:numbered(number))
      continue
    }

    // The same name twice running is one movement played twice.
    is_repeat = places.last() is some(:named(key, _)) and key == label.key
    if not is_repeat { appearances.increment(label.key) }
    places.push(:named(label.key, appearances[label.key]))
  }

  places
}

fn span_of(movements: [Movement], place: Place) -> Span? {
  claim if place is :numbered(number)
      and numbering.are_in_order(movements)
      and numbering.knows(movements, number) {
    is_span_of(result, number, movements)
  }

  start = try movements.find_where(movement => holds(place, movement))
  Span { start, end: (try movements.find_last_where(movement => holds(place, movement))) + 1 }
}

fn holds(place: Place, movement: Movement) -> Bool {
  if place is :numbered(number) { number.covers(movement.place) } else { place == movement.place }
}

// Whether there are movements enough, around the tracks that are placed, for those that aren't.
fn has_room(movements: [Movement], places: [Place]) -> Bool {
  var next = 0, waiting = 0
  for place in places {
    if span_of(movements, place) is some(span) {
      if waiting > 0 and next + waiting > span.start { return false }
      (next, waiting) = (span.end, 0)
    } else {
      waiting += 1
    }
  }

  next + waiting <= movements.size
}

// Adds a take's new names, each beside its neighbor in that take.
fn add_named(edit movements: List<Movement>, labels: [Label], places: [Place]) {
  claim if numbering.are_in_order(old movements) { numbering.are_in_order(movements) }
  claim every movement in old movements { movements.has(movement) }

  var at = places.filter_map(place => span_of(movements, place)).first()?.start else movements.size
  for position, place in places {
    if span_of(movements, place) is some(span) {
      at = span.end
    } else if place is :named(key, _) and not key.is_empty() {
      movements.insert(at, Movement { place, shown: labels[position].name })
      at += 1
    }
  }
}

// An act implies those before it. If no track can be from one of them, a movement that no track
// holds stands for it.
fn add_missing_acts(edit movements: List<Movement>, all: [Take]) {
  claim if numbering.are_in_order(old movements) { numbering.are_in_order(movements) }
  claim every movement in old movements { movements.has(movement) }

  var acts = Set<Int>()
  for each in all {
    for at, entry in each.entries {
      if entry.title.section is some(act) {
        acts.add(act)
      } else if at > 0 or entry.title.numeral is not none {
        return  // It's no overture, so it may be from any act.
      }
    }
  }

  // Where each act has its own numbers, the numerals have implied some acts already.
  for movement in movements {
    if movement.place is :numbered(number) and number.section > 1 {
      acts.extend([1, number.section])
    }
  }

  for act in 1..(acts.keys().max() else 1) {
    if acts.has(act) { continue }
    movements.push(Movement {
      place: :missing_act,
      shown: "act or part {tokens.format_roman(act)}",
    })
  }
}
