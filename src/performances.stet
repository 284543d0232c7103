// A performance of a work as one album issues it, and whether it's complete.
import ./composers { Composer }
import ./credits
import ./lengths { Gap }
import ./movements { Outline, Span }
import ./numbering { Number }
import ./placing
import ./takes { Take }
import ./titles { Title }
import ./works { Row }

// What says which movements a work has. `alone` is for a listed movement that's a work of its own.
pub type Basis = albums | listed(Frozen<Row>) | alone

// In a listed work, what a track holds comes from the row and its own take, and nothing else.
pub spec fn Basis.places(self, outline: Outline, played: Take, spans: [Span?]) -> Bool {
  spans.size == played.entries.size and match self {
    :albums => outline.places(played.entries, spans)
    :listed(row) =>
      outline.movements.size == row.movements.size and spans == placing.spans_of(row, played)
    :alone => outline.movements.size == 1 and plays_through(spans, 1)
  }
}

pub data Work {
  id: Size,  // Two works may have the same title.
  composer: Composer,
  title: Text,
  outline: Outline,
  basis: Basis,
  keywords: List<Text>,  // from its composer and every spelling of its title
}

// A performance under this length is incomplete.
pub fn Work.shortest_seconds(self) -> Int {
  if @basis is :listed(row) { row.shortest_seconds else 0 } else { 0 }
}

pub type Performance {
  pub readonly work: Frozen<Work>,
  pub readonly tracks: Take,
  // The movements that each track holds, or none if that couldn't be told.
  pub readonly spans: List<Span?>,
  pub readonly seconds: Int,
  pub readonly is_complete: Bool,
}
  claim @spans.size == @tracks.entries.size
  claim @work.basis.places(@work.outline, @tracks, @spans)
  claim @seconds == @tracks.entries.sum(entry => entry.track.seconds)
  claim @is_complete == @has_all_of_work()

// Worded from the tracks, and not from the totals that a Performance keeps.
pub spec fn Performance.has_all_of_work(self) -> Bool {
  plays_through(@spans, @work.outline.movements.size)
    and if @work.basis is :listed(row) and row.shortest_seconds is some(shortest) {
      @tracks.entries.sum(entry => entry.track.seconds) >= shortest
    }
}

// The first track starts the work, each goes on from the one before it, and the last ends it.
pub spec fn plays_through(spans: [Span?], movement_count: Int) -> Bool {
  spans.size > 0 and is_unbroken(spans) and end_of(spans[spans.size - 1]) == movement_count
}

// A later part comes straight after the part before it. Any other track starts a new movement.
spec fn is_unbroken(spans: [Span?]) -> Bool {
  every at in 0..spans.size {
    spans[at] is some(span) and match span.share {
      :whole | :part(1) => span.start == if at == 0 { 0 } else { end_of(spans[at - 1]) }
      :part(part) => at > 0
        and spans[at - 1] is some(before)
        and before.start == span.start
        and before.end == span.end
        and before.share is :part(earlier)
        and earlier + 1 == part
      :fragment => false
    }
  }
}

// A first part doesn't end its movement.
spec fn end_of(span: Span?) -> Int {
  if span is some(held) and held.share is not :part(1) { held.end } else { -1 }
}

// A movement that's in parts is counted at its first.
spec fn holds(span: Span?, movement: Int) -> Bool {
  span is some(held) and held.start <= movement < held.end and held.share is :whole | :part(1)
}

// What a listener would notice: a movement left out or played twice, or a track that's no movement.
pub proof fn each_movement_is_heard_once(performance: Performance, movement: Int) {
  require performance.is_complete, 0 <= movement < performance.work.outline.movements.size
  claim performance.spans.count(span => holds(span, movement)) == 1
  claim every span in performance.spans { span is not none }

  heard_once_so_far(
    performance.spans, performance.work.outline.movements.size, movement, performance.spans.size,
  )
}

proof fn heard_once_so_far(spans: [Span?], movement_count: Int, movement: Int, played: Int) {
  require plays_through(spans, movement_count), 0 <= movement, 1 <= played <= spans.size
  claim spans[played - 1] is some(last)
    and spans[..played].count(span => holds(span, movement))
      == if movement < last.end { 1 } else { 0 }

  if played > 1 {
    heard_once_so_far(spans, movement_count, movement, played - 1)
  }
}

// No track of a complete performance has a movement that belongs before an earlier track's. Two
// tracks only share one if they're its parts, in order.
pub proof fn movements_are_heard_in_order(performance: Performance, earlier: Int, later: Int) {
  require performance.is_complete, 0 <= earlier < later < performance.spans.size
  claim performance.spans[earlier] is some(first)
    and performance.spans[later] is some(second)
    and (first.end <= second.start
      or (first.start == second.start
        and first.end == second.end
        and first.share is :part(part)
        and second.share is :part(later_part)
        and part < later_part))

  if later > earlier + 1 {
    movements_are_heard_in_order(performance, earlier, later - 1)
  }
}

// Or a movement stops after its first part, or goes on without one.
pub proof fn no_part_stands_alone(performance: Performance, at: Int, span: Span) {
  require performance.is_complete, performance.spans.get(at) == some(some(span))
  claim span.share is not :fragment
  claim if span.share is :part(part) {
    beside = if part == 1 { at + 1 } else { at - 1 }
    0 <= beside < performance.spans.size
      and performance.spans[beside] is some(other)
      and other.start == span.start
      and other.share is :part(other_part)
      and other_part == if part == 1 { 2 } else { part - 1 }
  }
}

// What a track's title says, if it has a numeral.
spec fn Performance.number_at(self, at: Int) -> Number? {
  @work.outline.number_in((try @tracks.entries.get(at)).title, @tracks.entries)
}

// Some track's numeral covers this movement, or a part of it if `part` is none. A track that has no
// numeral may be any movement, as far as these proofs know.
spec fn Performance.may_play(self, section: Int, count: Int, part: Int?) -> Bool {
  any at in 0..@tracks.entries.size {
    if @number_at(at) is some(number) {
      number.section == section
        and number.numeral.first <= count <= number.numeral.last
        and if part is some(wanted) and number.numeral.part is some(held) { held == wanted }
    }
  }
}

// What a presenter would notice in the titles of a work that isn't listed: another album has a IV,
// and this one lacks IV or III.
pub proof fn no_numeral_is_missing(
  whole: Performance,
  other: Performance,
  at: Int,
  known: Number,
  count: Int,
) {
  require whole.work.basis is :albums
  require whole.is_complete, whole.work == other.work, other.number_at(at) == known
  require 1 <= count <= known.numeral.last
  claim whole.may_play(known.section, count, none)

  all = whole.work.outline.movements
  prove numbering.has_movement(all, known.section, count)
  if all.find_where(movement => movement.is_at(known.section, count)) is some(position) {
    some_title_covers(whole, position)
  }
}

// Or another album has a IVc, and this one stops at IVb.
pub proof fn no_part_is_missing(
  whole: Performance,
  other: Performance,
  at: Int,
  known: Number,
  part: Int,
) {
  require whole.work.basis is :albums
  require whole.is_complete, whole.work == other.work, other.number_at(at) == known
  require known.numeral.part is some(finest) and 1 <= part <= finest
  claim whole.may_play(known.section, known.numeral.first, part)

  (all, count) = (whole.work.outline.movements, known.numeral.first)
  prove numbering.has_part(all, known.section, count, part)
  if all.find_where(each => each.is_at(known.section, count) and each.part() == part)
      is some(position) {
    some_title_covers(whole, position)
  }
}

proof fn some_title_covers(whole: Performance, position: Int) {
  require whole.work.basis is :albums
  require whole.is_complete, 0 <= position < whole.work.outline.movements.size
  require whole.work.outline.movements[position].place is :numbered(_)
  claim any at in 0..whole.tracks.entries.size {
    if whole.number_at(at) is some(number) {
      number.covers(whole.work.outline.movements[position].place)
    }
  }

  each_movement_is_heard_once(whole, position)
}

// Or a numeral comes twice, or before a lower one.
pub proof fn numerals_only_rise(
  whole: Performance,
  earlier: Int,
  later: Int,
  one: Number,
  other: Number,
) {
  require whole.work.basis is :albums
  require whole.is_complete, earlier < later
  require whole.number_at(earlier) == one, whole.number_at(later) == other
  claim one.section < other.section
    or (one.section == other.section and one.numeral.last < other.numeral.first)
    or (one.section == other.section
      and one.numeral.last == other.numeral.first
      and one.numeral.part is some(part)
      and other.numeral.part is some(later_part)
      and part < later_part)

  all = whole.work.outline.movements
  movements_are_heard_in_order(whole, earlier, later)
  prove movements.is_span_of(whole.spans[earlier], one, all) and numbering.knows(all, one)
  prove movements.is_span_of(whole.spans[later], other, all) and numbering.knows(all, other)

  // The earlier track holds some of its last movement, and the later one some of its first.
  numbering.holds_some_of(all, one, one.numeral.last)
  numbering.holds_some_of(all, other, other.numeral.first)
}

// What a presenter would notice in a listed work: a V of four, or a numeral that's missing though
// every track has one.
pub proof fn numerals_match_the_list(whole: Performance, row: Frozen<Row>, count: Int) {
  require whole.is_complete, whole.work.basis == :listed(row), 1 <= count <= row.movements.size
  require placing.goes_by_numerals(row, whole.tracks.entries)
  claim every entry in whole.tracks.entries {
    if placing.numeral_in(row, entry.title, whole.tracks.entries) is some(numeral) {
      numeral.last <= row.movements.size
    }
  }

  claim any entry in whole.tracks.entries {
    if placing.numeral_in(row, entry.title, whole.tracks.entries) is some(numeral) {
      numeral.first <= count <= numeral.last
    }
  }

  each_movement_is_heard_once(whole, count - 1)
}

// Or it ends at IVb, and its album goes on to IVc.
pub proof fn no_sequel_is_left_out(whole: Performance, next: Title) {
  require whole.is_complete, whole.work.basis is :listed(_), whole.tracks.next_titles.has(next)
  claim not placing.is_sequel(next, whole.spans[whole.spans.size - 1])
}

// The same tracks, before the same next title, get the same verdict from a row, whatever else the
// library has.
pub proof fn other_albums_have_no_say(one: Performance, other: Performance) {
  require one.work.basis is :listed(_), one.work.basis == other.work.basis
  require one.tracks == other.tracks
  claim one.is_complete == other.is_complete
}

pub fn Performance.new(
  take work: Frozen<Work>,
  take tracks: Take,
  take spans: List<Span?>,
) -> Performance {
  require spans.size == tracks.entries.size
  proved require work.basis.places(work.outline, tracks, spans)

  seconds = tracks.entries.sum(entry => Int(entry.track.seconds))
  Performance {
    seconds,
    is_complete: is_whole(spans, work.outline.movements.size)
      and seconds >= work.shortest_seconds(),
    work,
    tracks,
    spans,
  }
}

pub fn is_whole(spans: [Span?], movement_count: Size) -> Bool {
  claim result == plays_through(spans, movement_count)

  var before: Span? = none
  for at, span in spans {
    invariant is_unbroken(spans[..at]) and before == if at == 0 { none } else { spans[at - 1] }

    held = span else return false
    if not comes_in_turn(before, held) { return false }
    before = held
  }

  before is some(last) and last.share != :part(1) and last.end == movement_count
}

// Whether a track with this span may follow that one, or start the work if there's none before it.
fn comes_in_turn(before: Span?, span: Span) -> Bool {
  match span.share {
    :whole | :part(1) => before?.share != :part(1) and span.start == (before?.end else 0)
    :part(part) => part > 1 and before == Span { ..span, share: :part(part - 1) }
    :fragment => false
  }
}

// Says why it isn't complete, or returns none if it is.
pub fn Performance.flaw(self) -> Text? {
  if @is_complete { return none }
  shortest = @work.shortest_seconds()
  if @seconds >= shortest { return @flaw_in_movements() }
  too_short = "shorter than {lengths.format(shortest)}"
  if is_whole(@spans, @work.outline.movements.size) { return too_short }
  "{@flaw_in_movements()}; {too_short}"
}

fn Performance.flaw_in_movements(self) -> Text {
  if @tracks.entries.any(entry => entry.title.is_excerpt) { return "an excerpt" }
  if @spans.has(none) { return "can't tell which movement a track is" }

  var lacking = List<Text>(), repeated = List<Text>()
  for at, movement in @work.outline.movements {
    name = movement.shown
    shares = @spans.filter_map(span => {
      held = try span
      if held.start <= at < held.end { held.share } else { none }
    })

    if shares.count(share => share is :whole | :part(1)) > 1 {
      repeated.push(if name.is_empty() { "the title" } else { name })
    } else if shares.is_empty() {
      lacking.push(name)
    } else if not is_whole(shares.map(share => Span { start: 0, end: 1, share }), 1) {
      lacking.push("part of {name}")
    }
  }

  if not lacking.is_empty() { return "lacks {lacking.join(", ")}" }
  if not repeated.is_empty() { "repeats {repeated.join(", ")}" } else { "out of order" }
}

// The time at which its last track ends.
pub fn Performance.seconds_on_air(self, gap: Gap) -> Int {
  @seconds + gap * (@tracks.entries.size - 1)
}

// Everyone who takes part, once each.
pub fn Performance.performers(self) -> Text {
  everyone = credits.merge(@tracks.entries.map(entry => entry.track.performers))
  if everyone.is_empty() { "(no credits)" } else { everyone }
}

pub fn Performance.year(self) -> Int? { @tracks.entries[0].track.year }
