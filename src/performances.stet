// A performance of a work as one album issues it, and whether it's complete.
import ./composers { Composer }
import ./credits
import ./movements { Outline, Span }
import ./takes { Take }

pub data Work {
  id: Size,  // Two works may have the same title.
  composer: Composer,
  title: Text,
  outline: Outline,
  keywords: List<Text>,  // from its composer and every spelling of its title
}

pub type Performance {
  pub readonly work: Frozen<Work>,
  pub readonly tracks: Take,
  // The movements that each track holds, or none if that couldn't be told.
  pub readonly spans: List<Span?>,
  pub readonly seconds: Int,
  pub readonly is_complete: Bool,
}
  claim @spans.size == @tracks.entries.size
  claim @work.outline.places(@tracks.entries, @spans)
  claim @seconds == @tracks.entries.sum(entry => entry.track.seconds)
  claim @is_complete == plays_through(@spans, @work.outline.movements.size)

// The first track starts the work, each starts where the one before it ended, and the last ends it.
pub spec fn plays_through(spans: [Span?], movement_count: Int) -> Bool {
  spans.size > 0
    and (every at in 0..spans.size {
      spans[at] is some(span) and span.start == if at == 0 { 0 } else { end_of(spans[at - 1]) }
    })
    and end_of(spans[spans.size - 1]) == movement_count
}

spec fn end_of(span: Span?) -> Int {
  if span is some(held) { held.end } else { -1 }
}

spec fn holds(span: Span?, movement: Int) -> Bool {
  span is some(held) and held.start <= movement < held.end
}

// What a listener would notice: a movement left out or played twice, or a track that's no movement.
pub proof fn each_movement_is_heard_once(performance: Performance, movement: Int) {
  require performance.is_complete, 0 <= movement < performance.work.outline.movements.size
  claim performance.spans.count(span => holds(span, movement)) == 1
  claim every span in performance.spans { span is not none }

  heard_once_so_far(
    performance.spans, performance.work.outline.movements.size, movement, performance.spans.size,
  )
}

proof fn heard_once_so_far(spans: [Span?], movement_count: Int, movement: Int, played: Int) {
  require plays_through(spans, movement_count), 0 <= movement, 1 <= played <= spans.size
  claim spans[..played].count(span => holds(span, movement))
    == if movement < end_of(spans[played - 1]) { 1 } else { 0 }

  if played > 1 {
    heard_once_so_far(spans, movement_count, movement, played - 1)
  }
}

// No track of a complete performance has a movement that belongs before an earlier track's.
pub proof fn movements_are_heard_in_order(performance: Performance, earlier: Int, later: Int) {
  require performance.is_complete, 0 <= earlier < later < performance.spans.size
  claim performance.spans[earlier] is some(first)
    and performance.spans[later] is some(second)
    and first.end <= second.start

  if later > earlier + 1 {
    movements_are_heard_in_order(performance, earlier, later - 1)
  }
}

pub fn Performance.new(
  take work: Frozen<Work>,
  take tracks: Take,
  take spans: List<Span?>,
) -> Performance {
  require spans.size == tracks.entries.size
  proved require work.outline.places(tracks.entries, spans)

  Performance {
    seconds: tracks.entries.sum(entry => Int(entry.track.seconds)),
    is_complete: is_whole(spans, work.outline.movements.size),
    work,
    tracks,
    spans,
  }
}

fn is_whole(spans: [Span?], movement_count: Size) -> Bool {
  claim result == plays_through(spans, movement_count)

  var next = 0
  for at, span in spans {
    invariant if at == 0 { next == 0 } else { plays_through(spans[..at], next) }

    held = span else return false
    if held.start != next { return false }
    next = held.end
  }

  not spans.is_empty() and next == movement_count
}

// Says why it isn't complete, or returns none if it is.
pub fn Performance.flaw(self) -> Text? {
  if @is_complete { return none }
  if @tracks.entries.any(entry => entry.title.is_excerpt) { return "an excerpt" }
  if @spans.has(none) { return "can't tell which movement a track is" }

  var lacking = List<Text>(), repeated = List<Text>()
  for at, movement in @work.outline.movements {
    name = movement.shown
    times = @spans.count(span => span is some(held) and held.start <= at < held.end)
    if times == 0 { lacking.push(name) }
    if times > 1 {
      repeated.push(if name.is_empty() { "the title" } else { name })
    }
  }

  if not lacking.is_empty() { return "lacks {lacking.join(", ")}" }
  if not repeated.is_empty() { "repeats {repeated.join(", ")}" } else { "out of order" }
}

// Everyone who takes part, once each.
pub fn Performance.performers(self) -> Text {
  everyone = credits.merge(@tracks.entries.map(entry => entry.track.performers))
  if everyone.is_empty() { "(no credits)" } else { everyone }
}

pub fn Performance.year(self) -> Int? { @tracks.entries[0].track.year }
