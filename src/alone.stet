// Finds the tracks of a performance that can be played alone, as one movement of a listed work.
import ./movements { Span }
import ./performances
import ./takes { Take }

// The tracks of a take from `start` on, with their spans in a work of just that movement.
pub data Passage { start: Size, tracks: Take, spans: List<Span?> }

// Its tracks are consecutive in the take, and hold all of this movement and no other.
pub spec fn Passage.is_cut_from(self, played: Take, spans: [Span?], movement: Int) -> Bool {
  end = @start + @spans.size
  end <= played.entries.size
    and end <= spans.size
    and @tracks.entries == played.entries[@start..end]
    and performances.plays_through(@spans, 1)
    and every at, span in @spans {
      span is some(own)
        and spans[@start + at] is some(held)
        and held.start == movement
        and held.end == movement + 1
        and held.share == own.share
    }
}

// `spans` says what each of the take's tracks holds. If the next track has some of the movement
// too, as with two that are called IV, neither is all of it.
pub fn passages(played: Take, spans: [Span?], movement: Size) -> List<Passage> {
  require spans.size == played.entries.size
  claim if spans.has(none) { result.is_empty() }
  claim every passage in result { passage.is_cut_from(played, spans, movement) }

  var found = List<Passage>(), start = 0
  if spans.has(none) { return found }
  for end in 0..spans.size + 1 {
    if end < spans.size and has_some_of(spans[end], movement) { continue }
    if spans_within(spans[start..end], movement) is some(own) and performances.is_whole(own, 1) {
      // The track that credits every player of a quartet may be in another movement.
      tracks = Take.of(copy played.entries[start..end], :changing)
        else panic("part of one performance is one performance")
      found.push(Passage { start, tracks, spans: own })
    }

    start = end + 1
  }

  found
}

fn has_some_of(span: Span?, movement: Size) -> Bool {
  span is some(held) and held.start <= movement < held.end
}

// It's none if a track has another movement too.
fn spans_within(spans: [Span?], movement: Size) -> List<Span?>? {
  var own = List<Span?>()
  for span in spans {
    held = try span
    if held.start != movement or held.end != movement + 1 { return none }
    own.push(Span { start: 0, end: 1, share: held.share })
  }

  own
}
