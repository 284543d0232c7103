// Finds the tracks of a performance that can be played alone, as one movement of a listed work.
import ./movements { Span }
import ./performances
import ./takes { Take }

// The tracks of a take from `start` on, with their spans in a work of just that movement.
pub data Passage { start: Size, tracks: Take, spans: List<Span?> }

// `spans` says what each of the take's tracks holds. If the next track has some of the movement
// too, as with two that are called IV, neither is all of it.
pub fn passages(played: Take, spans: [Span?], movement: Size) -> List<Passage> {
  var found = List<Passage>(), start = 0
  if spans.has(none) { return found }
  for end in 0..spans.size + 1 {
    if end < spans.size and has_some_of(spans[end], movement) { continue }
    if spans_within(spans[start..end], movement) is some(own) and performances.is_whole(own, 1) {
      // The track that credits every player of a quartet may be in another movement.
      tracks = Take.of(copy played.entries[start..end], :changing)
        else panic("part of one performance is one performance")
      found.push(Passage { start, tracks, spans: own })
    }

    start = end + 1
  }

  found
}

fn has_some_of(span: Span?, movement: Size) -> Bool {
  span is some(held) and held.start <= movement < held.end
}

// It's none if a track has another movement too.
fn spans_within(spans: [Span?], movement: Size) -> List<Span?>? {
  var own = List<Span?>()
  for span in spans {
    held = try span
    if held.start != movement or held.end != movement + 1 { return none }
    own.push(Span { start: 0, end: 1, share: held.share })
  }

  own
}
