// Folds the reissues of a recording together.
import ./performances { Performance }
import ./takes { Entry }

// Each edition is the recording as one album has it. They're alternatives: tracks never move
// between them, and each has its own length.
pub data Recording { editions: List<Frozen<Performance>> } where editions.size > 0

// A remaster may trim or add this much silence to a track.
const max_drift_seconds = 5

// The performances of each work have to be side by side. A recording's fullest edition is first.
pub fn fold(take all: List<Performance>) -> List<Recording> {
  var shared = List<Frozen<Performance>>(), recordings = List<Recording>()
  for performance in take all { shared.push(Frozen.of(performance)) }

  for of_work in shared.chunks_by(each => each.work.id) {
    start = recordings.size
    for edition in of_work.sorted_by(each => (not each.is_complete, -each.spans.size)) {
      match recordings[start..].find_where(recording => recording.is_reissued_as(edition)) {
        some(at) => recordings[start + at].editions.push(edition)
        none => recordings.push(Recording { editions: [edition] })
      }
    }
  }

  recordings
}

// A compilation that has only some of the movements is a reissue too.
fn Recording.is_reissued_as(self, other: Performance) -> Bool {
  lead = @editions[0]
  if other.tracks.entries.all(
    entry => lead.tracks.entries.any(each => has_same_code(each, entry))
  ) {
    return true
  }

  has_same_timings(lead, other) and @editions.all(edition => may_be_same_session(edition, other))
}

// An export may put anything, such as "N/A", where it has no code.
fn has_same_code(first: Entry, second: Entry) -> Bool {
  code = first.track.isrc
  code.size == 12 and code[0].is_letter() and code == second.track.isrc
}

fn may_be_same_session(first: Performance, second: Performance) -> Bool {
  (one, other) = (first.tracks.entries[0], second.tracks.entries[0])
  one.title.occasion == other.title.occasion
    and (one.track.year is none or other.track.year is none or one.track.year == other.track.year)
}

fn has_same_timings(lead: Performance, other: Performance) -> Bool {
  // Two albums may cut the same music into different tracks.
  if lead.is_complete and other.is_complete and lead.spans != other.spans {
    return (lead.seconds - other.seconds).abs() <= max_drift_seconds * other.spans.size
      and has_same_performers(everyone_in(lead), everyone_in(other))
  }

  for at, entry in other.tracks.entries {
    original = lead.tracks.entries[lead.spans.find(other.spans[at]) else return false]
    if (original.track.seconds - entry.track.seconds).abs() > max_drift_seconds { return false }
    if not has_same_performers(original.names, entry.names) { return false }
  }

  true
}

fn everyone_in(performance: Performance) -> List<Text> {
  Set.of(performance.tracks.entries.flat_map(entry => entry.names)).keys().sorted()
}

fn has_same_performers(first: [Text], second: [Text]) -> Bool {
  not first.is_empty() and (includes(first, second) or includes(second, first))
}

// Whether `names` is `core`, or is that ensemble with guests. One name is too few for an ensemble:
// an orchestra under two conductors gives two performances.
fn includes(names: [Text], core: [Text]) -> Bool {
  names == core or (core.size >= 2 and core.all(name => names.has(name)))
}
