// Folds the reissues of a recording together.
import ./performances { Performance }

// Each edition is the recording as one album has it. They're alternatives: tracks never move
// between them, and each has its own length.
pub data Recording { editions: List<Frozen<Performance>> } where editions.size > 0

pub spec fn Recording.is_part_of(self, whole: Recording) -> Bool {
  every edition in @editions { whole.editions.has(edition) }
}

// A remaster may trim or add this much silence to a track.
const max_drift_seconds = 5

// The performances of each work have to be side by side. A recording's fullest edition is first.
pub fn fold(take all: List<Performance>) -> List<Recording> {
  // Each performance becomes one edition, with its tracks unchanged.
  claim every performance: Performance {
    times_issued(performance, result) == (old all).count_of(performance)
  }

  claim every recording in result { is_one_recording(recording) }

  var shared = List<Frozen<Performance>>(), recordings = List<Recording>()
  for at, performance in take all {
    invariant shared.map(edition => edition.value) == (old all)[..at]

    shared.push(Frozen.of(performance))
  }

  works = shared.chunks_by(each => each.work.id)
  prove works.flat_map(of_work => of_work) == shared
  for at, of_work in works {
    invariant every performance: Performance {
      times_issued(performance, recordings)
        == times_in(performance, works[..at].flat_map(done => done))
    }

    recordings.append(fold_work(of_work))
  }

  recordings
}

pub spec fn times_issued(performance: Performance, all: [Recording]) -> Int {
  all.sum(recording => times_in(performance, recording.editions))
}

pub spec fn times_in(performance: Performance, editions: [Frozen<Performance>]) -> Int {
  editions.count(edition => edition.value == performance)
}

// What a presenter would notice: another work among a recording's albums, or another year, occasion
// or take, though no ISRC says that it's the same recording.
pub spec fn is_one_recording(recording: Recording) -> Bool {
  lead = recording.editions[0]
  every edition in recording.editions {
    edition.work.id == lead.work.id
      and (has_codes_of(edition, lead) or not is_other_session(edition, lead))
  }
}

spec fn has_codes_of(edition: Performance, lead: Performance) -> Bool {
  every entry in edition.tracks.entries {
    entry.track.isrc.size == 12
      and any original in lead.tracks.entries { original.track.isrc == entry.track.isrc }
  }
}

// All of a take's tracks have its first one's year and occasion.
spec fn is_other_session(edition: Performance, lead: Performance) -> Bool {
  is_marked_apart = any own in edition.tracks.entries {
    any original in lead.tracks.entries {
      own.title.is_one_of_several
        and original.title.is_one_of_several
        and own.title.mark != original.title.mark
    }
  }

  edition.tracks.entries.first() is some(one)
    and lead.tracks.entries.first() is some(other)
    and (is_marked_apart
      or one.title.occasion != other.title.occasion
      or (one.track.year is some(year)
        and other.track.year is some(other_year)
        and year != other_year))
}

fn fold_work(editions: [Frozen<Performance>]) -> List<Recording> {
  proved require every edition in editions { edition.work.id == editions[0].work.id }
  claim every performance: Performance {
    times_issued(performance, result) == times_in(performance, editions)
  }

  claim every recording in result { is_one_recording(recording) }

  var recordings = List<Recording>()
  fullest_first = editions.sorted_by(each => (not each.is_complete, -each.spans.size))
  for done, edition in fullest_first {
    invariant every recording in recordings {
      is_one_recording(recording) and recording.editions[0].work.id == editions[0].work.id
    }

    invariant every performance: Performance {
      times_issued(performance, recordings) == times_in(performance, fullest_first[..done])
    }

    // Codes are surer than credits and timings.
    match recordings.find_where(recording => recording.has_codes_for(edition))
        else recordings.find_where(recording => recording.is_reissued_as(edition)) {
      some(at) => recordings[at].editions.push(edition)
      none => recordings.push(Recording { editions: [edition] })
    }
  }

  recordings
}

// The first edition may have no codes, though a later one has them.
fn Recording.has_codes_for(self, other: Performance) -> Bool {
  if not other.tracks.entries.all(entry => is_code(entry.track.isrc)) { return false }
  lead = @editions[0]
  has_all_codes(lead, other)
    or (may_be_same_session(lead, other) and @editions.any(each => has_all_codes(each, other)))
}

fn has_all_codes(edition: Performance, other: Performance) -> Bool {
  other.tracks.entries.all(
    entry => edition.tracks.entries.any(each => each.track.isrc == entry.track.isrc)
  )
}

// A compilation that has only some of the movements is a reissue too.
fn Recording.is_reissued_as(self, other: Performance) -> Bool {
  has_same_timings(@editions[0], other)
    and @editions.all(edition => may_be_same_session(edition, other))
    and not @has_rival_of(other)
}

// If the first edition omits its soloist, it may be either of two soloists' recordings, but not
// both.
fn Recording.has_rival_of(self, other: Performance) -> Bool {
  lead = @editions[0]
  guests = guests_in(other, lead)
  not guests.is_empty() and @editions.any(edition => {
    known = guests_in(edition, lead)

    // An edition that only its ISRCs joined may have other names for the same performers.
    has_same_timings(lead, edition) and not known.has_all(guests) and not guests.has_all(known)
  })
}

fn guests_in(edition: Performance, lead: Performance) -> Set<Text> {
  Set.of(everyone_in(edition)).difference(Set.of(everyone_in(lead)))
}

// An export may put anything, such as "N/A", where it has no code.
fn is_code(isrc: Str) -> Bool {
  isrc.size == 12 and isrc[0].is_letter() and (isrc.bytes[5..].parse_digits(10) else 0) > 0
}

fn may_be_same_session(first: Performance, second: Performance) -> Bool {
  (one, other) = (first.tracks.entries[0], second.tracks.entries[0])
  one.title.occasion == other.title.occasion
    and (one.track.year is none or other.track.year is none or one.track.year == other.track.year)
    and not first.tracks.entries.any(entry => {
      entry.title.is_one_of_several
        and second.tracks.entries.any(each => entry.title.is_rival_of(each.title))
    })
}

fn has_same_timings(lead: Performance, other: Performance) -> Bool {
  // Two albums may cut the same music into different tracks.
  if lead.is_complete and other.is_complete and lead.spans != other.spans {
    track_count = max(lead.spans.size, other.spans.size)
    return (lead.seconds - other.seconds).abs() <= max_drift_seconds * track_count
      and has_same_performers(everyone_in(lead), everyone_in(other))
  }

  for at, entry in other.tracks.entries {
    original = lead.tracks.entries[lead.spans.find(other.spans[at]) else return false]
    if (original.track.seconds - entry.track.seconds).abs() > max_drift_seconds { return false }
    if not has_same_performers(original.names, entry.names) { return false }
  }

  true
}

fn everyone_in(performance: Performance) -> List<Text> {
  Set.of(performance.tracks.entries.flat_map(entry => entry.names)).keys().sorted()
}

fn has_same_performers(first: [Text], second: [Text]) -> Bool {
  not first.is_empty() and (includes(first, second) or includes(second, first))
}

// Whether `names` is `core`, or is that ensemble with guests. One name is too few for an ensemble:
// an orchestra under two conductors gives two performances.
fn includes(names: [Text], core: [Text]) -> Bool {
  names == core or (core.size >= 2 and core.all(name => names.has(name)))
}
