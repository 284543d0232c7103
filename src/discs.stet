// Says which track is an album's next, even where the disc changes. Performances, conclusions,
// marks and later parts all go by this one rule.
import ./entries { Entry, Extent }
import ./export { Album, Track }

// The extent has all that the export has on this track's disc.
pub spec fn spans_disc(extent: Extent, track: Track, all: [Track]) -> Bool {
  every other in all {
    if other.album == track.album and other.disc == track.disc {
      extent.first <= other.number <= extent.last
    }
  }
}

// Returns the extent of each track's disc.
pub fn extents(tracks: [Track]) -> List<Extent> {
  claim result.size == tracks.size
  claim every at, track in tracks { spans_disc(result[at], track, tracks) }

  var by_disc = Map<(Album, Size), Extent>()
  for at, track in tracks {
    invariant every seen in tracks[..at] {
      by_disc.get((seen.album, seen.disc)) is some(known)
        and known.first <= seen.number <= known.last
    }

    number = track.number
    edit extent =
      by_disc.get_or_insert((track.album, track.disc), Extent { first: number, last: number })
    extent = Extent { first: min(extent.first, number), last: max(extent.last, number) }
  }

  tracks.map(track => by_disc[(track.album, track.disc)])
}

// An album only changes discs from the last track of one to the first of the next.
pub spec fn comes_next(earlier: Entry, later: Entry) -> Bool {
  (before, after) = (earlier.track, later.track)
  before.album == after.album
    and ((after.disc == before.disc and after.number == before.number + 1)
      or (after.disc == before.disc + 1
        and before.number == earlier.extent.last
        and after.number == later.extent.first
        and (after.number == 1 or after.number == before.number + 1)))
}

// Some albums go on counting their tracks on the next disc.
pub fn is_adjacent(before: Entry, after: Entry) -> Bool {
  claim result == comes_next(before, after)

  step = after.track.number - before.track.number
  after.track.album == before.track.album and match after.track.disc - before.track.disc {
    0 => step == 1
    1 => before.track.number == before.extent.last
      and after.track.number == after.extent.first
      and (step == 1 or after.track.number == 1)
    else => false
  }
}

// Where a track is. Albums with one title and no id may have several tracks at one spot.
data Spot { album: Album, disc: Int, number: Int }

fn spot_of(entry: Entry) -> Spot {
  Spot { album: entry.track.album, disc: entry.track.disc, number: entry.track.number }
}

// Where to look for the next track. Only `is_adjacent` decides whether one that's found there is
// it.
fn spots_after(entry: Entry) -> List<Spot> {
  claim every next: Entry {
    if comes_next(entry, next) { result.has(spot_of(next)) }
  }

  Track { album, disc, number, .. } = entry.track
  var spots: List<Spot> = [Spot { album, disc, number: number + 1 }]
  if number == entry.extent.last {
    spots.push(Spot { album, disc: disc + 1, number: 1 })
    spots.push_unique(Spot { album, disc: disc + 1, number: number + 1 })
  }

  spots
}

// Some tracks, among which the one after any track can be found without a search.
pub type Index { by_spot: Map<Spot, List<Entry>> }
  claim every spot, here in @by_spot {
    every entry in here { spot_of(entry) == spot }
  }

pub spec fn Index.has(self, entry: Entry) -> Bool {
  @by_spot.get(spot_of(entry)) is some(here) and here.has(entry)
}

pub fn Index.new(take entries: List<Entry> = []) -> Index {
  claim every entry: Entry { result.has(entry) == (old entries).has(entry) }

  var index = Index { by_spot: Map() }
  for entry in take entries { index.add(entry) }
  index
}

pub fn Index.add(edit self, take entry: Entry) {
  claim every each: Entry { @has(each) == ((old self).has(each) or each == old entry) }

  @by_spot.get_or_insert(spot_of(entry), []).push(entry)
}

// Those of its tracks that come straight after this one.
pub fn Index.after(self, entry: Entry) -> List<Entry> {
  claim every next: Entry { result.has(next) == (@has(next) and comes_next(entry, next)) }

  var found = List<Entry>()
  for spot in spots_after(entry) {
    here = @by_spot.get(spot) else continue
    found.append(here.filter(next => is_adjacent(entry, next)))
  }

  found
}

// It doesn't copy them, as `after` does.
pub fn Index.has_one_after(self, entry: Entry) -> Bool {
  claim if result {
    any next: Entry { @has(next) and comes_next(entry, next) }
  }

  spots_after(entry)
    .any(spot => @by_spot.get(spot) is some(here) and here.any(next => is_adjacent(entry, next)))
}

// Every two tracks running, with any others that share their spots.
pub fn Index.neighbors(self) -> List<List<Entry>> {
  @by_spot.filter_map((_, here) => {
    next = @after(here[0])
    if next.is_empty() { none } else { here + next }
  })
}
