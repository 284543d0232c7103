// Finds where each disc starts and ends, so that a performance can be followed to the next one.
import ./entries { Extent }
import ./export { Album, Track }

// The extent has all that the export has on this track's disc.
pub spec fn spans_disc(extent: Extent, track: Track, all: [Track]) -> Bool {
  every other in all {
    if other.album == track.album and other.disc == track.disc {
      extent.first <= other.number <= extent.last
    }
  }
}

// Returns the extent of each track's disc.
pub fn extents(tracks: [Track]) -> List<Extent> {
  claim result.size == tracks.size
  claim every at, track in tracks { spans_disc(result[at], track, tracks) }

  var by_disc = Map<(Album, Size), Extent>()
  for at, track in tracks {
    invariant every seen in tracks[..at] {
      by_disc.get((seen.album, seen.disc)) is some(known)
        and known.first <= seen.number <= known.last
    }

    number = track.number
    edit extent =
      by_disc.get_or_insert((track.album, track.disc), Extent { first: number, last: number })
    extent = Extent { first: min(extent.first, number), last: max(extent.last, number) }
  }

  tracks.map(track => by_disc[(track.album, track.disc)])
}
