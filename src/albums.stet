// Reads each track, along with what the rest of its album says about it.
import ./discs
import ./export { Album, Track }
import ./takes { Entry }
import ./titles { Title }

pub fn entries_of(take tracks: List<Track>) -> List<Entry> {
  extents = discs.extents(tracks)
  var entries = List<Entry>()
  for at, track in take tracks { entries.push(Entry(track, extents[at])) }
  read_ranges(edit entries)
  mark_unfinished(edit entries)
  entries
}

// Beside "2. Andante", "3. Allegro - 4. Allegro" is two more movements, and not a work's title.
fn read_ranges(edit entries: List<Entry>) {
  var of_movements = Set<Album>()
  for entry in entries {
    if entry.title.is_bare { of_movements.add(entry.track.album) }
  }

  for edit entry in entries {
    if not entry.title.is_bare and of_movements.has(entry.track.album) {
      entry.title = titles.of_track(entry.track, is_among_movements: true)
    }
  }
}

// Where a track is on its album.
data Spot { album: Album, disc: Int, number: Int, opens_disc: Bool }

fn spot_of(entry: Entry) -> Spot {
  Track { album, disc, number, .. } = entry.track
  Spot { album, disc, number, opens_disc: number == entry.extent.first }
}

// Where the next track may be. Some albums go on counting their tracks on the next disc.
fn spots_after(entry: Entry) -> List<Spot> {
  Track { album, disc, number, .. } = entry.track
  if number < entry.extent.last {
    return [Spot { album, disc, number: number + 1, opens_disc: false }]
  }

  [1, number + 1].map(next => Spot { album, disc: disc + 1, number: next, opens_disc: true })
}

// "Boléro" is only the start of the piece if "Boléro (fin)" is next.
fn mark_unfinished(edit entries: List<Entry>) {
  var concluded = Map<Spot, Set<Title>>()
  for entry in entries {
    if entry.title.is_conclusion {
      concluded.get_or_insert(spot_of(entry), Set()).add(entry.title.plain())
    }
  }

  for edit entry in entries {
    if spots_after(entry)
        .any(spot => concluded.get(spot) is some(here) and here.has(entry.title.plain())) {
      entry.title.is_excerpt = true
    }
  }
}
