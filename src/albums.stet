// What the rest of its album says about a track's title.
import ./export { Album, Track }
import ./takes { Entry }
import ./titles { Title }

// Where a track is on its album.
data Spot { album: Album, disc: Int, number: Int, opens_disc: Bool }

// It learns from every entry first, while each has the title that was read from its track alone.
pub type Context {
  with_bare_titles: Set<Album>,
  conclusions: Set<(Spot, Title)>,
  with_conclusions: Set<Album>,
}

pub fn Context.new() -> Context {
  Context { with_bare_titles: Set(), conclusions: Set(), with_conclusions: Set() }
}

pub fn Context.learn(edit self, entry: Entry) {
  Track { album, disc, number, .. } = entry.track
  if entry.title.is_bare { @with_bare_titles.add(album) }
  if entry.title.is_conclusion {
    spot = Spot { album, disc, number, opens_disc: number == entry.extent.first }
    @conclusions.add((spot, entry.title.plain()))
    @with_conclusions.add(album)
  }
}

pub fn Context.reread(self, edit entry: Entry) {
  // "Boléro" is only the start of the piece if "Boléro (fin)" is next.
  is_unfinished = @with_conclusions.has(entry.track.album)
    and spots_after(entry).any(spot => @conclusions.has((spot, entry.title.plain())))

  // Beside "2. Andante", "3. Allegro - 4. Allegro" is two more movements, and not a work's title.
  if not entry.title.is_bare and @with_bare_titles.has(entry.track.album) {
    entry.title = titles.of_track(entry.track, is_among_movements: true)
  }

  if is_unfinished { entry.title.is_excerpt = true }
}

// Where the next track may be. Some albums go on counting their tracks on the next disc.
fn spots_after(entry: Entry) -> List<Spot> {
  Track { album, disc, number, .. } = entry.track
  if number < entry.extent.last {
    return [Spot { album, disc, number: number + 1, opens_disc: false }]
  }

  [1, number + 1].map(next => Spot { album, disc: disc + 1, number: next, opens_disc: true })
}
