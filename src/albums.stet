// What the rest of its album says about a track's title.
import ./export { Album, Track }
import ./takes { Entry }
import ./titles { Title }

// The title is what was read from its track. Its album can only have it read as a range, if another
// title there is bare, or make it an excerpt, if its conclusion is there.
pub spec fn is_title_of(title: Title, track: Track, all: [Track]) -> Bool {
  alone = titles.of_track(track)
  may_be_cut = has_conclusion(track.album, alone.plain(), all)
  is_as_read(title, alone, may_be_cut)
    or (has_bare_title(track.album, all)
      and is_as_read(title, titles.of_track(track, is_among_movements: true), may_be_cut))
}

spec fn is_as_read(title: Title, read: Title, may_be_cut: Bool) -> Bool {
  title == read or (may_be_cut and title == Title { ..read, is_excerpt: true })
}

spec fn has_bare_title(album: Album, all: [Track]) -> Bool {
  any track in all { track.album == album and titles.of_track(track).is_bare }
}

spec fn has_conclusion(album: Album, plain: Title, all: [Track]) -> Bool {
  any track in all {
    track.album == album
      and titles.of_track(track).is_conclusion
      and titles.of_track(track).plain() == plain
  }
}

// Where a track is on its album.
data Spot { album: Album, disc: Int, number: Int, opens_disc: Bool }

// It learns from every entry first, while each has the title that was read from its track alone.
pub type Context {
  with_bare_titles: Set<Album>,
  conclusions: Set<(Spot, Title)>,
  with_conclusions: Set<Album>,
}

pub spec fn Context.is_from(self, all: [Track]) -> Bool {
  (every album in @with_bare_titles { has_bare_title(album, all) })
    and every known in @conclusions { has_conclusion(known.0.album, known.1, all) }
}

pub fn Context.new() -> Context {
  Context { with_bare_titles: Set(), conclusions: Set(), with_conclusions: Set() }
}

pub fn Context.learn(edit self, entry: Entry) {
  Track { album, disc, number, .. } = entry.track
  if entry.title.is_bare { @with_bare_titles.add(album) }
  if entry.title.is_conclusion {
    spot = Spot { album, disc, number, opens_disc: number == entry.extent.first }
    @conclusions.add((spot, entry.title.plain()))
    @with_conclusions.add(album)
  }
}

pub fn Context.reread_all(self, edit entries: List<Entry>) {
  claim entries.size == old entries.size
  claim every at, entry in entries { entry == Entry { ..(old entries)[at], title: entry.title } }
  claim every all: List<Track> {
    every at, entry in old entries {
      if @is_from(all) and entry.title == titles.of_track(entry.track) {
        is_title_of(entries[at].title, entry.track, all)
      }
    }
  }

  for edit entry in entries { @reread(edit entry) }
}

fn Context.reread(self, edit entry: Entry) {
  // "Boléro" is only the start of the piece if "Boléro (fin)" is next.
  is_unfinished = @with_conclusions.has(entry.track.album)
    and spots_after(entry).any(spot => @conclusions.has((spot, entry.title.plain())))

  // Beside "2. Andante", "3. Allegro - 4. Allegro" is two more movements, and not a work's title.
  if not entry.title.is_bare and @with_bare_titles.has(entry.track.album) {
    entry.title = titles.of_track(entry.track, is_among_movements: true)
  }

  if is_unfinished { entry.title.is_excerpt = true }
}

// Where the next track may be. Some albums go on counting their tracks on the next disc.
fn spots_after(entry: Entry) -> List<Spot> {
  Track { album, disc, number, .. } = entry.track
  if number < entry.extent.last {
    return [Spot { album, disc, number: number + 1, opens_disc: false }]
  }

  [1, number + 1].map(next => Spot { album, disc: disc + 1, number: next, opens_disc: true })
}
