// What the rest of its album says about a track's title.
import ./discs
import ./entries { Entry }
import ./export { Album, Track }
import ./titles { Hints, Title }

// The title is what was read from its track. Its album can only have it read as a range, if another
// title there is bare, or without its mark, if a title there has one, or make it an excerpt, if its
// conclusion is there.
pub spec fn is_title_of(title: Title, track: Track, all: [Track]) -> Bool {
  may_be_cut = has_conclusion(track.album, titles.of_track(track).plain(), all)
  any hints: Hints {
    may_give(track.album, hints, all)
      and is_as_read(title, titles.of_track(track, hints), may_be_cut)
  }
}

spec fn may_give(album: Album, hints: Hints, all: [Track]) -> Bool {
  (if hints.is_among_movements { has_bare_title(album, all) })
    and if hints.is_one_of_several { has_mark(album, all) }
}

spec fn is_as_read(title: Title, read: Title, may_be_cut: Bool) -> Bool {
  title == read or (may_be_cut and title == Title { ..read, is_excerpt: true })
}

spec fn has_bare_title(album: Album, all: [Track]) -> Bool {
  any track in all { track.album == album and titles.of_track(track).is_bare }
}

spec fn has_mark(album: Album, all: [Track]) -> Bool {
  any track in all { track.album == album and titles.of_track(track).mark != "" }
}

spec fn has_conclusion(album: Album, plain: Title, all: [Track]) -> Bool {
  any track in all {
    track.album == album
      and titles.of_track(track).is_conclusion
      and titles.of_track(track).plain() == plain
  }
}

// It learns from every entry first, while each has the title that was read from its track alone.
pub type Context {
  with_bare_titles: Set<Album>,
  with_marks: Set<Album>,
  conclusions: Map<Title, discs.Index>,  // by their plain titles
  with_conclusions: Set<Album>,
}

pub spec fn Context.is_from(self, all: [Track]) -> Bool {
  (every album in @with_bare_titles { has_bare_title(album, all) })
    and (every album in @with_marks { has_mark(album, all) })
    and every plain, index in @conclusions {
      every entry: Entry {
        if index.has(entry) { has_conclusion(entry.track.album, plain, all) }
      }
    }
}

pub fn Context.new() -> Context {
  Context {
    with_bare_titles: Set(),
    with_marks: Set(),
    conclusions: Map(),
    with_conclusions: Set(),
  }
}

pub fn Context.learn(edit self, entry: Entry) {
  album = entry.track.album
  if entry.title.is_bare { @with_bare_titles.add(album) }
  if entry.title.mark != "" { @with_marks.add(album) }
  if entry.title.is_conclusion {
    @conclusions.get_or_insert(entry.title.plain(), discs.Index()).add(entry)
    @with_conclusions.add(album)
  }
}

pub fn Context.reread_all(self, edit entries: List<Entry>) {
  claim entries.size == old entries.size
  claim every at, entry in entries { entry == Entry { ..(old entries)[at], title: entry.title } }
  claim every all: List<Track> {
    every at, entry in old entries {
      if @is_from(all) and entry.title == titles.of_track(entry.track) {
        is_title_of(entries[at].title, entry.track, all)
      }
    }
  }

  telling = @telling_marks(entries)
  for edit entry in entries { @reread(edit entry, telling) }
}

// A mark on the tracks of one work, which is in plain words.
data Mark { work: Text, mark: Text }

// For each album, the marks of any two tracks running whose titles differ in nothing else.
fn Context.telling_marks(self, entries: [Entry]) -> Map<Album, Set<Mark>> {
  // Reading a title again is slow, so most are ruled out by their numerals first.
  on_marked_albums = entries.filter(entry => @with_marks.has(entry.track.album))
  candidates = marked_apart(on_marked_albums, entry => entry.title.numeral)
  var telling = Map<Album, Set<Mark>>()
  for entry in marked_apart(candidates, entry => music_of(entry)) {
    telling.get_or_insert(entry.track.album, Set()).add(mark_of(entry))
  }

  telling
}

// The tracks that are next to one with the same key and another mark.
fn marked_apart<K: Key + Copy>(entries: [Entry], key_of: fn(Entry) -> K) -> List<Entry> {
  by_key = entries.group_by(key_of)
  var found = Set<Entry>()
  for _, alike in take by_key {
    for running in discs.Index(alike).neighbors() {
      if running.any(entry => entry.title.mark != running[0].title.mark) { found.extend(running) }
    }
  }

  found.keys()
}

// All that its title says apart from its mark.
fn music_of(entry: Entry) -> Title {
  Title { ..titles.of_track(entry.track, Hints { is_one_of_several: true }).plain(), mark: "" }
}

fn mark_of(entry: Entry) -> Mark { Mark { work: music_of(entry).work, mark: entry.title.mark } }

fn Context.reread(self, edit entry: Entry, telling: Map<Album, Set<Mark>>) {
  // "Boléro" is only the start of the piece if "Boléro (fin)" is next.
  is_unfinished = @with_conclusions.has(entry.track.album)
    and @conclusions.get(entry.title.plain()) is some(endings)
    and endings.has_one_after(entry)

  // Beside "2. Andante", "3. Allegro - 4. Allegro" is two more movements, and not a work's title.
  is_among_movements = not entry.title.is_bare and @with_bare_titles.has(entry.track.album)

  // Beside "Berceuse (1958)", "Berceuse (1946)" is a recording of "Berceuse".
  is_one_of_several = @with_marks.has(entry.track.album)
    and telling.get(entry.track.album) is some(marks)
    and marks.has(mark_of(entry))
  if is_among_movements or is_one_of_several {
    entry.title = titles.of_track(entry.track, Hints { is_among_movements, is_one_of_several })
  }

  if is_unfinished { entry.title.is_excerpt = true }
}
