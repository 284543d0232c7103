// Splits a work's tracks into takes.
import ./entries { Entry }
import ./takes { Lineup, Take, is_in_a_part, is_in_a_take }

// What's known of a work that changes where a take ends.
pub data Cutting {
  movement_count: Int? = none,
  shortest_repeat: Size = 1,  // Titles that come round sooner aren't another performance.
  has_names: Bool = false,    // The list names the movements, so variations are counted apart.
}

// The entries all belong to one work, and none repeats another's row.
pub fn split(entries: [Entry], lineup: Lineup, cutting: Cutting = Cutting {}) -> List<Take> {
  claim every entry: Entry { is_in_a_take(entry, result) == entries.has(entry) }

  albums = by_album(entries)
  albums.flat_map(album => split_album(album, lineup, cutting))
}

fn by_album(entries: [Entry]) -> List<List<Entry>> {
  claim every entry: Entry { is_in_a_part(entry, result) == entries.has(entry) }

  sorted = entries.sorted_by(entry => (entry.track.album.title[..], entry.track.album.id[..]))
  prove every entry: Entry { sorted.has(entry) == entries.has(entry) }
  groups = sorted.group_by(entry => entry.track.album)
  prove every entry in sorted {
    groups.get(entry.track.album) is some(album) and album.has(entry)
  }

  groups.values()
}

fn split_album(album: [Entry], lineup: Lineup, cutting: Cutting) -> List<Take> {
  claim every entry: Entry { is_in_a_take(entry, result) == album.has(entry) }

  linked = chains(album)
  recorded = linked.flat_map(chain => split_rivals(chain))
  prove every entry: Entry { is_in_a_part(entry, recorded) == is_in_a_part(entry, linked) }
  played = recorded.flat_map(run => split_repeats(run, cutting))
  prove every entry: Entry { is_in_a_part(entry, played) == is_in_a_part(entry, recorded) }
  runs = played.flat_map(run => split_restarts(run, cutting.has_names))
  prove every entry: Entry { is_in_a_part(entry, runs) == is_in_a_part(entry, played) }
  runs.flat_map(run => split_casts(run, lineup))
}

fn split_casts(run: [Entry], lineup: Lineup) -> List<Take> {
  claim every entry: Entry { is_in_a_take(entry, result) == run.has(entry) }

  var found = List<Take>(), rest = run
  while not rest.is_empty() {
    invariant every entry: Entry {
      (is_in_a_take(entry, found) or rest.has(entry)) == run.has(entry)
    }

    size = longest_cast(rest, lineup)
    found.push(Take.of(copy rest[..size], lineup) else panic("these tracks have one cast"))
    rest = rest[size..]
  }

  found
}

// The most tracks from the start whose credits agree. A later track may bring two players together,
// so this can't stop at the first one who's replaced.
fn longest_cast(run: [Entry], lineup: Lineup) -> Size {
  var core = copy run[0].names, everyone = Set<Text>(), fullest = 0, longest: Size = 1
  for at, entry in run {
    core.retain(name => entry.names.has(name))
    if core.size < 2 and entry.names != run[0].names { break }
    everyone.extend(entry.names)
    fullest = max(fullest, entry.names.size)
    if lineup is :changing or fullest == everyone.size { longest = at + 1 }
  }

  longest
}

// Links each track to the one before it. Two albums with one title and no id share track numbers,
// and then a link is only made where there's no other that it could be.
fn chains(album: [Entry]) -> List<List<Entry>> {
  claim every entry: Entry { is_in_a_part(entry, result) == album.has(entry) }

  var all = List<List<Entry>>(), open = List<Size>()
  sorted = album.sorted_by(entry => (entry.track.disc, entry.track.number))
  places = sorted.chunks_by(entry => (entry.track.disc, entry.track.number))
  prove every entry: Entry {
    album.has(entry) == any here in places { here.has(entry) }
  }

  for done, here in places {
    invariant every entry: Entry {
      is_in_a_part(entry, all) == any rows in places[..done] { rows.has(entry) }
    }

    spec earlier = all
    links = here.map(entry => open.filter(at => can_link(all[at][all[at].size - 1], entry)))
    claimed = links.flatten()
    open.clear()
    for position, entry in here {
      invariant every each: Entry {
        is_in_a_part(each, all) == (is_in_a_part(each, earlier) or here[..position].has(each))
      }

      if links[position] is [at] and claimed.count(other => other == at) == 1 {
        all[at].push(entry)
        open.push(at)
      } else {
        open.push(all.size)
        all.push([entry])
      }
    }
  }

  all
}

fn can_link(before: Entry, after: Entry) -> Bool {
  takes.follows(before, after)
    and not before.title.is_excerpt
    and not after.title.is_excerpt
    and (before.names == after.names or before.names.count(name => after.names.has(name)) >= 2)
}

// Starts another take at a track that's marked as another recording than one before it.
fn split_rivals(run: [Entry]) -> List<List<Entry>> {
  claim every entry: Entry { is_in_a_part(entry, result) == run.has(entry) }

  var parts = List<List<Entry>>(), part = List<Entry>()
  for entry in run {
    if entry.title.is_one_of_several
        and part.last_where(earlier => earlier.title.is_one_of_several) is some(marked)
        and marked.title.is_rival_of(entry.title) {
      parts.push(replace(edit part, []))
    }

    part.push(entry)
  }

  parts.push(part)
  parts
}

// Splits a run of titles that's played several times over.
fn split_repeats(run: [Entry], cutting: Cutting) -> List<List<Entry>> {
  claim every entry: Entry { is_in_a_part(entry, result) == run.has(entry) }

  starts = repeats_in(run, cutting)
  var parts = List<List<Entry>>(), part = List<Entry>()
  for at, entry in run {
    if starts.has(at) { parts.push(replace(edit part, [])) }
    part.push(entry)
  }

  parts.push(part)
  parts
}

// The positions at which the work starts again.
fn repeats_in(run: [Entry], cutting: Cutting) -> Set<Int> {
  labels = run.map(
    entry => (entry.title.book?.number, entry.title.section, entry.title.numeral, entry.title.name)
  )
  periods = List.filled_by(run.size, at => at + 1).filter(size => {
    size >= min(cutting.shortest_repeat, run.size)
      and run.size % size == 0
      and labels[size..] == labels[..run.size - size]
  })

  // Tracks that all have one title are more likely to be movements that nobody named.
  var period = periods.first() else panic("a run repeats after its own length")
  if period == 1 { return Set() }

  // Names alone may come round within a work, as in Largo, Allegro, Largo, Allegro.
  if labels.all(label => label.2 is none and (label.0, label.1) == (labels[0].0, labels[0].1)) {
    count = cutting.movement_count else return recasts_in(run, period)
    period = periods.last_where(size => size <= count) else period
  }

  Set.of(List.filled_by(run.size / period - 1, round => (round + 1) * period))
}

// The starts of the rounds in which one performer takes another's place.
fn recasts_in(run: [Entry], period: Size) -> Set<Int> {
  var starts = Set<Int>(), everyone = Set<Text>()
  for start in 0..run.size by period {
    cast = Set.of(run[start..start + period].flat_map(entry => entry.names))
    if not cast.has_all(everyone) and not everyone.has_all(cast) {
      starts.add(start)
      everyone.clear()
    }

    everyone.add_all(cast)
  }

  starts
}

// Starts another take where the numerals go back to I, or to a movement that has been played.
fn split_restarts(run: [Entry], has_names: Bool) -> List<List<Entry>> {
  claim every entry: Entry { is_in_a_part(entry, result) == run.has(entry) }

  var parts = List<List<Entry>>()
  var part = List<Entry>()
  var played = List<(Bool, (Int, Int, Int, Int))>()
  for entry in run {
    if entry.title.numeral is some(numeral) {
      (book, section) = (Int(entry.title.book?.number else 1), Int(entry.title.section else 1))
      place = (book, section, Int(numeral.first), Int(numeral.part else 1))
      is_variation = has_names and not entry.title.variation_names.is_empty()
      goes_back = played.last() is some(last) and place < last.1
      is_first = place == (book, 1, 1, 1) and played.last()?.0 == is_variation
      if goes_back and (is_first or played.has((is_variation, place))) {
        parts.push(replace(edit part, []))
        played.clear()
      }

      played.push((is_variation, place))
    }

    part.push(entry)
  }

  parts.push(part)
  parts
}
