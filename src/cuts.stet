// Splits a work's tracks into takes.
import ./entries { Entry }
import ./numerals { Count, Numeral }
import ./takes { Lineup, Take, is_in_a_part, is_in_a_take }
import ./titles { Title }

// Whether the station's list names a work's movements, and if so, whether two of them share a name.
pub type Names = unlisted | distinct | shared

// What's known of a work that changes where a take ends. The count is from its row, or from an
// album that numbers every movement. `round_starts` says how the two decide about titles that come
// round.
pub data Cutting { movement_count: Int? = none, names: Names = :unlisted }
  where names is :unlisted or movement_count is not none

// The entries all belong to one work, and none repeats another's row.
pub fn split(entries: [Entry], lineup: Lineup, cutting: Cutting = Cutting {}) -> List<Take> {
  claim every entry: Entry { is_in_a_take(entry, result) == entries.has(entry) }

  albums = by_album(entries)
  albums.flat_map(album => split_album(album, lineup, cutting))
}

fn by_album(entries: [Entry]) -> List<List<Entry>> {
  claim every entry: Entry { is_in_a_part(entry, result) == entries.has(entry) }

  sorted = entries.sorted_by(entry => (entry.track.album.title[..], entry.track.album.id[..]))
  prove every entry: Entry { sorted.has(entry) == entries.has(entry) }
  groups = sorted.group_by(entry => entry.track.album)
  prove every entry in sorted {
    groups.get(entry.track.album) is some(album) and album.has(entry)
  }

  groups.values()
}

// Each rule cuts the runs that the one before it left.
fn split_album(album: [Entry], lineup: Lineup, cutting: Cutting) -> List<Take> {
  claim every entry: Entry { is_in_a_take(entry, result) == album.has(entry) }

  var runs = chains(album)
  runs = cut_each(runs, run => rival_starts(run))
  runs = cut_each(runs, run => round_starts(run, cutting))
  runs = cut_each(runs, run => restarts(run, cutting.names))
  runs.flat_map(run => split_casts(run, lineup))
}

// Cuts each run before the tracks whose positions `starts_in` returns.
fn cut_each(take runs: List<List<Entry>>, starts_in: fn([Entry]) -> Set<Int>) -> List<List<Entry>> {
  claim every entry: Entry { is_in_a_part(entry, result) == is_in_a_part(entry, old runs) }

  var parts = List<List<Entry>>()
  for run in take runs {
    starts = starts_in(run)
    if starts.is_empty() { parts.push(run) } else { parts.append(cut_at(run, starts)) }
  }

  parts
}

fn cut_at(take run: List<Entry>, starts: Set<Int>) -> List<List<Entry>> {
  claim every entry: Entry { is_in_a_part(entry, result) == (old run).has(entry) }

  var parts = List<List<Entry>>(), part = List<Entry>()
  for at, entry in take run {
    if starts.has(at) { parts.push(replace(edit part, [])) }
    part.push(entry)
  }

  parts.push(part)
  parts
}

// Links each track to the one before it. Two albums with one title and no id share track numbers,
// and then a link is only made where there's no other that it could be.
fn chains(album: [Entry]) -> List<List<Entry>> {
  claim every entry: Entry { is_in_a_part(entry, result) == album.has(entry) }

  var all = List<List<Entry>>(), open = List<Size>()
  sorted = album.sorted_by(entry => (entry.track.disc, entry.track.number))
  places = sorted.chunks_by(entry => (entry.track.disc, entry.track.number))
  prove every entry: Entry {
    album.has(entry) == any here in places { here.has(entry) }
  }

  for done, here in places {
    invariant every entry: Entry {
      is_in_a_part(entry, all) == any rows in places[..done] { rows.has(entry) }
    }

    spec earlier = all
    links = here.map(entry => open.filter(at => can_link(all[at][all[at].size - 1], entry)))
    claimed = links.flatten()
    open.clear()
    for position, entry in here {
      invariant every each: Entry {
        is_in_a_part(each, all) == (is_in_a_part(each, earlier) or here[..position].has(each))
      }

      if links[position] is [at] and claimed.count(other => other == at) == 1 {
        all[at].push(entry)
        open.push(at)
      } else {
        open.push(all.size)
        all.push([entry])
      }
    }
  }

  all
}

fn can_link(before: Entry, after: Entry) -> Bool {
  takes.follows(before, after)
    and not before.title.is_excerpt
    and not after.title.is_excerpt
    and (before.names == after.names or before.names.count(name => after.names.has(name)) >= 2)
}

// A take starts at a track that's marked as another recording than the marked one before it.
fn rival_starts(run: [Entry]) -> Set<Int> {
  var starts = Set<Int>(), last_marked: Int? = none
  for at, entry in run {
    if not entry.title.is_one_of_several { continue }
    if last_marked is some(before) and run[before].title.is_rival_of(entry.title) { starts.add(at) }
    last_marked = at
  }

  starts
}

// What a title says about its movement.
data Label { book: Count?, section: Count?, numeral: Numeral?, name: Text }

// A take starts at each round of titles that are played several times over.
// - Where a row's movements share a name, as in "Adagio | Allegro | Adagio | Allegro", a round is
//   never shorter than the work.
// - Numerals, acts and books that come round start again as soon as that allows.
// - Names alone may come round within a work, so they make the longest round that the work has room
//   for, or else the shortest that there is. If its length isn't known, only a change of cast cuts.
fn round_starts(run: [Entry], cutting: Cutting) -> Set<Int> {
  labels = run.map(entry => {
    Title { book, section, numeral, name, .. } = entry.title
    Label { book: book?.number, section, numeral, name }
  })

  sizes = round_sizes(labels).filter(size => size == run.size or cutting.allows_round(size))
  var size = sizes.first() else panic("a run repeats after its own length")

  // Tracks that all have one title are more likely to be movements that nobody named.
  if size == 1 { return Set() }

  if differ_only_in_names(labels) {
    count = cutting.movement_count else return recast_starts(run, size)
    size = sizes.last_where(each => each <= count) else size
  }

  Set.of(List.filled_by(run.size / size - 1, round => (round + 1) * size))
}

// Each length after which the labels repeat to the end, shortest first.
fn round_sizes(labels: [Label]) -> List<Int> {
  List
    .filled_by(labels.size, at => at + 1)
    .filter(size => labels.size % size == 0 and labels[size..] == labels[..labels.size - size])
}

fn Cutting.allows_round(self, size: Int) -> Bool {
  @names is not :shared or (@movement_count is some(count) and size >= count)
}

fn differ_only_in_names(labels: [Label]) -> Bool {
  labels.all(label => {
    label.numeral is none and label.book == labels[0].book and label.section == labels[0].section
  })
}

// The starts of the rounds in which one performer takes another's place.
fn recast_starts(run: [Entry], round_size: Size) -> Set<Int> {
  var starts = Set<Int>(), everyone = Set<Text>()
  for start in 0..run.size by round_size {
    cast = Set.of(run[start..start + round_size].flat_map(entry => entry.names))
    if not cast.has_all(everyone) and not everyone.has_all(cast) {
      starts.add(start)
      everyone.clear()
    }

    everyone.add_all(cast)
  }

  starts
}

// Where a numbered track comes in its work.
data Position { book: Int, section: Int, movement: Int, part: Int }

Position is Ordered

fn position_of(title: Title) -> Position? {
  numeral = try title.numeral
  Position {
    book: title.book?.number else 1,
    section: title.section else 1,
    movement: numeral.first,
    part: numeral.part else 1,
  }
}

// Where the list names the movements, variations are counted apart, so "Var. 1" isn't I.
data Played { position: Position, is_variation: Bool }

// A take starts where the numerals go back to I, or to a movement that has been played.
fn restarts(run: [Entry], names: Names) -> Set<Int> {
  var starts = Set<Int>(), played = List<Played>()
  for at, entry in run {
    position = position_of(entry.title) else continue
    is_variation = names is not :unlisted and not entry.title.variation_names.is_empty()
    now = Played { position, is_variation }
    if played.last() is some(last) and position < last.position {
      is_opening = position == Position { book: position.book, section: 1, movement: 1, part: 1 }
      if (is_opening and is_variation == last.is_variation) or played.has(now) {
        starts.add(at)
        played.clear()
      }
    }

    played.push(now)
  }

  starts
}

// Credits that aren't one performance's are divided from the start, each take as long as it can be.
fn split_casts(run: [Entry], lineup: Lineup) -> List<Take> {
  claim every entry: Entry { is_in_a_take(entry, result) == run.has(entry) }

  var found = List<Take>(), rest = run
  while not rest.is_empty() {
    invariant every entry: Entry {
      (is_in_a_take(entry, found) or rest.has(entry)) == run.has(entry)
    }

    size = longest_cast(rest, lineup)
    found.push(Take.of(copy rest[..size], lineup) else panic("these tracks have one cast"))
    rest = rest[size..]
  }

  found
}

// The most tracks from the start whose credits agree. A later track may bring two players together,
// so this can't stop at the first one who's replaced.
fn longest_cast(run: [Entry], lineup: Lineup) -> Size {
  var core = copy run[0].names, everyone = Set<Text>(), fullest = 0, longest: Size = 1
  for at, entry in run {
    core.retain(name => entry.names.has(name))
    if core.size < 2 and entry.names != run[0].names { break }
    everyone.extend(entry.names)
    fullest = max(fullest, entry.names.size)
    if lineup is :changing or fullest == everyone.size { longest = at + 1 }
  }

  longest
}
