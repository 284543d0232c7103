// Splits a work's tracks into takes. A take is the tracks of one performance on one album.
import ./discs
import ./entries { Entry }
import ./export { Track }
import ./titles { Title }

// Singers may take turns, but nobody can replace a player of a concerto or a quartet.
pub type Lineup = changing | fixed

pub type Take {
  pub readonly entries: List<Entry>,
  pub readonly lineup: Lineup,
  // In a listed work, the title of the album's next track, if that starts another of its takes.
  // Albums with one title and no id may have several.
  pub readonly next_titles: List<Title> = [],
}
  // Movements from different performances are never mixed.
  claim is_one_performance(@entries, @lineup)

// The tracks are side by side on one album, from one year and one occasion, no two are marked as
// different recordings, and their credits agree.
pub spec fn is_one_performance(entries: [Entry], lineup: Lineup) -> Bool {
  (every at in 1..entries.size { discs.comes_next(entries[at - 1], entries[at]) })
    and (every entry in entries {
      entry.track.album == entries[0].track.album
        and entry.track.year == entries[0].track.year
        and entry.title.occasion == entries[0].title.occasion
    })
    and has_no_rivals(entries)
    and credits_agree(entries, lineup)
}

spec fn has_no_rivals(entries: [Entry]) -> Bool {
  every one in entries {
    every other in entries {
      if one.title.is_one_of_several and other.title.is_one_of_several {
        one.title.mark == other.title.mark
      }
    }
  }
}

// Credits that differ have the same two performers throughout. In a fixed lineup, one track also
// credits everyone.
spec fn credits_agree(entries: [Entry], lineup: Lineup) -> Bool {
  entries.size > 0
    and ((every entry in entries { entry.names == entries[0].names })
      or (any one in entries[0].names {
        any other in entries[0].names {
          one != other
            and every entry in entries { entry.names.has(one) and entry.names.has(other) }
        }
      }))
    and if lineup is :fixed {
      any tutti in entries {
        every entry in entries {
          every name in entry.names { tutti.names.has(name) }
        }
      }
    }
}

// What a listener would notice: one soloist in one movement, and a rival in another. If two players
// of a fixed lineup are in a take, they play together on some track.
pub proof fn no_player_is_replaced(made: Take, one: Text, other: Text) {
  require made.lineup is :fixed
  require any entry in made.entries { entry.names.has(one) }
  require any entry in made.entries { entry.names.has(other) }
  claim any entry in made.entries { entry.names.has(one) and entry.names.has(other) }
}

// What a listener would notice: the album has something else between two of a take's tracks.
pub spec fn is_uninterrupted(entries: [Entry], all: [Track]) -> Bool {
  every at in 1..entries.size {
    plays_before(entries[at - 1].track, entries[at].track) and not any other in all {
      plays_before(entries[at - 1].track, other) and plays_before(other, entries[at].track)
    }
  }
}

pub spec fn plays_before(one: Track, other: Track) -> Bool {
  one.album == other.album
    and (one.disc < other.disc or (one.disc == other.disc and one.number < other.number))
}

pub proof fn nothing_comes_between(made: Take, all: [Track]) {
  require every entry in made.entries { discs.spans_disc(entry.extent, entry.track, all) }
  claim is_uninterrupted(made.entries, all)
}

// Returns none unless the tracks are one performance.
pub fn Take.of(take entries: List<Entry>, lineup: Lineup) -> Take? {
  claim (result is not none) == is_one_performance(old entries, lineup)
  claim if result is some(made) { made.entries == old entries and made.lineup == lineup }

  for at in 1..entries.size {
    if not follows(entries[at - 1], entries[at]) { return none }
  }

  if entries.first_where(entry => entry.title.is_one_of_several) is some(marked)
      and entries.any(entry => entry.title.is_rival_of(marked.title)) {
    return none
  }

  if has_one_cast(entries, lineup) { Take { entries, lineup } } else { none }
}

// One name in common is too few: an orchestra under two conductors gives two performances.
fn has_one_cast(entries: [Entry], lineup: Lineup) -> Bool {
  claim result == credits_agree(entries, lineup)

  first = entries.first() else return false
  if entries.all(entry => entry.names == first.names) { return true }
  core = first.names.filter(name => entries.all(entry => entry.names.has(name)))
  core.any(name => name != core[0])
    and (lineup is :changing
      or entries.any(tutti => entries.all(entry => entry.names.all(name => tutti.names.has(name)))))
}

fn follows(before: Entry, after: Entry) -> Bool {
  discs.is_adjacent(before, after)
    and after.track.year == before.track.year
    and after.title.occasion == before.title.occasion
}

// Each take has the title of any other that starts straight after it on its album, and no title
// but those.
pub spec fn know_what_follows(all: [Take]) -> Bool {
  every one in all {
    (every other in all {
      if other.entries.first() is some(first) and is_after(one, first) {
        one.next_titles.has(first.title)
      }
    })
      and every title in one.next_titles {
        any other in all {
          other.entries.first() is some(first) and is_after(one, first) and first.title == title
        }
      }
  }
}

spec fn is_after(earlier: Take, later: Entry) -> Bool {
  earlier.entries.last() is some(last) and discs.comes_next(last, later)
}

pub fn with_next_titles(take all: List<Take>) -> List<Take> {
  claim know_what_follows(result)
  claim result.size == old all.size
    and every at, each in result { each.entries == (old all)[at].entries }

  spec firsts = all.map(each => each.entries[0])
  index = discs.Index(all.map(each => each.entries[0]))
  for at, edit each in all {
    invariant every done in all[..at] {
      every title in done.next_titles {
        any first in firsts { is_after(done, first) and first.title == title }
      }
    }

    each.next_titles = index.after(each.entries[each.entries.size - 1]).map(next => next.title)
  }

  prove every at, first in firsts { all[at].entries.first() == first }

  all
}

pub spec fn is_in_a_take(entry: Entry, all: [Take]) -> Bool {
  any each in all { each.entries.has(entry) }
}

pub spec fn is_in_a_part(entry: Entry, parts: [List<Entry>]) -> Bool {
  any part in parts { part.has(entry) }
}

// What's known of a work that changes where a take ends.
pub data Cutting {
  movement_count: Int? = none,
  shortest_repeat: Size = 1,  // Titles that come round sooner aren't another performance.
  has_names: Bool = false,    // The list names the movements, so variations are counted apart.
}

// The entries all belong to one work, and none repeats another's row.
pub fn split(entries: [Entry], lineup: Lineup, cutting: Cutting = Cutting {}) -> List<Take> {
  claim every entry: Entry { is_in_a_take(entry, result) == entries.has(entry) }

  albums = by_album(entries)
  albums.flat_map(album => split_album(album, lineup, cutting))
}

fn by_album(entries: [Entry]) -> List<List<Entry>> {
  claim every entry: Entry { is_in_a_part(entry, result) == entries.has(entry) }

  sorted = entries.sorted_by(entry => (entry.track.album.title[..], entry.track.album.id[..]))
  prove every entry: Entry { sorted.has(entry) == entries.has(entry) }
  groups = sorted.group_by(entry => entry.track.album)
  prove every entry in sorted {
    groups.get(entry.track.album) is some(album) and album.has(entry)
  }

  groups.values()
}

fn split_album(album: [Entry], lineup: Lineup, cutting: Cutting) -> List<Take> {
  claim every entry: Entry { is_in_a_take(entry, result) == album.has(entry) }

  linked = chains(album)
  recorded = linked.flat_map(chain => split_rivals(chain))
  prove every entry: Entry { is_in_a_part(entry, recorded) == is_in_a_part(entry, linked) }
  played = recorded.flat_map(run => split_repeats(run, cutting))
  prove every entry: Entry { is_in_a_part(entry, played) == is_in_a_part(entry, recorded) }
  runs = played.flat_map(run => split_restarts(run, cutting.has_names))
  prove every entry: Entry { is_in_a_part(entry, runs) == is_in_a_part(entry, played) }
  runs.flat_map(run => split_casts(run, lineup))
}

fn split_casts(run: [Entry], lineup: Lineup) -> List<Take> {
  claim every entry: Entry { is_in_a_take(entry, result) == run.has(entry) }

  var takes = List<Take>(), rest = run
  while not rest.is_empty() {
    invariant every entry: Entry {
      (is_in_a_take(entry, takes) or rest.has(entry)) == run.has(entry)
    }

    size = longest_cast(rest, lineup)
    takes.push(Take.of(copy rest[..size], lineup) else panic("these tracks have one cast"))
    rest = rest[size..]
  }

  takes
}

// The most tracks from the start whose credits agree. A later track may bring two players together,
// so this can't stop at the first one who's replaced.
fn longest_cast(run: [Entry], lineup: Lineup) -> Size {
  var core = copy run[0].names, everyone = Set<Text>(), fullest = 0, longest: Size = 1
  for at, entry in run {
    core.retain(name => entry.names.has(name))
    if core.size < 2 and entry.names != run[0].names { break }
    everyone.extend(entry.names)
    fullest = max(fullest, entry.names.size)
    if lineup is :changing or fullest == everyone.size { longest = at + 1 }
  }

  longest
}

// Links each track to the one before it. Two albums with one title and no id share track numbers,
// and then a link is only made where there's no other that it could be.
fn chains(album: [Entry]) -> List<List<Entry>> {
  claim every entry: Entry { is_in_a_part(entry, result) == album.has(entry) }

  var all = List<List<Entry>>(), open = List<Size>()
  sorted = album.sorted_by(entry => (entry.track.disc, entry.track.number))
  places = sorted.chunks_by(entry => (entry.track.disc, entry.track.number))
  prove every entry: Entry {
    album.has(entry) == any here in places { here.has(entry) }
  }

  for done, here in places {
    invariant every entry: Entry {
      is_in_a_part(entry, all) == any rows in places[..done] { rows.has(entry) }
    }

    spec earlier = all
    links = here.map(entry => open.filter(at => can_link(all[at][all[at].size - 1], entry)))
    claimed = links.flatten()
    open.clear()
    for position, entry in here {
      invariant every each: Entry {
        is_in_a_part(each, all) == (is_in_a_part(each, earlier) or here[..position].has(each))
      }

      if links[position] is [at] and claimed.count(other => other == at) == 1 {
        all[at].push(entry)
        open.push(at)
      } else {
        open.push(all.size)
        all.push([entry])
      }
    }
  }

  all
}

fn can_link(before: Entry, after: Entry) -> Bool {
  follows(before, after)
    and not before.title.is_excerpt
    and not after.title.is_excerpt
    and (before.names == after.names or before.names.count(name => after.names.has(name)) >= 2)
}

// Starts another take at a track that's marked as another recording than one before it.
fn split_rivals(run: [Entry]) -> List<List<Entry>> {
  claim every entry: Entry { is_in_a_part(entry, result) == run.has(entry) }

  var parts = List<List<Entry>>(), part = List<Entry>()
  for entry in run {
    if entry.title.is_one_of_several
        and part.last_where(earlier => earlier.title.is_one_of_several) is some(marked)
        and marked.title.is_rival_of(entry.title) {
      parts.push(replace(edit part, []))
    }

    part.push(entry)
  }

  parts.push(part)
  parts
}

// Splits a run of titles that's played several times over.
fn split_repeats(run: [Entry], cutting: Cutting) -> List<List<Entry>> {
  claim every entry: Entry { is_in_a_part(entry, result) == run.has(entry) }

  starts = repeats_in(run, cutting)
  var parts = List<List<Entry>>(), part = List<Entry>()
  for at, entry in run {
    if starts.has(at) { parts.push(replace(edit part, [])) }
    part.push(entry)
  }

  parts.push(part)
  parts
}

// The positions at which the work starts again.
fn repeats_in(run: [Entry], cutting: Cutting) -> Set<Int> {
  labels = run.map(
    entry => (entry.title.book?.number, entry.title.section, entry.title.numeral, entry.title.name)
  )
  periods = List.filled_by(run.size, at => at + 1).filter(size => {
    size >= min(cutting.shortest_repeat, run.size)
      and run.size % size == 0
      and labels[size..] == labels[..run.size - size]
  })

  // Tracks that all have one title are more likely to be movements that nobody named.
  var period = periods.first() else panic("a run repeats after its own length")
  if period == 1 { return Set() }

  // Names alone may come round within a work, as in Largo, Allegro, Largo, Allegro.
  if labels.all(label => label.2 is none and (label.0, label.1) == (labels[0].0, labels[0].1)) {
    count = cutting.movement_count else return recasts_in(run, period)
    period = periods.last_where(size => size <= count) else period
  }

  Set.of(List.filled_by(run.size / period - 1, round => (round + 1) * period))
}

// The starts of the rounds in which one performer takes another's place.
fn recasts_in(run: [Entry], period: Size) -> Set<Int> {
  var starts = Set<Int>(), everyone = Set<Text>()
  for start in 0..run.size by period {
    cast = Set.of(run[start..start + period].flat_map(entry => entry.names))
    if not cast.has_all(everyone) and not everyone.has_all(cast) {
      starts.add(start)
      everyone.clear()
    }

    everyone.add_all(cast)
  }

  starts
}

// Starts another take where the numerals go back to I, or to a movement that has been played.
fn split_restarts(run: [Entry], has_names: Bool) -> List<List<Entry>> {
  claim every entry: Entry { is_in_a_part(entry, result) == run.has(entry) }

  var parts = List<List<Entry>>()
  var part = List<Entry>()
  var played = List<(Bool, (Int, Int, Int, Int))>()
  for entry in run {
    if entry.title.numeral is some(numeral) {
      (book, section) = (Int(entry.title.book?.number else 1), Int(entry.title.section else 1))
      place = (book, section, Int(numeral.first), Int(numeral.part else 1))
      is_variation = has_names and not entry.title.variation_names.is_empty()
      goes_back = played.last() is some(last) and place < last.1
      is_first = place == (book, 1, 1, 1) and played.last()?.0 == is_variation
      if goes_back and (is_first or played.has((is_variation, place))) {
        parts.push(replace(edit part, []))
        played.clear()
      }

      played.push((is_variation, place))
    }

    part.push(entry)
  }

  parts.push(part)
  parts
}
