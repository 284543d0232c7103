// Regroups the export's tracks into composers, works and performances.
import ./albums
import ./composers { Composer }
import ./credits
import ./discs
import ./drafts { Draft, are_unlisted, is_in_a_draft, is_in_a_performance }
import ./entries { Entry }
import ./export { Track }
import ./grouping
import ./matching
import ./performances { Performance }
import ./sheets { Mistake, Refused, Sheet }
import ./sorting
import ./takes
import ./titles
import ./works { Row }

// Returns every performance, in order of composer and then of work. A list with any mistake is
// refused whole.
pub fn regroup(take tracks: List<Track>, list: Sheet<Row> = Sheet {}) -> List<Performance>
    fails Refused {
  // No track is lost, though a repeated row counts once.
  claim if succeeds {
    every track in old tracks {
      any each in result {
        any entry in each.tracks.entries { entry.track.without_id() == track.without_id() }
      }
    }
  }

  // No track is made up or altered.
  claim if succeeds {
    every each in result {
      every entry in each.tracks.entries { is_read_from(entry, old tracks) }
    }
  }

  // The export has nothing else between two tracks of a performance.
  claim if succeeds {
    every each in result { takes.is_uninterrupted(each.tracks.entries, old tracks) }
  }

  // Two works never share an id, so performances that are listed or folded together have one
  // outline.
  claim if succeeds { has_ids_in(result, 0, Int.max_value()) }

  // With no list, every work's movements come from the albums.
  claim if succeeds and list.rows.is_empty() {
    every each in result { each.work.basis is :albums }
  }

  // Only a list is ever refused, and one with a bad row always is.
  claim if list.rows.is_empty() and list.mistakes.is_empty() { succeeds }
  claim if succeeds { list.mistakes.is_empty() }

  people = composers.identify_with(
    Set.of(tracks.map(track => track.composer)).keys(),
    list.rows.map(row => row.composers),
  )
  rows = list.rows.group_by(row => people[row.composers[0]].key)
  by_composer = entries_by_composer(export.without_repeats(tracks), people)
  spec groups = by_composer
  prove every entry: Entry {
    if is_in_a_group(entry, groups) { is_read_from(entry, old tracks) }
  }

  var all = List<Performance>(), id = 0, mistakes = copy list.mistakes
  for done, (composer, entries) in take by_composer {
    invariant 0 <= id and has_ids_in(all, 0, id)
    invariant if list.rows.is_empty() {
      mistakes == list.mistakes and every each in all { each.work.basis is :albums }
    }

    // No track is lost or added on the way from a composer's entries to the performances.
    invariant every entry: Entry {
      is_in_a_performance(entry, all) == is_in_a_group(entry, groups[..done])
    }

    drafted = drafts_of(entries, rows.get(composer.key) else [], edit mistakes)
    all.append(performances_of(composer, drafted, edit id))
  }

  if not mistakes.is_empty() { fail sheets.refusal(mistakes) }

  prove every each in all {
    every entry in each.tracks.entries {
      is_in_a_performance(entry, all) and is_read_from(entry, old tracks)
    }
  }

  prove every group in groups {
    every entry in group.1 { is_in_a_performance(entry, all) }
  }

  prove every each in all { takes.is_uninterrupted(each.tracks.entries, old tracks) } by {
    takes.nothing_comes_between(each.tracks, old tracks)
  }

  all
}

// The lines of the rows that match no track.
pub fn unmatched_lines(rows: [Row], all: [Performance]) -> List<Int> {
  var matched = Set<Int>()
  for each in all {
    if each.work.basis is :listed(row) { matched.add(row.line) }
  }

  rows.map(row => row.line).filter(line => not matched.has(line))
}

spec fn is_read_from(entry: Entry, tracks: [Track]) -> Bool {
  is_made_from(entry, tracks) and albums.is_title_of(entry.title, entry.track, tracks)
}

spec fn is_made_from(entry: Entry, tracks: [Track]) -> Bool {
  tracks.has(entry.track)
    and entry.names == credits.parse(entry.track.performers)
    and discs.spans_disc(entry.extent, entry.track, tracks)
}

spec fn has_ids_in(all: [Performance], start: Int, end: Int) -> Bool {
  every one in all {
    start <= one.work.id < end and every other in all {
      if one.work.id == other.work.id { one.work == other.work }
    }
  }
}

spec fn is_in_a_group(entry: Entry, groups: [(Composer, List<Entry>)]) -> Bool {
  any group in groups { group.1.has(entry) }
}

fn entries_by_composer(
  take tracks: List<Track>,
  people: Map<Text, Composer>,
) -> List<(Composer, List<Entry>)> {
  claim every entry: Entry {
    if is_in_a_group(entry, result) { is_read_from(entry, old tracks) }
  }

  claim every track in old tracks {
    any group in result {
      any entry in group.1 { entry.track == track }
    }
  }

  in_order =
    Set.of(people.values()).keys().sorted_by(each => (sorting.sort_key(each.name), each.key[..]))
  positions = sorting.positions_of(in_order)
  extents = discs.extents(tracks)
  var groups = in_order.map(composer => (composer, List<Entry>()))
  var context = albums.Context()
  for at, track in take tracks {
    invariant context.is_from(old tracks)
    invariant every group in groups {
      every each in group.1 {
        is_made_from(each, old tracks) and each.title == titles.of_track(each.track)
      }
    }

    invariant every done in (old tracks)[..at] {
      any group in groups {
        any each in group.1 { each.track == done }
      }
    }

    entry = Entry(track, extents[at])
    context.learn(entry)
    groups[positions[people[entry.track.composer]]].1.push(entry)
  }

  spec as_read = groups
  for done, edit group in groups {
    invariant groups.size == as_read.size and groups[done..] == as_read[done..]
    invariant every reread in groups[..done] {
      every each in reread.1 { is_read_from(each, old tracks) }
    }

    context.reread_all(edit group.1)
  }

  groups
}

// Each work takes the next id.
fn performances_of(
  composer: Composer,
  take drafted: List<Draft>,
  edit id: Int,
) -> List<Performance> {
  claim every entry: Entry {
    is_in_a_performance(entry, result) == is_in_a_draft(entry, old drafted)
  }

  claim old id <= id and has_ids_in(result, old id, id)
  claim if are_unlisted(old drafted) {
    every each in result { each.work.basis is :albums }
  }

  var all = List<Performance>()
  for draft in take drafted {
    all.append(draft.into_performances(composer, id))
    id += 1
  }

  all
}

// One composer's works, in the order that they're listed.
fn drafts_of(take entries: List<Entry>, rows: [Row], edit mistakes: List<Mistake>) -> List<Draft> {
  claim every entry: Entry { is_in_a_draft(entry, result) == (old entries).has(entry) }
  claim mistakes.size >= old mistakes.size and if rows.is_empty() { mistakes == old mistakes }
  claim if rows.is_empty() { are_unlisted(result) }

  matcher = matching.Matcher(entries, rows)
  mistakes.append(matcher.second_rows(rows))
  found = grouping.by_work(entries, matcher, rows.size)
  var all = found.unlisted.flat_map(of_work => drafts.of_unlisted(of_work))
  spec unlisted = all
  prove every entry: Entry {
    is_in_a_draft(entry, unlisted) == takes.is_in_a_part(entry, found.unlisted)
  }

  for at, row in rows {
    invariant if at == 0 { all == unlisted }  // It keeps the proof quick.
    invariant every entry: Entry {
      is_in_a_draft(entry, all)
        == (is_in_a_draft(entry, unlisted) or takes.is_in_a_part(entry, found.listed[..at]))
    }

    all.append(drafts.of_row(row, found.listed[at]))
  }

  all.sort_by(draft => sorting.sort_key(draft.title))
  all
}
