// Regroups the export's tracks into composers, works and performances.
import ./albums
import ./alone
import ./composers { Composer }
import ./credits
import ./discs
import ./export { Track }
import ./grouping
import ./lineups
import ./matching
import ./movements { Span }
import ./naming
import ./performances { Basis, Performance, Work }
import ./placing
import ./search
import ./sheets { Mistake, Refused, Sheet }
import ./sorting
import ./takes { Entry, Take }
import ./titles
import ./works { Row }

// A work before it has its place in the list.
type Draft {
  title: Text,
  other_titles: List<Text> = [],  // from the list, for searches
  takes: List<Take>,
  plan: movements.Plan,
  basis: Basis = :albums,
}
  claim @plan.spans.size == @takes.size
  claim every at, each in @takes { @basis.places(@plan.outline, each, @plan.spans[at]) }
  claim if @basis is :listed(_) { takes.know_what_follows(@takes) }

// Returns every performance, in order of composer and then of work. A list with any mistake is
// refused whole.
pub fn regroup(take tracks: List<Track>, list: Sheet<Row> = Sheet {}) -> List<Performance>
    fails Refused {
  // No track is lost, though a repeated row counts once.
  claim if succeeds {
    every track in old tracks {
      any each in result {
        any entry in each.tracks.entries { entry.track.without_id() == track.without_id() }
      }
    }
  }

  // No track is made up or altered.
  claim if succeeds {
    every each in result {
      every entry in each.tracks.entries { is_read_from(entry, old tracks) }
    }
  }

  // The export has nothing else between two tracks of a performance.
  claim if succeeds {
    every each in result { takes.is_uninterrupted(each.tracks.entries, old tracks) }
  }

  // Two works never share an id, so performances that are listed or folded together have one
  // outline.
  claim if succeeds { has_ids_in(result, 0, Int.max_value()) }

  // With no list, every work's movements come from the albums.
  claim if succeeds and list.rows.is_empty() {
    every each in result { each.work.basis is :albums }
  }

  // Only a list is ever refused, and one with a bad row always is.
  claim if list.rows.is_empty() and list.mistakes.is_empty() { succeeds }
  claim if succeeds { list.mistakes.is_empty() }

  people = composers.identify_with(
    Set.of(tracks.map(track => track.composer)).keys(),
    list.rows.map(row => row.composers),
  )
  rows = list.rows.group_by(row => people[row.composers[0]].key)
  by_composer = entries_by_composer(export.without_repeats(tracks), people)
  spec groups = by_composer
  prove every entry: Entry {
    if is_in_a_group(entry, groups) { is_read_from(entry, old tracks) }
  }

  var all = List<Performance>(), id = 0, mistakes = copy list.mistakes
  for done, (composer, entries) in take by_composer {
    invariant 0 <= id and has_ids_in(all, 0, id)
    invariant if list.rows.is_empty() {
      mistakes == list.mistakes and every each in all { each.work.basis is :albums }
    }

    // No track is lost or added on the way from a composer's entries to the performances.
    invariant every entry: Entry {
      is_in_a_performance(entry, all) == is_in_a_group(entry, groups[..done])
    }

    drafts = drafts_of(entries, rows.get(composer.key) else [], edit mistakes)
    all.append(performances_of(composer, drafts, edit id))
  }

  if not mistakes.is_empty() { fail sheets.refusal(mistakes) }

  prove every each in all {
    every entry in each.tracks.entries {
      is_in_a_performance(entry, all) and is_read_from(entry, old tracks)
    }
  }

  prove every group in groups {
    every entry in group.1 { is_in_a_performance(entry, all) }
  }

  prove every each in all { takes.is_uninterrupted(each.tracks.entries, old tracks) } by {
    takes.nothing_comes_between(each.tracks, old tracks)
  }

  all
}

// The lines of the rows that match no track.
pub fn unmatched_lines(rows: [Row], all: [Performance]) -> List<Int> {
  var matched = Set<Int>()
  for each in all {
    if each.work.basis is :listed(row) { matched.add(row.line) }
  }

  rows.map(row => row.line).filter(line => not matched.has(line))
}

spec fn is_read_from(entry: Entry, tracks: [Track]) -> Bool {
  is_made_from(entry, tracks) and albums.is_title_of(entry.title, entry.track, tracks)
}

spec fn is_made_from(entry: Entry, tracks: [Track]) -> Bool {
  tracks.has(entry.track)
    and entry.names == credits.parse(entry.track.performers)
    and discs.spans_disc(entry.extent, entry.track, tracks)
}

spec fn has_ids_in(all: [Performance], start: Int, end: Int) -> Bool {
  every one in all {
    start <= one.work.id < end and every other in all {
      if one.work.id == other.work.id { one.work == other.work }
    }
  }
}

spec fn is_in_a_group(entry: Entry, groups: [(Composer, List<Entry>)]) -> Bool {
  any group in groups { group.1.has(entry) }
}

spec fn is_in_a_draft(entry: Entry, drafts: [Draft]) -> Bool {
  any draft in drafts { takes.is_in_a_take(entry, draft.takes) }
}

spec fn are_unlisted(drafts: [Draft]) -> Bool {
  every draft in drafts { draft.basis is :albums }
}

spec fn is_in_a_performance(entry: Entry, all: [Performance]) -> Bool {
  any each in all { each.tracks.entries.has(entry) }
}

fn entries_by_composer(
  take tracks: List<Track>,
  people: Map<Text, Composer>,
) -> List<(Composer, List<Entry>)> {
  claim every entry: Entry {
    if is_in_a_group(entry, result) { is_read_from(entry, old tracks) }
  }

  claim every track in old tracks {
    any group in result {
      any entry in group.1 { entry.track == track }
    }
  }

  in_order =
    Set.of(people.values()).keys().sorted_by(each => (sorting.sort_key(each.name), each.key[..]))
  positions = sorting.positions_of(in_order)
  extents = discs.extents(tracks)
  var groups = in_order.map(composer => (composer, List<Entry>()))
  var context = albums.Context()
  for at, track in take tracks {
    invariant context.is_from(old tracks)
    invariant every group in groups {
      every each in group.1 {
        is_made_from(each, old tracks) and each.title == titles.of_track(each.track)
      }
    }

    invariant every done in (old tracks)[..at] {
      any group in groups {
        any each in group.1 { each.track == done }
      }
    }

    entry = Entry(track, extents[at])
    context.learn(entry)
    groups[positions[people[entry.track.composer]]].1.push(entry)
  }

  spec as_read = groups
  for done, edit group in groups {
    invariant groups.size == as_read.size and groups[done..] == as_read[done..]
    invariant every reread in groups[..done] {
      every each in reread.1 { is_read_from(each, old tracks) }
    }

    context.reread_all(edit group.1)
  }

  groups
}

// Each work takes the next id.
fn performances_of(
  composer: Composer,
  take drafts: List<Draft>,
  edit id: Int,
) -> List<Performance> {
  claim every entry: Entry {
    is_in_a_performance(entry, result) == is_in_a_draft(entry, old drafts)
  }

  claim old id <= id and has_ids_in(result, old id, id)
  claim if are_unlisted(old drafts) {
    every each in result { each.work.basis is :albums }
  }

  var all = List<Performance>()
  for draft in take drafts {
    all.append(draft.into_performances(composer, id))
    id += 1
  }

  all
}

fn Draft.into_performances(take self, composer: Composer, id: Size) -> List<Performance> {
  claim every entry: Entry {
    is_in_a_performance(entry, result) == takes.is_in_a_take(entry, old @takes)
  }

  claim every each in result { each.work.id == id and each.work == result[0].work }
  claim every each in result { each.work.basis == old @basis }

  Draft { title, other_titles, takes: found, plan, basis } = take self
  from_list = (composer.other_names + other_titles).join(" ")
  keywords = search.keywords("{composer.name} {naming.spellings_of(found)} {from_list}")
  work = Frozen.of(Work { id, composer, title, outline: plan.outline, basis, keywords })
  var all = List<Performance>()
  for at, each in take found {
    invariant every made in all { made.work == work }

    all.push(Performance(work, each, plan.spans[at]))
  }

  all
}

fn drafts_of(take entries: List<Entry>, rows: [Row], edit mistakes: List<Mistake>) -> List<Draft> {
  claim every entry: Entry { is_in_a_draft(entry, result) == (old entries).has(entry) }
  claim mistakes.size >= old mistakes.size and if rows.is_empty() { mistakes == old mistakes }
  claim if rows.is_empty() { are_unlisted(result) }

  matcher = matching.Matcher(entries, rows)
  mistakes.append(matcher.second_rows(rows))
  found = grouping.by_work(entries, matcher, rows.size)
  var drafts = found.unlisted.flat_map(of_work => drafts_of_work(takes_of(of_work)))
  spec unlisted = drafts
  for at, row in rows {
    invariant if at == 0 { drafts == unlisted }  // It keeps the proof quick.
    invariant every entry: Entry {
      is_in_a_draft(entry, drafts)
        == (is_in_a_draft(entry, unlisted) or takes.is_in_a_part(entry, found.listed[..at]))
    }

    drafts.append(drafts_of_row(row, found.listed[at]))
  }

  drafts.sort_by(draft => sorting.sort_key(draft.title))
  drafts
}

// Unnumbered tracks may be several performances, if a numbered one shows that the work is shorter.
fn takes_of(entries: [Entry]) -> List<Take> {
  claim every entry: Entry { takes.is_in_a_take(entry, result) == entries.has(entry) }

  lineup = lineups.lineup_of(entries)
  all = takes.split(entries, lineup)
  numbered = entries.count(entry => entry.title.numeral is not none)
  if numbered == 0 or numbered == entries.size { return all }
  movement_count = movements.count_numbered(all) else return all
  takes.split(entries, lineup, takes.Cutting { movement_count })
}

fn drafts_of_row(row: Row, entries: [Entry]) -> List<Draft> {
  claim every entry: Entry { is_in_a_draft(entry, result) == entries.has(entry) }

  if entries.is_empty() { return [] }
  all = takes.with_next_titles(
    takes.split(entries, lineups.lineup_of(entries, row.titles), placing.cutting_for(row))
  )
  plan = movements.Plan {
    outline: movements.Outline.of_names(row.movements.map(movement => movement.names[0])),
    spans: all.map(each => placing.spans_of(row, each)),
  }

  var drafts = List<Draft>()
  for position, movement in row.movements {
    invariant every entry: Entry {
      if is_in_a_draft(entry, drafts) { takes.is_in_a_take(entry, all) }
    }

    if movement.is_played_alone { drafts.push(draft_alone(row, position, all, plan.spans)) }
  }

  basis = Basis.listed(Frozen.of(row))
  drafts.push(Draft { title: row.titles[0], other_titles: row.titles, takes: all, plan, basis })
  drafts
}

fn draft_alone(row: Row, position: Size, all: [Take], spans: [List<Span?>]) -> Draft {
  claim every entry: Entry {
    if takes.is_in_a_take(entry, result.takes) { takes.is_in_a_take(entry, all) }
  }

  var found = List<alone.Passage>()
  for at, each in all {
    invariant every passage in found {
      performances.plays_through(passage.spans, 1)
        and passage.spans.size == passage.tracks.entries.size
        and every entry in passage.tracks.entries { takes.is_in_a_take(entry, all) }
    }

    passages = alone.passages(each, spans[at], position)
    found.append(
      passages.filter(passage => not placing.names_another(row, passage.tracks, position))
    )
  }

  names = row.movements[position].names
  Draft {
    title: "{row.titles[0]}: {names[0]}",
    other_titles: row.titles + names,
    takes: found.map(passage => passage.tracks),
    plan: movements.Plan {
      outline: movements.Outline.of_names(names[..1]),
      spans: found.map(passage => passage.spans),
    },
    basis: :alone,
  }
}

// If all that's known of "Má vlast" is one name, "Vltava", that may be just a part of it. So it's
// listed as "Má vlast: Vltava", apart from any tracks that are called "Má vlast".
fn drafts_of_work(take all: List<Take>) -> List<Draft> {
  claim are_unlisted(result)
  claim every entry: Entry {
    is_in_a_draft(entry, result) == takes.is_in_a_take(entry, old all)
  }

  plan = movements.plan(all)
  if plan.outline.movements.size > 1 or plan.outline.movements[0].shown == "" {
    return [Draft { title: naming.title_of(all), takes: all, plan }]
  }

  named = all.filter(each => names_a_movement(each))
  title = "{naming.title_of(named)}: {plan.outline.movements[0].shown}"
  var drafts: List<Draft> = [Draft { title, plan: movements.plan(named), takes: named }]
  all.retain(each => not names_a_movement(each))
  if not all.is_empty() {
    drafts.push(Draft { title: naming.title_of(all), plan: movements.plan(all), takes: all })
  }

  drafts
}

fn names_a_movement(each: Take) -> Bool {
  each.entries.any(entry => not entry.title.name.is_empty())
}
