// Makes a work of its tracks: its name, its takes and the movements that each of them holds.
import ./alone
import ./composers { Composer }
import ./cuts
import ./entries { Entry }
import ./lineups
import ./movements { Span }
import ./naming
import ./performances { Basis, Performance, Work }
import ./placing
import ./search
import ./takes { Take }
import ./works { Row }

// A work before it has its place in the list.
pub type Draft {
  pub readonly title: Text,
  other_titles: List<Text> = [],  // from the list, for searches
  takes: List<Take>,
  plan: movements.Plan,
  basis: Basis = :albums,
}
  claim @plan.spans.size == @takes.size
  claim every at, each in @takes { @basis.places(@plan.outline, each, @plan.spans[at]) }
  claim if @basis is :listed(_) { takes.know_what_follows(@takes) }

pub spec fn is_in_a_draft(entry: Entry, drafts: [Draft]) -> Bool {
  any draft in drafts { takes.is_in_a_take(entry, draft.takes) }
}

pub spec fn are_unlisted(drafts: [Draft]) -> Bool {
  every draft in drafts { draft.basis is :albums }
}

pub spec fn is_in_a_performance(entry: Entry, all: [Performance]) -> Bool {
  any each in all { each.tracks.entries.has(entry) }
}

pub fn Draft.into_performances(take self, composer: Composer, id: Size) -> List<Performance> {
  claim every entry: Entry {
    is_in_a_performance(entry, result) == takes.is_in_a_take(entry, old @takes)
  }

  claim every each in result { each.work.id == id and each.work == result[0].work }
  claim every each in result { each.work.basis == old @basis }

  Draft { title, other_titles, takes: found, plan, basis } = take self
  from_list = (composer.other_names + other_titles).join(" ")
  keywords = search.keywords("{composer.name} {naming.spellings_of(found)} {from_list}")
  work = Frozen.of(Work { id, composer, title, outline: plan.outline, basis, keywords })
  var all = List<Performance>()
  for at, each in take found {
    invariant every made in all { made.work == work }

    all.push(Performance(work, each, plan.spans[at]))
  }

  all
}

// For a work that no row names, whose movements are those that its albums show.
pub fn of_unlisted(entries: [Entry]) -> List<Draft> {
  claim are_unlisted(result)
  claim every entry: Entry { is_in_a_draft(entry, result) == entries.has(entry) }

  of_takes(takes_of(entries))
}

// Unnumbered tracks may be several performances, if a numbered one shows that the work is shorter.
fn takes_of(entries: [Entry]) -> List<Take> {
  claim every entry: Entry { takes.is_in_a_take(entry, result) == entries.has(entry) }

  lineup = lineups.lineup_of(entries)
  all = cuts.split(entries, lineup)
  numbered = entries.count(entry => entry.title.numeral is not none)
  if numbered == 0 or numbered == entries.size { return all }
  movement_count = movements.count_numbered(all) else return all
  cuts.split(entries, lineup, cuts.Cutting { movement_count })
}

// If all that's known of "Má vlast" is one name, "Vltava", that may be just a part of it. So it's
// listed as "Má vlast: Vltava", apart from any tracks that are called "Má vlast".
fn of_takes(take all: List<Take>) -> List<Draft> {
  claim are_unlisted(result)
  claim every entry: Entry {
    is_in_a_draft(entry, result) == takes.is_in_a_take(entry, old all)
  }

  plan = movements.plan(all)
  if plan.outline.movements.size > 1 or plan.outline.movements[0].shown == "" {
    return [Draft { title: naming.title_of(all), takes: all, plan }]
  }

  named = all.filter(each => names_a_movement(each))
  title = "{naming.title_of(named)}: {plan.outline.movements[0].shown}"
  var drafts: List<Draft> = [Draft { title, plan: movements.plan(named), takes: named }]
  all.retain(each => not names_a_movement(each))
  if not all.is_empty() {
    drafts.push(Draft { title: naming.title_of(all), plan: movements.plan(all), takes: all })
  }

  drafts
}

fn names_a_movement(each: Take) -> Bool {
  each.entries.any(entry => not entry.title.name.is_empty())
}

// For a listed work, and for each of its movements that's played alone.
pub fn of_row(row: Row, entries: [Entry]) -> List<Draft> {
  claim every entry: Entry { is_in_a_draft(entry, result) == entries.has(entry) }

  if entries.is_empty() { return [] }
  all = takes.with_next_titles(
    cuts.split(entries, lineups.lineup_of(entries, row.titles), placing.cutting_for(row))
  )
  plan = movements.Plan {
    outline: movements.Outline.of_names(row.movements.map(movement => movement.names[0])),
    spans: all.map(each => placing.spans_of(row, each)),
  }

  var drafts = List<Draft>()
  for position, movement in row.movements {
    invariant every entry: Entry {
      if is_in_a_draft(entry, drafts) { takes.is_in_a_take(entry, all) }
    }

    if movement.is_played_alone {
      drafts.push(of_starred_movement(row, position, all, plan.spans))
    }
  }

  basis = Basis.listed(Frozen.of(row))
  drafts.push(Draft { title: row.titles[0], other_titles: row.titles, takes: all, plan, basis })
  drafts
}

fn of_starred_movement(row: Row, position: Size, all: [Take], spans: [List<Span?>]) -> Draft {
  claim every entry: Entry {
    if takes.is_in_a_take(entry, result.takes) { takes.is_in_a_take(entry, all) }
  }

  var found = List<alone.Passage>()
  for at, each in all {
    invariant every passage in found {
      performances.plays_through(passage.spans, 1)
        and passage.spans.size == passage.tracks.entries.size
        and every entry in passage.tracks.entries { takes.is_in_a_take(entry, all) }
    }

    passages = alone.passages(each, spans[at], position)
    found.append(
      passages.filter(passage => not placing.names_another(row, passage.tracks, position))
    )
  }

  names = row.movements[position].names
  Draft {
    title: "{row.titles[0]}: {names[0]}",
    other_titles: row.titles + names,
    takes: found.map(passage => passage.tracks),
    plan: movements.Plan {
      outline: movements.Outline.of_names(names[..1]),
      spans: found.map(passage => passage.spans),
    },
    basis: :alone,
  }
}
