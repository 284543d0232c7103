// Regroups the export's tracks into composers, works and performances.
import ./catalogs
import ./composers { Composer }
import ./discs
import ./export { Track }
import ./identity
import ./movements
import ./performances { Performance, Work }
import ./search
import ./spelling
import ./takes { Entry, Take }
import ./titles
import ./tokens { Tokens }

// A work before it has its place in the list.
type Draft { title: Text, takes: List<Take>, plan: movements.Plan }

// Returns every performance, in order of composer and then of work.
pub fn regroup(take tracks: List<Track>) -> List<Performance> {
  people = composers.identify(Set.of(tracks.map(track => track.composer)).keys())
  extents = discs.extents(tracks)
  var by_composer = Map<Composer, List<Entry>>()
  for at, track in take tracks {
    by_composer.get_or_insert(people[track.composer], []).push(Entry(track, extents[at]))
  }

  var all = List<Performance>(), id = 0
  for composer in by_composer.keys()
      .sorted_by(composer => (sort_key(composer.name), composer.key[..])) {
    for draft in take drafts_of(replace(edit by_composer[composer], [])) {
      Draft { title, takes: found, plan } = take draft
      keywords = search.keywords("{composer.name} {spellings_of(found)}")
      work = Frozen.of(Work { id, composer, title, movements: plan.movements, keywords })
      for at, each in take found { all.push(Performance(work, each, plan.spans[at])) }
      id += 1
    }
  }

  all
}

fn drafts_of(take entries: List<Entry>) -> List<Draft> {
  clues = identity.identify(entries.map(entry => entry.title.work))
  var by_work = Map<identity.Clue, List<Entry>>()
  for entry in take entries {
    by_work.get_or_insert(clues[entry.title.work], []).push(entry)
  }

  var drafts = List<Draft>()
  for clue in by_work.keys().sorted_by(clue => (clue.rank, clue.text[..])) {
    for of_work in split_set(by_work[clue]) {
      drafts.append(drafts_of_work(takes.split(of_work, lineup_of(of_work))))
    }
  }

  drafts.sort_by(draft => sort_key(draft.title))
  drafts
}

// Spring and Summer are two works, since each starts at I. A mass's Kyrie and Gloria are one, if
// the numbers run on.
fn split_set(entries: [Entry]) -> List<List<Entry>> {
  openings = entries.filter(entry => entry.title.numeral?.first == 1 and entry.title.subtitle != "")
  is_set = Set.of(openings.map(entry => titles.plain_words(entry.title.subtitle))).size > 1
  entries
    .group_by(entry => if is_set { titles.plain_words(entry.title.subtitle) } else { [] })
    .values()
}

// Any album's title for the work counts, but a movement's doesn't. That may be a compilation's
// "Trio, K. 588", or a subtitle that only some of an album's tracks have.
fn lineup_of(entries: [Entry]) -> takes.Lineup {
  has_movements = entries.any(entry => entry.title.says_movement())
  var written = Set<Text>(), subtitles = Map<export.Album, List<Text>>()
  for entry in entries {
    if has_movements and not entry.title.says_movement() { continue }
    written.add(entry.title.work)
    subtitles.get_or_insert(entry.track.album, []).push(entry.title.subtitle)
  }

  for _, on_album in subtitles {
    if on_album.size > 1 and on_album.all(each => each == on_album[0]) { written.add(on_album[0]) }
  }

  words = written.keys().flat_map(title => titles.plain_words(title))
  if words.any(word => fixed_lineups.words().has(word)) { :fixed } else { :changing }
}

const fixed_lineups = """
  concerto concertos concerti trio trios quartet quartets quatuor quatuors quintet quintets
  quintette quintettes
  """

// If all that's known of "Má vlast" is one name, "Vltava", that may be just a part of it. So it's
// listed as "Má vlast: Vltava", apart from any tracks that are called "Má vlast".
fn drafts_of_work(take all: List<Take>) -> List<Draft> {
  plan = movements.plan(all)
  if plan.movements.size > 1 or plan.movements == [""] {
    return [Draft { title: title_of(all), takes: all, plan }]
  }

  named = all.filter(each => names_a_movement(each))
  title = "{title_of(named)}: {plan.movements[0]}"
  var drafts: List<Draft> = [Draft { title, plan: movements.plan(named), takes: named }]
  all.retain(each => not names_a_movement(each))
  if not all.is_empty() {
    drafts.push(Draft { title: title_of(all), plan: movements.plan(all), takes: all })
  }

  drafts
}

fn names_a_movement(each: Take) -> Bool {
  each.entries.any(entry => not entry.title.name.is_empty())
}

// A subtitle belongs in the title if the whole take has it.
fn written_title(each: Take) -> Text {
  title = each.entries[each.entries.find_where(entry => entry.title.says_movement()) else 0].title
  is_shared = each.entries.all(entry => entry.title.subtitle == title.subtitle)
  if is_shared and title.subtitle != "" { "{title.work}: {title.subtitle}" } else { title.work }
}

// A work can be found by any of its titles, even one that it would never be listed under.
fn spellings_of(all: [Take]) -> Text {
  var spellings = Set<Text>()
  for each in all {
    spellings.add(written_title(each))
    for entry in each.entries { spellings.add(entry.title.work) }
  }

  spellings.keys().join(" ")
}

// How surely a take's title is that of the whole work. A lone "Marche turque, K. 331" may be any
// movement's nickname.
fn authority(each: Take) -> Int {
  if each.entries.any(entry => entry.title.says_movement()) { return 2 }
  if movements.has_titles_as_names(each) { 1 } else { 0 }
}

// Only the surest takes have a say, and among them a title with a catalog number is preferred.
fn title_of(all: [Take]) -> Text {
  surest = all.map(each => authority(each)).max()
  written =
    all.filter_map(each => if authority(each) == surest { written_title(each) } else { none })
  cataloged = written.filter(title => not catalogs.find_all(Tokens(title)).is_empty())
  spelling.best(if cataloged.is_empty() { written } else { cataloged })
}

// Puts No. 2 before No. 10, and Symphony No. 5 before Symphonie n° 9.
fn sort_key(title: Str) -> Text {
  titles.plain_words(title).map(word => sortable(word)).join(" ")
}

fn sortable(word: Str) -> Text {
  if word.bytes.all(byte => byte.is_digit()) { return word.pad_start(8, '0') }
  identity.in_english(word) else word
}
