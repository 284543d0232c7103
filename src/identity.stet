// Works out which of one composer's titles name the same work.
//
// A title gives several clues, from its catalog numbers down to its words. Its work is named by its
// best clue. A title that only has a poorer clue joins a work if no other work shares that clue, so
// "Symphony No. 5" joins "Symphonie n° 5, op. 67", but "Sonata in D" doesn't choose between two.
import ./catalogs { Catalog, Mention }
import ./spelling
import ./tokens { Tokens }

// What a clue has besides its catalog number, best first.
pub type Detail =
  | piece    // which piece of the set it is, as a catalog number says in "Op. 18 No. 2"
  | ordinal  // the title's own number, as in "Quartet No. 2, Op. 18", or else that piece's
  | nothing

pub type Source = catalog(Catalog, Detail) | words

// `text` tells clues from one source apart, and is never taken apart again.
pub data Clue { source: Source, text: Text }

// A lower rank is a better clue. The catalog counts first, and a title's words come last.
pub fn Clue.rank(self) -> (Int, Int) {
  match @source {
    :catalog(catalog, detail) => (Int(catalog), Int(detail))
    :words => (Catalog.all.size, 0)
  }
}

// Each title's best clue, and the best clues of the titles that have each poorer one.
type Index {
  best: Map<Text, Clue> = Map(),
  leads_to: Map<Clue, Set<Clue>> = Map(),
  sets: Set<Clue> = Set(),
}

fn Index.add(edit self, titles: [Text]) {
  for title in titles {
    if @best.has(title) { continue }
    words = Tokens(title)
    clues = clues_in(words)
    @best[title] = clues[0]
    if names_a_set(words) { @sets.add(clues[0]) }
    for clue in clues[1..] { @leads_to.get_or_insert(clue, Set()).add(clues[0]) }
  }
}

// The work that a poorer clue joins, if there's only one.
fn Index.meanings(self) -> Map<Clue, Clue> {
  // Each clue leads to better ones, so those are settled before it.
  var meanings = Map<Clue, Clue>()
  for clue in @leads_to.keys().sorted_by(clue => clue.rank()) {
    if @works_for(clue, meanings) is [only] { meanings[clue] = only }
  }

  meanings
}

// The works that a title could be, if this is its best clue.
fn Index.works_for(self, clue: Clue, meanings: Map<Clue, Clue>) -> List<Clue> {
  if @sets.has(clue) { return [] }
  leads = @leads_to.get(clue) else return []
  Set.of(leads.map(better => meanings.get(better) else better)).keys()
}

fn Index.works(self, meanings: Map<Clue, Clue>) -> Map<Text, Clue> {
  Map.of_pairs(@best.map((title, clue) => (title, meanings.get(clue) else clue)))
}

// Maps each title, which has no movement in it, to the clue that stands for its work.
pub fn identify(titles: [Text]) -> Map<Text, Clue> {
  var index = Index {}
  index.add(titles)
  index.works(index.meanings())
}

pub data Recognition {
  clues: Map<Text, Clue>,        // Names that have one clue are for one work.
  names: Map<Text, List<Text>>,  // for each title, the names that mean its work, surest first
}

// Recognizes the names in the station's list, where each row's are one work. Titles that `identify`
// takes for one work get the same names, so a name never divides a work.
pub fn recognize(titles: [Text], rows: [List<Text>]) -> Recognition {
  var index = Index {}
  index.add(titles)
  before = index.meanings()
  works = index.works(before)
  listed = Set.of(rows.flatten()).keys()
  index.add(listed)
  after = index.meanings()
  clues = index.works(after)

  by_clue = listed.group_by(name => clues[name])
  var by_work = Map<Clue, List<Text>>()
  for work in Set.of(works.values()) {
    if by_clue.get(after.get(work) else work) is some(names) {
      by_work[work] = names
      continue
    }

    // A title that could be either of two works is a row's, if the row says that they're one.
    either = index.works_for(work, after)
    if either.size < 2 or not either.all(clue => by_clue.has(clue)) { continue }
    if rows.any(names => either.all(clue => names.any(name => clues[name] == clue))) {
      by_work[work] = either.flat_map(clue => by_clue[clue])
    }
  }

  // Another row can't put in doubt what a name means in the library.
  for name in listed {
    if index.sets.has(index.best[name]) { continue }
    work = before.get(index.best[name]) else continue
    by_work.get_or_insert(work, []).push_unique(name)
  }

  names = works.filter_map((title, work) => (title, try by_work.get(work)))
  Recognition { clues, names: Map.of_pairs(names) }
}

// Returns at least one clue, best first. The number of "Arabesque No. 2, L. 66" is part of its
// catalog clue, because a set's pieces may share a catalog number. So is the 3 of "D. 899, Op. 90
// No. 3", though in "RV 269, Op. 8 No. 1" the first number is enough.
fn clues_in(title: Tokens) -> List<Clue> {
  mentions = catalogs.find_all(title)
  outside = List
    .filled_by(title.size(), at => at)
    .filter(at => mentions.all(mention => at < mention.start or mention.end <= at))
  ordinal = outside.filter_map(at => title.ordinal(at)).last()?.0
  any_piece = mentions.filter_map(mention => mention.piece).last()

  var clues = List<Clue>()
  for catalog in Catalog.all {
    Mention { number, piece: own_piece, .. } =
      mentions.last_where(each => each.catalog == catalog) else continue
    piece = own_piece else any_piece
    if piece is some(which) {
      clues.push(Clue { source: :catalog(catalog, :piece), text: "{number}/{which}" })
    }

    if (ordinal.map(n => "{n}") else piece) is some(which) {
      clues.push(Clue { source: :catalog(catalog, :ordinal), text: "{number} no {which}" })
    }

    if own_piece is none {
      clues.push(Clue { source: :catalog(catalog, :nothing), text: number })
    }
  }

  clues.push(Clue { source: :words, text: name_of(title, outside, ordinal) })
  clues
}

// The title's words in English and in alphabetical order, so that "Concerto pour piano n° 2" is
// "Piano Concerto No. 2". A work with a number is known without its key and its nickname.
fn name_of(title: Tokens, positions: [Int], ordinal: Int?) -> Text {
  var words = List<Text>(), resume_at = 0, is_aside = false
  for at in positions {
    word = title.text(at)
    if word is "\"" | "(" | ")" { is_aside = word == "(" or (word == "\"" and not is_aside) }
    if at < resume_at or title.items[at].kind is :punctuation { continue }

    if title.ordinal(at) is some((number, after)) {
      words.push("no{number}")
      resume_at = after
    } else if read_key(title, at) is some((key, after)) {
      if ordinal is none { words.push(key) }
      resume_at = after
    } else if not (is_aside and ordinal is not none) and not filler.words().has(word) {
      words.push(spelling.without_umlauts(in_english(word) else word))
    }
  }

  // A title such as "?" or "A" has nothing else to go by.
  if words.is_empty() { words = positions.map(at => title.text(at).text()) }
  words.sorted().join(" ")
}

const filler = "the le la les l a de du d of for pour and et"

pub table in_english(word: Str) -> Str? {
  "symphonie" or "sinfonie" => "symphony"
  "sonate"                  => "sonata"
  "quatuor"                 => "quartet"
  "quintette"               => "quintet"
  "cordes" or "strings"     => "string"
  "violon"                  => "violin"
  "violoncelle"             => "cello"
  "orchestre"               => "orchestra"
  "ouverture"               => "overture"
  "messe"                   => "mass"
  _                         => none
}

table note_of(word: Str) -> Str? {
  "c" or "ut" or "do" => "c"
  "d" or "re"         => "d"
  "e" or "mi"         => "e"
  "f" or "fa"         => "f"
  "g" or "sol"        => "g"
  "a" or "la"         => "a"
  "b" or "si"         => "b"
  _                   => none
}

// Reads "in E-flat major" or "en mi bémol", and returns one form of it and the position after it.
fn read_key(title: Tokens, start: Int) -> (Text, Int)? {
  if title.text(start) is not ("in" | "en") { return none }
  var key = "in-{try note_of(title.text(start + 1))}", at = start + 2

  accidental_at = title.skip(at, "-")
  match title.text(accidental_at) {
    "flat" | "bemol" | "♭" => (key, at) = (key + "b", accidental_at + 1)
    "sharp" | "diese" | "#" => (key, at) = (key + "#", accidental_at + 1)
    else => {}
  }

  match title.text(at) {
    "minor" | "mineur" => (key + "m", at + 1)
    "major" | "majeur" => (key, at + 1)
    else => (key, at)
  }
}

const plurals = """
  arabesques ballades concertos dances danses etudes impromptus mazurkas nocturnes pieces
  polonaises preludes quartets quatuors rhapsodies romances sonatas sonates songs valses waltzes
  """

// "Deux Arabesques, L. 66" isn't "Arabesque No. 1, L. 66", even if the library lacks No. 2.
fn names_a_set(title: Tokens) -> Bool { title.items.any(token => plurals.words().has(token.text)) }
