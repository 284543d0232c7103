// Works out which spellings of a composer's name mean the same person.
import text_search
import unicode
import ./spelling

// `name` has the surname first, as in "Dvořák, Antonín". `key` identifies the person.
pub data Composer {
  key: Text,
  name: Text,
  other_names: List<Text> = [],  // those that the station's list joins
}

// `given` has the other words in order, and `suffix` tells a son from his father.
type Name { surname: Text, given: List<Text>, suffix: Text, shown: Text }

const particles = ["van", "von", "de", "di", "da", "du", "des", "d"]

table suffix_of(word: Str) -> Str? {
  "i" or "sr" or "pere" or "vater" => "i"
  "ii" or "jr" or "fils" or "sohn" => "ii"
  else                             => none
}

// Maps each of the export's spellings to its composer.
pub fn identify(spellings: [Text]) -> Map<Text, Composer> {
  names = Map.of(spellings, written => (written, read_name(written)))
  families = names.values().group_by(name => name.surname)
  var composers = Map<Text, Composer>()
  for written, name in names {
    family = families.get(name.surname) else panic("every name is in a family")
    composers[written] = composer_of(name, family)
  }

  composers
}

// Like `identify`, but it also maps the names in the station's list, where each row's are one
// composer. They may join the export's composers, but never divide one.
pub fn identify_with(spellings: [Text], rows: [List<Text>]) -> Map<Text, Composer> {
  var people = identify(spellings)
  if rows.is_empty() { return people }
  listed = Set.of(rows.flatten()).keys()
  together = identify(spellings + listed)
  families = spellings.map(written => read_name(written)).group_by(name => name.surname)
  known = Set.of(people.values().map(composer => composer.key))
  listed_keys = Set.of(listed.map(written => together[written].key))

  // A name in the list may be the fuller form of one in the export, or be short for one.
  var links = Links {}, alone = Map<Text, Composer>()
  for written, composer in people {
    if listed_keys.has(together[written].key) { links.join(composer.key, together[written].key) }
  }

  for written in listed {
    name = read_name(written)
    meant = composer_of(name, (families.get(name.surname) else []) + [name])
    if known.has(meant.key) { links.join(meant.key, together[written].key) }
    alone[written] = meant
  }

  for names in rows {
    for other in names[1..] { links.join(together[names[0]].key, together[other].key) }
  }

  // The list only renames a composer where it gives several names.
  var joined = Map<Text, Composer>()
  for names in rows {
    if names.size == 1 { continue }
    key = links.root_of(together[names[0]].key)
    edit composer = joined.get_or_insert(key, Composer { key, name: alone[names[0]].name })
    for written in names { composer.other_names.push_unique(written) }
  }

  for written in listed {
    if not people.has(written) { people[written] = together[written] }
  }

  for _, edit composer in people {
    composer = copy joined.get_or_insert(links.root_of(composer.key), composer)
  }

  people
}

// Keys that stand for one person lead to one root.
type Links { toward_root: Map<Text, Text> = Map() }

fn Links.root_of(self, key: Text) -> Text {
  var root = key
  while @toward_root.get(root) is some(next) { root = next }
  root
}

fn Links.join(edit self, one: Text, other: Text) {
  (root, other_root) = (@root_of(one), @root_of(other))
  if root != other_root { @toward_root[other_root] = root }
}

const list_marks = ascii_set(";/|&")
const list_words = "and et arr. arr orch. transcr."

// Of "Mozart; Süssmayr", only the first counts, since albums don't agree on whom to add.
fn first_of(written: Str) -> Text {
  words = spelling.without_brackets(written).cut_in(list_marks).0.words().map(word => word.text())
  end = words.find_where(word => list_words.words().has(word.lower_ascii())) else words.size
  text = words[..end].join(" ")

  // A comma is inside a name in "Vaughan Williams, Ralph", but not between two full names.
  parts = text.split(',').filter(part => not part.is_blank())
  size = if parts is [one, other, ..] and count_names(one) > 1 and count_names(other) > 1 {
    1
  } else if parts is [_, _, third, ..] and count_names(third) == 0 {
    3  // as in "Strauss, Johann, Jr."
  } else {
    2
  }

  parts.first_items(size).join(",").trim()
}

// Particles and suffixes don't count, and Saint-Saëns is one name.
fn count_names(text: Str) -> Int {
  text.words().list().count(written => {
    spelling.name_words(written).any(word => not particles.has(word) and suffix_of(word) is none)
  })
}

fn read_name(written: Str) -> Name {
  first = first_of(written)
  (before_comma, after_comma) = first.cut(',')
  rest = spelling.name_words(after_comma else "")
  is_inverted = rest.any(word => suffix_of(word) is none)

  var family = spelling.name_words(before_comma), given = rest, suffix = ""
  if family.size > 1 and suffix_of(family[family.size - 1]) is some(found) {
    suffix = found
    _ = family.pop()
  } else if given.last() is some(last)
      and suffix_of(last) is some(found)
      and not first.ends_with("I.") {
    suffix = found
    _ = given.pop()
  }

  surname = family.pop()
    else return Name { surname: "", given: [], suffix: "", shown: "(no composer)" }
  given = (given + family).filter(word => not particles.has(word))
  Name {
    surname: standardized(surname),
    given: given.map(word => standardized(word)),
    suffix,
    shown: if is_inverted { first } else { surname_first(first) },
  }
}

// A French library has Jean-Sébastien beside Johann Sebastian, and Chostakovitch beside
// Shostakovich. The result is only for comparing.
fn standardized(word: Str) -> Text {
  usual = usual_given_name(word) else word
  sounds = usual
    .replace("tch", "ch")
    .replace("sh", "ch")
    .replace("ou", "u")
    .replace("y", "i")
    .replace("ii", "i")
  if sounds.strip_suffix("ff") is some(stem) { return "{stem}v" }
  if sounds.strip_suffix("ine") is some(stem) { "{stem}in" } else { sounds }
}

table usual_given_name(word: Str) -> Str? {
  "jean"                                  => "johann"
  "sebastien"                             => "sebastian"
  "george" or "georges"                   => "georg"
  "frideric" or "friedrich" or "fryderyk" => "frederic"
  "josef"                                 => "joseph"
  "serge" or "sergui" or "sergey"         => "sergei"
  "dimitri"                               => "dmitri"
  "alexandre"                             => "alexander"
  "modeste"                               => "modest"
  "peter"                                 => "piotr"
  _                                       => none
}

fn surname_first(name: Str) -> Text {
  var words = unicode.words(name.replace(",", "")).map(word => word.text())
  at = words.find_last_where(word => suffix_of(text_search.fold(word).trim_suffix(".")) is none)
    else 0
  if at == 0 { return name }
  surname = words.split_off(at)
  "{surname.join(" ")}, {words.join(" ")}"
}

// "J.S. Bach" and "Bach" are short for Johann Sebastian Bach, but "Bach" stays apart if the library
// also has Carl Philipp Emanuel. A suffix is never supplied: Johann Strauss may be the father.
fn composer_of(name: Name, family: [Name]) -> Composer {
  longer = family.filter(other => name.is_short_for(other))
  fullest = longer.max_by(other => other.given.join(" ").size) else panic("a name fits itself")
  meant = if longer.all(other => other.is_short_for(fullest)) { fullest } else { name }

  same = family.filter(other => other.given == meant.given and other.suffix == meant.suffix)
  Composer {
    key: "{meant.surname} {meant.given.join(" ")} {meant.suffix}",
    name: spelling.best(same.map(other => other.shown)),
  }
}

// Words may be left out or cut to an initial, as in Joseph or F. J. for Franz Joseph Haydn.
fn Name.is_short_for(self, other: Name) -> Bool {
  var matched = 0
  for full in other.given {
    word = @given.get(matched) else break
    if word == full or (word.char_count() == 1 and full.starts_with(word)) { matched += 1 }
  }

  matched == @given.size and @suffix == other.suffix
}
