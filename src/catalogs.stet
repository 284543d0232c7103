// Recognizes catalog numbers, such as Op. 27 No. 2, BWV 1007, KV 331 and Hob. XVI:52.
import ./tokens { Tokens }

// When a title has numbers from several catalogs, the one that's first here names the work. An opus
// is last, because one may cover a whole set, as Vivaldi's Op. 8 does.
pub table Catalog | prefixes: Str {
  bwv             | "bwv"
  hwv             | "hwv"
  twv             | "twv"
  buxwv           | "buxwv"
  swv             | "swv"
  wwv             | "wwv"
  mwv             | "mwv"
  fwv             | "fwv"
  jw              | "jw"
  rv              | "rv"
  rct             | "rct"
  k               | "k kv kk"
  d               | "d"
  hob             | "hob"
  wq              | "wq"
  wab             | "wab"
  wd              | "wd"
  woo             | "woo"
  trv             | "trv"
  th              | "th"
  sz              | "sz"
  bb              | "bb"
  fp              | "fp"
  sv              | "sv"
  jb              | "jb"
  l               | "l"
  cd              | "cd"
  m               | "m"
  s               | "s"
  h               | "h"
  b               | "b"
  g               | "g"
  p               | "p"
  r               | "r"
  z               | "z"
  f               | "f"
  opus            | "op opus"
}

const by_prefix: Map<Text, Catalog> = Map.of_pairs(
  Catalog.all.flat_map(catalog => catalog.prefixes.words().map(word => (word.text(), catalog)))
)

// `number` and `piece` have one form however they were punctuated. They were written in the tokens
// `start..end`.
pub data Mention {
  catalog: Catalog,
  number: Text,         // "27" for Op. 27 No. 2, and "xvi:52" for Hob. XVI:52
  piece: Text? = none,  // which one of a set it is, such as "2" for Op. 27 No. 2
  start: Int,
  end: Int,
  has_ordinal: Bool = false,  // It ends in "No. 2", "#2" or ",2", and not in "/2".
}

pub fn find_all(title: Tokens) -> List<Mention> {
  var found = List<Mention>(), at = 0
  while at < title.size() {
    if read_mention(title, at) is some(mention) {
      at = mention.end
      found.push(without_stray_slash(mention))
    } else {
      at += 1
    }
  }

  found
}

fn read_mention(title: Tokens, start: Int) -> Mention? {
  catalog = try by_prefix.get(title.text(start))
  if title.text(start).size == 1 and not is_catalog_letter(title, start) { return none }

  var number = "", at = title.skip(start + 1, ".")
  if title.text(at) is "posth" | "post" | "anh" {
    number.add(if title.text(at) == "anh" { "anh" } else { "" })
    at = title.skip(at + 1, ".")
  }

  if read_group(title, catalog, at) is some((group, after)) {
    number.add("{group}:")
    at = after
  } else if catalog is :jb | :f {
    return none  // An F is more often a key, and these two catalogs' numbers have a group.
  }

  number.add("{try title.arabic(at)}")
  at += 1
  if title.is_attached(at) and title.is_word(at) {
    number.add(title.text(at))
    at += 1
  }

  if title.is_attached(at) and title.is_attached(at + 1) and title.arabic(at + 1) is some(last) {
    if title.text(at) == "/" and catalog is not :k {
      return Mention { catalog, number, piece: "{last}", start, end: at + 2 }
    }

    // BWV 846-869 is a whole book and not its first piece. K. 331/300i is one work's two numbers.
    if title.text(at) == "-" { number.add("-{last}") }
    if title.text(at) is "-" | "/" {
      at += if title.is_attached(at + 2) and title.is_word(at + 2) { 3 } else { 2 }
    }
  }

  (piece, end) = read_piece(title, at) else return Mention { catalog, number, start, end: at }
  Mention { catalog, number, piece: "{piece}", start, end, has_ordinal: true }
}

// A slash may stand where the group should be, as in "Hob./52". All that follows it is the piece.
fn without_stray_slash(take mention: Mention) -> Mention {
  (number, some(rest)) = mention.number.cut('/') else return mention
  piece = if mention.piece is some(own) { "{rest}/{own}" } else { rest.text() }
  Mention { ..mention, number, piece }
}

// The D of "Sonata in D 1st movement" is a key, and the s of "Beethoven's 5th" is neither.
fn is_catalog_letter(title: Tokens, at: Int) -> Bool { title.text(at - 1) is not ("in" | "'") }

const subgroup_letters = ascii_set("abcdefgh")

// Reads the XVI of Hob. XVI:52, the 1 of JB 1:112, the 55:a of TWV 55:a2, or the N of MWV N 16.
fn read_group(title: Tokens, catalog: Catalog, at: Int) -> (Text, Int)? {
  if catalog is :twv and title.text(at + 1) == ":" and title.is_word(at + 2) {
    // A capital letter is a major key there, and a small one is a minor key.
    mode = if title.items[at + 2].is_capitalized { "+" } else { "" }
    return ("{title.text(at)}{title.text(at + 2)}{mode}", at + 3)
  }

  if catalog is :mwv and title.is_word(at) { return (title.text(at), at + 1) }
  if catalog is :hob | :jw | :twv { return read_numbered_group(title, at) }
  if catalog is not (:jb | :h | :f) { return none }

  // "H. 48: 1. Rêveries" has a movement after its colon, and the F of "F. Liszt:2" is an initial.
  (group, after) = try read_numbered_group(title, at)
  is_numeral = title.arabic(at) is not none
    or tokens.parse_roman(group.trim_chars(subgroup_letters)) is not none
  if is_numeral and title.text(after - 1) == ":" and title.is_attached(after) {
    (group, after)
  } else {
    none
  }
}

fn read_numbered_group(title: Tokens, at: Int) -> (Text, Int)? {
  group =
    title.arabic(at).map(digits => tokens.format_roman(digits).lower_ascii()) else title.text(at)
  if title.arabic(at) is not none and title.is_attached(at + 1) and title.is_word(at + 1) {
    return ("{group}{title.text(at + 1)}", title.skip(title.skip(at + 2, ":"), "/"))
  }

  after = if title.text(at + 1) is ":" | "/" | "." | "-" { at + 2 } else { at + 1 }
  if title.arabic(after) is none { none } else { (group, after) }
}

// Reads which piece of a set this is: the 2 of Op. 27 No. 2, "Op. 27, n° 2", "Op. 27 #2" or
// "op. 27,2".
fn read_piece(title: Tokens, at: Int) -> (Int, Int)? {
  after_comma = title.skip(at, ",")
  if title.ordinal(after_comma) is some(found) { return found }
  if title.text(after_comma) == "#" { return (try title.arabic(after_comma + 1), after_comma + 2) }
  if title.text(at) != "," or not title.is_attached(at + 1) { return none }

  // "Op. 67,2. Andante" and "Op. 67,2e mouvement" are movements, and not works of their own.
  is_movement = if title.text(at + 2) == "." {
    title.is_word(at + 3) and title.roman(at + 3) is none
  } else {
    title.is_word(at + 2) and title.is_attached(at + 2)
  }

  if is_movement { none } else { (try title.arabic(at + 1), at + 2) }
}
