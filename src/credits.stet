// Reads who plays on a track, in a form that can be compared.
import unicode
import ./brackets
import ./spelling
import ./tokens { Token, Tokens }

const roles = """
  conductor cond direction dir chef piano violin violon viola alto cello violoncelle harpsichord
  clavecin organ orgue soprano mezzo contralto tenor baritone baryton bass basse the
  fortepiano pianoforte flute oboe hautbois clarinet clarinette bassoon basson horn cor trumpet
  trompette trombone guitar guitare harp harpe lute luth contrebasse percussion saxophone contre
  countertenor narrator recitant recitante
  """

const role_words: Set<Text> = Set.of(spelling.name_words(roles))

// One performer. Accents, roles and the order of the words make no difference to `name`.
type Credit { written: Text, name: Text }

// Returns a name for each performer, in alphabetical order.
pub fn parse(performers: Str) -> List<Text> {
  var names = read_credits(performers).map(credit => credit.name).sorted()
  names.dedup()
  names
}

// Names everyone in these tracks' credits, once each. A track that does so is quoted as it is.
pub fn merge(all: [Text]) -> Text {
  var everyone = Map<Text, Text>()
  for credit in all.flat_map(performers => read_credits(performers)) {
    if not everyone.has(credit.name) { everyone[credit.name] = credit.written }
  }

  names = everyone.keys().sorted()
  all.first_where(performers => read_credits(performers).map(each => each.name).sorted() == names)
    else everyone.values().join("; ")
}

fn read_credits(performers: Str) -> List<Credit> {
  names = split_credits(performers).flat_map(written => {
    conductors = conductors_in(written)
    if conductors.is_empty() {
      [written]
    } else {
      [spelling.without_brackets(written)] + conductors
    }
  })

  names.filter_map(written => {
    words = spelling.name_words(written).filter(word => not role_words.has(word))
    if words.is_empty() { return none }
    Credit { written: written.trim(), name: words.sorted().join(" ") }
  })
}

fn split_credits(performers: Str) -> List<Text> {
  // A comma is inside a name in "Gould, Glenn", and wherever semicolons separate the names.
  has_semicolons = spelling.without_brackets(performers).contains(";")
  split_names(performers, ";/|&").flat_map(piece => if has_semicolons or is_inverted(piece) {
    [piece]
  } else {
    split_names(piece, ",")
  })
}

// Finds the Karajan of "Berliner Philharmoniker (dir. Karajan)".
fn conductors_in(credit: Str) -> List<Text> {
  if not credit.has('(') and not credit.has('[') { return [] }
  words = Tokens(credit)
  var names = List<Text>()
  for aside in brackets.asides(words) {
    var role_at: Int? = none
    for at in aside.open + 1..=aside.end {
      // A name ends at a number too, as in "(cond. Davis, 1963)".
      if at == aside.end or words.items[at].kind is :number {
        role = role_at.take() else continue
        end = words.items.get(at)?.start else credit.size
        names.append(names_between(credit, words.items[role + 1..at], end))
      } else if role_at is none and words.text(at) is "dir" | "direction" | "cond" | "conductor" {
        role_at = at
      }
    }
  }

  names
}

const lead_ins = ". : by musicale"
const joiners = "and et from"

// The names in what follows a conductor's role, up to the byte `end`. That may be more roles, as in
// "(direction et viole de gambe)", so a name needs a capital unless it comes straight away.
fn names_between(credit: Str, rest: [Token], end: Size) -> List<Text> {
  start = rest.find_where(token => {
    token.kind is :word
      and not role_words.has(token.text)
      and not lead_ins.words().has(token.text)
      and not joiners.words().has(token.text)
  }) else return []

  var names = List<Text>()
  for at, name in split_credits(credit[rest[start].start..end].trim_chars(separators)) {
    is_straight_away = at == 0 and rest[..start].all(token => lead_ins.words().has(token.text))
    if is_straight_away or name.chars.any(char => unicode.is_upper(char)) { names.push(name) }
  }

  names
}

const separators = ascii_set(" ,;")

fn is_inverted(written: Str) -> Bool {
  text = spelling.without_brackets(written)
  text.count(",") == 1 and spelling.name_words(text.cut(',').0).size == 1
}

// What's in brackets stays with its name, as in "Paul Rey (tenor / narrator)".
fn split_names(performers: Str, dividers: Str) -> List<Text> {
  var names = List<Text>(), name = "", depth = 0
  for char in performers.chars {
    if char is '(' | '[' { depth += 1 }
    if char is ')' | ']' and depth > 0 { depth -= 1 }
    if depth == 0 and dividers.chars.has(char) {
      names.push(replace(edit name, ""))
    } else {
      name.push_char(char)
    }
  }

  names.push(name)
  names
}

expect parse("Orchestre de Paris; Sir Georg Solti") == ["de orchestre paris", "georg sir solti"]
expect parse("Hélène Grimaud (piano), Kurt Masur") == parse("Masur, Kurt; GRIMAUD, Helene")
expect parse("Gould, Glenn") == parse("Glenn Gould, piano")
expect parse(" ").is_empty()

expect merge(["LSO; Davis", "Ax (piano), LSO, Davis"]) == "Ax (piano), LSO, Davis"
expect merge(["LSO; Rey (ténor / récitant)", "Ax & LSO"]) == "LSO; Rey (ténor / récitant); Ax"
expect merge(["Perahia (piano); ECO; Perahia (conductor)"]) == "Perahia (piano); ECO"
