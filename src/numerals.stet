// Finds the numeral that says which movement a track is.
import ./brackets
import ./catalogs { Mention }
import ./tokens { Tokens }

// A number of four digits is a year.
pub type Count = Int where 1 <= it <= 999

// One track may hold several movements (III-IV), or a part of one (IVb, whose `part` is 2).
pub data Numeral { first: Count, last: Count, part: Count? = none }
  where first <= last and (part is none or first == last)

// The other way to read "V. Rondo (Part III)": all of V, which is in the work's third part.
pub data InPart { part: Count, numeral: Numeral }

// The numeral is written from the token `start`, and the movement's name from `end`. "I & IV" is
// I-IV with a gap.
pub data Found {
  numeral: Numeral,
  start: Int,
  end: Int,
  has_gap: Bool = false,
  in_part: InPart? = none,
}

const variation_nouns = "variation variatio var"
const movement_nouns = "movement mouvement mvt mvmt mov satz movimento {variation_nouns}"
const section_nouns = "act acte akt atto part partie parte pt teil"
const part_nouns = "part partie parte pt teil"
const book_nouns = "book livre cahier heft"

table ordinal_word(word: Str) -> Int? {
  "first" or "premier" or "premiere"  => 1
  "second" or "seconde" or "deuxieme" => 2
  "third" or "troisieme"              => 3
  "fourth" or "quatrieme"             => 4
  "fifth" or "cinquieme"              => 5
  "sixth" or "sixieme"                => 6
  else                                => none
}

// "1. Allegro - 2. Andante" looks just like "1. Suite - 2. Air", so it's only a range on an album
// where other titles are only movements.
pub fn find(title: Tokens, mentions: [Mention], is_among_movements: Bool = false) -> Found? {
  leading = read_leading(title, mentions)
  if is_among_movements and leading?.numeral.first != leading?.numeral.last { return leading }

  for at in 0..title.size() {
    if mentions.any(mention => mention.start <= at < mention.end) { continue }
    if read_numeral(title, at) is some(found) { return with_what_follows(title, mentions, found) }
  }

  // "No. 3" is the last resort, since in "Concertos: No. 3, BWV 1048: I. Allegro" it's the work.
  for at in (mentions.last()?.end else 0)..title.size() {
    if title.is_divider(at - 1) and read_ordinal(title, at) is some(found) {
      return with_what_follows(title, mentions, found)
    }
  }

  leading
}

// Whether it's a variation's number, as in "Var. IX" or "2e variation".
pub fn is_of_variation(title: Tokens, found: Found) -> Bool {
  title.items[found.start..found.end].any(token => variation_nouns.words().has(token.text))
}

const work_endings = "sinfonie symphonie konzert sonate"

// "2. Andante" is only a movement, but "2. Sinfonie" and "2. Rhapsodie, S. 244" are works.
fn read_leading(title: Tokens, mentions: [Mention]) -> Found? {
  if title.text(1) != "." { return none }
  found = try single(try title.arabic(0), 0, 1)
  is_work = not mentions.is_empty()
    or title.words().any(word => work_endings.words().any(ending => word.ends_with(ending)))
  if is_work { none } else { with_what_follows(title, mentions, found) }
}

// Finds "Act II" or "2e partie", and returns its number and where it starts.
pub fn find_section(title: Tokens) -> (Count, Int)? {
  for at in 1..title.size() {
    if read_counted(title, at, section_nouns) is some(section) {
      return (section.numeral.first, at)
    }
  }

  none
}

// Finds "Book II" or "2e livre". "Book I & II" isn't one book, and the L of "Livre L. 123"
// isn't 50.
pub fn find_book(title: Tokens, mentions: [Mention]) -> Found? {
  if not book_nouns.words().any(noun => title.items.any(token => token.text == noun)) {
    return none
  }

  for at in 0..title.size() {
    book = read_counted(title, at, book_nouns) else continue
    if mentions.any(mention => mention.start < book.end and at < mention.end) { continue }
    if read_on(title, mentions, book).end == book.end { return book }
  }

  none
}

fn single(number: Int, start: Int, end: Int, part: Count? = none) -> Found? {
  count = try Count.of(number)
  Found { numeral: Numeral { first: count, last: count, part }, start, end }
}

fn read_numeral(title: Tokens, at: Int) -> Found? {
  if at > 0 and read_counted(title, at, movement_nouns) is some(found) {
    return with_letter(title, found)
  }

  if at > 0 and movement_nouns.words().has(title.text(at)) {
    if read_lettered(title, title.skip(at + 1, ".")) is some(found) {
      return Found { ..found, start: at }
    }
  }

  read_roman(title, at) else read_arabic(title, at)
}

fn read_ordinal(title: Tokens, at: Int) -> Found? {
  (number, after) = try title.ordinal(at)
  with_letter(title, try single(number, at, after))
}

// Reads "Movement 2", "Mvt. II", "2nd movement", "2e mouvement" or "deuxième mouvement".
fn read_counted(title: Tokens, at: Int, nouns: Str) -> Found? {
  if nouns.words().has(title.text(at)) {
    number_at = title.skip(at + 1, ".")
    (number, after) = title.ordinal(number_at)
      else (try (title.arabic(number_at) else title.roman(number_at)), number_at + 1)
    return single(number, at, after)
  }

  (number, noun_at) = match title.arabic(at) {
    some(digits) if title.is_attached(at + 1) => (digits, at + 2)
    else => (try (ordinal_word(title.text(at)) else roman_ordinal(title.text(at))), at + 1)
  }

  // "Op. 35, Book 1" and "No. 5: Part I" have a number before the noun too, but it's not theirs.
  is_ordinal = noun_at == at + 1 or title.is_word(at + 1) or title.text(at + 1) == "."
  has_own_number = title.arabic(title.skip(noun_at + 1, ".")) is not none
    or title.roman(title.skip(noun_at + 1, ".")) is not none
  if not is_ordinal or has_own_number or not nouns.words().has(title.text(noun_at)) { return none }
  single(number, at, noun_at + 1)
}

// Reads the French Ier or IIIe.
fn roman_ordinal(word: Str) -> Int? {
  if word is "ier" | "iere" { return 1 }
  if word.starts_with("l") { none } else { tokens.parse_roman(try word.strip_suffix("e")) }
}

fn read_roman(title: Tokens, at: Int) -> Found? {
  is_after_divider = title.is_divider(at - 1)
  next = title.text(at + 1)
  number = title.roman(at) else small_roman(title, at) else {
    return if is_after_divider and next is "." | ")" { read_lettered(title, at) } else { none }
  }

  // Initials look like numerals, as in "(arr. I. Stravinsky)", and so do the I of "I know that my
  // Redeemer liveth" and the II of "Menuet I - II".
  is_numeral = if next == "." {
    title.text(at - 1) == ":" or (number != 50 and (at == 0 or can_end_work(title, at - 1)))
  } else if not is_after_divider or next == "'" {
    false
  } else if title.text(at - 1) != ":" and title.roman(at - 2) is not none {
    false
  } else {
    number != 1
      or not title.is_word(at + 1)
      or (title.items[at + 1].is_capitalized and not verbs.words().has(next))
  }

  if is_numeral { single(number, at, at + 1) } else { none }
}

// What songs say after "I". Some albums put every word in capitals, so those can't tell.
const verbs = """
  am attempt bought can cannot could did do dream dreamed dreamt feel got had hate have hear heard
  know love loves must never said saw see shall sing want was went will wish wonder would
  """

// Small letters only count where nothing else is likely, as in "Sonata: ii. Adagio".
fn small_roman(title: Tokens, at: Int) -> Int? {
  is_set_off = title.is_divider(at - 1) and title.text(at + 1) == "."
  if is_set_off { tokens.parse_roman(title.text(at)) } else { none }
}

fn can_end_work(title: Tokens, at: Int) -> Bool {
  ends_number = title.arabic(at) is not none
    or (title.is_attached(at) and title.arabic(at - 1) is not none)  // as in "81a" or "67."
  ends_number
    or title.is_divider(at)
    or title.text(at) is "," | "\"" | "'" | "(" | ")" | "major" | "minor" | "majeur" | "mineur"
}

// Reads IVb, which is one word. So are Vif and a few others, which aren't numerals.
fn read_lettered(title: Tokens, at: Int) -> Found? {
  word = title.text(at)
  if not word.is_ascii() or word.size < 2 or word.starts_with("l") { return none }
  if word is "vif" | "vie" | "via" | "if" { return none }
  number = try tokens.parse_roman(word[..word.size - 1])
  single(number, at, at + 1, try letter_number(word[word.size - 1..]))
}

fn letter_number(word: Str) -> Count? {
  if word.size == 1 and word[0] is 'a'..='h' { Count.of(Int(word[0] - 'a') + 1) } else { none }
}

// Digits need punctuation after them, or "Album: 3 Songs" would be a third movement.
fn read_arabic(title: Tokens, at: Int) -> Found? {
  found = with_letter(title, try single(try title.arabic(at), at, at + 1))
  next = title.text(found.end)
  is_numeral = if title.is_divider(at - 1) {
    next is "" | "." | ")" | "-" | ":"
  } else {
    next == "." and title.is_word(found.end + 1) and can_end_work(title, at - 1)
  }

  if is_numeral { found } else { none }
}

// Adds the b of 4b.
fn with_letter(title: Tokens, take found: Found) -> Found {
  if not title.is_attached(found.end) { return found }
  part = letter_number(title.text(found.end)) else return found
  Found { ..found, numeral: Numeral { ..found.numeral, part }, end: found.end + 1 }
}

// One title can't say whose a part in brackets is, so it's read both ways.
fn with_what_follows(title: Tokens, mentions: [Mention], found: Found) -> Found {
  read = read_on(title, mentions, found)
  for at in brackets.inside(title, found.end) {
    if read_named_part(title, at) is some(part) {
      numeral = read_on(title, mentions, found, ignored: at).numeral
      return Found { ..read, in_part: InPart { part, numeral } }
    }
  }

  read
}

// Adds the rest of a range, as in "III-IV." and "III. Allegro - IV. Presto", or a part that has
// its own number, as in "III. Sequentia: 2. Tuba mirum" and "IV. b) Presto".
fn read_on(title: Tokens, mentions: [Mention], found: Found, ignored: Int? = none) -> Found {
  if found.numeral.part is not none { return found }
  first = found.numeral.first
  is_in_digits = title.items[found.start..found.end].any(token => token.kind is :number)
  var last = first, end = found.end, has_gap = false

  joint = title.skip(end, ".")
  is_out_of_total = is_in_digits and title.text(end) == "/"  // as in "Mvt 3/4"
  if title.text(joint) is "&" | "+" | "et" | "and"
      or (title.text(joint) is "-" | "/" and title.is_attached(joint + 1) and not is_out_of_total) {
    number = title.roman(joint + 1) else title.arabic(joint + 1)
    if number is some(n) and Count.of(n) is some(count) and count > first {
      (last, end) = (count, joint + 2)
      has_gap = count > first + 1 and title.text(joint) != "-"
    }
  }

  for at in end..title.size() {
    // The 112 of "II. Vltava, JB 1:112" isn't a part.
    if at == ignored or mentions.any(mention => mention.start < at < mention.end) { continue }
    if last == first and read_part(title, at, is_first: at == joint) is some(part) {
      return Found { ..found, numeral: Numeral { first, last, part } }
    }

    // The 2 of "I. Allegro, 2. Fassung" isn't a movement.
    number = if is_in_digits { title.arabic(at) } else { title.roman(at) }
    is_next = number == last + 1 and title.text(at + 1) == "."
    if is_next and title.text(at - 1) is "-" | "/" | "&" | ";" | "," {
      last = Count.of(last + 1) else break
    }
  }

  Found { numeral: Numeral { first, last }, start: found.start, end, has_gap }
}

fn read_part(title: Tokens, at: Int, is_first: Bool) -> Count? {
  // IV.2 or IV.b, but not IV.2nd
  if is_first and title.is_attached(at) and title.text(at - 1) == "." {
    if title.is_attached(at + 1) and title.is_word(at + 1) { return none }
    if title.arabic(at) is some(number) { return Count.of(number) }
    if not title.items[at].is_capitalized { return letter_number(title.text(at)) }
  }

  if read_named_part(title, at) is some(part) { return part }

  is_after_colon = title.text(at - 1) == ":"
  if (is_first or is_after_colon) and not title.items[at].is_capitalized {
    if title.text(at + 1) is "." | ")" and letter_number(title.text(at)) is some(part) {
      return part
    }
  }

  if not is_after_colon { return none }
  (read_numeral(title, at) else read_ordinal(title, at))?.numeral.first
}

// Reads "Part 2" or "2e partie", if it's set off.
fn read_named_part(title: Tokens, at: Int) -> Count? {
  is_set_off = title.is_divider(at - 1) or title.text(at - 1) is "(" | ","
  if is_set_off { read_counted(title, at, part_nouns)?.numeral.first } else { none }
}
