// Takes a track's title apart into a work, a movement and remarks about the recording.
import unicode
import ./brackets
import ./catalogs { Mention }
import ./export { Track }
import ./numerals { Count, Found, InPart, Numeral }
import ./spelling
import ./tokens { Token, Tokens }

pub data Book { number: Count, written: Text }

pub data Title {
  work: Text,
  is_bare: Bool = false,  // It names no work, so `work` is its album's title.
  // The Spring of "The Seasons, Op. 8: Spring: I. Allegro", which may be a work of its own.
  subtitle: Text = "",
  section: Count? = none,  // the act or the part that the movement is in
  book: Book? = none,      // Unless it comes after the catalog number, it's in `work` too.
  numeral: Numeral? = none,
  in_part: InPart? = none,  // It's there if a part in brackets follows the numeral.
  // The movement's name. A title with neither this nor a numeral names only a work.
  name: Text = "",
  // If the numeral is a variation's, its whole name, with and then without any heading before it.
  variation_names: List<Text> = [],
  // Remarks that tell one performance from another, such as "live 1962", in plain words.
  occasion: Text = "",
  // The years and takes in its other brackets, such as "1946" or "take 2".
  mark: Text = "",
  // Its album uses the mark, even an empty one, to tell recordings apart. The rest of the title is
  // then read without it.
  is_one_of_several: Bool = false,
  is_excerpt: Bool = false,
  is_conclusion: Bool = false,  // as in "Boléro (fin)", which is an excerpt too
}

pub fn Title.says_movement(self) -> Bool { @numeral is not none or not @name.is_empty() }

// Where a title says that its movement comes.
pub data Numbers { section: Count?, numeral: Numeral? }

// `is_in_parts` says that the part in brackets is the work's. It then stands for an act, unless the
// title names one, and the numeral is read without it.
pub fn Title.numbers(self, is_in_parts: Bool) -> Numbers {
  if not is_in_parts { return Numbers { section: @section, numeral: @numeral } }
  Numbers { section: @section else @in_part?.part, numeral: @in_part?.numeral }
}

// Whether they're marked as different recordings.
pub fn Title.is_rival_of(self, other: Title) -> Bool {
  @is_one_of_several and other.is_one_of_several and @mark != other.mark
}

// The music and the occasion that it names, however they're written.
pub fn Title.plain(self) -> Title {
  Title {
    ..self,
    work: plain_words(@work).join(" "),
    subtitle: plain_words(@subtitle).join(" "),
    book: @book.map(book => Book { ..book, written: "" }),
    name: plain_words(@name).join(" "),
    variation_names: [],
    is_bare: false,
    is_excerpt: false,
    is_conclusion: false,
  }
}

// An excerpt's words count anywhere in a title. The others may be part of a name, so they have to
// be set off.
type Remark = occasion | excerpt | opening | unfinished | applause | packaging

table remark_of(word: Str) -> Remark? {
  "live" or "recorded" or "recording" or "enregistre" or "enregistrement" => :occasion
  "public" or "mono" or "alternate" or "alternative" or "encore" => :occasion
  "excerpt" or "excerpts" or "extrait" or "extraits" or "extract" => :excerpt
  "abridged" or "abrege" or "highlights" => :excerpt
  "opening" or "beginning" or "debut"    => :opening
  "edit" or "rehearsal" or "repetition"  => :unfinished
  "applause" or "applaudissements"       => :applause
  "remaster" or "remastered" or "remasterise" or "remasterisee" => :packaging
  "remastering" or "bonus" or "stereo"   => :packaging
  _                                      => none
}

// What the rest of its album shows about how to read a title.
pub data Hints {
  // Other titles there are bare, so "3. Allegro - 4. Allegro" is two movements.
  is_among_movements: Bool = false,
  // Its mark tells it from another recording there, so the rest of it is read without that.
  is_one_of_several: Bool = false,
}

pub fn of_track(track: Track, hints: Hints = Hints {}) -> Title {
  title = parse(track.title, track.composer, hints)

  // A title such as "II. Andante" leaves it to the album to name the work.
  if not title.work.is_empty() { return title }
  work = before_conclusion(track.album.title) else track.album.title
  Title { ..title, work, is_bare: true, book: book_in(work) }
}

// Reads a name in the station's list as a track of that work would be read. It's none if it names a
// numbered movement, or an act of several movements.
pub fn of_work(name: Str, composer: Str, has_movements: Bool) -> Title? {
  title = parse(if has_movements { "{name}: I." } else { name.text() }, composer)
  is_work = if has_movements {
    title.name.is_empty() and title.section is none
  } else {
    title.numeral is none
  }

  if is_work { title } else { none }
}

fn parse(written: Str, composer: Str, hints: Hints = Hints {}) -> Title {
  var text = without_composer(unicode.nfkc(written), composer), remarks = List<List<Text>>()
  var is_conclusion = false
  loop {
    if before_conclusion(text) is some(rest) {
      (text, is_conclusion) = (rest, true)
      continue
    }

    (start, end) = find_remark(text) else break
    remarks.push(spelled_out(plain_words(text[start..end])))
    text = text[..start].trim_end() + text[end..]
  }

  var marks = List<Text>(), unmarked = copy text
  while cut_mark(unmarked) is some((mark, rest)) {
    marks.push(mark)
    unmarked = rest
  }

  var title = split(if hints.is_one_of_several { unmarked } else { text }, hints.is_among_movements)

  // An album may number its applause as though it were a movement.
  if plain_words(title.name) is [word] and remark_of(word) == :applause {
    title = Title { work: title.work, subtitle: title.subtitle, is_excerpt: true }
  }

  is_applause = not title.says_movement()
    and remarks.any(remark => says(remark, :applause) and remark[0] is not ("with" | "avec"))
  Title {
    ..title,
    occasion: remarks.filter(remark => says(remark, :occasion)).flatten().join(" "),
    mark: marks.join(" "),
    is_one_of_several: hints.is_one_of_several,
    is_conclusion,
    is_excerpt: title.is_excerpt
      or is_conclusion
      or is_applause
      or says(plain_words(text), :excerpt)
      or remarks.flatten().any(word => remark_of(word) is some(:excerpt | :opening | :unfinished)),
  }
}

// The words and numbers of a text, without case, punctuation or accents, however they're written.
pub fn plain_words(text: Str) -> List<Text> {
  Tokens(text).words().map(word => spelling.without_umlauts(word))
}

// "Rec." is only short for "recorded" beside a year, since it may be a recitative.
fn spelled_out(take words: List<Text>) -> List<Text> {
  if words.find("rec") is some(at) and words.any(word => is_year(word)) { words[at] = "recorded" }
  words
}

// No catalog counts this high.
fn is_year(word: Str) -> Bool { word.parse_digits(10) is some(year) and 1400 <= year < 2100 }

fn says(remark: [Text], kind: Remark) -> Bool { remark.any(word => remark_of(word) == kind) }

// Drops the start of "Beethoven: Symphony No. 5".
fn without_composer(title: Str, composer: Str) -> Text {
  (prefix, some(rest)) = title.cut(':') else return title
  names = spelling.name_words(composer)
  words = spelling.name_words(prefix).filter(word => word.char_count() > 1)
  is_composer = not words.is_empty() and words.all(word => names.has(word))
  if is_composer and not rest.is_blank() { rest.trim() } else { title }
}

// If the text ends in "(conclusion)" or the like, returns the rest of it.
fn before_conclusion(text: Str) -> Text? {
  if text.bytes.last() is not some(')' | ']') { return none }
  title = Tokens(text)
  open = title.size() - 3
  is_conclusion =
    title.text(open) == "(" and title.text(open + 1) is "conclusion" | "fin" | "end" | "ending"
  if is_conclusion { text[..title.items[open].start].trim_end() } else { none }
}

// Finds a year or a "Take 2" in brackets, and returns it and the text without it.
fn cut_mark(text: Str) -> (Text, Text)? {
  if not text.has('(') and not text.has('[') { return none }
  title = Tokens(text)
  for aside in brackets.asides(title) {
    if aside.open == 0 { continue }
    for at in aside.open + 1..aside.end {
      is_take = title.text(at) == "take" and title.arabic(at + 1) is not none
      if not is_take and not is_year(title.text(at)) { continue }
      end = if is_take { at + 2 } else { at + 1 }
      mark = title.items[at..end].map(each => each.text).join(" ")
      return (mark, without(text, title, at, end))
    }
  }

  none
}

// Leaves out these tokens in brackets, with what joined them on, or the brackets if that's all.
fn without(text: Str, title: Tokens, start: Int, end: Int) -> Text {
  before = unicode.split_suffix_where(text[..title.items[start].start], char => is_joint(char)).0
  after = text[(title.items.get(end)?.start else text.size)..]
  if before.bytes.last() is not some('(' | '[') {
    return if title.is_attached(end) { before + after } else { "{before} {after}" }
  }

  if title.text(end) == ")" { return before[..before.size - 1].trim_end() + after[1..] }
  before + unicode.split_prefix_where(after, char => is_joint(char)).1
}

// Returns the bytes of a remark in brackets, or of one that ends the title, as "- Live" does.
fn find_remark(text: Str) -> (Size, Size)? {
  title = Tokens(text)
  for aside in brackets.asides(title) {
    if aside.open > 0 and aside.is_closed and has_remark(title.items[aside.open + 1..aside.end]) {
      return (title.items[aside.open].start, title.items[aside.end].start + 1)
    }
  }

  var is_last = true
  for at in reverse 1..title.size() {
    if not title.is_divider(at) and title.text(at) != "," { continue }
    word_at = if title.arabic(at + 1) is not none { at + 2 } else { title.skip(at + 1, "en") }
    remark = remark_of(title.text(word_at))

    // Only an occasion goes on past a divider, as in "- Live at the Musikverein, Vienna / 1974".
    ends_title = if is_last {
      remark is not none
    } else {
      remark == :occasion and title.text(at) == "-"
    }

    if ends_title and not is_movement_name(text, title, at) {
      return (title.items[at].start, text.size)
    }

    if title.text(at) == ":" { break }
    is_last = false
  }

  none
}

fn has_remark(in_brackets: [Token]) -> Bool {
  spelled_out(in_brackets.map(token => token.text)).any(word => remark_of(word) is not none)
}

// What follows this divider may only start like a remark, as in "Cantata: Opening Chorus" or
// "Songs: Live with me".
fn is_movement_name(text: Str, title: Tokens, divider: Int) -> Bool {
  is_after_colon = title.text(divider) == ":"
  next = title.text(divider + 2)
  has_more_words = title.is_word(divider + 2)
    and remark_of(next) is none
    and not after_an_occasion.words().has(next)
  may_be_name = match remark_of(title.text(divider + 1)) {
    some(:opening) => is_after_colon or has_more_words
    some(:occasion) => is_after_colon and has_more_words
    else => false
  }

  may_be_name and not split(text[..title.items[divider].start]).says_movement()
}

const after_an_occasion = "at in from on a au en le take version performance"

// What a title has before its numeral, or all of it if it has none. Positions are those of tokens.
data Heading {
  mentions: List<Mention>,
  end: Int,  // The work's title and any subtitle or name stop here, before an act or a book.
  section: Count?,
  book: Found?,
}

// Finds the numeral first, since the work is named before it and the movement after it.
fn split(text: Str, is_among_movements: Bool = false) -> Title {
  title = Tokens(text)
  mentions = catalogs.find_all(title)
  match numerals.find(title, mentions, is_among_movements) {
    some(numeral) =>
      with_numeral(text, title, heading_before(numeral.start, title, mentions), numeral)
    none => without_numeral(text, title, heading_before(title.size(), title, mentions))
  }
}

fn heading_before(limit: Int, title: Tokens, all: [Mention]) -> Heading {
  mentions = all.filter(mention => mention.end <= limit)
  section = section_before(limit, title, mentions)
  book = book_before(limit, title, all)
  var end = section?.1 else limit

  // With no catalog number before it, the book stays in the work's title, to tell two works apart.
  if book is some(found) and mentions.last() is some(last) and last.end <= found.start {
    end = min(end, found.start)
  }

  Heading { mentions, end, section: section?.0, book }
}

// Returns the number of the act or the part, and where it starts. In "Part I, Op. 5" the catalog
// number is the part's own, so the part is a work.
fn section_before(limit: Int, title: Tokens, mentions: [Mention]) -> (Count, Int)? {
  (number, start) = try numerals.find_section(title)
  if start < limit and mentions.all(mention => mention.end <= start) {
    (number, start)
  } else {
    none
  }
}

fn book_before(limit: Int, title: Tokens, mentions: [Mention]) -> Found? {
  book = try numerals.find_book(title, mentions)
  if book.end <= limit { book } else { none }
}

// As in "Seasons, Op. 8: Spring: I. Allegro", where the heading may end in a subtitle.
fn with_numeral(text: Str, title: Tokens, heading: Heading, found: Found) -> Title {
  work_end = find_subtitle(title, heading) else heading.end
  Title {
    work: between(text, title, 0, work_end),
    subtitle: between(text, title, work_end, heading.end),
    section: heading.section,
    book: heading.book.map(book => book_at(text, title, book)),
    numeral: found.numeral,
    in_part: found.in_part,
    name: between(text, title, found.end, title.size()),
    variation_names: variation_names(text, title, heading, found),
    is_excerpt: found.has_gap,
  }
}

// A title that has "No. 6" already says which work it is, so what follows that is just a nickname.
fn find_subtitle(title: Tokens, heading: Heading) -> Int? {
  if heading.mentions.any(mention => mention.has_ordinal) { return none }
  for at in 0..heading.end {
    if title.ordinal(at) is not none { return none }
  }

  for at in (try heading.mentions.last()).end..heading.end {
    if title.is_divider(at) { return at }
  }

  none
}

// Makes "Pas de deux: Variation 1" and "Variation 1" of "Nutcracker: Pas de deux: Variation 1".
fn variation_names(text: Str, title: Tokens, heading: Heading, found: Found) -> List<Text> {
  if not numerals.is_of_variation(title, found) { return [] }
  [find_name(title, heading), found.start].map(start => between(text, title, start, title.size()))
}

// As in "Suite, BWV 1068: Air", where all that follows the work is the movement's name.
fn without_numeral(text: Str, title: Tokens, heading: Heading) -> Title {
  work_end = find_name(title, heading)

  // "Book II: Air" is that book's Air, but "Air from Book II" is just a name.
  var book = heading.book, name_start = work_end
  if book is some(found) and found.start >= work_end {
    is_set_off = between(text, title, work_end, found.start) == "" and not title.is_word(found.end)
    if is_set_off { name_start = found.end } else { book = none }
  }

  Title {
    work: between(text, title, 0, work_end),
    section: heading.section,
    book: book.map(each => book_at(text, title, each)),
    name: between(text, title, name_start, title.size()),
  }
}

// A movement's name comes after the catalog numbers and a divider, or else after the heading.
fn find_name(title: Tokens, heading: Heading) -> Int {
  for at in (heading.mentions.last()?.end else 1)..heading.end {
    if title.is_divider(at) and title.ordinal(at + 1) is none { return at }
  }

  heading.end
}

fn book_at(text: Str, title: Tokens, found: Found) -> Book {
  Book { number: found.numeral.first, written: between(text, title, found.start, found.end) }
}

pub fn book_in(work: Str) -> Book? {
  title = Tokens(work)
  book_at(work, title, try numerals.find_book(title, catalogs.find_all(title)))
}

// Makes "Variations, Op. 35" of "Variations, Book I, Op. 35".
pub fn without_book(work: Str) -> Text {
  title = Tokens(work)
  book = numerals.find_book(title, catalogs.find_all(title)) else return work
  sides = [between(work, title, 0, book.start), between(work, title, book.end, title.size())]
  sides.filter(side => side != "").join(", ")
}

// The text of these tokens, without the punctuation that joined it to its neighbors.
fn between(text: Str, title: Tokens, start: Int, end: Int) -> Text {
  first = title.items.get(start) else return ""
  part = text[first.start..(title.items.get(end)?.start else text.size)]
  (_, rest) = unicode.split_prefix_where(part, char => is_joint(char) or char is '.' | ')')
  unicode.split_suffix_where(rest, char => is_joint(char) or char == '(').0
}

fn is_joint(char: Char) -> Bool { char is ' ' | ':' | ',' | ';' | '-' | '–' | '—' | '/' | '|' }
