// Tells which subtitles under one catalog number are works of their own.
import ./entries { Entry }
import ./titles

// Spring and Summer are two works, since each starts at I. A mass's Kyrie and Gloria are one, if
// the numbers run on.
pub type Division { is_set: Bool, whole: List<Text>? }

pub fn Division.new(entries: [Entry]) -> Division {
  openings = entries.filter(entry => entry.title.numeral?.first == 1 and entry.title.subtitle != "")
  is_set = Set.of(openings.map(entry => titles.plain_words(entry.title.subtitle))).size > 1
  Division { is_set, whole: if is_set { none } else { subtitle_of_whole(entries) } }
}

// The words of the subtitle that sets this track's work apart. It's empty if none does.
pub fn Division.work_of(self, entry: Entry) -> List<Text> {
  words = titles.plain_words(entry.title.subtitle)
  if @is_set or (@whole is some(own) and words != own) { words } else { [] }
}

// Whether the numbers run on through several subtitles.
pub fn are_headings(entries: [Entry]) -> Bool {
  numbered = entries.filter(entry => entry.title.numeral is not none)
  Set.of(numbered.map(entry => titles.plain_words(entry.title.subtitle))).size > 1
    and Division(entries) == Division { is_set: false, whole: none }
}

// A subtitle that has every numeral is no heading, so Winter's II isn't part of Spring.
fn subtitle_of_whole(entries: [Entry]) -> List<Text>? {
  var heard = Map<List<Text>, Set<Int>>(), highest = 0
  for entry in entries {
    numeral = entry.title.numeral else continue
    highest = max(highest, numeral.last)
    if entry.title.subtitle == "" { continue }
    edit counts = heard.get_or_insert(titles.plain_words(entry.title.subtitle), Set())
    for count in numeral.first..=numeral.last { counts.add(count) }
  }

  heard.keys().first_where(words => heard[words].size == highest)
}
