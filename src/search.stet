// Finds performances by words of their composer, work or performers.
import ./performances { Performance }
import ./spelling
import ./titles

// The words of a text in the form that searches compare, each once.
pub fn keywords(text: Str) -> List<Text> {
  Set.of(spelling.name_words(titles.plain_words(text).join(" "))).keys()
}

// Every word has to be found. A word may be unfinished, but 5 doesn't find 54.
pub fn matches(performance: Performance, wanted: [Text]) -> Bool {
  wanted.all(word => {
    performance.work.keywords.any(keyword => finds(word, keyword))
      or performance.tracks.entries.any(entry => {
        entry.names.any(name => name.words().any(keyword => finds(word, keyword)))
      })
  })
}

fn finds(word: Str, keyword: Str) -> Bool {
  if word.bytes.all(byte => byte.is_digit()) { keyword == word } else { keyword.starts_with(word) }
}
