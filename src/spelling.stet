// Compares names however they're accented, and chooses which spelling to show.
import text_search
import unicode

// The words of a person's or an ensemble's name, without case, accents or what's in brackets.
pub fn name_words(name: Str) -> List<Text> {
  plain = text_search.fold(without_brackets(name))
  unicode
    .split_where(plain, char => not unicode.is_letter(char) and not char.is_digit())
    .filter(word => not word.is_empty())
    .map(word => without_umlauts(word))
}

// An umlaut may be written out, as in "haendel". The word is in lower case, with no accents.
pub fn without_umlauts(word: Str) -> Text {
  word.replace("ae", "a").replace("oe", "o").replace("ue", "u")
}

pub fn without_brackets(text: Str) -> Text {
  var kept = "", depth = 0
  for char in text.chars {
    match char {
      '(' | '[' => depth += 1
      ')' | ']' if depth > 0 => depth -= 1
      else => if depth == 0 { kept.push_char(char) }
    }
  }

  kept.words().list().join(" ")
}

// Exports lose accents more often than they invent them, so Dvořák beats Dvorak.
pub fn accent_count(text: Str) -> Int {
  unicode.nfd(text).char_list().count(char => unicode.category(char) is :nonspacing_mark)
}

// Returns the commonest wording, in its best accented form. There has to be at least one.
pub fn best(spellings: [Text]) -> Text {
  wordings = spellings.sorted().group_by(spelling => text_search.fold(spelling)).values()
  commonest = wordings.max_by(same => same.size) else panic("there's at least one spelling")
  commonest.max_by(text => (text != unicode.upper(text), accent_count(text)))
    else panic("no group is empty")
}

expect name_words("Camille SAINT-SAËNS (1835-1921)") == name_words("camille saint saens")
expect name_words("Schönberg") == name_words("Schoenberg")
expect name_words("Lutosławski") == ["lutoslawski"]
expect best(["Prelude", "PRÉLUDE", "Prélude", "Vorspiel", "Vorspiel"]) == "Prélude"
