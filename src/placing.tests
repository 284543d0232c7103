import ./fixtures
import ./performances

fn spans_in(listed: Str, titles: Str) -> (List<Span?>, Size) {
  row = works.read_list("composer,work,movements\nC,W,{listed}").rows[0]
  played = Take.of(fixtures.entries_of(fixtures.symphony("A", "P", titles)), :changing)
    else panic("they're one performance")
  (spans_of(row, played), row.movements.size)
}

// Each track's movements, counted from 1. 4.2 is a second part, 4~ a fragment, and ? isn't placed.
fn places(listed: Str, titles: Str) -> Text {
  spans_in(listed, titles).0
    .map(span => {
      held = span else return "?"
      match held.share {
        :whole if held.start + 1 < held.end => "{held.start + 1}-{held.end}"
        :whole => "{held.end}"
        :part(part) => "{held.end}.{part}"
        :fragment => "{held.end}~"
      }
    })
    .join(" ")
}

const menuets = "Air | Menuets = Menuet I + Menuet II | Gigue"

test places {
  "4", "I | II-III. | IVa. | IVb."                           => "1 2-3 4.1 4.2"
  "4", "IV | V | IV-V. | Finale"                             => "4 ? ? ?"
  "2", "I | II. Air (extrait)"                               => "? ?"
  "2", "I. Air (Part I) | II. Gigue (Part II)"               => "1 2"
  "2", "I | II. Air (Part 1) | II. Air (Part 2)"             => "1 2.1 2.2"
  "1", "Moderato | | I | II"                                 => "1 1 1 ?"
  "Air | Gigue", "I. Gigue | II. Air"                        => "1 2"
  "Air | Gigue = Giga", "GIGA | air. | Air varié"            => "2 1 ?"
  "Allegro | Largo | Allegro", "Allegro | Allegro | Allegro" => "1 3 ?"
  "Allegro | Largo | Allegro", "II | Allegro"                => "2 3"
  "Air | Gigue", "Act I: I. Air | Act II: II. Gigue"         => "1 2"
  "Air | Gigue", "Act I: I. Air | Act II: I. Gigue"          => "1 2"
  "2", "Act II: I. | Act II: II."                            => "? ?"
  "2", "I. Air (Part II) | II. Gigue (Part II)"              => "? ?"
  "2", "Book 1: I. | Book 2: I."                             => "? ?"
  "Rhapsody = Part 1 + Part 2", "Part 1"                     => "1~"
}

test "listed names come before numerals beside a piece of a movement" {
  expect places(menuets, "I. Aria | II. Menuet I | III. Menuet II | IV. Gigue") == "1 2.1 2.2 3"
  expect places(menuets, "II. Menuet II | III. Menuet I | IV. Giga") == "2~ 2~ ?"
  expect places(menuets, "IIa. Menuet I | IIb. Menuet II | IIc. Da capo") == "2.1 2.2 2.3"
  expect places(menuets, "I-II. Air | III. Menuet II | IVa. Gigue") == "1-2 2~ 3.1"
  expect places(menuets, "II. Menuet I & II | III. Air") == "2 3"
}

test "a piece may have a whole movement's name" {
  listed = "Allegro | Menuet = Menuet + Trio | Finale = Presto + Allegro"
  expect places(listed, "I. Allegro | II. Menuet | III. Allegro") == "1 2 3"
  expect places(listed, "Allegro | Menuet | Trio | Presto | Allegro") == "1 2.1 2.2 3.1 3.2"
}

test "pieces are never taken from two ways to cut a movement" {
  expect places("Air | Dances = Galop + Polka = Valse + Tango", "Galop | Tango") == "2~ 2~"
  expect places("Air | Dances = Galop + Polka + Tango", "Galop | Polka") == "2~ 2~"
}

fn is_complete(titles: Str) -> Bool {
  (spans, count) = spans_in("2", titles)
  performances.is_whole(spans, count)
}

test is_complete {
  "I | II"                  => true
  "Ia. | Ib. | IIa. | IIb." => true
  "I | IIa. | IIb. | IIc."  => true
  "I | IIa."                => false
  "Ia. | II"                => false
  "Ia. | IIb."              => false
  "Ia. | I | II"            => false
  "I | IIb. | IIc."         => false
  "I | IIa. | IIc."         => false
  "I | IIb. | IIa."         => false
  "I | II | IIb."           => false
  "I | IIa. | IIb. | IIb."  => false
  "I | II | III"            => false
}

const variations = "Theme | Variation 1 | Nimrod | Coda: Variation 1 | Variation 3a"

test "where a row has names, a variation goes by its whole name, or else by the words after it" {
  expect places(variations, "Theme | Variation 1 | Var. II. Nimrod") == "1 2 3"
  expect places(variations, "Coda: Variation 1 | Variation 3a") == "4 5"
  expect places(variations, "Tema: Variation 1 | Var. IIa. Nimrod | Var. IIb. Nimrod")
    == "2 3.1 3.2"
  expect places(variations, "Var. 1 | Variation 2 | Var. I-II. Nimrod") == "? ? ?"
  expect places("Air | Variation 1. Air", "Variation 1. Air") == "2"
  expect places("Variations", "Variation 1") == "?"
}

test "a variation's number is its position if the row only has a count" {
  expect places("3", "Variation 1 | Var. II. Nimrod") == "1 2"
}
