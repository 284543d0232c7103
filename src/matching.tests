// Which tracks a row takes, and what it makes of them.
import ./export { Track }
import ./fixtures { issue, list_of, verdicts_with }
import ./library

const ninth = `Beethoven,"Symphony No. 9, Op. 125"`
const unplaced = "can't tell which movement a track is"

// Each performance's work and album, with a ! if it's incomplete.
fn works_with(rows: Str, tracks: List<Track>) -> List<Text> {
  library.regroup(tracks, list_of(rows)).map(each => {
    flag = if each.is_complete { "" } else { "!" }
    "{each.work.title} @{each.tracks.entries[0].track.album.title}{flag}"
  })
}

test "a cello suite's menuets may be one track or two" {
  suite = "Cello Suite No. 1, BWV 1007"
  start = "I. Prélude | II. Allemande | III. Courante | IV. Sarabande"
  tracks = (
    issue("A", "J.S. Bach", suite, "{start} | V. Menuet I & II | VI. Gigue")
      + issue("B", "J.S. Bach", suite, "{start} | V. Menuet I | VI. Menuet II | VII. Gigue")
      + issue("C", "J.S. Bach", suite, "{start} | V. Menuet I | VI. Menuet II")
      + issue(
        "D",
        "J.S. Bach",
        suite,
        "Prelude | Allemande | Courante | Sarabande | Menuets | Gigue",
      )
  ).map(track => Track { ..track, seconds: 180 })
  names = "Prélude | Allemande | Courante | Sarabande | Menuets = Menuet I + Menuet II | Gigue"
  expect verdicts_with("J.S. Bach,\"{suite}\",{names},", tracks)
    == ["A 18:00", "B 21:00", "C lacks Gigue", "D 18:00"]
  expect verdicts_with("J.S. Bach,\"{suite}\",6,", tracks)
    == ["A 18:00", "B {unplaced}", "C 18:00", "D {unplaced}"]
}

test "movements that share a name are taken in turn" {
  tracks = issue("C", "Vivaldi", "Concerto, RV 269", "Allegro | Largo | Allegro")
    + issue("D", "Vivaldi", "Concerto, RV 269", "Allegro | Largo")
  expect verdicts_with(`Vivaldi,"Concerto, RV 269",Allegro | Largo | Allegro,`, tracks)
    == ["C 15:00", "D lacks Allegro"]
}

test "names that come round again are one performance, if the list has them so" {
  (names, times) = ("Adagio | Allegro | Adagio | Allegro", each(1, 2))
  tracks = issue("A", "Handel", "Sonata", List.filled(times, names).join("|"))
  expect verdicts_with("Handel,Sonata,{names},", tracks) == List.filled(times, "A 20:00")
}

test "titles that are movements go by their whole titles" {
  tracks = issue("A", "Bach", "", "Prelude, BWV 846 | Fugue, BWV 846")
  expect works_with(`Bach,BWV 846,"Prelude, BWV 846 | Fugue, BWV 846",`, tracks) == ["BWV 846 @A"]
}

test "a flaw says what a listed work lacks or repeats" {
  (written, flaw) = each(
    ("I | IIa.", "lacks part of II"),
    ("Ib. | Ic.", "lacks part of I, II"),
    ("I | II | II", "repeats II"),
    ("I | II | III", unplaced),
  )
  expect verdicts_with("C,Suite,2,", issue("A", "C", "Suite", written)) == ["A {flaw}"]
}

fn seasons() -> List<Track> {
  issue("A", "Vivaldi", "Seasons, Op. 8", "Spring: I. | Spring: II. | Summer: I. | Summer: II.")
    + issue("B", "Vivaldi", "Seasons, Op. 8", "I. | II.")
}

test "a row takes one work of a set, and leaves the others as they were" {
  expect works_with(`Vivaldi,"Saisons, op. 8 : Spring",3,`, seasons())
    == ["Saisons, op. 8 : Spring @A!", "Seasons, Op. 8 @B", "Seasons, Op. 8: Summer @A"]
  expect works_with(`Vivaldi,"Seasons, Op. 8",12,`, seasons())
    == ["Seasons, Op. 8 @B!", "Seasons, Op. 8: Spring @A", "Seasons, Op. 8: Summer @A"]
  expect works_with(`Vivaldi,"Seasons, Op. 8: Winter",3,`, seasons()) == works_with("", seasons())
}

test "a subtitle that tells nothing apart is a nickname" {
  tracks = issue("A", "Mozart", "Serenade, K. 525", "I. | II.")
    + issue("B", "Mozart", "Serenade, K. 525", "Nachtmusik: I. | Nachtmusik: II.")
  name = each("Serenade, K. 525", "Serenade, K. 525 - Nachtmusik")
  expect works_with("Mozart,\"{name}\",4,", tracks) == ["{name} @A!", "{name} @B!"]
}

test "another album's numbering doesn't cut a listed mass at its headings" {
  whole = issue("A", "Bach", "Mass, BWV 232", "Kyrie: I. | Kyrie: II. | Gloria: III.")
  other = each("Kyrie: I. | Gloria: I.", "Kyrie: I. | Kyrie: II. | Kyrie: III.")
  tracks = whole + issue("B", "Bach", "Mass, BWV 232", other)
  expect verdicts_with(`Bach,"Mass, BWV 232",3,`, tracks).has("A 15:00")
}

test "each book may have a row, and no other book passes for it" {
  tracks = issue("A", "Brahms", "Variations, Op. 35", "Book 1: I. | Book 1: II.")
    + issue("B", "Brahms", "Variations, Op. 35", "Book 2: I. | Book 2: II.")
  first = "Brahms,\"Studies, Book I, Op. 35\",2,\n"
  expect works_with(first, tracks)
    == ["Studies, Book I, Op. 35 @A", "Variations, Op. 35, Book 2 @B"]
  expect works_with(first + `Brahms,"Studies, Op. 35, Book II",3,`, tracks)
    == ["Studies, Book I, Op. 35 @A", "Studies, Op. 35, Book II @B!"]
}

test "a row may name a lone movement that's listed as a work" {
  tracks = issue("A", "Smetana", "", "Má vlast: Vltava") + issue("B", "Smetana", "", "Má vlast")
  expect works_with("Smetana,Moldau = Má vlast: Vltava,1,", tracks) == ["Má vlast @B", "Moldau @A"]
}

test "a row that names a movement or an act doesn't take it out of its work" {
  tracks = issue("A", "C", "Suite, Op. 1", each("Air | Gigue", "I. Air | II. Gigue"))
  row = each(`"Suite, Op. 1: Air",1`, `"Suite, Op. 1: I.",1`, `"Suite, Op. 1, Act I",3`)
  expect works_with("C,{row},", tracks) == ["Suite, Op. 1 @A"]
}

test "no player is replaced in a work that only the list calls a concerto" {
  tracks = fixtures.with_guests("Spring, RV 269", ["Anna Rey", "Paul Ax"])
  expect verdicts_with(`Beethoven,"Spring, RV 269",2,`, tracks) == ["A 18:00"]
  expect verdicts_with(`Beethoven,"Concerto, RV 269",2,`, tracks) == ["A lacks II", "A lacks I"]
}

test "each Ninth is judged by itself, however the others cut the finale" {
  verdicts: List<Text> = [
    "A 67:00",
    "B 66:00",
    "C lacks part of IV",
    "D {unplaced}",
    "E shorter than 58:00",
    "F 64:00",
    "G 58:00",
  ]
  removed = each("none", "A", "B", "C", "D", "E", "F", "G")
  tracks = fixtures.ninths().filter(track => track.album.title != removed)
  expect verdicts_with("{ninth},4,58", tracks)
    == verdicts.filter(verdict => not verdict.starts_with(removed))
}

test "with no shortest length, a short Ninth is complete, and one in a single track isn't" {
  expect verdicts_with("{ninth},4,", fixtures.ninths())[4..]
    == ["E 57:59", "F 64:00", "G {unplaced}"]
}

test "a single track holds the whole work only if it names no movement and is long enough" {
  (written, verdict) = each(
    ("Suite 10:00", "10:00"),
    ("Suite 9:59", "{unplaced}; shorter than 10:00"),
    ("Suite: Air 10:00", unplaced),
    ("Suite: I. 10:00", "lacks II"),
    ("Suite (excerpt) 10:00", "an excerpt"),
    ("Suite 10:00 | Suite 10:00", unplaced),
  )
  expect verdicts_with("C,Suite,2,10", issue("A", "C", "", written)) == ["A {verdict}"]
}

test "any Boléro that's long enough is complete, but for an excerpt" {
  tracks = issue("A", "Ravel", "", "Boléro, M. 81: Tempo di bolero 15:00")
    + issue("B", "Ravel", "", "Boléro: Moderato 14:00")
    + issue("C", "Ravel", "", "Boléro 4:00")
    + issue("D", "Ravel", "", "Boléro (extrait) 13:30")
  expect verdicts_with(`Ravel,"Boléro, M. 81",1,13`, tracks)
    == ["A 15:00", "B 14:00", "C shorter than 13:00", "D an excerpt"]
}

fn mistakes_in(rows: Str, tracks: List<Track>) -> List<Text> {
  _ = library.regroup(tracks, list_of(rows)) catch refused { return refused.mistakes }
  []
}

test "a second row for one work is refused, whether or not the library has it" {
  rows = each(
    "Sibelius,\"Finlandia, Op. 26\",1,\nJean Sibelius,Finlandia,2,",
    "Lassus = Lasso,Missa,5,\nLasso,Missa,5,",
    "C,Moldau = Vltava,1,\nC,Vltava = Moldau,1,",
    "C,\"Studies, Op. 35\",28,\nC,\"Studies, Op. 35, Book 1\",14,",
  )
  tracks = if each(true, false) { issue("A", "Sibelius", "", "Finlandia") } else { [] }
  expect mistakes_in(rows, tracks) == ["line 3: it's a second row for the work on line 2"]
}

test "two rows are for one work if a track has both of their catalog numbers" {
  rows = "Dvořák,\"New World, Op. 95\",4,\nDvořák,\"Z nového světa, B. 178\",4,"
  expect mistakes_in(rows, []).is_empty()
  expect mistakes_in(rows, issue("A", "Dvořák", "Ninth, Op. 95, B. 178", "I")).size == 1
}

test "rows that only look alike are no mistake" {
  rows = each(
    "C,\"Sonata in D, K. 96\",1,\nC,\"Sonata in D, K. 119\",1,",
    "Clara Schumann,Op. 17,4,\nRobert Schumann,Op. 17,3,",
    "C,\"Seasons, Op. 8: Spring\",3,\nC,\"Seasons, Op. 8: Summer\",3,",
    "C,Boléro = Bolero,1,",
  )
  tracks = issue("A", "C", "", "Sonata in D") + issue("B", "Schumann", "", "Op. 17")
  expect mistakes_in(rows, tracks).is_empty()
}

test "a row that matches no track adds nothing, and its line is known" {
  rows = "Vivaldi,Gloria,12,\nVivaldi,\"Seasons, Op. 8\",2,\nSibelius,Finlandia,1,"
  list = list_of(rows)
  expect library.unmatched_lines(list.rows, library.regroup(seasons(), list)) == [2, 4]
  expect works_with(rows, seasons()) == works_with("", seasons())
}

test "two parts aren't a whole movement if an excerpt goes on from them" {
  (last, verdicts) = each(
    ("IIc. Presto (conclusion)", "A lacks part of II, A an excerpt"),
    ("I. Allegro (rehearsal)", "A 15:00, A an excerpt"),
    ("III. Applause", "A 15:00, A an excerpt"),
  )
  tracks = issue("A", "C", "Suite", "I | IIa. | IIb. | {last}")
  expect verdicts_with("C,Suite,2,", tracks).join(", ") == verdicts
}

test "a lone movement's name may say which act it's from" {
  tracks = issue("A", "Wagner", "Lohengrin", "Prelude to Act III 3:00")
  expect verdicts_with("Wagner,Lohengrin: Prelude to Act III,1,4", tracks)
    == ["A shorter than 4:00"]
}

test "a movement's variations don't start the work again, but their own return does" {
  row = "C,Sonata,Allegro | Andante = Andante + Var. 1 + Var. 2 + Var. 3 + Var. 4 | Presto,"
  whole = "I. Allegro | II. Andante | Var. 1 | Var. 2 | Var. 3 | Var. 4 | III. Presto"
  expect verdicts_with(row, issue("A", "C", "Sonata", whole)) == ["A 35:00"]
  encore = each("Var. 2", "I. Allegro")
  expect verdicts_with(row, issue("A", "C", "Sonata", "{whole} | {encore}"))[0] == "A 35:00"
}
