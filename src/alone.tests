import ./export { Track }
import ./fixtures { issue, list_of, offers }
import ./library
import ./recordings
import ./tokens

test "a Ninth's finale is offered alone, and the whole symphonies as well" {
  work = "Symphony No. 9, Op. 125"
  row = "Beethoven,\"{work}\",Allegro | Molto vivace | Adagio | *Finale,58"
  finales: List<Text> = [
    "{work}: Finale @B 24:00 4,5,6",
    "{work}: Finale @A 25:00 4,5",
    "{work}: Finale @E 15:59 4",
    "{work}: Finale @F 22:00 4",
  ]
  wholes: List<Text> = [
    "{work} @B 66:00 1,2,3,4,5,6",
    "{work} @A 67:00 1,2,3,4,5",
    "{work} @F 64:00 1,2,3,4",
    "{work} @G 58:00 1",
  ]
  expect offers(fixtures.ninths(), 30m, row).details() == finales
  expect offers(fixtures.ninths(), 90m, row).details() == wholes + finales
}

test "an incomplete serenade has a whole first movement" {
  work = "Serenade No. 13, K. 525"
  rows = """
    Mozart,"{work}",*Allegro | Romanze | Menuetto | Rondo,
    Vivaldi,"Concerto, RV 269",Allegro | Largo | Allegro,
    """
  whole = issue("A", "Mozart", work, "I. Allegro | II. Andante | III. Allegretto | IV. Allegro")
  half = issue("B", "Mozart", work, "I. Allegro | II. Andante")
  others = issue("C", "Vivaldi", "Concerto, RV 269", "Allegro | Largo | Allegro")
    + issue("D", "Vivaldi", "Concerto, RV 269", "Allegro | Largo")
  expect fixtures.verdicts_with(rows, whole + half)[..2] == ["A 20:00", "B lacks Menuetto, Rondo"]
  expect fixtures.verdicts_with(rows, half)[0] == "B lacks Menuetto, Rondo"
  expect offers(whole + half + others, 5m, rows).details()
    == ["{work}: Allegro @A 5:00 1", "{work}: Allegro @B 5:00 1"]
}

// The track numbers of each Air that's played alone.
fn airs_in(written: Str) -> Text {
  offers(issue("A", "C", "Suite", written), 99m, "C,Suite,Prélude | *Air = Aria + Double | Gigue,")
    .details()
    .filter(offer => offer.starts_with("Suite: Air"))
    .map(offer => (offer.cut_last(' ').1 else "").text())
    .join(" ")
}

test airs_in {
  "Air"                => "1"
  "Gigue | Air"        => "2"
  "II | IIIa."         => "1"
  "Aria | Double"      => "1,2"
  "Air | Gigue | Air"  => "1 3"
  "Aria"               => ""
  "Double | Aria"      => ""
  "I-II."              => ""
  "II | IV"            => ""
  "Air | Bourrée"      => ""
  "Air (extrait)"      => ""
  "II. Lent | II. Vif" => ""
  "II | IIb."          => ""
  "II | II-III."       => ""
  "IIa. | IIb. | IId." => ""
  "II. Gigue"          => ""
  "II. Gigue lente"    => "1"
  "I. Gigue | II. Air" => "2"
  "IIa. | IIb. Gigue"  => ""
}

test "a name that movements share may be played alone as any of them" {
  tracks = issue("A", "C", "Suite", "III. Allegro")
  expect offers(tracks, 5m, "C,Suite,Allegro | Air | *Finale = Allegro,").details()
    == ["Suite: Finale @A 5:00 1"]
}

test "a quartet's movement may be in parts that don't credit everyone" {
  var tracks = issue("A", "C", "Quartet", "I | IIa. | IIb.")
  for at, edit track in tracks { track.performers += ["; Ax; Rey", "; Ax", "; Rey"][at] }
  expect offers(tracks, 10m, "C,Quartet,Air | *Gigue,").details() == ["Quartet: Gigue @A 10:00 2,3"]
}

test "reissues fold, whole and alone, however the movement is cut" {
  in_parts = "I 5:00 | IIa. 2:00 | IIb. 3:00 | IIc. 4:00"
  tracks = (
    issue("A", "C", "Suite", in_parts)
      + issue("B", "C", "Suite", each(in_parts, "I 5:00 | II 9:01"))
  ).map(track => Track { ..track, performers: fixtures.loire })
  found = recordings.fold(library.regroup(tracks, list_of("C,Suite,Air | *Gigue,")))
  expect found.map(each => (each.editions[0].work.title, each.editions.size))
    == [("Suite", 2), ("Suite: Gigue", 2)]
}

const goldberg = "Goldberg Variations, BWV 988"

test "a starred Goldberg variation is that variation, and its album is whole" {
  names = ["Aria".text()] + List.filled_by(30, at => "Variation {at + 1}") + ["Aria da capo".text()]
  row = "Bach,\"{goldberg}\",{names.join("|").replace("Variation 25", "*Variation 25")},"
  tracks = issue("A", "Bach", goldberg, names.map(name => "{name} 2:00").join("|"))
  expect offers(tracks, 3m, row).details() == ["{goldberg}: Variation 25 @A 2:00 26"]
  expect fixtures.verdicts_with(row, tracks)[0] == "A 64:00"
}

const enigma = "Enigma Variations, Op. 36"

const friends = """
  C.A.E. H.D.S-P. R.B.T. W.M.B. R.P.A. Ysobel Troyte W.N. Nimrod Dorabella G.R.S. B.G.N. Romanza
  E.D.U.
  """

fn enigma_album(name: Str, noun: Str) -> List<Track> {
  names = friends.words().list()
  written = List.filled_by(14, at => "{noun}{tokens.format_roman(at + 1)}. {names[at]} 2:00")
  issue(name, "Elgar", enigma, "Theme 2:00 | {written.join("|")}")
}

test "choosing Nimrod never plays Dorabella" {
  names = friends.words().list().join("|").replace("Nimrod", "*Nimrod")
  row = "Elgar,\"{enigma}\",Theme | {names},"
  tracks = enigma_album("A", "Variation ")
    + issue("B", "Elgar", enigma, "Var. IX: Nimrod 4:00")
    + enigma_album("C", "")
  expect offers(tracks, 5m, row).details()
    == ["{enigma}: Nimrod @A 2:00 10", "{enigma}: Nimrod @B 4:00 1"]
  expect fixtures.verdicts_with(row, tracks)[0] == "A 30:00"
}

test "a compilation's first track isn't the Prélude if it's called Clair de lune" {
  suite = "Suite bergamasque, L. 75"
  row = "Debussy,\"{suite}\",*Prélude | Menuet | *Clair de lune | Passepied,"
  expect offers(issue("A", "Debussy", suite, "I. Clair de lune"), 60m, row).is_empty()
}

// Where a track's music is among the dances, how it's written, and what its album numbers it.
data Drawn { dance: u8, style: u8, number: u8 }

const dances = ["Air", "Bourrée", "Canon", "Forlane"]

// In each, # and % are the variation's own number, and @ is its name.
const ways_to_write_a_variation = [
  "Variation %",
  "Variation #. @",
  "Var. #: @",
  "Variatio % - @",
  "Variation No. %, @",
  "%e variation : @",
]

fn variation(dance: Size, style: u8) -> Text {
  ways_to_write_a_variation[style % ways_to_write_a_variation.size]
    .replace("#", tokens.format_roman(dance + 1))
    .replace("%", "{dance + 1}")
    .replace("@", dances[dance])
}

// Every variation is starred.
fn row_after(opening: [Text]) -> Text {
  variations = List.filled_by(dances.size, at => "*{dances[at]} = Variation {at + 1}")
  "C,Suite,{(opening + variations).join("|")},"
}

const openings: List<Text> = ["Introduction", "Theme"]

test "whatever plays alone is the music that its heading names" (drawn: List<Drawn>, before: u8) {
  written = drawn.first_items(6).map(each => {
    dance = Int(each.dance) % dances.size
    number = 1 + Int(each.number) % 6
    match each.style % 4 {
      0 => "{tokens.format_roman(number)}. {dances[dance]}"
      1 => "{number}. Variation {dance + 1}"
      else => variation(dance, each.style / 4)
    }
  })

  tracks = issue("A", "C", "Suite", written.join("|"))
  for performance in library.regroup(tracks, list_of(row_after(openings[..before % 3]))) {
    if performance.work.basis is not :alone { continue }
    for entry in performance.tracks.entries {
      music = dances[drawn[entry.track.number - 1].dance % dances.size]
      expect performance.work.title == "Suite: {music}"
    }
  }
}

test "a set of variations is whole, and offers each, whatever comes before the first" (
  styles: [u8; 4],
  before: u8,
  is_opening_numbered: Bool,
) {
  opening = openings[..before % 3]
  written = List.filled_by(opening.size, at => if is_opening_numbered {
    "{at + 1}. {opening[at]}"
  } else {
    opening[at]
  }) + List.filled_by(dances.size, at => variation(at, styles[at]))

  numbers = List.filled_by(written.size, at => "{at + 1}")
  expect offers(issue("A", "C", "Suite", written.join("|")), 60m, row_after(opening)).details()
    == ["Suite @A {5 * written.size}:00 {numbers.join(",")}"] + List.filled_by(
      dances.size,
      at => "Suite: {dances[at]} @A 5:00 {numbers[opening.size + at]}",
    )
}

test "a Ninth and its Finale aren't offered without the IVc that's next on their album" {
  work = "Symphony No. 9, Op. 125"
  row = "Beethoven,\"{work}\",Allegro | Molto vivace | *Adagio | *Finale,58"
  written = "I. 15:30 | II. 12:00 | III. 16:00 | IVa. 6:30 | IVb. 14:00 | IVc. Prestissimo 4:00"
  var tracks = issue("A", "Beethoven", work, written).map(track => Track { ..track, year: 1976 })
  adagio = "{work}: Adagio @A 16:00 3"
  expect offers(tracks, 68m, row).details()
    == ["{work} @A 68:00 1,2,3,4,5,6", adagio, "{work}: Finale @A 24:30 4,5,6"]

  if each(true, false) {
    tracks[5].year = 1977
  } else {
    for at, edit track in tracks {
      track.year = none
      track.title.add(if at < 5 { " (Live)" } else { " (Live, with applause)" })
    }
  }

  expect offers(tracks, 65m, row).details() == [adagio]
}

// How the last movement's three parts are written. Its row lets it end after the second.
const ways_to_cut_a_finale = [
  "IIa. | IIb. | IIc.",
  "2.1 | 2.2 | 2.3",
  "II. Finale (Part 1) | II. Finale (Part 2) | II. Finale (Part 3)",
  "Presto | Chorus | Coda",
  "II. Presto | III. Chorus | IV. Coda",
  "Presto | Chorus | IIc.",
  "Var. 7a. Finale | Var. 7b. Finale | Var. 7c. Finale",
]

// What keeps a track out of the performance before it.
type Break = year | occasion | excerpt | conclusion | performers | one_performer

test "nothing is offered that stops before the next part of its movement" {
  row = "C,Suite,*Air | *Finale = Presto + Chorus = Presto + Chorus + Coda,"
  var tracks = issue("A", "C", "Suite", "I. Air | {each(ways_to_cut_a_finale)}")
  match each(Break.all) {
    :year => tracks[3].year = 1977
    :occasion => tracks[3].title.add(" (Live)")
    :excerpt => tracks[3].title.add(" (excerpt)")
    :conclusion => tracks[3].title.add(" (conclusion)")
    :performers => tracks[3].performers = "Others"
    :one_performer => tracks[3].performers = "Orchestra A; Other"
  }

  (tracks[3].disc, tracks[3].number) = each((1, 4), (2, 1), (2, 4))
  expect offers(tracks, 60m, row).details() == ["Suite: Air @A 5:00 1"]

  // On another album, it says nothing about this one.
  tracks[3].album.title = "B"
  expect offers(tracks, 60m, row).details()
    == ["Suite @A 15:00 1,2,3", "Suite: Air @A 5:00 1", "Suite: Finale @A 10:00 2,3"]
}

test "parts hold their movement if the next track isn't a later part of it" {
  next = each("IIa.", "IIb.", "II.", "Ic.", "IIIc.", "Applause")
  var tracks = issue("A", "C", "Suite", "I. | IIa. | IIb. | {next}")
  tracks[3].year = 1977
  expect offers(tracks, 60m, "C,Suite,Air | *Finale,").details()[..2]
    == ["Suite @A 15:00 1,2,3", "Suite: Finale @A 10:00 2,3"]
}
