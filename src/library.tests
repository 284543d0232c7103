import ./fixtures { album, issue, nine_minute_album, offers, symphony, verdicts, works_in }
import ./recordings

const odd_titles = [
  "Suite",
  "Suite: I.",
  "Suite: II. Air",
  "Suite: III",
  "Suite: I-II.",
  "Suite: IIb.",
  "Suite: Air",
  "Suite: Gigue",
  "Suite, Op. 1: Air",
  "Air, Op. 1",
  "Suite, Act II: I. Air",
  "Suite (extrait)",
  "Suite: Air (Live)",
  "Suite: ?",
  "I. Air",
  "?",
  "Suite: 999. Air",
  "Suite, Op. 1: First: I.",
  "Suite, Op. 1: Second: I.",
  "Suite: Air (extrait)",
  "Suite: Air (fin)",
  "1. Air",
  "1. Air - 2. Gigue",
  "Suite, Op. 1, Book 1",
  "Suite, Op. 1, Book 2: I.",
  "Suite, Book 3, Op. 1: Air",
  "Suite (1946)",
  "Suite: Air (Take 2)",
  "Suite: IIb. (1958)",
  "Suite: Var. 1. Air",
  "Suite: IIc.",
]

const odd_credits = ["", "A", "A; B", "A; B; C", "A; B; D"]

fn odd_tracks(rows: [(u8, u8, u8)]) -> List<Track> {
  List.filled_by(rows.size, at => Track {
    album: export.Album { title: "{rows[at].2 % 2}" },
    number: if rows[at].2 < 200 { at } else { at / 2 },
    composer: "C",
    title: odd_titles[rows[at].0 % odd_titles.size],
    performers: odd_credits[rows[at].1 % odd_credits.size],
    seconds: at + 1,
  })
}

test "every track is in exactly one performance" (rows: List<(u8, u8, u8)>) {
  tracks = odd_tracks(rows)
  found = regroup(tracks).flat_map(each => each.tracks.entries.map(entry => entry.track))
  expect found.sorted_by(track => track.seconds) == tracks
}

// Titles, and whether each lets a player be replaced.
const kinds_of_work = [
  ("Das Lied von der Erde", true),
  ("Requiem, K. 626", true),
  ("Sinfonia concertante, K. 364", true),
  ("Trionfo di Afrodite", true),
  ("Piano Concerto No. 21, K. 467", false),
  ("CONCERTO pour violon", false),
  ("Concertos brandebourgeois, BWV 1050", false),
  ("L'estro armonico, Op. 3: Concerto in A minor", false),
  ("Piano Trio, Op. 97", false),
  ("String Quartet No. 14", false),
  ("Quatuor à cordes", false),
  ("Clarinet Quintet", false),
  ("Quintette « La Truite »", false),
]

// Each has two spellings, and just one word that's in both and in no other name.
const musicians = [
  ("Loire", ["Orchestre de la Loire", "ORCHESTRE de la Loire"]),
  ("Marchal", ["Hélène Marchal", "Marchal, Helene (direction)"]),
  ("Rey", ["Paul Rey (ténor; récitant)", "Rey, Paul"]),
  ("Delorme", ["Inès Delorme", "Ines Delorme, piano"]),
  ("Kervadec", ["Maël Kervadec", "Mael Kervadec"]),
]

// A bit for each of the musicians. The first two are there unless the highest bit is set.
fn cast_of(drawn: u8) -> u8 {
  (drawn & 31) | if drawn < 128 { 3 } else { 0 }
}

fn plays_in(cast: u8, musician: Int) -> Bool { ((cast >> musician) & 1) == 1 }

test "a work is whole exactly when its credits allow, and then names everyone once" (
  kind: u8,
  first: u8,
  second: u8,
  others: List<u8>,
) {
  (title, may_replace) = kinds_of_work[kind % kinds_of_work.size]
  casts = ([first, second] + others.first_items(4)).map(drawn => cast_of(drawn))
  var tracks = fixtures.with_guests(title, casts.map(_ => ""[..]))
  var always_there: u8 = 31, ever_there: u8 = 0
  for at, cast in casts {
    (always_there, ever_there) = (always_there & cast, ever_there | cast)
    tracks[at].performers = ""
    for musician, (_, spellings) in musicians {
      if plays_in(cast, musician) { tracks[at].performers.add("{spellings[at % 2]}; ") }
    }
  }

  is_whole = always_there == ever_there
    or (always_there.count_ones() >= 2 and (may_replace or casts.has(ever_there)))
  found = regroup(tracks)
  expect found.any(each => each.is_complete) == is_whole
  if is_whole {
    for musician, (word, _) in musicians {
      expect found[0].performers().count(word) == if plays_in(ever_there, musician) { 1 } else { 0 }
    }
  }
}

const rivals: [Str] = ["Inès Delorme", "", "Paul Rey"]

test "a work is a concerto on every album if one album says so" {
  tracks = fixtures.with_guests("Elvira Madigan, K. 467", rivals)
  expect verdicts(tracks) == ["complete"]
  expect not verdicts(tracks + album("B", "P", ["Piano Concerto, K. 467: II."])).has("complete")
}

test "a movement that's a trio doesn't make its work one" {
  var tracks = fixtures.with_guests("Così fan tutte, K. 588", rivals)
  tracks[1].title = each("Così fan tutte, K. 588: II. Trio", "Così fan tutte, K. 588: Trio: II.")
  single = album("B", "P", [each("Trio, K. 588", "Così fan tutte, K. 588: Trio: II.")])
  [whole, other] = regroup(tracks + single) else panic("there are two performances")
  expect whole.is_complete and whole.work.id == other.work.id
}

test "a whole concerto stays whole beside another pianist's finale" {
  var tracks = fixtures.with_guests("Concerto", ["Delorme", "Delorme; Kervadec", "Delorme", "Rey"])
  tracks[3].title = tracks[2].title
  expect verdicts(tracks) == ["complete", "lacks I, II"]
}

test "a work that's sung twice with the same orchestra is two performances" {
  var tracks = fixtures.with_guests("Lieder", ["Rey", "Sørensen", "Kervadec", "Delorme"])
  names = each(["I.", "II."], ["Abend", "Morgen"])
  for at, edit track in tracks { track.title = "Lieder: {names[at % 2]}" }
  expect verdicts(tracks) == ["complete", "complete"]
}

fn placed_at(positions: [(Int, Int)], tracks: [Track]) -> List<Track> {
  List.filled_by(tracks.size, at => Track {
    ..tracks[at],
    disc: positions[at].0,
    number: positions[at].1,
  })
}

fn overture_at(disc: Int, number: Int, name: Str = "A") -> List<Track> {
  [Track { ..album(name, "P", ["Oberon"])[0], composer: "Weber", disc, number }]
}

test "a symphony isn't whole if an overture comes between its discs" {
  halves = placed_at([(1, 1), (1, 2), (2, 1), (2, 2)], symphony("A", "P", "I | II | III | IV"))
  broken: List<Text> = ["lacks III, IV", "lacks I, II", "complete"]
  expect verdicts(halves + overture_at(1, 3)) == broken
  expect verdicts(halves + overture_at(2, 0)) == broken
  expect verdicts(halves + overture_at(2, 3)) == ["complete", "complete"]
  expect verdicts(halves + overture_at(1, 3, "B")) == ["complete", "complete"]

  counted_on = placed_at([(1, 1), (1, 2), (2, 3), (2, 4)], halves)
  expect verdicts(counted_on) == ["complete"]
  expect verdicts(counted_on + overture_at(2, 1)) == broken
}

test "two movements are joined exactly when the second plays straight after the first" {
  // Every way to put them and an overture on three discs, as tracks 0 to 3.
  positions = List.filled_by(12, at => (1 + at / 4, at % 4))
  for first in positions {
    for second in positions {
      for other in positions {
        is_numbered_next = second == (first.0, first.1 + 1)
          or second == (first.0 + 1, first.1 + 1)
          or second == (first.0 + 1, 1)
        tracks = placed_at([first, second], symphony("A", "P", "I | II"))
        expect regroup(tracks + overture_at(other.0, other.1))[0].is_complete
          == (is_numbered_next and not (first < other and other < second))
      }
    }
  }
}

test "a row that's repeated under another id counts once, but one that differs is kept" {
  tracks = symphony("A", "P", "I | II")
  expect verdicts(tracks + [Track { ..tracks[1], id: "again" }]) == ["complete"]
  other = each(Track { ..tracks[1], isrc: "X" }, Track { ..tracks[1], seconds: 301 })
  expect regroup(tracks + [other]).sum(each => each.tracks.entries.size) == 3
}

test "a numeral after 999 doesn't stop the library from opening" {
  expect verdicts(symphony("A", "P", "999. Air - 1000. Gigue")).size == 1
}

test "a title with no words doesn't stop the library from opening" {
  expect verdicts(album("A", "P", ["? Op. 1", "?"])) == ["repeats the title"]
}

test "any two numbers can be in a title, however they're joined" {
  numbers = ["0", "1", "2", "998", "999", "1000", "{Int.max_value()}", "{Int.max_value()}0"]
  for first in numbers {
    for second in numbers {
      for joint in ["-", "/", " & ", ".", ". Air - ", ". Air: ", ". Air (Part "] {
        for start in ["", "Mvt ", "No. ", "Act {second}: "] {
          expect verdicts(symphony("A", "P", "{start}{first}{joint}{second}. Air")).size == 1
        }
      }
    }
  }
}

test "any two titles can be side by side, whatever they leave out" {
  var written = List<Text>()
  for work in ["?", "Suite"] {
    for catalog in ["", " Op. 1"] {
      for movement in ["", ": ?", ": Air", ": I.", ": Act II", " (extrait)"] {
        written.push("{work}{catalog}{movement}")
      }
    }
  }

  for first in written {
    for second in written {
      found = regroup(album("A", "P", [first, second]))
      expect found.sum(each => each.tracks.entries.size) == 2
    }
  }
}

test "two flutists with one pianist aren't one performance" {
  var tracks = symphony("A", "", "I | II")
  (tracks[0].performers, tracks[1].performers) = each(
    ("Paul Rey, flûte, Inès Delorme, piano", "Anna Sørensen, flûte, Inès Delorme, piano"),
    ("Rey, Paul / Delorme, Inès", "Sørensen, Anna / Delorme, Inès"),
  )
  expect verdicts(tracks) == ["lacks II", "lacks I"]
}

test "a track is an excerpt exactly when its own conclusion plays straight after it" {
  // Every way to put them and an overture on two discs, as tracks 0 to 3.
  positions = List.filled_by(8, at => (1 + at / 4, at % 4))
  for first in positions {
    for second in positions {
      for other in positions {
        is_numbered_next = second == (first.0, first.1 + 1)
          or second == (first.0 + 1, first.1 + 1)
          or second == (first.0 + 1, 1)
        tracks = placed_at([first, second], nine_minute_album("A", ["Boléro", "Boléro (fin)"]))
        expect verdicts(tracks + overture_at(other.0, other.1))
            .count(verdict => verdict == "an excerpt")
          == if is_numbered_next and not (first < other and other < second) { 2 } else { 1 }
      }
    }
  }
}

// Rows for "Suite", which the odd titles have in many forms.
const odd_rows = [
  "C,Suite,1,",
  "C,Suite,2,0",
  "C,Suite,*Air | *Gigue = Air + Air,",
  "C,\"Suite, Op. 1\",*Air | Gigue | *Air,0:20",
  "C,\"Suite, Op. 1: First\",*Air | Gigue,",
  "C,\"Suite, Op. 1, Book 2\",3,",
  "C,Suite: Air,*Air,",
]

fn summary(each: Performance) -> (Text, Text, List<Track>, Text?) {
  tracks = each.tracks.entries.map(entry => entry.track)
  (each.work.composer.name, each.work.title, tracks, each.flaw())
}

test "with a list, every track is in exactly one performance of a whole work" (
  rows: List<(u8, u8, u8)>,
  row: u8,
) {
  tracks = odd_tracks(rows)
  found = regroup(tracks, fixtures.list_of(odd_rows[row % odd_rows.size]))
    .filter(each => each.work.basis is not :alone)
    .flat_map(each => each.tracks.entries.map(entry => entry.track))
  expect found.sorted_by(track => track.seconds) == tracks
}

test "a list changes nothing for a work that has none of the tracks that it takes" (
  rows: List<(u8, u8, u8)>,
  row: u8,
) {
  tracks = odd_tracks(rows)
  named = odd_rows[row % odd_rows.size]

  // Beside a bare "Suite", "Suite, Op. 2" would be a second row for one work.
  lookalike = if named.contains("Op. 1") { "Suite" } else { "Partita" }
  others = "\nC,\"{lookalike}, Op. 2\",4,\nAnna C,Fugue,1,\nPaul C,Fugue,1,"
  with_list = regroup(tracks, fixtures.list_of(named + each("", others)))
  taken = with_list.filter(each => each.work.basis is :listed(_)).flat_map(each => summary(each).2)
  for of_work in regroup(tracks).chunks_by(each => each.work.id) {
    if of_work.any(each => summary(each).2.any(track => taken.has(track))) { continue }
    expect with_list
      .chunks_by(each => each.work.id)
      .any(same => same.map(each => summary(each)) == of_work.map(each => summary(each)))
  }
}

const cello_sonata = "Cello Sonata in E minor, RV 40"

fn slow_fast_slow_fast() -> List<Track> {
  issue("A", "Vivaldi", cello_sonata, "Largo 3:00 | Allegro 2:50 | Largo 3:20 | Allegro 2:10")
}

test "Largo, Allegro, Largo, Allegro is one sonata" {
  tracks = slow_fast_slow_fast()
  expect fixtures.verdicts_with("", tracks) == ["A 11:20"]
  expect offers(tracks, 6m).is_empty()

  other = issue("B", "Vivaldi", cello_sonata, "I. Largo | II. Allegro | III. Largo | IV. Allegro")
  expect fixtures.verdicts_with("", tracks + other) == ["A 11:20", "B 20:00"]
}

test "it's two if the list or a numbered album has just Largo and Allegro" {
  tracks = slow_fast_slow_fast()
  expect fixtures.verdicts_with("Vivaldi,\"{cello_sonata}\",Largo | Allegro,", tracks)
    == ["A 5:50", "A 5:30"]

  other = issue("B", "Vivaldi", cello_sonata, "I. Largo | II. Allegro")
  expect fixtures.verdicts_with("", tracks + other) == ["A 5:50", "A 5:30", "B 10:00"]
}

// What the library has, besides the album, that could say how long the work is.
type Evidence = nothing | row | numbered_album | numbered_last_movement

test "names that come round are one performance, unless the work is shown to be shorter" {
  round = ["Largo", "Allegro", "Menuet"][..each(2, 3)].map(name => name.text())
  names = List.filled(each(1, 2, 3), round).flatten()
  (evidence, times) = (each(Evidence.all), each(1, 2, 3))
  var tracks = issue("A", "C", "Sonata", List.filled(times, names).flatten().join("|"))
  with_numerals = List.filled_by(names.size, at => "{at + 1}. {names[at]}")
  match evidence {
    :nothing | :row => {}
    :numbered_album => tracks.append(issue("B", "C", "Sonata", with_numerals.join("|")))
    :numbered_last_movement =>
      tracks.append(issue("B", "C", "Sonata", with_numerals[names.size - 1]))
  }

  row = if evidence is :row { "C,Sonata,{names.join("|")}," } else { "" }
  found = regroup(tracks, fixtures.list_of(row))
    .filter(each => each.tracks.entries[0].track.album.title == "A")
  sizes = found.map(each => each.tracks.entries.size)
  if evidence is :row | :numbered_album {
    expect sizes == List.filled(times, names.size)
  } else {
    expect sizes == [times * names.size]
  }

  expect evidence is :numbered_last_movement or found.all(each => each.is_complete)
}

test "names that come round are two performances if anything else tells them apart" {
  var tracks = fixtures.with_guests("Sonata", ["Rey", "Rey", "Rey", "Rey"])
  change = each(0..7)
  for at, edit track in tracks {
    act = if change == 4 { "Act {1 + at % 2}: " } else { "" }
    track.title = "Sonata: {act}{["Largo", "Allegro"][at % 2]}"
    if at < 2 { continue }
    match change {
      0 => track.year = 1962
      1 => track.title.add(" (Live)")
      2 => track.performers = "{fixtures.loire}; Delorme"
      3 => track.number += 1
      5 => track.performers.add("; Delorme")  // A guest who joins replaces nobody.
      else => {}
    }
  }

  expect verdicts(tracks) == List.filled(if change < 5 { 2 } else { 1 }, "complete")
}

const under_karajan = "Berliner Philharmoniker (dir. Karajan)"
const under_abbado = "Berliner Philharmoniker (dir. Abbado)"

test "half a Fifth under Karajan and half under Abbado aren't one performance" {
  var tracks = symphony("A", under_karajan, "I | II | III | IV")
  for edit track in tracks[2..] { track.performers = under_abbado }
  expect verdicts(tracks) == ["lacks III, IV", "lacks I, II"]
  expect regroup(tracks).map(each => search.matches(each, search.keywords("abbado")))
    == [false, true]
}

test "Karajan's Coriolan isn't a reissue of Abbado's" {
  var tracks =
    album("A", under_karajan, ["Coriolan, Op. 62"]) + album("B", under_abbado, ["Coriolan, Op. 62"])
  (tracks[0].seconds, tracks[1].seconds) = (510, 513)
  expect recordings.fold(regroup(tracks)).size == 2
}

test "half a Fifth of 1963 and half of 1977 aren't one performance" {
  tracks =
    symphony("A", "P", "I. (rec. 1963) | II. (rec. 1963) | III. (rec. 1977) | IV. (rec. 1977)")
  expect verdicts(tracks) == ["lacks III, IV", "lacks I, II"]
}

test "two recordings of the Berceuse aren't one that plays it twice" {
  work = "Berceuse, Op. 57"
  (first, second) = each(("1946", "1958"), ("Take 1", "Take 2"))
  tracks = issue("A", "Chopin", "", "{work} ({first}) 4:30 | {work} ({second}) 4:40")
    + issue("B", "Chopin", "", "{work} 4:20")
  expect offers(tracks, 5m).lengths() == ["A 4:30", "A 4:40", "B 4:20"]
  expect works_in(tracks) == [work]
}

test "two songs that were written in different years are one performance" {
  songs = nine_minute_album("A", [
    "Two Songs, Op. 3: I. Spring (1905)",
    "Two Songs, Op. 3: II. Autumn (1907)",
  ])
  expect offers(songs, 60m).lengths() == ["A 18:00"]
}

// # is the conductor.
const ways_to_credit_a_conductor = [
  "Orchestre; #",
  "Orchestre (dir. #)",
  "Orchestre [Direction : #]",
  "Orchestre (direction musicale #)",
  "Orchestre (cond. #, 1963)",
  "Orchestre (strings) (conductor: #)",
  "Orchestre (cordes; DIR. #)",
  "Orchestre; (conductor #)",
  "Orchestre; # (direction et viole de gambe)",
  "Orchestre; # (conductor, piano)",
]

test "a conductor counts the same wherever the credit has the name" {
  (one, other) = ("Hélène Marchal", each("Hélène Marchal", "helene marchal", "Paul Rey"))
  is_same = other != "Paul Rey"
  first = each(ways_to_credit_a_conductor).replace("#", one)
  second = each(ways_to_credit_a_conductor).replace("#", other)

  var tracks = symphony("A", first, "I | II")
  tracks[1].performers = second
  found = regroup(tracks)
  expect found[0].is_complete == is_same
  expect found[0].performers().count("Marchal") == 1
  expect search.matches(found[found.size - 1], search.keywords(other))

  reissued = symphony("A", first, "I | II") + symphony("B", second, "I | II")
  expect (recordings.fold(regroup(reissued)).size == 1) == is_same
}

test "rec. before a year means recorded" {
  date = each("1963", "March 1963", "Berlin, 12/03/1963", "live 1963")
  word = each("rec.", "Rec.", "REC")
  (open, close) = each(("(", ")"), ("[", "]"))
  tracks =
    symphony("A", "P", "I. {open}{word} {date}{close} | II. (recorded {date}) | III. (rec. 1977)")
  expect verdicts(tracks) == ["lacks III", "lacks I, II"]
  expect verdicts(symphony("A", "P", "I. (Rec.) | II. Rec. Und da (1725)")) == ["complete"]
}

// The works of one movement, and of two. @ is what tells two recordings apart.
const ways_to_mark_a_recording = [
  ["Berceuse, Op. 57@"],
  ["Berceuse@"],
  ["Berceuse@, Op. 57 (Live)"],
  ["Suite: Air@"],
  ["Suite: I. Air@", "Suite: II. Gigue@"],
  ["Suite@: I.", "Suite@: II."],
  ["Suite, Op. 1: Air@", "Suite, Op. 1: Gigue@"],
]

const recording_marks = [
  [" (1946)", " (1958)", " (1965)"],
  [" (Take 1)", " [take 2]", " (TAKE 3)"],
  ["", " (Take 2)", " (1958)"],
]

test "recordings of a track that come one after another are never joined, mixed or folded" {
  (movements, marks) = (each(ways_to_mark_a_recording), each(recording_marks)[..each(2, 3)])
  written = movements.flat_map(title => marks.map(mark => title.replace("@", mark)))
  tracks = nine_minute_album("A", written)
    + nine_minute_album("B", movements.map(title => title.replace("@", "")))
  found = regroup(tracks)
  expect works_in(tracks) == works_in(tracks[written.size..])
  expect found.map(each => each.tracks.entries.size)
    == List.filled(written.size, 1) + [movements.size]
  expect found.map(each => each.is_complete)
    == List.filled(written.size, movements.size == 1) + [true]
  expect recordings.fold(found).count(each => each.editions[0].spans[0]?.start == 0)
    == marks.size + 1
}

test "a year only divides a performance where a track comes twice" {
  (written, sizes) = each(
    ("I. (1905) | II. (1907) | II. (1958)", "2 1"),
    ("I. (Take 1) | I. (Take 2) | II.", "1 2"),
    ("I. (Take 3) | II. (Take 1)", "2"),
    ("I. (1946) | I. (1958) | II. | III. (1946)", "1 2 1"),
    ("Air (1905) | Gigue | Air (1907)", "3"),
    ("I. Air (BWV 1007) | I. Air (BWV 1008)", "2"),
    ("Air (1946) | Air (1946)", "2"),
    ("Air 1946 | Air 1958", "2"),
  )
  expect regroup(symphony("A", "P", written)).map(each => "{each.tracks.entries.size}").join(" ")
    == sizes
}
