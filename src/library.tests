import ./fixtures {
  album, issue, nine_minute_album, numbered, offers, symphony, verdicts, works_in,
}
import ./recordings
import ./slots

test "spellings of a composer and a work come together, under the best of each" {
  var tracks = album("A", "P", ["Serenade in E: I. Moderato", "Serenade in E: II. Valse"])
    + album("B", "Q", ["Sérénade en mi, op. 22 : 1. Moderato", "Sérénade en mi, op. 22 : 2. Valse"])
  for at, edit track in tracks {
    track.composer = if at < 2 { "Dvořák" } else { "Antonin Dvorak" }
  }

  [first, second] = regroup(tracks) else panic("there are two performances")
  expect first.work.id == second.work.id and first.is_complete and first.seconds == 600
  expect first.work.title == "Sérénade en mi, op. 22"
}

test "works are in order of their titles and numbers" {
  tracks = album("A", "P", ["Sonata No. 10", "Écossaise", "Sonata No. 2", "Fantasia"])
  expect regroup(tracks).map(each => each.work.title)
    == ["Écossaise", "Fantasia", "Sonata No. 2", "Sonata No. 10"]
}

test "subtitles are works if each starts at I, and headings if the numbers run on" {
  spring = album("A", "P", ["Seasons, Op. 8: Spring: I.", "Seasons, Op. 8: Spring: II."])
  summer = album("B", "P", ["Seasons, Op. 8: Summer: I.", "Seasons, Op. 8: Summer: II."])
  mass = album("C", "P", ["Mass, BWV 232: Kyrie: No. 1", "Mass, BWV 232: Gloria: No. 2"])
  expect regroup(spring + summer + mass).map(each => (each.work.title, each.is_complete))
    == [("Mass, BWV 232", true), ("Seasons, Op. 8: Spring", true), ("Seasons, Op. 8: Summer", true)]
}

test "a lone named movement doesn't pass for its whole work" {
  tracks = album("A", "P", ["Má vlast: Vltava"]) + album("B", "P", ["Má vlast"])
  expect regroup(tracks).map(each => each.work.title) == ["Má vlast", "Má vlast: Vltava"]
  expect verdicts(tracks) == ["complete", "complete"]
}

const odd_titles = [
  "Suite",
  "Suite: I.",
  "Suite: II. Air",
  "Suite: III",
  "Suite: I-II.",
  "Suite: IIb.",
  "Suite: Air",
  "Suite: Gigue",
  "Suite, Op. 1: Air",
  "Air, Op. 1",
  "Suite, Act II: I. Air",
  "Suite (extrait)",
  "Suite: Air (Live)",
  "Suite: ?",
  "I. Air",
  "?",
  "Suite: 999. Air",
  "Suite, Op. 1: First: I.",
  "Suite, Op. 1: Second: I.",
  "Suite: Air (extrait)",
  "Suite: Air (fin)",
  "1. Air",
  "1. Air - 2. Gigue",
  "Suite, Op. 1, Book 1",
  "Suite, Op. 1, Book 2: I.",
  "Suite, Book 3, Op. 1: Air",
  "Suite (1946)",
  "Suite: Air (Take 2)",
  "Suite: IIb. (1958)",
  "Suite: Var. 1. Air",
  "Suite: IIc.",
]

const odd_credits = ["", "A", "A; B", "A; B; C", "A; B; D"]

fn odd_tracks(rows: [(u8, u8, u8)]) -> List<Track> {
  List.filled_by(rows.size, at => Track {
    album: export.Album { title: "{rows[at].2 % 2}" },
    number: if rows[at].2 < 200 { at } else { at / 2 },
    composer: "C",
    title: odd_titles[rows[at].0 % odd_titles.size],
    performers: odd_credits[rows[at].1 % odd_credits.size],
    seconds: at + 1,
  })
}

test "every track is in exactly one performance" (rows: List<(u8, u8, u8)>) {
  tracks = odd_tracks(rows)
  found = regroup(tracks).flat_map(each => each.tracks.entries.map(entry => entry.track))
  expect found.sorted_by(track => track.seconds) == tracks
}

// Titles, and whether each lets a player be replaced.
const kinds_of_work = [
  ("Das Lied von der Erde", true),
  ("Requiem, K. 626", true),
  ("Sinfonia concertante, K. 364", true),
  ("Trionfo di Afrodite", true),
  ("Piano Concerto No. 21, K. 467", false),
  ("CONCERTO pour violon", false),
  ("Concertos brandebourgeois, BWV 1050", false),
  ("L'estro armonico, Op. 3: Concerto in A minor", false),
  ("Piano Trio, Op. 97", false),
  ("String Quartet No. 14", false),
  ("Quatuor à cordes", false),
  ("Clarinet Quintet", false),
  ("Quintette « La Truite »", false),
]

// Each has two spellings, and just one word that's in both and in no other name.
const musicians = [
  ("Loire", ["Orchestre de la Loire", "ORCHESTRE de la Loire"]),
  ("Marchal", ["Hélène Marchal", "Marchal, Helene (direction)"]),
  ("Rey", ["Paul Rey (ténor; récitant)", "Rey, Paul"]),
  ("Delorme", ["Inès Delorme", "Ines Delorme, piano"]),
  ("Kervadec", ["Maël Kervadec", "Mael Kervadec"]),
]

// A bit for each of the musicians. The first two are there unless the highest bit is set.
fn cast_of(drawn: u8) -> u8 {
  (drawn & 31) | if drawn < 128 { 3 } else { 0 }
}

fn plays_in(cast: u8, musician: Int) -> Bool { ((cast >> musician) & 1) == 1 }

test "a work is whole exactly when its credits allow, and then names everyone once" (
  kind: u8,
  first: u8,
  second: u8,
  others: List<u8>,
) {
  (title, may_replace) = kinds_of_work[kind % kinds_of_work.size]
  casts = ([first, second] + others.first_items(4)).map(drawn => cast_of(drawn))
  var tracks = fixtures.with_guests(title, casts.map(_ => ""[..]))
  var always_there: u8 = 31, ever_there: u8 = 0
  for at, cast in casts {
    (always_there, ever_there) = (always_there & cast, ever_there | cast)
    tracks[at].performers = ""
    for musician, (_, spellings) in musicians {
      if plays_in(cast, musician) { tracks[at].performers.add("{spellings[at % 2]}; ") }
    }
  }

  is_whole = always_there == ever_there
    or (always_there.count_ones() >= 2 and (may_replace or casts.has(ever_there)))
  found = regroup(tracks)
  expect found.any(each => each.is_complete) == is_whole
  if is_whole {
    for musician, (word, _) in musicians {
      expect found[0].performers().count(word) == if plays_in(ever_there, musician) { 1 } else { 0 }
    }
  }
}

const rivals: [Str] = ["Inès Delorme", "", "Paul Rey"]

test "a work is a concerto on every album if one album says so" {
  tracks = fixtures.with_guests("Elvira Madigan, K. 467", rivals)
  expect verdicts(tracks) == ["complete"]
  expect not verdicts(tracks + album("B", "P", ["Piano Concerto, K. 467: II."])).has("complete")
}

test "a movement that's a trio doesn't make its work one" {
  var tracks = fixtures.with_guests("Così fan tutte, K. 588", rivals)
  tracks[1].title = each("Così fan tutte, K. 588: II. Trio", "Così fan tutte, K. 588: Trio: II.")
  single = album("B", "P", [each("Trio, K. 588", "Così fan tutte, K. 588: Trio: II.")])
  [whole, other] = regroup(tracks + single) else panic("there are two performances")
  expect whole.is_complete and whole.work.id == other.work.id
}

test "a whole concerto stays whole beside another pianist's finale" {
  var tracks = fixtures.with_guests("Concerto", ["Delorme", "Delorme; Kervadec", "Delorme", "Rey"])
  tracks[3].title = tracks[2].title
  expect verdicts(tracks) == ["complete", "lacks I, II"]
}

test "a work that's sung twice with the same orchestra is two performances" {
  var tracks = fixtures.with_guests("Lieder", ["Rey", "Sørensen", "Kervadec", "Delorme"])
  names = each(["I.", "II."], ["Abend", "Morgen"])
  for at, edit track in tracks { track.title = "Lieder: {names[at % 2]}" }
  expect verdicts(tracks) == ["complete", "complete"]
}

// The ways that an album may say which movement each track is.
const whole_suites = [
  ["Suite No. 3, BWV 1068: I.", "Suite No. 3, BWV 1068: II."],
  ["Suite No. 3, BWV 1068: Ouverture", "Suite No. 3, BWV 1068: Air"],
  ["Ouverture, BWV 1068", "Gavotte, BWV 1068"],
]

const nicknames = ["Air on the G String, BWV 1068", "Aria, BWV 1068", "Zen, BWV 1068 (extrait)"]

test "tracks that don't say their movement never rename a work, and can still be found" (
  style: u8,
  singles: List<u8>,
  is_on_same_album: Bool,
) {
  var tracks = album("Whole", "P", whole_suites[style % whole_suites.size])
  title = regroup(tracks)[0].work.title
  for at, single in singles {
    tracks.append(album("{at}", "Q", [nicknames[single % nicknames.size]]))
  }

  // It comes just before the first movement, so it's in the same take.
  if is_on_same_album and tracks[0].title.contains(":") {
    tracks.push(Track { ..tracks[0], number: 0, title: nicknames[0] })
  }

  found = regroup(tracks)
  expect found.all(each => each.work.title == title and each.work.id == found[0].work.id)
  expect found.count(each => each.is_complete) <= 1
  expect search.matches(found[0], search.keywords(title))
  for single in singles {
    words = search.keywords(nicknames[single % nicknames.size].cut(',').0)
    expect search.matches(found[0], words)
  }
}

fn placed_at(positions: [(Int, Int)], tracks: [Track]) -> List<Track> {
  List.filled_by(tracks.size, at => Track {
    ..tracks[at],
    disc: positions[at].0,
    number: positions[at].1,
  })
}

fn overture_at(disc: Int, number: Int, name: Str = "A") -> List<Track> {
  [Track { ..album(name, "P", ["Oberon"])[0], composer: "Weber", disc, number }]
}

test "a symphony isn't whole if an overture comes between its discs" {
  halves = placed_at([(1, 1), (1, 2), (2, 1), (2, 2)], symphony("A", "P", "I | II | III | IV"))
  broken: List<Text> = ["lacks III, IV", "lacks I, II", "complete"]
  expect verdicts(halves + overture_at(1, 3)) == broken
  expect verdicts(halves + overture_at(2, 0)) == broken
  expect verdicts(halves + overture_at(2, 3)) == ["complete", "complete"]
  expect verdicts(halves + overture_at(1, 3, "B")) == ["complete", "complete"]

  counted_on = placed_at([(1, 1), (1, 2), (2, 3), (2, 4)], halves)
  expect verdicts(counted_on) == ["complete"]
  expect verdicts(counted_on + overture_at(2, 1)) == broken
}

test "two movements are joined exactly when the second plays straight after the first" {
  // Every way to put them and an overture on three discs, as tracks 0 to 3.
  positions = List.filled_by(12, at => (1 + at / 4, at % 4))
  for first in positions {
    for second in positions {
      for other in positions {
        is_numbered_next = second == (first.0, first.1 + 1)
          or second == (first.0 + 1, first.1 + 1)
          or second == (first.0 + 1, 1)
        tracks = placed_at([first, second], symphony("A", "P", "I | II"))
        expect regroup(tracks + overture_at(other.0, other.1))[0].is_complete
          == (is_numbered_next and not (first < other and other < second))
      }
    }
  }
}

test "a row that's repeated under another id counts once, but one that differs is kept" {
  tracks = symphony("A", "P", "I | II")
  expect verdicts(tracks + [Track { ..tracks[1], id: "again" }]) == ["complete"]
  other = each(Track { ..tracks[1], isrc: "X" }, Track { ..tracks[1], seconds: 301 })
  expect regroup(tracks + [other]).sum(each => each.tracks.entries.size) == 3
}

test "a numeral after 999 doesn't stop the library from opening" {
  expect verdicts(symphony("A", "P", "999. Air - 1000. Gigue")).size == 1
}

test "a title with no words doesn't stop the library from opening" {
  expect verdicts(album("A", "P", ["? Op. 1", "?"])) == ["repeats the title"]
}

test "any two numbers can be in a title, however they're joined" {
  numbers = ["0", "1", "2", "998", "999", "1000", "{Int.max_value()}", "{Int.max_value()}0"]
  for first in numbers {
    for second in numbers {
      for joint in ["-", "/", " & ", ".", ". Air - ", ". Air: ", ". Air (Part "] {
        for start in ["", "Mvt ", "No. ", "Act {second}: "] {
          expect verdicts(symphony("A", "P", "{start}{first}{joint}{second}. Air")).size == 1
        }
      }
    }
  }
}

test "any two titles can be side by side, whatever they leave out" {
  var written = List<Text>()
  for work in ["?", "Suite"] {
    for catalog in ["", " Op. 1"] {
      for movement in ["", ": ?", ": Air", ": I.", ": Act II", " (extrait)"] {
        written.push("{work}{catalog}{movement}")
      }
    }
  }

  for first in written {
    for second in written {
      found = regroup(album("A", "P", [first, second]))
      expect found.sum(each => each.tracks.entries.size) == 2
    }
  }
}

test "two arias from the later acts aren't the whole opera" {
  arias = album("A", "P", ["Tosca: Act II: Vissi d'arte", "Tosca: Act III: E lucevan le stelle"])
  expect verdicts(arias) == ["lacks act or part I"]
}

test "however its tracks are marked, an opera is complete exactly when it skips no act" {
  acts = (each(1..16)).to_radix(2, 4)
  heard = [1, 2, 3, 4].filter(act => acts[act - 1] == '1')
  noun = each("Act", "Acte", "Part")
  style = each("named", "numbers run on", "numbers start again")
  var movements = List<Text>()
  if style == "named" and each(true, false) { movements.push("Overture") }
  var count = 0
  for act in heard {
    if style == "numbers start again" { count = 0 }
    for name in ["Air", "Duet"] {
      count += 1
      movements.push("{noun} {act}: {if style == "named" { "" } else { "{count}. " }}{name}")
    }
  }

  expect verdicts(symphony("A", "P", movements.join("|"))).has("complete")
    == (heard.last() == heard.size)
}

test "an act that no title names is only missing if no other track could be it" {
  aria = symphony("B", "Q", "Act III: 3. Air")
  expect verdicts(symphony("A", "P", "1. | 2. | 3.") + aria) == ["complete", "lacks I, II"]
  expect verdicts(symphony("A", "P", "Overture | Air | Act II: Duet")) == ["complete"]
  expect verdicts(album("A", "P", ["Lohengrin: Act III: Prelude"])) == ["complete"]
  book = ["Préludes, L. 123, Livre II: Brouillards", "Préludes, L. 123, Livre II: Ondine"]
  expect verdicts(album("A", "P", book)) == ["complete"]
}

fn seasons(name: Str, movements: Str) -> List<Track> {
  titles = movements.split('|').map(movement => "Seasons, Op. 8: {movement.trim()}.")
  album(name, "P", titles.map(title => title[..]))
}

test "movements from three concertos of a set aren't one concerto" {
  spring = seasons("A", "Spring: I | Spring: II | Spring: III")
  medley = seasons("B", "Spring: I | Winter: II | Summer: III")
  expect verdicts(spring + medley).count(verdict => verdict == "complete") == 1
}

test "beside one whole concerto of a set, no other's movement joins it or names it" {
  names = ["Spring", "Summer", "Winter"]
  (first, second, third) = (each(names), each(names), each(names))
  medley = "{first}: I | {second}: II | {third}: III"
  spring = seasons("A", "Spring: I | Spring: II | Spring: III")
  for performance in regroup(spring + seasons("B", medley) + seasons("C", medley)) {
    subtitles = performance.tracks.entries.map(entry => entry.title.subtitle)
    expect subtitles.all(subtitle => performance.work.title == "Seasons, Op. 8: {subtitle}")
  }
}

test "a heading that comes back, or that another album omits, doesn't split a work" {
  mass = seasons("A", each("Kyrie: I | Christe: II | Kyrie: III", "Fate: I | Fate: II | Fate: III"))
  expect verdicts(mass + seasons("B", "I | II")) == ["complete", "lacks III"]
}

test "a song cycle is one work whether or not its umlauts are written out" {
  whole = album("A", "P", [
    "Die schöne Müllerin: I.",
    "Die schöne Müllerin: II.",
    "Die schöne Müllerin: III.",
  ])
  part = album("B", "Q", ["Die schoene Muellerin: I.", "Die schoene Muellerin: II."])
  expect verdicts(whole + part) == ["complete", "lacks III"]
}

test "no way of writing an accent makes another work, subtitle or movement" {
  words = each(
    ["Träumerei", "Traeumerei", "Traumerei", "TRÄUMEREI"],
    ["Frühling", "Fruehling", "Fruhling", "FRUEHLING"],
    ["Größe", "Groesse", "Grosse", "GRÖSSE"],
    ["Chœur", "Choeur", "CHŒUR", "CHOEUR"],
    ["Poème", "Poeme", "POÈME", "POEME"],
  )
  pattern = each(["#: I.", "#: II."], ["Op. 1: #: I.", "Op. 1: #: II."], ["Suite: #", "Suite: Air"])
  var tracks = List<Track>()
  for word in words {
    tracks.append(album(word, "P", [pattern[0].replace("#", word), pattern[1].replace("#", word)]))
  }

  expect regroup(tracks).map(each => (each.work.id, each.is_complete)) == List.filled(4, (0, true))
}

test "two flutists with one pianist aren't one performance" {
  var tracks = symphony("A", "", "I | II")
  (tracks[0].performers, tracks[1].performers) = each(
    ("Paul Rey, flûte, Inès Delorme, piano", "Anna Sørensen, flûte, Inès Delorme, piano"),
    ("Rey, Paul / Delorme, Inès", "Sørensen, Anna / Delorme, Inès"),
  )
  expect verdicts(tracks) == ["lacks II", "lacks I"]
}

test "a track is an excerpt exactly when its own conclusion plays straight after it" {
  // Every way to put them and an overture on two discs, as tracks 0 to 3.
  positions = List.filled_by(8, at => (1 + at / 4, at % 4))
  for first in positions {
    for second in positions {
      for other in positions {
        is_numbered_next = second == (first.0, first.1 + 1)
          or second == (first.0 + 1, first.1 + 1)
          or second == (first.0 + 1, 1)
        tracks = placed_at([first, second], nine_minute_album("A", ["Boléro", "Boléro (fin)"]))
        expect verdicts(tracks + overture_at(other.0, other.1))
            .count(verdict => verdict == "an excerpt")
          == if is_numbered_next and not (first < other and other < second) { 2 } else { 1 }
      }
    }
  }
}

test "a second book is a whole work, and says which book it is" {
  first = nine_minute_album("A", numbered("Préludes, L. 123, Livre II", 12))
  second = nine_minute_album("B", numbered("Préludes, Livre II, L. 123", 12))
  expect offers(first + second, 108m).lengths() == ["A 108:00", "B 108:00"]
  expect works_in(first + second) is [name] and name.contains("Livre II")
  expect offers(first, 108m).lengths() == ["A 108:00"]
  expect works_in(first) == ["Préludes, L. 123, Livre II"]
  expect works_in(second) == ["Préludes, Livre II, L. 123"]
}

test "a second book isn't whole beside a first, and a second act never is" {
  [first, second] = ["I", "II"].map(book => numbered("Paganini Variations, Op. 35, Book {book}", 3))
    else panic("there are two books")
  expect offers(nine_minute_album("A", first + second) + nine_minute_album("B", second), 60m)
      .lengths()
    == ["A 54:00"]
  expect verdicts(nine_minute_album("A", numbered("Die Walküre, WWV 86B, Act II", 3)))
    == ["lacks 1/I"]
}

// # is the book.
const ways_to_write_a_book = [
  "Studies, Op. 1, Book #",
  "Studies, Book #, Op. 1",
  "Studies, Op. 1: Livre #",
  "Studies (Heft #), Op. 1",
]

// The tracks of each book. The last style has a whole book in one track.
const book_styles: List<List<Text>> = [
  [": I.", ": II."],
  [": Theme", ": Fugue"],
  [": Air #", ": Gigue #"],
  [""],
]

test "an album is complete exactly when it has every book that the library shows" (
  albums: List<(u8, u8)>,
  style: u8,
) {
  drawn = albums.first_items(3).map(((bits, way)) => {
    ([1, 2, 4].filter(book => ((1 + bits % 7) & book) != 0), way % ways_to_write_a_book.size)
  })

  var tracks = List<Track>()
  for at, (books, way) in drawn {
    written = books.flat_map(
      book => book_styles[style % book_styles.size].map(
        piece => "{ways_to_write_a_book[way]}{piece}".replace("#", "{book}")
      )
    )
    tracks.append(nine_minute_album("{at}", written))
  }

  shown = Set.of(drawn.flat_map(each => each.0)).keys().sorted()
  found = regroup(tracks)
  expect found.map(each => each.is_complete) == drawn.map(each => each.0 == shown)
  for performance in found {
    name = performance.work.title
    expect performance.work.id == 0
    if shown is [book] {
      expect ways_to_write_a_book.any(way => {
        titles.plain_words(way.replace("#", "{book}")) == titles.plain_words(name)
      })

      expect search.matches(performance, search.keywords(name))
    } else {
      expect name == "Studies, Op. 1"
    }
  }
}

test "any sign of another book keeps the first from being whole" {
  first = nine_minute_album("A", numbered("Studies, Op. 1, Book I", 2))
  other = each(
    nine_minute_album("B", [
      "Studies, Op. 1, Book II" + each("", ": II.", ": III.", ": Fugue", " (extrait)"),
    ]),
    nine_minute_album("Studies, Op. 1, Book II", ["I.", "II."]),
  )
  expect offers(first + other, 60m).is_empty()
}

test "an album needn't say which book its pieces are in" {
  work = each("Studies, Op. 1, Book #", "Studies, Book #, Op. 1")
  (first, second) = each(("1", "2"), ("2", "2"))
  (one, other) = each(("I.", "II."), ("Air", "Gigue"))
  tracks = nine_minute_album("A", [
    "{work.replace("#", first)}: {one}",
    "{work.replace("#", second)}: {other}",
  ]) + nine_minute_album("B", ["Studies, Op. 1: {one}", "Studies, Op. 1: {other}"])
  expect verdicts(tracks) == ["complete", "complete"]
}

test "books that don't share a catalog number are works of their own" {
  (first, second) = each(("", ""), (", L. 117", ", L. 123"))
  written = numbered("Préludes{first}, Livre I", 2) + numbered("Préludes{second}, Livre II", 2)
  expect works_in(nine_minute_album("A", written))
    == ["Préludes{first}, Livre I", "Préludes{second}, Livre II"]
  expect verdicts(nine_minute_album("A", written)) == ["complete", "complete"]
}

// Rows for "Suite", which the odd titles have in many forms.
const odd_rows = [
  "C,Suite,1,",
  "C,Suite,2,0",
  "C,Suite,*Air | *Gigue = Air + Air,",
  "C,\"Suite, Op. 1\",*Air | Gigue | *Air,0:20",
  "C,\"Suite, Op. 1: First\",*Air | Gigue,",
  "C,\"Suite, Op. 1, Book 2\",3,",
  "C,Suite: Air,*Air,",
]

fn summary(each: Performance) -> (Text, Text, List<Track>, Text?) {
  tracks = each.tracks.entries.map(entry => entry.track)
  (each.work.composer.name, each.work.title, tracks, each.flaw())
}

test "with a list, every track is in exactly one performance of a whole work" (
  rows: List<(u8, u8, u8)>,
  row: u8,
) {
  tracks = odd_tracks(rows)
  found = regroup(tracks, fixtures.list_of(odd_rows[row % odd_rows.size]))
    .filter(each => each.work.basis is not :alone)
    .flat_map(each => each.tracks.entries.map(entry => entry.track))
  expect found.sorted_by(track => track.seconds) == tracks
}

test "a list changes nothing for a work that has none of the tracks that it takes" (
  rows: List<(u8, u8, u8)>,
  row: u8,
) {
  tracks = odd_tracks(rows)
  named = odd_rows[row % odd_rows.size]

  // Beside a bare "Suite", "Suite, Op. 2" would be a second row for one work.
  lookalike = if named.contains("Op. 1") { "Suite" } else { "Partita" }
  others = "\nC,\"{lookalike}, Op. 2\",4,\nAnna C,Fugue,1,\nPaul C,Fugue,1,"
  with_list = regroup(tracks, fixtures.list_of(named + each("", others)))
  taken = with_list.filter(each => each.work.basis is :listed(_)).flat_map(each => summary(each).2)
  for of_work in regroup(tracks).chunks_by(each => each.work.id) {
    if of_work.any(each => summary(each).2.any(track => taken.has(track))) { continue }
    expect with_list
      .chunks_by(each => each.work.id)
      .any(same => same.map(each => summary(each)) == of_work.map(each => summary(each)))
  }
}

const cello_sonata = "Cello Sonata in E minor, RV 40"

fn slow_fast_slow_fast() -> List<Track> {
  issue("A", "Vivaldi", cello_sonata, "Largo 3:00 | Allegro 2:50 | Largo 3:20 | Allegro 2:10")
}

test "Largo, Allegro, Largo, Allegro is one sonata" {
  tracks = slow_fast_slow_fast()
  expect fixtures.verdicts_with("", tracks) == ["A 11:20"]
  expect offers(tracks, 6m).is_empty()

  other = issue("B", "Vivaldi", cello_sonata, "I. Largo | II. Allegro | III. Largo | IV. Allegro")
  expect fixtures.verdicts_with("", tracks + other) == ["A 11:20", "B 20:00"]
}

test "it's two if the list or a numbered album has just Largo and Allegro" {
  tracks = slow_fast_slow_fast()
  expect fixtures.verdicts_with("Vivaldi,\"{cello_sonata}\",Largo | Allegro,", tracks)
    == ["A 5:50", "A 5:30"]

  other = issue("B", "Vivaldi", cello_sonata, "I. Largo | II. Allegro")
  expect fixtures.verdicts_with("", tracks + other) == ["A 5:50", "A 5:30", "B 10:00"]
}

// What the library has, besides the album, that could say how long the work is.
type Evidence = nothing | row | numbered_album | numbered_last_movement

test "names that come round are one performance, unless the work is shown to be shorter" {
  round = ["Largo", "Allegro", "Menuet"][..each(2, 3)].map(name => name.text())
  names = List.filled(each(1, 2, 3), round).flatten()
  (evidence, times) = (each(Evidence.all), each(1, 2, 3))
  var tracks = issue("A", "C", "Sonata", List.filled(times, names).flatten().join("|"))
  with_numerals = List.filled_by(names.size, at => "{at + 1}. {names[at]}")
  match evidence {
    :nothing | :row => {}
    :numbered_album => tracks.append(issue("B", "C", "Sonata", with_numerals.join("|")))
    :numbered_last_movement =>
      tracks.append(issue("B", "C", "Sonata", with_numerals[names.size - 1]))
  }

  row = if evidence is :row { "C,Sonata,{names.join("|")}," } else { "" }
  found = regroup(tracks, fixtures.list_of(row))
    .filter(each => each.tracks.entries[0].track.album.title == "A")
  sizes = found.map(each => each.tracks.entries.size)
  if evidence is :row | :numbered_album {
    expect sizes == List.filled(times, names.size)
  } else {
    expect sizes == [times * names.size]
  }

  expect evidence is :numbered_last_movement or found.all(each => each.is_complete)
}

test "names that come round are two performances if anything else tells them apart" {
  var tracks = fixtures.with_guests("Sonata", ["Rey", "Rey", "Rey", "Rey"])
  change = each(0..7)
  for at, edit track in tracks {
    act = if change == 4 { "Act {1 + at % 2}: " } else { "" }
    track.title = "Sonata: {act}{["Largo", "Allegro"][at % 2]}"
    if at < 2 { continue }
    match change {
      0 => track.year = 1962
      1 => track.title.add(" (Live)")
      2 => track.performers = "{fixtures.loire}; Delorme"
      3 => track.number += 1
      5 => track.performers.add("; Delorme")  // A guest who joins replaces nobody.
      else => {}
    }
  }

  expect verdicts(tracks) == List.filled(if change < 5 { 2 } else { 1 }, "complete")
}

test "an impromptu isn't offered under the name of another in its set" {
  numbers = each("D. 899, Op. 90 No. #", "Op. 90 No. #, D. 899")
  first = "Impromptu in C minor, {numbers.replace("#", "1")}"
  third = "Impromptu in G-flat major, {numbers.replace("#", "3")}"
  tracks = issue("A", "Schubert", "", "{first} 10:00") + issue("B", "Schubert", "", "{third} 6:00")
  list = fixtures.list_of(each("", "Schubert,\"{first}\",1,\nSchubert,\"{third}\",1,"))
  all = regroup(tracks, list)
  expect slots.narrow(recordings.fold(all), 7 * 60).map(offer => offer.editions[0].work.title)
    == [third]
  expect all.map(each => each.work.title) == [first, third]
  expect unmatched_lines(list.rows, all).is_empty()
}

test "Op. 18 #1 is one quartet, and op. 18,2 and Op. 18 No. 2 are another" {
  tracks = nine_minute_album("A", numbered("String Quartet, Op. 18 #1", 4))
    + nine_minute_album("B", numbered("Streichquartett op. 18,2", 4))
    + nine_minute_album("C", numbered("String Quartet, Op. 18 No. 2", 4))
  expect albums_by_work(tracks) == ["A", "B C"]
  expect verdicts(tracks) == List.filled(3, "complete")
}

fn albums_by_work(tracks: List<Track>) -> List<Text> {
  regroup(tracks)
    .chunks_by(each => each.work.id)
    .map(of_work => of_work.map(each => each.tracks.entries[0].track.album.title).join(" "))
    .sorted()
}

test "a catalog number with a colon in it names a whole work" {
  names: List<Text> = [
    "Concerto, F. I:22",
    "Má vlast, JB 1:112",
    "Richard III, JB 1:70",
    "Symphony No. 94, H. I:94",
  ]
  tracks = nine_minute_album("A", numbered(names[0], 3))
    + nine_minute_album("B", numbered(names[1], 6))
    + nine_minute_album("C", [names[2]])
    + nine_minute_album("D", numbered(names[3], 4))
  list = fixtures.list_of(each("", "Beethoven,\"{names[1]}\",6,"))
  all = regroup(tracks, list)
  expect all.map(each => (each.work.title, each.is_complete)) == names.map(name => (name, true))
  expect unmatched_lines(list.rows, all).is_empty()
}

// @ is where the piece's number goes.
const ways_to_number_a_set = [
  "Op. 90@",
  "D. 899@, Op. 90",
  "D. 899, Op. 90@",
  "Op. 90@, D. 899",
  "Op. 90, D. 899@",
  "Op. 90@ (D. 899)",
  "K. 331/300i@, Op. 90",
  "JB 1:107@, Op. 90",
]

const ways_to_number_a_piece = [" No. ", ", n° ", " #", ", #", "#", ","]

test "pieces of a set are one work exactly when their numbers agree" (
  set: u8,
  drawn: [(u8, u8); 3],
  has_nicknames: Bool,
) {
  pieces = [drawn[0].0 % 3, drawn[1].0 % 3, drawn[2].0 % 3]
  var tracks = List<Track>(), rows = Map<u8, Text>()
  for at, (_, way) in drawn {
    piece = "{ways_to_number_a_piece[way % ways_to_number_a_piece.size]}{pieces[at] + 1}"
    work = "Sonata, {ways_to_number_a_set[set % ways_to_number_a_set.size].replace("@", piece)}"
    nickname = if has_nicknames { [": Spring", ": Printemps", ""][at] } else { "" }
    tracks.append(nine_minute_album("{at}", numbered(work + nickname, 2)))
    rows[pieces[at]] = "Beethoven,\"{work}\",2,"
  }

  list = fixtures.list_of(each("", rows.values().join("\n")))
  all = regroup(tracks, list).sorted_by(each => each.tracks.entries[0].track.album.title[..])
  expect all.size == 3 and unmatched_lines(list.rows, all).is_empty()
  for at, one in all {
    expect one.is_complete
    for position, other in all {
      expect (one.work.id == other.work.id) == (pieces[at] == pieces[position])
    }
  }
}

test "a piece's number in an opus doesn't part it from titles that lack the opus" {
  full = "Concerto No. 5, " + each("Op. 8 No. 1, RV 269", "RV 269, Op. 8 #1")
  others = [
    "Spring, RV 269",
    "Concerto, Op. 8,1",
    "Concerto, Op. 8 No. 1, RV 269",
    "Concerto No. 5, RV 269",
  ]
  var tracks = nine_minute_album("A", numbered(full, 3))
  for other in others { tracks.append(nine_minute_album(other, numbered(other, 2))) }
  expect works_in(tracks).size == 1
}

test "two numberings of one piece are one work if a row has both names" {
  (one, other) = ("Quartet No. 62, Hob. III:77", "Quartet, Op. 76 No. 3, Hob. III:77")
  tracks = nine_minute_album("A", numbered(one, 2)) + nine_minute_album("B", numbered(other, 2))
  all = regroup(tracks, fixtures.list_of("Beethoven,\"{one} = {other}\",2,"))
  expect all.map(each => each.work.title) == List.filled(2, one.text())
}

test "the digits after a catalog's colon are no movement or part, wherever the number comes" {
  group = each("Hob. I", "H. I", "H. VIIb", "H 7b", "JB 1", "JB1", "F. I", "F XI")
  way = each("Sonata, @: #", "Sonata (@) - #", "Sonata, @, #", "Sonata: #, @")
  written =
    ["I. Air", "II. Gigue"].map(movement => way.replace("@", "{group}:94").replace("#", movement))
  expect verdicts(nine_minute_album("A", written)) == ["complete"]

  overtures = ["1", "2"].map(number => "Overture, {group}:{number}")
  expect works_in(nine_minute_album("A", overtures)) == overtures
}

const under_karajan = "Berliner Philharmoniker (dir. Karajan)"
const under_abbado = "Berliner Philharmoniker (dir. Abbado)"

test "half a Fifth under Karajan and half under Abbado aren't one performance" {
  var tracks = symphony("A", under_karajan, "I | II | III | IV")
  for edit track in tracks[2..] { track.performers = under_abbado }
  expect verdicts(tracks) == ["lacks III, IV", "lacks I, II"]
  expect regroup(tracks).map(each => search.matches(each, search.keywords("abbado")))
    == [false, true]
}

test "Karajan's Coriolan isn't a reissue of Abbado's" {
  var tracks =
    album("A", under_karajan, ["Coriolan, Op. 62"]) + album("B", under_abbado, ["Coriolan, Op. 62"])
  (tracks[0].seconds, tracks[1].seconds) = (510, 513)
  expect recordings.fold(regroup(tracks)).size == 2
}

test "half a Fifth of 1963 and half of 1977 aren't one performance" {
  tracks =
    symphony("A", "P", "I. (rec. 1963) | II. (rec. 1963) | III. (rec. 1977) | IV. (rec. 1977)")
  expect verdicts(tracks) == ["lacks III, IV", "lacks I, II"]
}

test "two recordings of the Berceuse aren't one that plays it twice" {
  work = "Berceuse, Op. 57"
  (first, second) = each(("1946", "1958"), ("Take 1", "Take 2"))
  tracks = issue("A", "Chopin", "", "{work} ({first}) 4:30 | {work} ({second}) 4:40")
    + issue("B", "Chopin", "", "{work} 4:20")
  expect offers(tracks, 5m).lengths() == ["A 4:30", "A 4:40", "B 4:20"]
  expect works_in(tracks) == [work]
}

test "two songs that were written in different years are one performance" {
  songs = nine_minute_album("A", [
    "Two Songs, Op. 3: I. Spring (1905)",
    "Two Songs, Op. 3: II. Autumn (1907)",
  ])
  expect offers(songs, 60m).lengths() == ["A 18:00"]
}

// # is the conductor.
const ways_to_credit_a_conductor = [
  "Orchestre; #",
  "Orchestre (dir. #)",
  "Orchestre [Direction : #]",
  "Orchestre (direction musicale #)",
  "Orchestre (cond. #, 1963)",
  "Orchestre (strings) (conductor: #)",
  "Orchestre (cordes; DIR. #)",
  "Orchestre; (conductor #)",
  "Orchestre; # (direction et viole de gambe)",
  "Orchestre; # (conductor, piano)",
]

test "a conductor counts the same wherever the credit has the name" {
  (one, other) = ("Hélène Marchal", each("Hélène Marchal", "helene marchal", "Paul Rey"))
  is_same = other != "Paul Rey"
  first = each(ways_to_credit_a_conductor).replace("#", one)
  second = each(ways_to_credit_a_conductor).replace("#", other)

  var tracks = symphony("A", first, "I | II")
  tracks[1].performers = second
  found = regroup(tracks)
  expect found[0].is_complete == is_same
  expect found[0].performers().count("Marchal") == 1
  expect search.matches(found[found.size - 1], search.keywords(other))

  reissued = symphony("A", first, "I | II") + symphony("B", second, "I | II")
  expect (recordings.fold(regroup(reissued)).size == 1) == is_same
}

test "rec. before a year means recorded" {
  date = each("1963", "March 1963", "Berlin, 12/03/1963", "live 1963")
  word = each("rec.", "Rec.", "REC")
  (open, close) = each(("(", ")"), ("[", "]"))
  tracks =
    symphony("A", "P", "I. {open}{word} {date}{close} | II. (recorded {date}) | III. (rec. 1977)")
  expect verdicts(tracks) == ["lacks III", "lacks I, II"]
  expect verdicts(symphony("A", "P", "I. (Rec.) | II. Rec. Und da (1725)")) == ["complete"]
}

// The works of one movement, and of two. @ is what tells two recordings apart.
const ways_to_mark_a_recording = [
  ["Berceuse, Op. 57@"],
  ["Berceuse@"],
  ["Berceuse@, Op. 57 (Live)"],
  ["Suite: Air@"],
  ["Suite: I. Air@", "Suite: II. Gigue@"],
  ["Suite@: I.", "Suite@: II."],
  ["Suite, Op. 1: Air@", "Suite, Op. 1: Gigue@"],
]

const recording_marks = [
  [" (1946)", " (1958)", " (1965)"],
  [" (Take 1)", " [take 2]", " (TAKE 3)"],
  ["", " (Take 2)", " (1958)"],
]

test "recordings of a track that come one after another are never joined, mixed or folded" {
  (movements, marks) = (each(ways_to_mark_a_recording), each(recording_marks)[..each(2, 3)])
  written = movements.flat_map(title => marks.map(mark => title.replace("@", mark)))
  tracks = nine_minute_album("A", written)
    + nine_minute_album("B", movements.map(title => title.replace("@", "")))
  found = regroup(tracks)
  expect works_in(tracks) == works_in(tracks[written.size..])
  expect found.map(each => each.tracks.entries.size)
    == List.filled(written.size, 1) + [movements.size]
  expect found.map(each => each.is_complete)
    == List.filled(written.size, movements.size == 1) + [true]
  expect recordings.fold(found).count(each => each.editions[0].spans[0]?.start == 0)
    == marks.size + 1
}

test "a year only divides a performance where a track comes twice" {
  (written, sizes) = each(
    ("I. (1905) | II. (1907) | II. (1958)", "2 1"),
    ("I. (Take 1) | I. (Take 2) | II.", "1 2"),
    ("I. (Take 3) | II. (Take 1)", "2"),
    ("I. (1946) | I. (1958) | II. | III. (1946)", "1 2 1"),
    ("Air (1905) | Gigue | Air (1907)", "3"),
    ("I. Air (BWV 1007) | I. Air (BWV 1008)", "2"),
    ("Air (1946) | Air (1946)", "2"),
    ("Air 1946 | Air 1958", "2"),
  )
  expect regroup(symphony("A", "P", written)).map(each => "{each.tracks.entries.size}").join(" ")
    == sizes
}
