// Which changes of credits end a performance.
import ../fixtures { album, symphony, verdicts }
import ../library
import ../recordings
import ../search

// Titles, and whether each lets a player be replaced.
const kinds_of_work = [
  ("Das Lied von der Erde", true),
  ("Requiem, K. 626", true),
  ("Sinfonia concertante, K. 364", true),
  ("Trionfo di Afrodite", true),
  ("Piano Concerto No. 21, K. 467", false),
  ("CONCERTO pour violon", false),
  ("Concertos brandebourgeois, BWV 1050", false),
  ("L'estro armonico, Op. 3: Concerto in A minor", false),
  ("Piano Trio, Op. 97", false),
  ("String Quartet No. 14", false),
  ("Quatuor à cordes", false),
  ("Clarinet Quintet", false),
  ("Quintette « La Truite »", false),
]

// Each has two spellings, and just one word that's in both and in no other name.
const musicians = [
  ("Loire", ["Orchestre de la Loire", "ORCHESTRE de la Loire"]),
  ("Marchal", ["Hélène Marchal", "Marchal, Helene (direction)"]),
  ("Rey", ["Paul Rey (ténor; récitant)", "Rey, Paul"]),
  ("Delorme", ["Inès Delorme", "Ines Delorme, piano"]),
  ("Kervadec", ["Maël Kervadec", "Mael Kervadec"]),
]

// A bit for each of the musicians. The first two are there unless the highest bit is set.
fn cast_of(drawn: u8) -> u8 {
  (drawn & 31) | if drawn < 128 { 3 } else { 0 }
}

fn plays_in(cast: u8, musician: Int) -> Bool { ((cast >> musician) & 1) == 1 }

test "a work is whole exactly when its credits allow, and then names everyone once" (
  kind: u8,
  first: u8,
  second: u8,
  others: List<u8>,
) {
  (title, may_replace) = kinds_of_work[kind % kinds_of_work.size]
  casts = ([first, second] + others.first_items(4)).map(drawn => cast_of(drawn))
  var tracks = fixtures.with_guests(title, casts.map(_ => ""[..]))
  var always_there: u8 = 31, ever_there: u8 = 0
  for at, cast in casts {
    (always_there, ever_there) = (always_there & cast, ever_there | cast)
    tracks[at].performers = ""
    for musician, (_, spellings) in musicians {
      if plays_in(cast, musician) { tracks[at].performers.add("{spellings[at % 2]}; ") }
    }
  }

  is_whole = always_there == ever_there
    or (always_there.count_ones() >= 2 and (may_replace or casts.has(ever_there)))
  found = library.regroup(tracks)
  expect found.any(each => each.is_complete) == is_whole
  if is_whole {
    for musician, (word, _) in musicians {
      expect found[0].performers().count(word) == if plays_in(ever_there, musician) { 1 } else { 0 }
    }
  }
}

const rivals: [Str] = ["Inès Delorme", "", "Paul Rey"]

test "a work is a concerto on every album if one album says so" {
  tracks = fixtures.with_guests("Elvira Madigan, K. 467", rivals)
  expect verdicts(tracks) == ["complete"]
  expect not verdicts(tracks + album("B", "P", ["Piano Concerto, K. 467: II."])).has("complete")
}

test "a movement that's a trio doesn't make its work one" {
  var tracks = fixtures.with_guests("Così fan tutte, K. 588", rivals)
  tracks[1].title = each("Così fan tutte, K. 588: II. Trio", "Così fan tutte, K. 588: Trio: II.")
  single = album("B", "P", [each("Trio, K. 588", "Così fan tutte, K. 588: Trio: II.")])
  [whole, other] = library.regroup(tracks + single) else panic("there are two performances")
  expect whole.is_complete and whole.work.id == other.work.id
}

test "a whole concerto stays whole beside another pianist's finale" {
  var tracks = fixtures.with_guests("Concerto", ["Delorme", "Delorme; Kervadec", "Delorme", "Rey"])
  tracks[3].title = tracks[2].title
  expect verdicts(tracks) == ["complete", "lacks I, II"]
}

test "two flutists with one pianist aren't one performance" {
  var tracks = symphony("A", "", "I | II")
  (tracks[0].performers, tracks[1].performers) = each(
    ("Paul Rey, flûte, Inès Delorme, piano", "Anna Sørensen, flûte, Inès Delorme, piano"),
    ("Rey, Paul / Delorme, Inès", "Sørensen, Anna / Delorme, Inès"),
  )
  expect verdicts(tracks) == ["lacks II", "lacks I"]
}

const under_karajan = "Berliner Philharmoniker (dir. Karajan)"
const under_abbado = "Berliner Philharmoniker (dir. Abbado)"

test "half a Fifth under Karajan and half under Abbado aren't one performance" {
  var tracks = symphony("A", under_karajan, "I | II | III | IV")
  for edit track in tracks[2..] { track.performers = under_abbado }
  expect verdicts(tracks) == ["lacks III, IV", "lacks I, II"]
  expect library.regroup(tracks).map(each => search.matches(each, search.keywords("abbado")))
    == [false, true]
}

test "Karajan's Coriolan isn't a reissue of Abbado's" {
  var tracks =
    album("A", under_karajan, ["Coriolan, Op. 62"]) + album("B", under_abbado, ["Coriolan, Op. 62"])
  (tracks[0].seconds, tracks[1].seconds) = (510, 513)
  expect recordings.fold(library.regroup(tracks)).size == 2
}

// # is the conductor.
const ways_to_credit_a_conductor = [
  "Orchestre; #",
  "Orchestre (dir. #)",
  "Orchestre [Direction : #]",
  "Orchestre (direction musicale #)",
  "Orchestre (cond. #, 1963)",
  "Orchestre (strings) (conductor: #)",
  "Orchestre (cordes; DIR. #)",
  "Orchestre; (conductor #)",
  "Orchestre; # (direction et viole de gambe)",
  "Orchestre; # (conductor, piano)",
]

test "a conductor counts the same wherever the credit has the name" {
  (one, other) = ("Hélène Marchal", each("Hélène Marchal", "helene marchal", "Paul Rey"))
  is_same = other != "Paul Rey"
  first = each(ways_to_credit_a_conductor).replace("#", one)
  second = each(ways_to_credit_a_conductor).replace("#", other)

  var tracks = symphony("A", first, "I | II")
  tracks[1].performers = second
  found = library.regroup(tracks)
  expect found[0].is_complete == is_same
  expect found[0].performers().count("Marchal") == 1
  expect search.matches(found[found.size - 1], search.keywords(other))

  reissued = symphony("A", first, "I | II") + symphony("B", second, "I | II")
  expect (recordings.fold(library.regroup(reissued)).size == 1) == is_same
}
