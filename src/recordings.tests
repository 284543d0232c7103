import ./export { Track }
import ./fixtures { symphony }
import ./library

const karajan = "Berliner Philharmoniker; Herbert von Karajan"

// The albums of each recording, as in "A B | C".
fn albums(tracks: List<Track>) -> Text {
  fold(library.regroup(tracks))
    .map(
      each => each.editions.map(edition => edition.tracks.entries[0].track.album.title).join(" ")
    )
    .join(" | ")
}

// An album with three movements of one symphony. Each track's ISRC ends in its number.
fn by_karajan(name: Str, year: Int? = none, seconds: Int = 300, isrc: Str = "") -> List<Track> {
  symphony(name, karajan, "I | II | III").map(track => Track {
    ..track,
    year,
    seconds,
    isrc: if isrc.is_empty() { "" } else { "{isrc}{track.number}" },
  })
}

fn played_by(performers: Str, tracks: [Track]) -> List<Track> {
  tracks.map(track => Track { ..track, performers })
}

test "the same performers and nearly the same timings are one recording" {
  respelled =
    played_by("Karajan, Herbert von; BERLINER PHILHARMONIKER", by_karajan("B", seconds: 305))
  expect albums(by_karajan("A", 1962) + respelled) == "A B"
  expect albums(by_karajan("A") + by_karajan("B", seconds: 306)) == "A | B"
}

test "other performers, another year or a concert are another recording" {
  expect albums(by_karajan("A") + played_by("Berliner Philharmoniker; Abbado", by_karajan("B")))
    == "A | B"
  expect albums(played_by("", by_karajan("A") + by_karajan("B"))) == "A | B"
  expect albums(by_karajan("A") + by_karajan("B", 1962) + by_karajan("C", 1977)) == "A B | C"
  live = by_karajan("B").map(track => Track { ..track, title: "{track.title} (Live)" })
  expect albums(by_karajan("A") + live) == "A | B"
}

test "real ISRCs join albums whatever their credits say" {
  translated = "Orchestre philharmonique de Berlin"
  expect albums(
    by_karajan("A", isrc: "DEF05620001")
      + played_by(translated, by_karajan("B", isrc: "DEF05620001"))
  ) == "A B"
  expect albums(by_karajan("A", isrc: "NA") + played_by(translated, by_karajan("B", isrc: "NA")))
    == "A | B"
}

test "a reissue may cut the tracks differently" {
  var joined = symphony("B", karajan, "I | II-III.")
  joined[1].seconds = 602
  expect albums(by_karajan("A") + joined) == "A B"
}

test "a compilation's movement folds into the whole, but two fragments never make one" {
  expect albums(symphony("A", karajan, "II") + by_karajan("B")) == "B A"
  halves = fold(library.regroup(by_karajan("A")[..2] + by_karajan("B")[1..]))
  expect halves.flat_map(each => each.editions).map(edition => edition.is_complete)
    == [false, false]
}

test "a reissue that's cut differently has the same singers, and not just the first" {
  var joined = fixtures.with_guests("Lieder", ["Rey", each("Sørensen", "Delorme")])
  for edit track in joined { track.album.title = "B" }
  (joined[1].title, joined[1].seconds) = ("Lieder: II-III.", 2 * 540)
  tracks = fixtures.with_guests("Lieder", ["Rey", "Sørensen", "Rey"]) + joined
  expect albums(tracks) == if joined[1].performers.ends_with("Sørensen") { "A B" } else { "A | B" }
}

// What was really recorded. Two sessions that differ in any one of these are two recordings.
data Session { is_seventh: Bool, is_abbado: Bool, is_later: Bool, is_live: Bool, is_slower: Bool }

// How an album has a symphony of three movements.
table Cut | movements: Str {
  whole   | "I | II | III"
  joined  | "I | II-III."
  single  | "I"
}

// `padding` is the silence that a remaster adds to each track.
data Release { session: Session, cut: Cut, padding: Size } where padding <= 5

fn Release.tracks(self, name: Str) -> List<Track> {
  performers = if @session.is_abbado { "Berliner Philharmoniker; Abbado" } else { karajan }
  var tracks = symphony(name, performers, @cut.movements)
  for edit track in tracks {
    movements = if track.title.ends_with("II-III.") { 2 } else { 1 }
    track.seconds = movements * (if @session.is_slower { 320 } else { 300 }) + @padding
    track.year = if @session.is_later { 1977 } else { 1962 }
    if @session.is_seventh { track.title = track.title.replace("5, Op. 67", "7, Op. 92") }
    if @session.is_live { track.title.add(" (Live)") }
  }

  tracks
}

test "albums fold exactly when they're from one session, and each is kept once" (
  releases: List<Release>,
) {
  var tracks = List<Track>(), by_session = Map<Session, List<Text>>()
  for at, release in releases {
    tracks.append(release.tracks("{at}"))
    by_session.get_or_insert(release.session, []).push("{at}")
  }

  folded = fold(library.regroup(tracks))
  found =
    folded.map(each => each.editions.map(edition => edition.tracks.entries[0].track.album.title))
  expect found.map(names => names.sorted()).sorted()
    == by_session.values().map(names => names.sorted()).sorted()
  for recording in folded {
    expect recording.editions[0].is_complete == recording.editions.any(each => each.is_complete)
  }
}

test "two works never fold, even if the export gives them the same ISRCs" {
  seventh = by_karajan("B", isrc: "DEF05620001")
    .map(track => Track { ..track, title: track.title.replace("5, Op. 67", "7, Op. 92") })
  expect albums(by_karajan("A", isrc: "DEF05620001") + seventh) == "A | B"
}

test "an album that omits the soloist doesn't join two soloists' recordings" {
  with_soloists =
    played_by("{karajan}; Ax", by_karajan("B")) + played_by("{karajan}; Lupu", by_karajan("C"))
  expect albums(with_soloists) == "B | C"
  expect albums(by_karajan("A") + with_soloists) == "A B | C"
}

test "translated credits aren't taken for a rival soloist" {
  translated = played_by("Orchestre philharmonique de Berlin", by_karajan("B", isrc: "DEF05620001"))
  with_soloist = played_by("{karajan}; Ax", by_karajan("C") + by_karajan("D"))
  expect albums(by_karajan("A", isrc: "DEF05620001") + translated + with_soloist) == "A B C D"
}

test "ISRCs join a reissue even if the first album has none" {
  translated = played_by("Orchestre philharmonique de Berlin", by_karajan("C", isrc: "DEF05620001"))
  expect albums(by_karajan("A") + by_karajan("B", isrc: "DEF05620001") + translated) == "A B C"
}

test "a filler of twelve characters isn't an ISRC" {
  isrc = each("NOTAVAILABLE", "ZZ0000000000")
  tracks = by_karajan("A") + played_by("Abbado", by_karajan("B", seconds: 400))
  expect albums(tracks.map(track => Track { ..track, isrc })) == "A | B"
}

// What an album has where the ISRC goes. Only one that has its codes may have translated credits.
type Coding = blank | filler | coded | translated

test "albums with the same ISRCs fold, and a filler joins no others" (
  releases: List<(Bool, Coding)>,
) {
  var tracks = List<Track>(), coded = Map<Bool, List<Text>>()
  for at, (is_abbado, coding) in releases {
    conductor = if is_abbado { "Abbado" } else { "Karajan" }
    orchestra = if coding is :translated { "Berlin Philharmonic" } else { "Berliner" }
    for track in played_by("{orchestra}; {conductor}", by_karajan("{conductor}{at}")) {
      isrc = match coding {
        :blank => ""
        :filler => "NOTAVAILABLE"
        :coded | :translated => "DEF0562{if is_abbado { 1 } else { 2 }}00{track.number}0"
      }

      tracks.push(Track { ..track, isrc })
    }

    if coding is :coded | :translated { coded.get_or_insert(is_abbado, []).push("{conductor}{at}") }
  }

  found = albums(tracks).split('|').list()
  expect not found.any(names => names.contains("Abbado") and names.contains("Karajan"))
  for _, same in coded {
    expect found.any(names => same.all(name => names.words().has(name)))
  }
}
