import ./export { Track }
import ./fixtures { symphony }
import ./library

const karajan = "Berliner Philharmoniker; Herbert von Karajan"

// The albums of each recording, as in "A B | C".
fn albums(tracks: List<Track>) -> Text {
  fold(library.regroup(tracks))
    .map(
      each => each.editions.map(edition => edition.tracks.entries[0].track.album.title).join(" ")
    )
    .join(" | ")
}

fn issue(name: Str, year: Int? = none, seconds: Int = 300, isrc: Str = "") -> List<Track> {
  symphony(name, karajan, "I | II | III").map(track => Track {
    ..track,
    year,
    seconds,
    isrc: if isrc.is_empty() { "" } else { "{isrc}{track.number}" },
  })
}

fn played_by(performers: Str, tracks: [Track]) -> List<Track> {
  tracks.map(track => Track { ..track, performers })
}

test "the same performers and nearly the same timings are one recording" {
  respelled = played_by("Karajan, Herbert von; BERLINER PHILHARMONIKER", issue("B", seconds: 305))
  expect albums(issue("A", 1962) + respelled) == "A B"
  expect albums(issue("A") + issue("B", seconds: 306)) == "A | B"
}

test "other performers, another year or a concert are another recording" {
  expect albums(issue("A") + played_by("Berliner Philharmoniker; Abbado", issue("B"))) == "A | B"
  expect albums(played_by("", issue("A") + issue("B"))) == "A | B"
  expect albums(issue("A") + issue("B", 1962) + issue("C", 1977)) == "A B | C"
  live = issue("B").map(track => Track { ..track, title: "{track.title} (Live)" })
  expect albums(issue("A") + live) == "A | B"
}

test "real ISRCs join albums whatever their credits say" {
  translated = "Orchestre philharmonique de Berlin"
  expect albums(
    issue("A", isrc: "DEF05620001") + played_by(translated, issue("B", isrc: "DEF05620001"))
  ) == "A B"
  expect albums(issue("A", isrc: "NA") + played_by(translated, issue("B", isrc: "NA"))) == "A | B"
}

test "a reissue may cut the tracks differently" {
  var joined = symphony("B", karajan, "I | II-III.")
  joined[1].seconds = 602
  expect albums(issue("A") + joined) == "A B"
}

test "a compilation's movement folds into the whole, but two fragments never make one" {
  expect albums(symphony("A", karajan, "II") + issue("B")) == "B A"
  halves = fold(library.regroup(issue("A")[..2] + issue("B")[1..]))
  expect halves.flat_map(each => each.editions).map(edition => edition.is_complete)
    == [false, false]
}

test "a reissue that's cut differently has the same singers, and not just the first" {
  var joined = fixtures.with_guests("Lieder", ["Rey", each("Sørensen", "Delorme")])
  for edit track in joined { track.album.title = "B" }
  (joined[1].title, joined[1].seconds) = ("Lieder: II-III.", 2 * 540)
  tracks = fixtures.with_guests("Lieder", ["Rey", "Sørensen", "Rey"]) + joined
  expect albums(tracks) == if joined[1].performers.ends_with("Sørensen") { "A B" } else { "A | B" }
}
