import ./export { Track }
import ./fixtures { symphony }

const kleiber = "Wiener Philharmoniker; Carlos Kleiber"

// Each take's track numbers, as in "1 2 | 3".
fn numbers(tracks: [Track], lineup: Lineup = :changing) -> Text {
  split(fixtures.entries_of(tracks), lineup)
    .map(each => each.entries.map(entry => "{entry.track.number}").join(" "))
    .join(" | ")
}

fn with_credits(names: [Str]) -> List<Track> {
  var tracks = symphony("A", "", "I | II | III")
  for at, edit track in tracks { track.performers = names[at] }
  tracks
}

test "a take is in album order, and a repeated row counts once" {
  tracks = symphony("A", kleiber, "I | II | III")
  expect numbers(tracks.reversed() + tracks) == "1 2 3"
}

test "a take goes on to the next disc, but not over a gap" {
  var tracks = symphony("A", kleiber, "I | II | III")
  (tracks[2].disc, tracks[2].number) = (2, each(1, 3))
  expect numbers(tracks) == "1 2 {tracks[2].number}"
  (tracks[2].disc, tracks[2].number) = each((1, 4), (2, 2), (3, 1))
  expect numbers(tracks) == "1 2 | {tracks[2].number}"
}

test "another album, year or occasion is another take" {
  var tracks = symphony("A", kleiber, "I | II | III")
  match each(0..4) {
    0 => tracks[2].album.title = "B"
    1 => tracks[2].album.id = "2"
    2 => tracks[2].year = 1962
    else => tracks[2].title.add(" (Live)")
  }

  expect numbers(tracks) == "1 2 | 3"
}

test "a choir may join, but a conductor or a concerto's soloist may not change" {
  expect numbers(with_credits(["LSO; Davis", "LSO; Davis", "Choir; LSO; Davis"])) == "1 2 3"
  expect numbers(with_credits(["LSO", "LSO; Davis", "LSO; Previn"])) == "1 | 2 | 3"
  expect numbers(with_credits(["Lupu; LSO; Davis", "Lupu; LSO; Davis", "Ax; LSO; Davis"]), :fixed)
    == "1 2 | 3"
}

test "the same two performers have to be on every track" {
  expect numbers(with_credits(["A; B; C", "A; B; D", "A; B; E"])) == "1 2 3"
  expect numbers(with_credits(["A; B; C", "B; C; D", "C; D; A"])) == "1 2 | 3"
}

test "two soloists are one lineup if a later track has both" {
  expect numbers(with_credits(["A; B; C", "A; B; D", "A; B; C; D"]), :fixed) == "1 2 3"
}

test "the same performers may play a work twice on one album" {
  expect numbers(symphony("A", kleiber, "I | II | III | I | II")) == "1 2 3 | 4 5"
  expect numbers(symphony("A", kleiber, "II | I | II")) == "1 | 2 3"
  expect numbers(symphony("A", kleiber, "I | II | III | II")) == "1 2 3 | 4"
  expect numbers(symphony("A", kleiber, "Aria | I | Aria | I")) == "1 2 | 3 4"
}

test "a repeated title or a new act doesn't start another take" {
  expect numbers(symphony("A", kleiber, "Allegro | Adagio | Allegro")) == "1 2 3"
  expect numbers(symphony("A", kleiber, "I | II. Presto | II. O Freunde")) == "1 2 3"
  expect numbers(symphony("A", kleiber, "Act I: I. | Act I: II. | Act II: I.")) == "1 2 3"
}

test "an excerpt stands alone" {
  expect numbers(symphony("A", kleiber, "I | II | Applause")) == "1 2 | 3"
}

test "two albums with one title are told apart by their credits, or not linked at all" {
  first = symphony("A", kleiber, "I | II")
  expect numbers(first + symphony("A", "Orchestre de Paris", "I | II")) == "1 2 | 1 2"
  expect numbers(first + first.map(track => Track { ..track, seconds: 200 })) == "1 | 1 | 2 | 2"
}
