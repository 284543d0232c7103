// A year or a take in brackets may tell two recordings apart.
import ../export { Track }
import ../fixtures { issue, nine_minute_album, offers, symphony, verdicts, works_in }
import ../lengths
import ../library
import ../recordings
import ../slots

test "half a Fifth of 1963 and half of 1977 aren't one performance" {
  tracks =
    symphony("A", "P", "I. (rec. 1963) | II. (rec. 1963) | III. (rec. 1977) | IV. (rec. 1977)")
  expect verdicts(tracks) == ["lacks III, IV", "lacks I, II"]
}

test "rec. before a year means recorded" {
  date = each("1963", "March 1963", "Berlin, 12/03/1963", "live 1963")
  word = each("rec.", "Rec.", "REC")
  (open, close) = each(("(", ")"), ("[", "]"))
  tracks =
    symphony("A", "P", "I. {open}{word} {date}{close} | II. (recorded {date}) | III. (rec. 1977)")
  expect verdicts(tracks) == ["lacks III", "lacks I, II"]
  expect verdicts(symphony("A", "P", "I. (Rec.) | II. Rec. Und da (1725)")) == ["complete"]
}

test "two recordings of the Berceuse aren't one that plays it twice" {
  work = "Berceuse, Op. 57"
  (first, second) = each(("1946", "1958"), ("Take 1", "Take 2"))
  tracks = issue("A", "Chopin", "", "{work} ({first}) 4:30 | {work} ({second}) 4:40")
    + issue("B", "Chopin", "", "{work} 4:20")
  expect offers(tracks, 5m).lengths() == ["A 4:30", "A 4:40", "B 4:20"]
  expect works_in(tracks) == [work]
}

test "two songs that were written in different years are one performance" {
  songs = nine_minute_album("A", [
    "Two Songs, Op. 3: I. Spring (1905)",
    "Two Songs, Op. 3: II. Autumn (1907)",
  ])
  expect offers(songs, 60m).lengths() == ["A 18:00"]
}

// The works of one movement, and of two. @ is what tells two recordings apart.
const ways_to_mark_a_recording = [
  ["Berceuse, Op. 57@"],
  ["Berceuse@"],
  ["Berceuse@, Op. 57 (Live)"],
  ["Suite: Air@"],
  ["Suite: I. Air@", "Suite: II. Gigue@"],
  ["Suite@: I.", "Suite@: II."],
  ["Suite, Op. 1: Air@", "Suite, Op. 1: Gigue@"],
]

const recording_marks = [
  [" (1946)", " (1958)", " (1965)"],
  [" (Take 1)", " [take 2]", " (TAKE 3)"],
  ["", " (Take 2)", " (1958)"],
]

test "recordings of a track that come one after another are never joined, mixed or folded" {
  (movements, marks) = (each(ways_to_mark_a_recording), each(recording_marks)[..each(2, 3)])
  written = movements.flat_map(title => marks.map(mark => title.replace("@", mark)))
  tracks = nine_minute_album("A", written)
    + nine_minute_album("B", movements.map(title => title.replace("@", "")))
  found = library.regroup(tracks)
  expect works_in(tracks) == works_in(tracks[written.size..])
  expect found.map(each => each.tracks.entries.size)
    == List.filled(written.size, 1) + [movements.size]
  expect found.map(each => each.is_complete)
    == List.filled(written.size, movements.size == 1) + [true]
  expect recordings.fold(found).count(each => each.editions[0].spans[0]?.start == 0)
    == marks.size + 1
}

test "a year only divides a performance where a track comes twice" {
  (written, sizes) = each(
    ("I. (1905) | II. (1907) | II. (1958)", "2 1"),
    ("I. (Take 1) | I. (Take 2) | II.", "1 2"),
    ("I. (Take 3) | II. (Take 1)", "2"),
    ("I. (1946) | I. (1958) | II. | III. (1946)", "1 2 1"),
    ("Air (1905) | Gigue | Air (1907)", "3"),
    ("I. Air (BWV 1007) | I. Air (BWV 1008)", "2"),
    ("Air (1946) | Air (1946)", "2"),
    ("Air 1946 | Air 1958", "2"),
  )
  expect library.regroup(symphony("A", "P", written))
      .map(each => "{each.tracks.entries.size}")
      .join(" ")
    == sizes
}

fn two_berceuses() -> List<Track> {
  var tracks =
    issue("A", "Chopin", "", "Berceuse, Op. 57 (1946) 4:30 | Berceuse, Op. 57 (1958) 4:32")
  (tracks[0].number, tracks[1].number) = (9, 10)
  tracks
}

// Each recording that's offered for five minutes, with the length of each of its editions.
fn recordings_offered(tracks: List<Track>) -> List<Text> {
  slots.narrow(recordings.fold(library.regroup(tracks)), 5 * 60).map(offer => {
    times = offer.editions.map(edition => lengths.format(edition.seconds))
    "{offer.editions[0].work.title} {times.join(" ")}"
  })
}

test "a year tells two recordings apart across a change of disc" {
  var tracks = two_berceuses()
  (tracks[1].disc, tracks[1].number) = (2, each(1, 10))
  expect recordings_offered(tracks) == ["Berceuse, Op. 57 4:30", "Berceuse, Op. 57 4:32"]
}

test "recordings of different years fold only if they have the same ISRC" {
  var tracks = two_berceuses()
  (tracks[0].isrc, tracks[1].isrc) = ("FRZ034600001", "FRZ035800001")
  expect recordings_offered(tracks) == ["Berceuse, Op. 57 4:30", "Berceuse, Op. 57 4:32"]
  tracks[1].isrc = tracks[0].isrc
  expect recordings_offered(tracks) == ["Berceuse, Op. 57 4:30 4:32"]
}
