// Whatever the titles and the list say, the library opens and no track is lost. The rules for
// regrouping are tested in regrouping/, which has a file for each subject.
import ./fixtures { album, symphony, verdicts }

const odd_titles = [
  "Suite",
  "Suite: I.",
  "Suite: II. Air",
  "Suite: III",
  "Suite: I-II.",
  "Suite: IIb.",
  "Suite: Air",
  "Suite: Gigue",
  "Suite, Op. 1: Air",
  "Air, Op. 1",
  "Suite, Act II: I. Air",
  "Suite (extrait)",
  "Suite: Air (Live)",
  "Suite: ?",
  "I. Air",
  "?",
  "Suite: 999. Air",
  "Suite, Op. 1: First: I.",
  "Suite, Op. 1: Second: I.",
  "Suite: Air (extrait)",
  "Suite: Air (fin)",
  "1. Air",
  "1. Air - 2. Gigue",
  "Suite, Op. 1, Book 1",
  "Suite, Op. 1, Book 2: I.",
  "Suite, Book 3, Op. 1: Air",
  "Suite (1946)",
  "Suite: Air (Take 2)",
  "Suite: IIb. (1958)",
  "Suite: Var. 1. Air",
  "Suite: IIc.",
]

const odd_credits = ["", "A", "A; B", "A; B; C", "A; B; D"]

fn odd_tracks(rows: [(u8, u8, u8)]) -> List<Track> {
  List.filled_by(rows.size, at => Track {
    album: export.Album { title: "{rows[at].2 % 2}" },
    number: if rows[at].2 < 200 { at } else { at / 2 },
    composer: "C",
    title: odd_titles[rows[at].0 % odd_titles.size],
    performers: odd_credits[rows[at].1 % odd_credits.size],
    seconds: at + 1,
  })
}

test "every track is in exactly one performance" (rows: List<(u8, u8, u8)>) {
  tracks = odd_tracks(rows)
  found = regroup(tracks).flat_map(each => each.tracks.entries.map(entry => entry.track))
  expect found.sorted_by(track => track.seconds) == tracks
}

// Rows for "Suite", which the odd titles have in many forms.
const odd_rows = [
  "C,Suite,1,",
  "C,Suite,2,0",
  "C,Suite,*Air | *Gigue = Air + Air,",
  "C,\"Suite, Op. 1\",*Air | Gigue | *Air,0:20",
  "C,\"Suite, Op. 1: First\",*Air | Gigue,",
  "C,\"Suite, Op. 1, Book 2\",3,",
  "C,Suite: Air,*Air,",
]

fn summary(each: Performance) -> (Text, Text, List<Track>, Text?) {
  tracks = each.tracks.entries.map(entry => entry.track)
  (each.work.composer.name, each.work.title, tracks, each.flaw())
}

test "with a list, every track is in exactly one performance of a whole work" (
  rows: List<(u8, u8, u8)>,
  row: u8,
) {
  tracks = odd_tracks(rows)
  found = regroup(tracks, fixtures.list_of(odd_rows[row % odd_rows.size]))
    .filter(each => each.work.basis is not :alone)
    .flat_map(each => each.tracks.entries.map(entry => entry.track))
  expect found.sorted_by(track => track.seconds) == tracks
}

test "a list changes nothing for a work that has none of the tracks that it takes" (
  rows: List<(u8, u8, u8)>,
  row: u8,
) {
  tracks = odd_tracks(rows)
  named = odd_rows[row % odd_rows.size]

  // Beside a bare "Suite", "Suite, Op. 2" would be a second row for one work.
  lookalike = if named.contains("Op. 1") { "Suite" } else { "Partita" }
  others = "\nC,\"{lookalike}, Op. 2\",4,\nAnna C,Fugue,1,\nPaul C,Fugue,1,"
  with_list = regroup(tracks, fixtures.list_of(named + each("", others)))
  taken = with_list.filter(each => each.work.basis is :listed(_)).flat_map(each => summary(each).2)
  for of_work in regroup(tracks).chunks_by(each => each.work.id) {
    if of_work.any(each => summary(each).2.any(track => taken.has(track))) { continue }
    expect with_list
      .chunks_by(each => each.work.id)
      .any(same => same.map(each => summary(each)) == of_work.map(each => summary(each)))
  }
}

test "a row that's repeated under another id counts once, but one that differs is kept" {
  tracks = symphony("A", "P", "I | II")
  expect verdicts(tracks + [Track { ..tracks[1], id: "again" }]) == ["complete"]
  other = each(Track { ..tracks[1], isrc: "X" }, Track { ..tracks[1], seconds: 301 })
  expect regroup(tracks + [other]).sum(each => each.tracks.entries.size) == 3
}

test "a numeral after 999 doesn't stop the library from opening" {
  expect verdicts(symphony("A", "P", "999. Air - 1000. Gigue")).size == 1
}

test "a title with no words doesn't stop the library from opening" {
  expect verdicts(album("A", "P", ["? Op. 1", "?"])) == ["repeats the title"]
}

test "any two numbers can be in a title, however they're joined" {
  numbers = ["0", "1", "2", "998", "999", "1000", "{Int.max_value()}", "{Int.max_value()}0"]
  for first in numbers {
    for second in numbers {
      for joint in ["-", "/", " & ", ".", ". Air - ", ". Air: ", ". Air (Part "] {
        for start in ["", "Mvt ", "No. ", "Act {second}: "] {
          expect verdicts(symphony("A", "P", "{start}{first}{joint}{second}. Air")).size == 1
        }
      }
    }
  }
}

test "any two titles can be side by side, whatever they leave out" {
  var written = List<Text>()
  for work in ["?", "Suite"] {
    for catalog in ["", " Op. 1"] {
      for movement in ["", ": ?", ": Air", ": I.", ": Act II", " (extrait)"] {
        written.push("{work}{catalog}{movement}")
      }
    }
  }

  for first in written {
    for second in written {
      found = regroup(album("A", "P", [first, second]))
      expect found.sum(each => each.tracks.entries.size) == 2
    }
  }
}
