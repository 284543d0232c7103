// Which track is an album's next, where the disc changes or the numbers skip.
import ../export { Track }
import ../fixtures { album, nine_minute_album, symphony, verdicts }
import ../library

fn placed_at(positions: [(Int, Int)], tracks: [Track]) -> List<Track> {
  List.filled_by(tracks.size, at => Track {
    ..tracks[at],
    disc: positions[at].0,
    number: positions[at].1,
  })
}

fn overture_at(disc: Int, number: Int, name: Str = "A") -> List<Track> {
  [Track { ..album(name, "P", ["Oberon"])[0], composer: "Weber", disc, number }]
}

test "a symphony isn't whole if an overture comes between its discs" {
  halves = placed_at([(1, 1), (1, 2), (2, 1), (2, 2)], symphony("A", "P", "I | II | III | IV"))
  broken: List<Text> = ["lacks III, IV", "lacks I, II", "complete"]
  expect verdicts(halves + overture_at(1, 3)) == broken
  expect verdicts(halves + overture_at(2, 0)) == broken
  expect verdicts(halves + overture_at(2, 3)) == ["complete", "complete"]
  expect verdicts(halves + overture_at(1, 3, "B")) == ["complete", "complete"]

  counted_on = placed_at([(1, 1), (1, 2), (2, 3), (2, 4)], halves)
  expect verdicts(counted_on) == ["complete"]
  expect verdicts(counted_on + overture_at(2, 1)) == broken
}

test "two movements are joined exactly when the second plays straight after the first" {
  // Every way to put them and an overture on three discs, as tracks 0 to 3.
  positions = List.filled_by(12, at => (1 + at / 4, at % 4))
  for first in positions {
    for second in positions {
      for other in positions {
        is_numbered_next = second == (first.0, first.1 + 1)
          or second == (first.0 + 1, first.1 + 1)
          or second == (first.0 + 1, 1)
        tracks = placed_at([first, second], symphony("A", "P", "I | II"))
        expect library.regroup(tracks + overture_at(other.0, other.1))[0].is_complete
          == (is_numbered_next and not (first < other and other < second))
      }
    }
  }
}

test "a track is an excerpt exactly when its own conclusion plays straight after it" {
  // Every way to put them and an overture on two discs, as tracks 0 to 3.
  positions = List.filled_by(8, at => (1 + at / 4, at % 4))
  for first in positions {
    for second in positions {
      for other in positions {
        is_numbered_next = second == (first.0, first.1 + 1)
          or second == (first.0 + 1, first.1 + 1)
          or second == (first.0 + 1, 1)
        tracks = placed_at([first, second], nine_minute_album("A", ["Boléro", "Boléro (fin)"]))
        expect verdicts(tracks + overture_at(other.0, other.1))
            .count(verdict => verdict == "an excerpt")
          == if is_numbered_next and not (first < other and other < second) { 2 } else { 1 }
      }
    }
  }
}
