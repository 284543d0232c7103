// Which track is an album's next, where the disc changes or the numbers skip.
import ../export { Track }
import ../fixtures { album, issue, offers, nine_minute_album, symphony, verdicts }
import ../library

fn placed_at(positions: [(Int, Int)], tracks: [Track]) -> List<Track> {
  List.filled_by(tracks.size, at => Track {
    ..tracks[at],
    disc: positions[at].0,
    number: positions[at].1,
  })
}

fn overture_at(disc: Int, number: Int, name: Str = "A") -> List<Track> {
  [Track { ..album(name, "P", ["Oberon"])[0], composer: "Weber", disc, number }]
}

test "a symphony isn't whole if an overture comes between its discs" {
  halves = placed_at([(1, 1), (1, 2), (2, 1), (2, 2)], symphony("A", "P", "I | II | III | IV"))
  broken: List<Text> = ["lacks III, IV", "lacks I, II", "complete"]
  expect verdicts(halves + overture_at(1, 3)) == broken
  expect verdicts(halves + overture_at(2, 0)) == broken
  expect verdicts(halves + overture_at(2, 3)) == ["complete", "complete"]
  expect verdicts(halves + overture_at(1, 3, "B")) == ["complete", "complete"]

  counted_on = placed_at([(1, 1), (1, 2), (2, 3), (2, 4)], halves)
  expect verdicts(counted_on) == ["complete"]
  expect verdicts(counted_on + overture_at(2, 1)) == broken
}

test "two movements are joined exactly when the second plays straight after the first" {
  // Every way to put them and an overture on three discs, as tracks 0 to 3.
  positions = List.filled_by(12, at => (1 + at / 4, at % 4))
  for first in positions {
    for second in positions {
      for other in positions {
        is_numbered_next = second == (first.0, first.1 + 1)
          or second == (first.0 + 1, first.1 + 1)
          or second == (first.0 + 1, 1)
        tracks = placed_at([first, second], symphony("A", "P", "I | II"))
        expect library.regroup(tracks + overture_at(other.0, other.1))[0].is_complete
          == (is_numbered_next and not (first < other and other < second))
      }
    }
  }
}

test "a track is an excerpt exactly when its own conclusion plays straight after it" {
  // Every way to put them and an overture on two discs, as tracks 0 to 3.
  positions = List.filled_by(8, at => (1 + at / 4, at % 4))
  for first in positions {
    for second in positions {
      for other in positions {
        is_numbered_next = second == (first.0, first.1 + 1)
          or second == (first.0 + 1, first.1 + 1)
          or second == (first.0 + 1, 1)
        tracks = placed_at([first, second], nine_minute_album("A", ["Boléro", "Boléro (fin)"]))
        expect verdicts(tracks + overture_at(other.0, other.1))
            .count(verdict => verdict == "an excerpt")
          == if is_numbered_next and not (first < other and other < second) { 2 } else { 1 }
      }
    }
  }
}

test "a IVc only counts against a listed Ninth if it's the album's next track" {
  work = "Symphony No. 9, Op. 125"
  row = "Beethoven,\"{work}\",Allegro | Molto vivace | *Adagio | *Finale,58"
  written = "I. 15:30 | II. 12:00 | III. 16:00 | IVa. 6:30 | IVb. 14:00 | IVc. Prestissimo 4:00"
  var tracks = issue("A", "Beethoven", work, written).map(track => Track { ..track, year: 1976 })
  adagio = "{work}: Adagio @A 16:00 3"
  all: List<Text> = ["{work} @A 64:00 1,2,3,4,5", adagio, "{work}: Finale @A 20:30 4,5"]

  (tracks[5].year, tracks[5].number) = (1977, 7)
  expect offers(tracks, 65m, row).details() == all

  (tracks[5].disc, tracks[5].number) = (2, 1)
  oberon = Track { ..tracks[0], number: 6, composer: "Weber", title: "Oberon", seconds: 70 * 60 }
  expect offers(tracks + [oberon], 65m, row).details() == all
  expect offers(tracks, 65m, row).details() == [adagio]
}
