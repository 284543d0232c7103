import ./fixtures { symphony }
import ./library

test "the tracks print in playing order, across discs, with their ids" {
  var tracks = symphony("Box", "Orchestre de Paris", "I. Allegro | II. Presto")
  for at, edit track in tracks {
    (track.album.id, track.year, track.id) = ("0289", 1974, "T{at}")
    (track.disc, track.number) = if at == 0 { (1, 12) } else { (2, 1) }
  }

  expect format(library.regroup(tracks.reversed())[0]) == """
    Beethoven, Ludwig van: Symphony No. 5, Op. 67
    Orchestre de Paris (1974)
    Album: Box (0289)
    Length: 10:00

    Start  Length  Disc  Track  Title                               ID
     0:00    5:00     1     12  Symphony No. 5, Op. 67: I. Allegro  T0
     5:00    5:00     2      1  Symphony No. 5, Op. 67: II. Presto  T1

    """
}

test "an export can't send commands to the terminal" {
  tracks = fixtures.album("A\x1b[2J", "P\x1b[2J", ["Air\x1b[2J"])
  expect not format(library.regroup(tracks)[0]).contains("\x1b")
}
