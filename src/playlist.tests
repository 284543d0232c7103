import ./fixtures { symphony }
import ./library

test "the tracks print in playing order, across discs, with their ids" {
  var tracks = symphony("Box", "Orchestre de Paris", "I. Allegro | II. Presto")
  for at, edit track in tracks {
    (track.album.id, track.year, track.id) = ("0289", 1974, "T{at}")
    (track.disc, track.number) = if at == 0 { (1, 12) } else { (2, 1) }
  }

  expect format(library.regroup(tracks.reversed())[0]) == """
    Beethoven, Ludwig van: Symphony No. 5, Op. 67
    Orchestre de Paris (1974)
    Album: Box (0289)
    Length: 10:00

    Start  Length  Disc  Track  Title                               ID
     0:00    5:00     1     12  Symphony No. 5, Op. 67: I. Allegro  T0
     5:00    5:00     2      1  Symphony No. 5, Op. 67: II. Presto  T1

    """
}

test "a track with no id ends with its title, though another has one" {
  var tracks = fixtures.issue(
    "A",
    "Schubert",
    "Symphony No. 8, D. 759",
    "I. Allegro 14:58 | II. Andante 11:00",
  )
  tracks[1].id = "T2"
  expect format(library.regroup(tracks)[0]).lines()[5..] == [
    "Start  Length  Disc  Track  Title                                ID",
    " 0:00   14:58     1      1  Symphony No. 8, D. 759: I. Allegro",
    "14:58   11:00     1      2  Symphony No. 8, D. 759: II. Andante  T2",
  ]
}

test "the silence is the same where the disc changes" {
  var tracks = fixtures.issue(
    "A",
    "Schubert",
    "Symphony No. 8, D. 759",
    "I. Allegro moderato 14:58 | II. Andante con moto 11:00",
  )
  (tracks[1].disc, tracks[1].number) = (2, 1)
  expect format(library.regroup(tracks)[0], 2) == """
    Schubert: Symphony No. 8, D. 759
    Orchestra A; ChefA
    Album: A
    Length: 26:00
    Gap: 2 s

    Start  Length  Disc  Track  Title
     0:00   14:58     1      1  Symphony No. 8, D. 759: I. Allegro moderato
    15:00   11:00     2      1  Symphony No. 8, D. 759: II. Andante con moto

    """
}

test "a single track has no silence, however many movements it holds" (gap: Gap) {
  chosen = library.regroup(symphony("A", "P", "I-IV"))[0]
  expect format(chosen, gap) == format(chosen) and not format(chosen, gap).contains("Gap")
}

test "an export can't send commands to the terminal" {
  tracks = fixtures.album("A\x1b[2J", "P\x1b[2J", ["Air\x1b[2J"])
  expect not format(library.regroup(tracks)[0]).contains("\x1b")
}
