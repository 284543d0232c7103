// A piece that's cut in two, whose second track ends in "(conclusion)" or the like.
import ../export { Track }
import ../fixtures { nine_minute_album, numbered, offers, verdicts, works_in }

fn lasting(minutes: [Int], tracks: [Track]) -> List<Track> {
  List.filled_by(tracks.size, at => Track { ..tracks[at], seconds: 60 * minutes[at] })
}

test "neither the conclusion of a piece nor the track before it is the whole piece" {
  tracks = lasting([15], nine_minute_album("A", ["Boléro, M. 81"]))
    + lasting([4], nine_minute_album("B", ["Boléro, M. 81 (Conclusion)"]))
    + lasting([10, 5], nine_minute_album("C", ["Boléro, M. 81", "Boléro, M. 81 (fin)"]))
  expect works_in(tracks) == ["Boléro, M. 81"]
  expect offers(tracks, 60m).lengths() == ["A 15:00"]
  expect offers(tracks, 15m - 1s).is_empty()
}

test "the conclusion of a finale isn't the finale, but a title may have such a word in it" {
  ninth = numbered("Symphony No. 9, Op. 125", 4)
  whole = nine_minute_album("A", ninth[..3] + ["{ninth[3]} Presto"])
  cut = nine_minute_album("B", ninth[..3] + ["{ninth[3]} Presto (conclusion)"])
  expect offers(whole + cut, 60m).lengths() == ["A 36:00"]
  expect offers(nine_minute_album("A", numbered("Quatuor pour la fin du temps", 8)), 72m).lengths()
    == ["A 72:00"]
}

test "a work that's cut before its conclusion is never offered, and keeps its name" {
  written = each(["Suite"], ["Suite, Op. 1"], ["Suite: Air", "Suite: Gigue"], ["I.", "II. Gigue"])
  whole = nine_minute_album("Suite", written.map(title => title.text()))
  word = each("(conclusion)", "(Fin)", "(END)", "[ending]")
  (before, after) = each(("", ""), (" (Live)", ""), ("", " (Live)"), ("", " - 2015 Remaster"))

  // The other album has the last track's conclusion, with or without its start.
  var cut = whole.map(track => Track {
    ..track,
    album: export.Album { title: "Suite", id: "2" },
    title: track.title + before + after,
    seconds: 60,
  })

  last = cut.pop() else panic("it has a track")
  if each(true, false) { cut.push(last) }
  cut.push(Track {
    ..last,
    number: cut.size + 1,
    title: "{written[written.size - 1]}{before} {word}{after}",
  })

  expect works_in(cut) == works_in(whole) and works_in(whole + cut) == works_in(whole)
  expect offers(cut, 60m).is_empty()
  expect offers(whole + cut, 60m).lengths() == offers(whole, 60m).lengths()
}

test "a conclusion goes by the album and the title alone" {
  var tracks = nine_minute_album("A", ["Suite: II. Été", "Suite: II. Été (fin)"])
  change = each(0..9)
  match change {
    0 => tracks[1].title = "SUITE - 2. Ete (fin)"
    1 => tracks[1].performers = "Q"
    2 => tracks[1].year = 1962
    3 => tracks[1].composer = "Weber"
    4 => tracks[1].album.id = "2"
    5 => tracks[1].title = "Sonata: II. Été (fin)"
    6 => tracks[1].title = "Suite: III. Été (fin)"
    7 => tracks[1].title = "Suite: II. Hiver (fin)"
    else => tracks[1].title = "Suite: II. Été (Live) (fin)"
  }

  expect verdicts(tracks).count(verdict => verdict == "an excerpt")
    == if change < 4 { 2 } else { 1 }
}

test "those words mean nothing unless they're alone in brackets at the end" {
  title = each("La fin", "Valse (fin de siècle)", "Song (The End)", "Air (fin) et Gigue")
  expect works_in(nine_minute_album("A", [title])) == [title]
  expect verdicts(nine_minute_album("A", [title])) == ["complete"]
}
