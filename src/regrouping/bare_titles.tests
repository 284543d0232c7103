// Titles that are only a movement, such as "2. Andante", and works' titles that look like them.
import ../export { Track }
import ../fixtures { album, fifth, nine_minute_album, numbered, offers, verdicts, works_in }
import ../library
import ../titles
import ../tokens

test "tracks that start with a number and a dot are movements of their album's work" {
  written: List<Text> = [
    "1. Allegro con brio",
    "2. Andante con moto",
    "3. Allegro",
    "4. Allegro - Presto",
  ]
  tracks = nine_minute_album(fifth, written)
  expect works_in(tracks) == [fifth]
  expect library.regroup(tracks)[0].tracks.entries.map(entry => entry.track.title) == written
  expect offers(tracks, 36m).lengths() == ["{fifth} 36:00"]
  expect offers(tracks, 36m - 1s).is_empty()

  with_single = tracks + nine_minute_album("Matins", ["2. Andante con moto"])
  expect verdicts(with_single) == ["lacks I", "complete"]
  expect offers(with_single, 10m).is_empty()
}

test "a work's title may start with a number and a dot too" {
  both = nine_minute_album("A", numbered("1. Sinfonie", 4) + numbered("2. Sinfonie", 4))
  expect works_in(both) == ["1. Sinfonie", "2. Sinfonie"]
  expect offers(both, 36m).lengths() == ["A 36:00", "A 36:00"]
  single = each("7. Sinfonie", "2. Ungarische Rhapsodie, S. 244")
  expect works_in(nine_minute_album("A", [single])) == [single]
  expect verdicts(nine_minute_album("A", [single])) == ["complete"]
}

// # is the movement's numeral.
const bare_movements = [
  "#.",
  "#. Allegro",
  "#.Allegro",
  "#. Adagio - Allegro",
  "#. Scherzo: Presto",
  "#. Menuet I - II",
  "#. Finale (Part 2)",
  "#.1 Finale",
  "#. Air (Live)",
  "#. Air (extrait)",
  "#. Applause",
  "#. Sinfonia",
  "Beethoven: #. Sonatenrondo",
]

test "titles that are only movements are judged alike in digits and in Roman numerals" (
  albums: List<List<(u8, u8)>>,
) {
  var in_digits = List<Track>(), in_roman = List<Track>()
  for at, drawn in albums.first_items(3) {
    for position, (style, skip) in drawn.first_items(6) {
      count = if skip < 200 { position + 1 } else { 1 + skip % 6 }
      title = bare_movements[style % bare_movements.size]
      track = Track { ..album(fifth, "P{at}", [title])[0], number: position + 1 }
      in_digits.push(Track { ..track, title: title.replace("#", "{count}") })
      in_roman.push(Track { ..track, title: title.replace("#", tokens.format_roman(count)) })
    }
  }

  expect works_in(in_digits) == works_in(in_roman)
  expect verdicts(in_digits) == verdicts(in_roman)
}

test "a number and a dot start a work's title whenever something else in it says so" {
  start = each("1. ", "2. ", "12.")
  (work, movement) = each(
    ("Sinfonie", ""),
    ("KAMMERSYMPHONIE in E-Dur", ""),
    ("Brandenburgisches Konzert", ""),
    ("Klavierkonzert", ": Allegro"),
    ("Violinsonate", ""),
    ("Ballade, Op. 38", ""),
    ("Suite", ": II. Air"),
    ("Suite", ": 2. Air"),
    ("Suite", " - 2. Air"),
    ("Suite", ", 3. Satz"),
    ("Suite", ": No. 3"),
  )
  expect titles.of_track(nine_minute_album("A", [start + work + movement])[0]).work == start + work
}

test "two movements aren't the symphony because the other two share a track" {
  tracks = nine_minute_album(fifth, [
    "1. Allegro con brio",
    "2. Andante con moto",
    "3. Allegro - 4. Allegro",
  ])
  expect offers(tracks, 60m).lengths() == ["{fifth} 27:00"]
}

test "however an album of bare movements joins them, only all of it is offered" {
  cuts = (each(1..16)).to_radix(2, 4)
  joint = each(" - ", " / ", ", ", "; ", " & ")
  var written: List<Text> = ["1. Allegro"]
  for at, cut in cuts.bytes {
    movement = "{at + 2}. Allegro"
    if cut == '1' {
      written.push(movement)
    } else {
      written[written.size - 1].add(joint + movement)
    }
  }

  // If every track has several movements, only a joint that can't end a work's title shows it.
  is_shown = written.any(title => title.count(".") == 1) or joint is "; " | " & "
  expect offers(nine_minute_album(fifth, written), 60m).lengths()
    == if is_shown { ["{fifth} {9 * written.size}:00"] } else { [] }
}

test "a work's number and its movement's aren't two movements" {
  quartet: List<Text> = ["1. Quartett - 1. Allegro", "1. Quartett - 2. Presto"]
  tracks = nine_minute_album("1. Quartett", quartet)
    + nine_minute_album(fifth, ["1. Allegro", "2. Andante"])
  expect works_in(tracks) == ["1. Quartett", fifth]
  expect verdicts(tracks) == ["complete", "complete"]

  // Nor on an album of bare movements, unless they're joined as a range.
  (work, rest) =
    each(("1. Suite", ": 2. Air"), ("1. Suite", " - II. Air"), ("1. Sonate", " - 2. Air"))
  expect works_in(nine_minute_album(fifth, ["1. Allegro", work + rest])) == [work, fifth]
}
