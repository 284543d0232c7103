// Parts of a movement, such as IVb, and parts of a work, such as the three of Mahler's Fifth.
import ../fixtures { nine_minute_album, offers, symphony, verdict_beside_a_whole_one, verdicts }

// # is the movement, and % and @ are its part as a number and as a letter.
const ways_to_write_a_part = [
  "#@. Finale",
  "#.@ Finale",
  "#. @) Finale",
  "#.% Finale",
  "#. Finale: %. Presto",
  "#. Finale (Part %)",
  "#. Finale - Pt. %",
  "#. Finale, %e partie",
  "Mvt #@",
]

test "however its parts are written, a movement needs them all" {
  way = each(ways_to_write_a_part).replace("#", each("II", "2"))
  parts =
    ["a", "b", "c"].map(letter => way.replace("@", letter).replace("%", "{letter[0] - 'a' + 1}"))
  expect verdicts(symphony("A", "P", "I | {parts[0]}")) == ["lacks II.2"]
  expect verdicts(
    symphony("A", "P", "I | {parts.join("|")}") + symphony("B", "P", "I | {parts[..2].join("|")}")
  ) == ["complete", "lacks II.3"]
}

const mahler: List<(Text, Text)> = [
  ("Symphony No. 5: I. Trauermarsch", "I"),
  ("Symphony No. 5: II. Stürmisch bewegt", "I"),
  ("Symphony No. 5: III. Scherzo", "II"),
  ("Symphony No. 5: IV. Adagietto", "III"),
  ("Symphony No. 5: V. Rondo-Finale", "III"),
]

test "Mahler's Fifth is whole with its three parts in brackets, but not with half a finale" {
  in_parts = nine_minute_album("A", mahler.map(((title, part)) => "{title} (Part {part})"))
  plain = mahler.map(each => each.0)
  cut = nine_minute_album("C", plain[..4] + ["{plain[4]} (Part 1)"])
  expect offers(in_parts, 45m).lengths() == ["A 45:00"]
  expect offers(in_parts + nine_minute_album("B", plain) + cut, 45m).lengths()
    == ["A 45:00", "B 45:00"]
  expect verdicts(in_parts + nine_minute_album("B", plain) + cut)
    == ["complete", "complete", "lacks V.2"]
}

test "parts in brackets are the work's exactly when every track has one and no numeral repeats" {
  // A part of 0 is none.
  parts = [each(0..=1), each(0..=2), each(0..=3)]
  way = each(" (Part #)", " [Pt. #]", " (#e partie)", " (Allegro, Teil #) (Live)", " - Part #")
  (numerals, all) = each(
    (["I.", "II.", "III."], "I | II | III"),
    (["1.", "2-3.", "4."], "I | II | III | IV"),
    (["I.", "II.", "II."], "I | II"),
  )
  occasion = if way.contains("Live") { " (Live)" } else { "" }
  written = List.filled_by(3, at => {
    "{numerals[at]} Air{if parts[at] == 0 { occasion } else { way.replace("#", "{parts[at]}") }}"
  })

  is_of_work = not parts.has(0) and way != " - Part #"
  is_whole = match all {
    "I | II" => parts == [0, 1, 2]
    "I | II | III | IV" => is_of_work or (parts[0] == 0 and parts[2] == 0)
    else => is_of_work or parts == [0, 0, 0]
  }

  found = verdicts(symphony("A", "P", all) + symphony("B", "Q", written.join("|")))
  expect found[0] == "complete" and found[1..].has("complete") == is_whole
}

fn verdict_in_parts(movements: Str) -> Text {
  verdict_beside_a_whole_one(movements.replace("(", "(Part "))
}

test verdict_in_parts {
  "I. (1) | II. (1) | III. A (2) - IV. B (2)" => "complete"
  "I. (1) | II. (1) | III. (2)"               => "lacks IV"
  "I. (1) | III. (1) | II. (2) | IV. (2)"     => "out of order"
  "I. (1) | II. (1) | III. (2) | IVa. (2)"    => "lacks IV.2"
  "I. (1) | II. (1) | III. (2) | IV. (2) (1)" => "lacks IV.2"
  "IV. (1)"                                   => "lacks I, II, III, IV.2"
}

test "one part of a work isn't all of it, though each part numbers its movements from I" {
  (first, second) = ("I. (Part I) | II. (Part I) | III. (Part I)", "I. (Part II) | II. (Part II)")
  expect verdicts(symphony("B", "Q", second)) == ["lacks 1/I"]
  expect verdicts(symphony("A", "P", first) + symphony("B", "Q", second))
    == ["lacks 2/I, 2/II", "lacks 1/I, 1/II, 1/III"]
  expect verdicts(symphony("A", "P", "I | II | III | IV | V") + symphony("B", "Q", second))
    == ["complete", "lacks III, IV, V"]
}
