// A performance needs every numeral that's known, however the titles write them.
import ../fixtures {
  album, nine_minute_album, offers, symphony, verdict_beside_a_whole_one, verdicts,
}
import ../tokens

test verdict_beside_a_whole_one {
  "I | II | III | IV"                     => "complete"
  "I | II | III-IV."                      => "complete"
  "I | II | III"                          => "lacks IV"
  "II | IV"                               => "lacks I, III"
  "I | II | II | III | IV"                => "repeats II"
  "I | III | II | IV"                     => "out of order"
  "I-IV. (excerpts)"                      => "an excerpt"
  "I. & IV."                              => "an excerpt"
  "Mvt 1/4"                               => "lacks II, III, IV"
  "Mvt 1/4 | Mvt 2/4 | Mvt 3/4 | Mvt 4/4" => "complete"
  "I. Allegro, 2. Fassung | III | IV"     => "lacks II"
  ""                                      => "can't tell which movement a track is"
}

test "two halves don't make a whole" {
  first = symphony("A", "P", "I | II")
  second = symphony(each("A", "B"), "Q", "I | II | III | IV")[2..]
  expect verdicts(first + second) == ["lacks III, IV", "lacks I, II"]
}

test "a track with no movement's name may follow a numbered one, or another like it" {
  expect verdicts(album("A", "P", ["Suite: I.", "Suite"]))
    == ["can't tell which movement a track is"]
  expect verdicts(album("A", "P", ["Boléro", "Bolero"])) == ["repeats the title"]
}

test "only a dash takes in the movements between two numerals" {
  (first, last) = each((1, 2), (1, 3), (1, 4), (2, 3), (2, 4), (3, 4))
  joint = each("-", "/", " & ", " + ", " et ", " and ")
  is_roman = each(true, false)
  written = List.filled_by(5, n => if is_roman { tokens.format_roman(n) } else { "{n}" })
  movements = written[1..first] + ["{written[first]}{joint}{written[last]}"] + written[last + 1..]

  // In digits, 3/4 is the third of four.
  holds_all = joint == "-" or (last == first + 1 and (is_roman or joint != "/"))
  verdict = verdict_beside_a_whole_one(movements.map(each => "Mvt {each}").join("|"))
  expect (verdict == "complete") == holds_all
}

test "a song whose first word is I isn't a first movement" {
  aria = "I Know That My Redeemer Liveth"
  expect verdicts(symphony("A", "P", "Sinfony | {aria} | Amen")) == ["complete"]
  expect verdicts(symphony("A", "P", "1. Sinfony | 2. Air: {aria} | 3. Amen")) == ["complete"]
}

test "a movement's number may come straight after a comma" {
  way = each("#. Allegro", "#. Satz", "#e mouvement")
  written = ["1", "2"].map(number => "Symphony, Op. 67,{way.replace("#", number)}")
  expect offers(nine_minute_album("A", written), 60m).lengths() == ["A 18:00"]
}
