// Catalog numbers that say which piece of a set a work is, or that have a colon in them.
import ../export { Track }
import ../fixtures { issue, nine_minute_album, numbered, verdicts, works_in }
import ../library
import ../recordings
import ../slots

fn albums_by_work(tracks: List<Track>) -> List<Text> {
  library.regroup(tracks)
    .chunks_by(each => each.work.id)
    .map(of_work => of_work.map(each => each.tracks.entries[0].track.album.title).join(" "))
    .sorted()
}

test "an impromptu isn't offered under the name of another in its set" {
  numbers = each("D. 899, Op. 90 No. #", "Op. 90 No. #, D. 899")
  first = "Impromptu in C minor, {numbers.replace("#", "1")}"
  third = "Impromptu in G-flat major, {numbers.replace("#", "3")}"
  tracks = issue("A", "Schubert", "", "{first} 10:00") + issue("B", "Schubert", "", "{third} 6:00")
  list = fixtures.list_of(each("", "Schubert,\"{first}\",1,\nSchubert,\"{third}\",1,"))
  all = library.regroup(tracks, list)
  expect slots.narrow(recordings.fold(all), 7 * 60).map(offer => offer.editions[0].work.title)
    == [third]
  expect all.map(each => each.work.title) == [first, third]
  expect library.unmatched_lines(list.rows, all).is_empty()
}

test "Op. 18 #1 is one quartet, and op. 18,2 and Op. 18 No. 2 are another" {
  tracks = nine_minute_album("A", numbered("String Quartet, Op. 18 #1", 4))
    + nine_minute_album("B", numbered("Streichquartett op. 18,2", 4))
    + nine_minute_album("C", numbered("String Quartet, Op. 18 No. 2", 4))
  expect albums_by_work(tracks) == ["A", "B C"]
  expect verdicts(tracks) == List.filled(3, "complete")
}

// @ is where the piece's number goes.
const ways_to_number_a_set = [
  "Op. 90@",
  "D. 899@, Op. 90",
  "D. 899, Op. 90@",
  "Op. 90@, D. 899",
  "Op. 90, D. 899@",
  "Op. 90@ (D. 899)",
  "K. 331/300i@, Op. 90",
  "JB 1:107@, Op. 90",
]

const ways_to_number_a_piece = [" No. ", ", n° ", " #", ", #", "#", ","]

test "pieces of a set are one work exactly when their numbers agree" (
  set: u8,
  drawn: [(u8, u8); 3],
  has_nicknames: Bool,
) {
  pieces = [drawn[0].0 % 3, drawn[1].0 % 3, drawn[2].0 % 3]
  var tracks = List<Track>(), rows = Map<u8, Text>()
  for at, (_, way) in drawn {
    piece = "{ways_to_number_a_piece[way % ways_to_number_a_piece.size]}{pieces[at] + 1}"
    work = "Sonata, {ways_to_number_a_set[set % ways_to_number_a_set.size].replace("@", piece)}"
    nickname = if has_nicknames { [": Spring", ": Printemps", ""][at] } else { "" }
    tracks.append(nine_minute_album("{at}", numbered(work + nickname, 2)))
    rows[pieces[at]] = "Beethoven,\"{work}\",2,"
  }

  list = fixtures.list_of(each("", rows.values().join("\n")))
  all = library.regroup(tracks, list)
    .sorted_by(each => each.tracks.entries[0].track.album.title[..])
  expect all.size == 3 and library.unmatched_lines(list.rows, all).is_empty()
  for at, one in all {
    expect one.is_complete
    for position, other in all {
      expect (one.work.id == other.work.id) == (pieces[at] == pieces[position])
    }
  }
}

test "a piece's number in an opus doesn't part it from titles that lack the opus" {
  full = "Concerto No. 5, " + each("Op. 8 No. 1, RV 269", "RV 269, Op. 8 #1")
  others = [
    "Spring, RV 269",
    "Concerto, Op. 8,1",
    "Concerto, Op. 8 No. 1, RV 269",
    "Concerto No. 5, RV 269",
  ]
  var tracks = nine_minute_album("A", numbered(full, 3))
  for other in others { tracks.append(nine_minute_album(other, numbered(other, 2))) }
  expect works_in(tracks).size == 1
}

// README.md has the first of these among the known bugs.
test "two numberings of one piece are two works, until a title has both" {
  halved = issue("A", "Haydn", "Quartet No. 62, Hob. III:77", "I | II")
  whole = issue("B", "Haydn", "Quartet, Op. 76 No. 3, Hob. III:77", "I | II | III | IV")
  expect albums_by_work(halved + whole) == ["A", "B"]
  expect verdicts(halved + whole) == ["complete", "complete"]

  both = issue("C", "Haydn", "Quartet No. 62, Op. 76 No. 3, Hob. III:77", "I | II | III | IV")
  expect albums_by_work(halved + whole + both) == ["A B C"]
  expect verdicts(halved + whole + both) == ["lacks III, IV", "complete", "complete"]
}

test "two numberings of one piece are one work if a row has both names" {
  (one, other) = ("Quartet No. 62, Hob. III:77", "Quartet, Op. 76 No. 3, Hob. III:77")
  tracks = nine_minute_album("A", numbered(one, 2)) + nine_minute_album("B", numbered(other, 2))
  all = library.regroup(tracks, fixtures.list_of("Beethoven,\"{one} = {other}\",2,"))
  expect all.map(each => each.work.title) == List.filled(2, one.text())
}

test "a catalog number with a colon in it names a whole work" {
  names: List<Text> = [
    "Concerto, F. I:22",
    "Má vlast, JB 1:112",
    "Richard III, JB 1:70",
    "Symphony No. 94, H. I:94",
  ]
  tracks = nine_minute_album("A", numbered(names[0], 3))
    + nine_minute_album("B", numbered(names[1], 6))
    + nine_minute_album("C", [names[2]])
    + nine_minute_album("D", numbered(names[3], 4))
  list = fixtures.list_of(each("", "Beethoven,\"{names[1]}\",6,"))
  all = library.regroup(tracks, list)
  expect all.map(each => (each.work.title, each.is_complete)) == names.map(name => (name, true))
  expect library.unmatched_lines(list.rows, all).is_empty()
}

test "the digits after a catalog's colon are no movement or part, wherever the number comes" {
  group = each("Hob. I", "H. I", "H. VIIb", "H 7b", "JB 1", "JB1", "F. I", "F XI")
  way = each("Sonata, @: #", "Sonata (@) - #", "Sonata, @, #", "Sonata: #, @")
  written =
    ["I. Air", "II. Gigue"].map(movement => way.replace("@", "{group}:94").replace("#", movement))
  expect verdicts(nine_minute_album("A", written)) == ["complete"]

  overtures = ["1", "2"].map(number => "Overture, {group}:{number}")
  expect works_in(nine_minute_album("A", overtures)) == overtures
}
