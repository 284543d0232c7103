import ./export { Track }
import ./fixtures { loire, offers, symphony, with_guests }
import ./playlist
import ./library

fn after_typing(keys: Str) -> Reading {
  var typed = Typed()
  for key in keys.chars { typed.add(key) }
  typed.reading()
}

test after_typing {
  ""                         => :blank
  `h"`                       => :blank
  ":"                        => :seconds(0)
  "0"                        => :seconds(0)
  "'45"                      => :seconds(45)
  "35"                       => :seconds(2100)
  "35:"                      => :seconds(2100)
  "35:3"                     => :seconds(2103)
  "35:30"                    => :seconds(2130)
  `35'30"`                   => :seconds(2130)
  `35'3"0`                   => :invalid
  `35'30""`                  => :invalid
  `45"`                      => :invalid
  "45''"                     => :invalid
  "35:75"                    => :invalid
  "35:301"                   => :invalid
  "35::301"                  => :invalid
  "1:05:00"                  => :invalid
  "99999999999999999"        => :seconds(5_999_999_999_999_999_940)
  "999999999999999999999999" => :invalid
}

test "each edition has to fit by itself, to the second" {
  var remaster = symphony("Remaster", "P", "I | II")
  remaster[1].seconds += 1
  tracks = symphony("Original", "P", "I | II") + remaster + symphony("Sampler", "P", "II")
  expect offers(tracks, 599s).albums() == []
  expect offers(tracks, 600s).albums() == ["Original"]
  expect offers(tracks, 601s).albums() == ["Original", "Remaster"]
}

test "an album that cuts a recording into more tracks needs more time for its silence" {
  var joined = symphony("Joined", "P", "I | II-III")
  joined[1].seconds = 600
  tracks = symphony("Cut", "P", "I | II | III") + joined
  expect recordings.fold(library.regroup(tracks)).size == 1
  expect offers(tracks, 959s, gap: 60).albums() == []
  expect offers(tracks, each(960s, 1019s), gap: 60).albums() == ["Joined"]
  expect offers(tracks, 1020s, gap: 60).albums() == ["Cut", "Joined"]
}

test "silence doesn't make up a listed work's shortest length" {
  list = fixtures.list_of(`Beethoven,"Symphony No. 5, Op. 67",2,10:01`)
  all = recordings.fold(library.regroup(symphony("A", "P", "I | II"), list))
  expect all.size == 1 and narrow(all, 60 * 60, 60) == []
}

// How an orchestra's album has a symphony of three movements.
type Layout = whole | no_first | no_second | no_third | swapped | doubled

table movements_of(layout: Layout) -> Str {
  :whole     => "I | II | III"
  :no_first  => "II | III"
  :no_second => "I | III"
  :no_third  => "I | II"
  :swapped   => "I | III | II"
  :doubled   => "I | II | II | III"
}

test "the offers are the whole albums that fit" (
  albums: List<(Layout, Bool, u8)>,
  slot: u16,
  gap: Gap,
) {
  var tracks = symphony("reference", "P", "III"), expected = List<Text>()
  for at, (layout, is_rival, length) in albums {
    issued = symphony("{at}", if is_rival { "Q" } else { "P" }, movements_of(layout))
    tracks.append(issued.map(track => Track { ..track, seconds: Int(length) + track.number }))
    if layout is :whole and 3 * Int(length) + 6 + 2 * gap <= slot % 900 { expected.push("{at}") }
  }

  expect offers(tracks.reversed(), Duration.from_seconds(slot % 900), gap: gap).albums().sorted()
    == expected.sorted()
}

const rey = "Paul Rey"
const sorensen = "Anna Sørensen"
const delorme = "Inès Delorme"

fn complete_lengths(tracks: List<Track>) -> List<Int> {
  library.regroup(tracks).filter(each => each.is_complete).map(each => each.seconds)
}

test "two singers in turn give one performance, unless the year changes" {
  var tracks = with_guests("Das Lied von der Erde", [rey, sorensen, rey, sorensen, rey, sorensen])
  expect library.regroup(tracks).size == 1 and complete_lengths(tracks) == [54 * 60]
  expect offers(tracks, 54m).albums() == ["A"] and offers(tracks, 54m - 1s).albums() == []

  printed = playlist.format(library.regroup(tracks)[0])
  expect printed.lines()[1] == "{loire}; {rey}; {sorensen}"
  expect printed.lines()[6..].map(line => line.words().last() else "")
    == ["I.", "II.", "III.", "IV.", "V.", "VI."]

  for at, edit track in tracks {
    track.year = if at < 3 { 1998 } else { 1999 }
  }

  expect complete_lengths(tracks) == []
}

test "a choir may be silent for a solo, but the orchestra may not" {
  (choir, solo) = ("Chœur de Nantes", "{sorensen}; {rey}")
  var tracks = with_guests("Requiem, K. 626", [choir, choir, choir, solo, choir, solo])
  expect library.regroup(tracks).size == 1 and complete_lengths(tracks) == [54 * 60]
  tracks[3].performers = "{sorensen}; Hélène Marchal"
  expect complete_lengths(tracks) == []
}

test "a concerto's soloist may be joined, but not replaced" {
  concerto = "Piano Concerto No. 21, K. 467"
  replaced = with_guests(concerto, [delorme, each("", delorme), rey])
  expect complete_lengths(replaced) == [] and offers(replaced, 60m).albums() == []
  joined = with_guests(concerto, [delorme, "{delorme}; Maël Kervadec", delorme])
  expect complete_lengths(joined) == [27 * 60]
}

test "Backspace deletes just the last key, however many bytes it has" (
  keys: List<Char>,
  last: Char,
) {
  var typed = Typed()
  for key in ['1'] + keys { typed.add(key) }
  earlier = copy typed.text
  typed.add(last)
  typed.delete_last()
  expect typed.text == earlier
}
