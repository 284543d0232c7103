// Which titles are one work, what it's called, and where it comes in the list.
import ../export { Track }
import ../fixtures { album, verdicts }
import ../library
import ../search

test "spellings of a composer and a work come together, under the best of each" {
  var tracks = album("A", "P", ["Serenade in E: I. Moderato", "Serenade in E: II. Valse"])
    + album("B", "Q", ["Sérénade en mi, op. 22 : 1. Moderato", "Sérénade en mi, op. 22 : 2. Valse"])
  for at, edit track in tracks {
    track.composer = if at < 2 { "Dvořák" } else { "Antonin Dvorak" }
  }

  [first, second] = library.regroup(tracks) else panic("there are two performances")
  expect first.work.id == second.work.id and first.is_complete and first.seconds == 600
  expect first.work.title == "Sérénade en mi, op. 22"
}

test "a song cycle is one work whether or not its umlauts are written out" {
  whole = album("A", "P", [
    "Die schöne Müllerin: I.",
    "Die schöne Müllerin: II.",
    "Die schöne Müllerin: III.",
  ])
  part = album("B", "Q", ["Die schoene Muellerin: I.", "Die schoene Muellerin: II."])
  expect verdicts(whole + part) == ["complete", "lacks III"]
}

test "no way of writing an accent makes another work, subtitle or movement" {
  words = each(
    ["Träumerei", "Traeumerei", "Traumerei", "TRÄUMEREI"],
    ["Frühling", "Fruehling", "Fruhling", "FRUEHLING"],
    ["Größe", "Groesse", "Grosse", "GRÖSSE"],
    ["Chœur", "Choeur", "CHŒUR", "CHOEUR"],
    ["Poème", "Poeme", "POÈME", "POEME"],
  )
  pattern = each(["#: I.", "#: II."], ["Op. 1: #: I.", "Op. 1: #: II."], ["Suite: #", "Suite: Air"])
  var tracks = List<Track>()
  for word in words {
    tracks.append(album(word, "P", [pattern[0].replace("#", word), pattern[1].replace("#", word)]))
  }

  expect library.regroup(tracks).map(each => (each.work.id, each.is_complete))
    == List.filled(4, (0, true))
}

test "a lone named movement doesn't pass for its whole work" {
  tracks = album("A", "P", ["Má vlast: Vltava"]) + album("B", "P", ["Má vlast"])
  expect library.regroup(tracks).map(each => each.work.title) == ["Má vlast", "Má vlast: Vltava"]
  expect verdicts(tracks) == ["complete", "complete"]
}

// The ways that an album may say which movement each track is.
const whole_suites = [
  ["Suite No. 3, BWV 1068: I.", "Suite No. 3, BWV 1068: II."],
  ["Suite No. 3, BWV 1068: Ouverture", "Suite No. 3, BWV 1068: Air"],
  ["Ouverture, BWV 1068", "Gavotte, BWV 1068"],
]

const nicknames = ["Air on the G String, BWV 1068", "Aria, BWV 1068", "Zen, BWV 1068 (extrait)"]

test "tracks that don't say their movement never rename a work, and can still be found" (
  style: u8,
  singles: List<u8>,
  is_on_same_album: Bool,
) {
  var tracks = album("Whole", "P", whole_suites[style % whole_suites.size])
  title = library.regroup(tracks)[0].work.title
  for at, single in singles {
    tracks.append(album("{at}", "Q", [nicknames[single % nicknames.size]]))
  }

  // It comes just before the first movement, so it's in the same take.
  if is_on_same_album and tracks[0].title.contains(":") {
    tracks.push(Track { ..tracks[0], number: 0, title: nicknames[0] })
  }

  found = library.regroup(tracks)
  expect found.all(each => each.work.title == title and each.work.id == found[0].work.id)
  expect found.count(each => each.is_complete) <= 1
  expect search.matches(found[0], search.keywords(title))
  for single in singles {
    words = search.keywords(nicknames[single % nicknames.size].cut(',').0)
    expect search.matches(found[0], words)
  }
}

test "works are in order of their titles and numbers" {
  tracks = album("A", "P", ["Sonata No. 10", "Écossaise", "Sonata No. 2", "Fantasia"])
  expect library.regroup(tracks).map(each => each.work.title)
    == ["Écossaise", "Fantasia", "Sonata No. 2", "Sonata No. 10"]
}
