// A subtitle may be a work of its own, as Spring is, or only a heading, as Kyrie is.
import ../export { Track }
import ../fixtures { album, verdicts }
import ../library

fn seasons(name: Str, movements: Str) -> List<Track> {
  titles = movements.split('|').map(movement => "Seasons, Op. 8: {movement.trim()}.")
  album(name, "P", titles.map(title => title[..]))
}

test "subtitles are works if each starts at I, and headings if the numbers run on" {
  spring = album("A", "P", ["Seasons, Op. 8: Spring: I.", "Seasons, Op. 8: Spring: II."])
  summer = album("B", "P", ["Seasons, Op. 8: Summer: I.", "Seasons, Op. 8: Summer: II."])
  mass = album("C", "P", ["Mass, BWV 232: Kyrie: No. 1", "Mass, BWV 232: Gloria: No. 2"])
  expect library.regroup(spring + summer + mass).map(each => (each.work.title, each.is_complete))
    == [("Mass, BWV 232", true), ("Seasons, Op. 8: Spring", true), ("Seasons, Op. 8: Summer", true)]
}

test "movements from three concertos of a set aren't one concerto" {
  spring = seasons("A", "Spring: I | Spring: II | Spring: III")
  medley = seasons("B", "Spring: I | Winter: II | Summer: III")
  expect verdicts(spring + medley).count(verdict => verdict == "complete") == 1
}

test "beside one whole concerto of a set, no other's movement joins it or names it" {
  names = ["Spring", "Summer", "Winter"]
  (first, second, third) = (each(names), each(names), each(names))
  medley = "{first}: I | {second}: II | {third}: III"
  spring = seasons("A", "Spring: I | Spring: II | Spring: III")
  for performance in library.regroup(spring + seasons("B", medley) + seasons("C", medley)) {
    subtitles = performance.tracks.entries.map(entry => entry.title.subtitle)
    expect subtitles.all(subtitle => performance.work.title == "Seasons, Op. 8: {subtitle}")
  }
}

test "a heading that comes back, or that another album omits, doesn't split a work" {
  mass = seasons("A", each("Kyrie: I | Christe: II | Kyrie: III", "Fate: I | Fate: II | Fate: III"))
  expect verdicts(mass + seasons("B", "I | II")) == ["complete", "lacks III"]
}
