import ./cuts
import ./export { Track }
import ./fixtures

fn plan_for(tracks: [Track]) -> Plan { plan(cuts.split(fixtures.entries_of(tracks), :changing)) }

// Each album is given by its movements.
fn plan_of(albums: [Str]) -> Plan {
  var tracks = List<Track>()
  for at, movements in albums { tracks.append(fixtures.symphony("{at}", "P", movements)) }
  plan_for(tracks)
}

fn names_in(found: Plan) -> List<Text> { found.outline.movements.map(movement => movement.shown) }

fn known(albums: [Str]) -> Text { names_in(plan_of(albums)).join(" | ") }

// The movements that each track of the last album holds.
fn placed(albums: [Str]) -> Text {
  found = plan_of(albums)
  found.spans[found.spans.size - 1]
    .map(span => if span is some(s) { names_in(found)[s.start..s.end].join("+") } else { "?" })
    .join(" | ")
}

test "a work has the movements of all its albums, and those that the numerals imply" {
  expect known(["I | II", "IV"]) == "I | II | III | IV"
  expect known(["I"]) == "I | II"
  expect known(["I | II", "III. Presto (excerpt)"]) == "I | II | III"
}

test "a track may hold several movements, or a part of one" {
  expect placed(["I | II-III."]) == "I | II+III"
  expect placed(["I | IIa. | IIb.", "I | II"]) == "I | II.1+II.2"
  expect known(["I | IIa."]) == "I | II.1 | II.2"
}

test "acts only count if each starts again at I" {
  expect known(["Part I: I. | Part II: II. | Part II: III."]) == "I | II | III"
  expect known(["Act I: I. | Act I: II. | Act II: I."]) == "1/I | 1/II | 2/I"
  expect known(["Act II: I. | Act II: II."]) == "1/I | 2/I | 2/II"
}

test "a name takes the numeral that it has on another album" {
  numbered = "I. Allegro | II. Très lent | III. Allegro"
  expect placed([numbered, "Allegro | Tres lent | Allegro"]) == "I | II | III"
  expect placed([numbered, "Tres lent | Allegro"]) == "II | III"
  expect placed(["III. Clair de lune", "Prélude | Menuet | Clair de lune | Passepied"])
    == "I | II | III | IV"
}

test "a stray name is a new movement, unless it could be one that's numbered" {
  expect placed(["I. Allegro | II. Presto", "Finale"]) == "?"
  expect known(["I. Allegro | II. Presto", "Presto | Finale"]) == "I | II | Finale"
  expect known(["I. Prélude", "Prélude | Air | Menuet", "Gigue"]) == "I | II | III | Gigue"
  expect known(["Aria | Var. 1 | Var. 2 | Aria"]) == "Aria | I | II | Aria"
}

test "with no numerals, the longest albums give the order" {
  expect known(["Air | Gigue", "Prélude | Air | Menuet"]) == "Prélude | Air | Gigue | Menuet"
  expect known(["Air | Prélude", "Prélude | Air", "Prelude | Air"]) == "Prélude | Air"
  expect known(["Prélude | Air | Air"]) == "Prélude | Air"
}

test "a title with no movement is the whole work only if no movements are known" {
  expect placed([""]) == ""
  expect placed(["I | II", ""]) == "?"
  expect placed(["", "excerpt"]) == "?"
}

test "different titles under one catalog number are movements" {
  tracks = fixtures.album("A", "P", ["Prelude, BWV 846", "Fugue, BWV 846"])
  expect names_in(plan_for(tracks)) == ["Prelude, BWV 846", "Fugue, BWV 846"]
}

test "a name between two neighboring numerals is a new movement" {
  expect known(["I. Allegro | II. Presto", "Allegro | Blumine | Presto"]) == "I | Blumine | II"
}
