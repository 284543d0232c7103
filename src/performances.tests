// Compares what's called complete with a plain model that starts from the numerals in the titles.
import ./export { Track }
import ./fixtures
import ./library

// What a title says. `act` and `part` are 0 if it has none.
data Said { act: Int, first: Int, last: Int, part: Int = 0 }

const romans = ["", "I", "II", "III", "IV", "V", "VI"]
const letters = ["", "a", "b", "c"]

fn Said.written(self, is_roman: Bool) -> Text {
  (first, last) = if is_roman {
    ("{romans[@first]}", "{romans[@last]}")
  } else {
    ("{@first}", "{@last}")
  }

  act = if @act == 0 { "" } else { "Act {@act}: " }
  if @first == @last { "{act}{first}{letters[@part]}." } else { "{act}{first}-{last}." }
}

// What an album does with one movement.
type Treatment = kept | joined | halved | in_three | first_half | dropped | doubled | early

type Act = List<Treatment> where 1 <= it.size <= 4

data Issue { acts: List<Act>, is_roman: Bool } where 1 <= acts.size <= 2

type Issues = List<Issue> where 1 <= it.size <= 3

fn said_in(act: Int, treatments: [Treatment]) -> List<Said> {
  var said = List<Said>()
  for at, treatment in treatments {
    whole = Said { act, first: at + 1, last: at + 1 }
    match treatment {
      :joined if said.last() is some(before) and before.part == 0 and before.last == at => {
        said[said.size - 1].last = at + 1
      }
      :kept | :joined => said.push(whole)
      :first_half => said.push(Said { ..whole, part: 1 })
      :halved => for part in 1..=2 { said.push(Said { ..whole, part }) }
      :in_three => for part in 1..=3 { said.push(Said { ..whole, part }) }
      :dropped => {}
      :doubled => said.extend([whole, whole])
      :early => said.insert(max(said.size - 1, 0), whole)
    }
  }

  said
}

// The finest divisions that a track holds, by act, movement and part.
fn Said.heard(self, all: [Said]) -> List<(Int, Int, Int)> {
  var heard = List<(Int, Int, Int)>()
  for movement in @first..=@last {
    finest = all
        .filter(each => each.act == @act and each.first == movement)
        .map(each => each.part)
        .max()
      else 0
    for part in 1..=if finest == 0 { 1 } else { max(finest, 2) } {
      if @part == 0 or @part == part { heard.push((@act, movement, part)) }
    }
  }

  heard
}

// A numeral implies those before it, an act those before it, and a lone I a II.
fn all_known(all: [Said]) -> List<(Int, Int, Int)> {
  last_act = all.map(each => each.act).max() else 0
  var known = List<(Int, Int, Int)>()
  for act in min(last_act, 1)..=last_act {
    highest = all.filter(each => each.act == act).map(each => each.last).max() else 1
    known.append(
      Said { act, first: 1, last: if act == 0 { max(highest, 2) } else { highest } }.heard(all)
    )
  }

  known
}

fn expect_agreement(issues: [Issue], has_acts: Bool) {
  var all = List<Said>(), albums = List<List<Said>>(), tracks = List<Track>()
  for at, issue in issues {
    said = if has_acts {
      List.filled_by(issue.acts.size, act => said_in(act + 1, issue.acts[act])).flatten()
    } else {
      said_in(0, issue.acts[0])
    }

    for position, each in said {
      track = fixtures.symphony("{at}", "P", each.written(issue.is_roman))[0]
      tracks.push(Track { ..track, number: position + 1, id: "{all.size}" })
      all.push(each)
    }

    albums.push(said)
  }

  // Acts don't count if there's only one, or if the numbers may run on from one to the next.
  second_act = all.filter(each => each.act == 2)
  runs_on = second_act.all(each => each.first > 1)
    and second_act.any(each => all.all(other => other.act == 2 or other.last < each.last))
  if second_act.is_empty() or runs_on {
    for edit each in all { each.act = 0 }
    albums = albums.map(said => said.map(each => Said { ..each, act: 0 }))
  }

  found = library.regroup(tracks)
  for performance in found {
    said = performance.tracks.entries.map(
      entry => all[entry.track.id.to_int() else panic("it's a position")]
    )
    expect performance.is_complete == (said.flat_map(each => each.heard(all)) == all_known(all))
  }

  for at, said in albums {
    if said.flat_map(each => each.heard(all)) == all_known(all) {
      expect found.any(
        each => each.is_complete and each.tracks.entries[0].track.album.title == "{at}"
      )
    }
  }
}

test "a performance is complete exactly when its numerals are all that are known" (
  issues: Issues,
  has_acts: Bool,
) {
  expect_agreement(issues, has_acts)
}

test "every album of three movements is judged rightly beside a whole one" {
  whole = Issue { acts: [[:kept, each(Treatment.kept, :halved), :kept]], is_roman: false }
  for first in Treatment.all {
    for second in Treatment.all {
      for third in Treatment.all {
        expect_agreement([whole, Issue { acts: [[first, second, third]], is_roman: true }], false)
      }
    }
  }
}

test "a first act isn't the whole opera if another album has a number of the second" {
  first_act = fixtures.symphony("A", "P", "Act I: I. | Act I: II. | Act I: III.")
  aria =
    fixtures.symphony("B", "P", each("Act II: I.", "Act II: II.", "Act II: III.", "Act II: IV."))
  expect not library.regroup(first_act + aria).any(each => each.is_complete)
}

type Dance = prelude | allemande | gigue

test "tracks with no numerals are complete exactly when they have the names in order" (
  dances: List<Dance>,
  is_numbered: Bool,
) {
  if dances.is_empty() { return }
  names = Dance.all.map(dance => if is_numbered {
    "{romans[Int(dance) + 1]}. {dance.name}"
  } else {
    "{dance.name}"
  })

  known =
    fixtures.symphony("A", "P", names.join("|")) + fixtures.symphony("B", "P", names.join("|"))
  drawn = fixtures.symphony("C", "P", dances.first_items(3).map(dance => dance.name).join("|"))

  // With no numerals to go by, a name that comes back is a fourth movement, which they all lack.
  has_reprise =
    not is_numbered and dances is [first, second, third, ..] and first == third and first != second
  for performance in library.regroup(known + drawn) {
    played = performance.tracks.entries.map(entry => entry.title.name).join(" ")
    expect performance.is_complete == (played == "prelude allemande gigue" and not has_reprise)
  }
}

type Listed = Int where 1 <= it <= 4

// Whether the titles go through the movements from `first` to `last`, each whole or in parts.
fn goes_through(said: [Said], first: Int, last: Int) -> Bool {
  next = said.first() else return first == last + 1
  if next.first != first { return false }
  if next.part == 0 { return goes_through(said[1..], next.last + 1, last) }
  var parts = 0
  while said.get(parts) == Said { ..next, part: parts + 1 } { parts += 1 }
  parts >= 2 and goes_through(said[parts..], first + 1, last)
}

// The position of a performance's first track on its album, and what each of its titles says.
fn said_by(performance: Performance, album: [Said]) -> (Int, List<Said>) {
  entries = performance.tracks.entries
  (entries[0].track.number - 1, entries.map(entry => album[entry.track.number - 1]))
}

test "a listed work agrees with a plain model that sees one album at a time" (
  issues: Issues,
  count: Listed,
  starred: u8,
  shortest: u8,
) {
  (minutes, solo) = (shortest % 30, 1 + Int(starred) % count)
  names = List.filled_by(count, at => if at + 1 == solo { "*Solo" } else { "Other" }).join("|")
  albums = issues.map(issue => said_in(0, issue.acts[0]))
  var tracks = List<Track>()
  for at, said in albums {
    if said.is_empty() { continue }
    written = said.map(each => each.written(issues[at].is_roman)).join("|")
    tracks.append(fixtures.symphony("{at}", "P", written))
  }

  found = library.regroup(tracks, fixtures.list_of("Beethoven,Symphony No. 5,{names},{minutes}"))
  for at, album in albums {
    here = found.filter(each => each.tracks.entries[0].track.album.title == "{at}")
    var solos = List<(Int, List<Said>)>()
    for performance in here.filter(each => each.work.title == "Symphony No. 5") {
      (start, said) = said_by(performance, album)
      expect performance.is_complete == (goes_through(said, 1, count) and 5 * said.size >= minutes)
      if said.any(each => each.last > count) { continue }
      var position = start
      for run in said.chunks_by(each => each.first <= solo <= each.last) {
        if goes_through(run, solo, solo) { solos.push((position, copy run)) }
        position += run.size
      }
    }

    played_alone = here.filter(each => each.work.title == "Symphony No. 5: Solo")
    expect played_alone.map(each => said_by(each, album)) == solos
    expect played_alone.all(each => each.is_complete)
    if goes_through(album, 1, count) and 5 * album.size >= minutes { expect here[0].is_complete }
  }
}
