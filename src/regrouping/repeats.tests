// Titles that come round again may be further movements, or another performance.
import ../export { Track }
import ../fixtures { issue, offers, verdicts }
import ../library

const cello_sonata = "Cello Sonata in E minor, RV 40"

fn slow_fast_slow_fast() -> List<Track> {
  issue("A", "Vivaldi", cello_sonata, "Largo 3:00 | Allegro 2:50 | Largo 3:20 | Allegro 2:10")
}

test "Largo, Allegro, Largo, Allegro is one sonata" {
  tracks = slow_fast_slow_fast()
  expect fixtures.verdicts_with("", tracks) == ["A 11:20"]
  expect offers(tracks, 6m).is_empty()

  other = issue("B", "Vivaldi", cello_sonata, "I. Largo | II. Allegro | III. Largo | IV. Allegro")
  expect fixtures.verdicts_with("", tracks + other) == ["A 11:20", "B 20:00"]
}

test "it's two if the list or a numbered album has just Largo and Allegro" {
  tracks = slow_fast_slow_fast()
  expect fixtures.verdicts_with("Vivaldi,\"{cello_sonata}\",Largo | Allegro,", tracks)
    == ["A 5:50", "A 5:30"]

  other = issue("B", "Vivaldi", cello_sonata, "I. Largo | II. Allegro")
  expect fixtures.verdicts_with("", tracks + other) == ["A 5:50", "A 5:30", "B 10:00"]
}

// What the library has, besides the album, that could say how long the work is.
type Evidence = nothing | row | numbered_album | numbered_last_movement

test "names that come round are one performance, unless the work is shown to be shorter" {
  round = ["Largo", "Allegro", "Menuet"][..each(2, 3)].map(name => name.text())
  names = List.filled(each(1, 2, 3), round).flatten()
  (evidence, times) = (each(Evidence.all), each(1, 2, 3))
  var tracks = issue("A", "C", "Sonata", List.filled(times, names).flatten().join("|"))
  with_numerals = List.filled_by(names.size, at => "{at + 1}. {names[at]}")
  match evidence {
    :nothing | :row => {}
    :numbered_album => tracks.append(issue("B", "C", "Sonata", with_numerals.join("|")))
    :numbered_last_movement =>
      tracks.append(issue("B", "C", "Sonata", with_numerals[names.size - 1]))
  }

  row = if evidence is :row { "C,Sonata,{names.join("|")}," } else { "" }
  found = library.regroup(tracks, fixtures.list_of(row))
    .filter(each => each.tracks.entries[0].track.album.title == "A")
  sizes = found.map(each => each.tracks.entries.size)
  if evidence is :row | :numbered_album {
    expect sizes == List.filled(times, names.size)
  } else {
    expect sizes == [times * names.size]
  }

  expect evidence is :numbered_last_movement or found.all(each => each.is_complete)
}

test "names that come round are two performances if anything else tells them apart" {
  var tracks = fixtures.with_guests("Sonata", ["Rey", "Rey", "Rey", "Rey"])
  change = each(0..7)
  for at, edit track in tracks {
    act = if change == 4 { "Act {1 + at % 2}: " } else { "" }
    track.title = "Sonata: {act}{["Largo", "Allegro"][at % 2]}"
    if at < 2 { continue }
    match change {
      0 => track.year = 1962
      1 => track.title.add(" (Live)")
      2 => track.performers = "{fixtures.loire}; Delorme"
      3 => track.number += 1
      5 => track.performers.add("; Delorme")  // A guest who joins replaces nobody.
      else => {}
    }
  }

  expect verdicts(tracks) == List.filled(if change < 5 { 2 } else { 1 }, "complete")
}

test "a work that's sung twice with the same orchestra is two performances" {
  var tracks = fixtures.with_guests("Lieder", ["Rey", "Sørensen", "Kervadec", "Delorme"])
  names = each(["I.", "II."], ["Abend", "Morgen"])
  for at, edit track in tracks { track.title = "Lieder: {names[at % 2]}" }
  expect verdicts(tracks) == ["complete", "complete"]
}

test "a change of singer cuts names that come round, unless the work's length is known" {
  work = "Cantata, BWV 199"
  names = "Recitative | Aria | Recitative | Aria"
  var tracks = issue("A", "Bach", work, names)
  for at, edit track in tracks {
    track.seconds = 3 * 60
    track.performers = "{fixtures.loire}; {if at < 2 { "Anna Rey" } else { "Inès Delorme" }}"
  }

  expect fixtures.verdicts_with("", tracks) == ["A 6:00", "A 6:00"]

  with_numerals = issue("B", "Bach", work, "I. Recitative | II. Aria | III. Recitative | IV. Aria")
  (row, others) = each(("Bach,\"{work}\",{names},", List<Track>()), ("".text(), with_numerals))
  found = library.regroup(tracks + others, fixtures.list_of(row))
  expect found.filter(each => fixtures.album_of(each) == "A") is [whole]
    and whole.is_complete
    and whole.seconds == 12 * 60
    and whole.performers() == "{fixtures.loire}; Anna Rey; Inès Delorme"
}

test "a song that two singers sing in turn is one incomplete performance" {
  var tracks =
    issue("A", "Richard Strauss", "", "Morgen, Op. 27 No. 4 4:00 | Morgen, Op. 27 No. 4 4:10")
  tracks[0].performers = "{fixtures.loire}; Anna Rey"
  tracks[1].performers = "{fixtures.loire}; Inès Delorme"
  expect library.regroup(tracks).map(each => (each.seconds, each.flaw() else "complete"))
    == [(8 * 60 + 10, "repeats the title".text())]
}
