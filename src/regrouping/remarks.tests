// Remarks such as "excerpt", "Live" and "applause", and movements' names that look like them.
import ../fixtures { album, symphony, verdicts }
import ../library

test "an excerpt isn't the whole work, though it doesn't say so at the end" {
  expect verdicts(album("A", "P", ["Extrait du Boléro, M. 81"])) == ["an excerpt"]
  ballet = ["Roméo, op. 64, extraits : 1. Masques", "Roméo, op. 64, extraits : 2. Balcon"]
  expect verdicts(album("A", "P", ballet)) == ["an excerpt", "an excerpt"]
}

test "wherever a title says that it's an excerpt, it's never complete and never names the work" {
  word = each("Extrait", "extraits", "Excerpt", "EXCERPTS", "abridged", "Highlights")
  remark = each("{word}", "({word})", "- {word}", "{word}:")
  var pieces: List<Text> = ["Boléro", "M. 81"]
  pieces.insert(each(0..=2), remark)
  cut = album("B", "Q", [pieces.join(" ")]) + album("C", "Q", [pieces.join(" ")])
  found = library.regroup(album("A", "P", ["Boléro, M. 81"]) + cut)
  expect found.filter(each => each.is_complete).map(each => (each.work.title, each.performers()))
    == [("Boléro, M. 81", "P")]
}

test "a cantata isn't complete without its opening chorus" {
  cantata = [
    "Cantata, BWV 147: Opening Chorus",
    "Cantata, BWV 147: Aria",
    "Cantata, BWV 147: Chorale",
  ]
  expect verdicts(album("A", "P", cantata) + album("B", "Q", cantata[1..]))
    == ["complete", "lacks Opening Chorus"]
}

const names_like_remarks = [
  "Opening",
  "Opening Chorus",
  "Beginning of the End",
  "Début de la fête",
  "Live with me and be my love",
  "Encore un peu",
  "Public Square",
]

test "a movement is a movement wherever it comes, even if its name starts like a remark" {
  var names: List<Text> = ["Air", "Gigue"]
  name = each(names_like_remarks)
  names.insert(each(0..=2), name)
  remark = each("", " (Live)", " - Live at Pleyel", ", Remastered")
  whole = symphony("A", "P", names.map(each => each + remark).join("|"))
  expect verdicts(whole + symphony("B", "Q", "Air | Gigue")) == ["complete", "lacks {name}"]
}

test "a remark is still a remark where a movement's name could be" {
  expect verdicts(album("A", "P", [each("Boléro - Opening", "Boléro (opening bars)")]))
    == ["an excerpt"]
  live = each("Boléro: Live", "Boléro: Live at Pleyel", "Boléro: Live 1962", "Boléro - Live Paris")
  expect library.regroup(album("A", "P", [live])).map(each => each.work.title) == ["Boléro"]
}

test "applause isn't a fifth movement, and a piece may end with some" {
  expect verdicts(symphony("A", "P", "I | II | III | IV | V. Applause"))
    == ["complete", "an excerpt"]
  expect verdicts(album("A", "P", ["Boléro (avec applaudissements)"])) == ["complete"]
}

test "a live album's applause never changes what's complete" {
  movements = each([""], [": I. Air", ": II. Gigue"], [": Air", ": Gigue"])
  played = movements.map(movement => "Suite{movement}")
  var live = copy played
  word = each("Applause", "applaudissements")
  if each(true, false) {
    live.push("Suite" + each(": {word}", " ({word})", ": III. {word}", " - 3. {word} (Live)"))
  } else {
    live[live.size - 1].add(each(" (with {word})", " [avec {word}]"))
  }

  found = library.regroup(
    album("A", "P", played.map(title => title[..])) + album("B", "Q", live.map(title => title[..]))
  )
  expect found.filter(each => each.is_complete).map(each => each.tracks.entries.size)
    == [played.size, played.size]
}
