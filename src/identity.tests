fn count_works(titles: List<Text>) -> Int { Set.of(identify(titles).values()).size }

test "a catalog number joins titles in any language" {
  expect count_works(["Symphony No. 5 in C Minor, Op. 67", "Cinquième Symphonie, opus 67"]) == 1
  expect count_works(["Cello Suite No. 1, BWV 1007", "Suite en sol BWV1007"]) == 1
  expect count_works(["Sonata No. 14, Op. 27 No. 2", "Sonate op. 27/2", "Sonata No. 14"]) == 1
  expect count_works(["Impromptu No. 3, D. 899", "Impromptu, D. 899 No. 3"]) == 1
}

test "a title with two catalog numbers joins those that have either" {
  expect count_works(["New World, Op. 95", "Z nového světa, B. 178"]) == 2
  expect count_works(["New World, Op. 95", "Z nového světa, B. 178", "9th, Op. 95, B. 178"]) == 1
}

test "the pieces of a set stay apart" {
  expect count_works(["Sonata, Op. 27 No. 1", "Sonata, Op. 27 No. 2"]) == 2
  expect count_works(["Quartet No. 1, Op. 18", "Quartet No. 2, Op. 18"]) == 2
  expect count_works(["Spring, Op. 8, RV 269", "Summer, Op. 8, RV 315", "Seasons, Op. 8"]) == 3
  expect count_works(["Arabesque No. 1, L. 66", "Deux Arabesques, L. 66"]) == 2
  expect count_works(["Préludes, Livre I", "Préludes, Livre II"]) == 2
}

test "what follows a slash in place of a group is a piece's number" {
  expect count_works(["Sonata No. 5, Hob./52", "Sonata No. 6, Hob./52"]) == 1
  expect count_works(["Sonata, Hob./52 No. 1", "Sonata, Hob./52 No. 2"]) == 2
}

test "without a catalog number, the words decide" {
  expect count_works(["Boléro", "BOLERO", "Bolero, M. 81"]) == 1
  expect count_works(["Symphonie n° 1 en ré majeur « Titan »", "Symphony No. 1"]) == 1
  expect count_works(["Concerto pour piano en sol", "Piano Concerto in G Major"]) == 1
  expect count_works(["Quatuor à cordes en mi bémol mineur", "String Quartet in E-flat minor"]) == 1
  expect count_works(["Piano Concerto in G", "Piano Concerto in G minor"]) == 2
  expect count_works(["Concerto No. 1 for Piano", "Concerto No. 1 for Violin"]) == 2
  expect count_works(["Symphony No. 1", "Symphony No. 10"]) == 2
}

test "a title that could be either of two works joins neither" {
  expect count_works(["Sonata in D, K. 96", "Sonata in D, K. 119", "Sonata in D"]) == 3
}

test "the order of the titles doesn't matter" (titles: List<Text>) {
  expect identify(titles) == identify(titles.reversed())
}

test "each key is one work in both languages, and no two keys are" {
  var titles = List<Text>()
  for (note, french) in [
    ("C", "ut"),
    ("D", "ré"),
    ("E", "mi"),
    ("F", "fa"),
    ("G", "sol"),
    ("A", "la"),
    ("B", "si"),
  ] {
    for (accidental, french_accidental) in [("", ""), ("-flat", " bémol"), ("-sharp", " dièse")] {
      for (mode, french_mode) in [("major", "majeur"), ("minor", "mineur")] {
        both: List<Text> = [
          "Sonata in {note}{accidental} {mode}",
          "Sonate en {french}{french_accidental} {french_mode}",
        ]
        expect count_works(both) == 1
        titles.append(both)
      }
    }
  }

  expect count_works(titles) == 7 * 3 * 2
}

// The names that each title goes under. In a row, "=" separates them.
fn recognized(titles: List<Text>, rows: List<Text>) -> List<Text> {
  found = recognize(titles, rows.map(row => row.split('=').map(name => name.trim().text())))
  titles.map(title => (found.names.get(title) else []).join(" = "))
}

test "a name in the list is recognized as a track's title would be" {
  expect recognized(["Boléro", "La Valse"], ["Bolero, M. 81"]) == ["Bolero, M. 81", ""]
  expect recognized(["Symphonie n° 5, op. 67"], ["Symphony No. 5"]) == ["Symphony No. 5"]
  expect recognized(["New World, Op. 95", "Nový svět, B. 178"], ["9th, Op. 95, B. 178"])
    == List.filled(2, "9th, Op. 95, B. 178")
  expect recognized(["Deux Arabesques, L. 66"], ["Arabesque No. 1, L. 66"]) == [""]
  expect recognized(["Arabesque No. 1, L. 66"], ["Deux Arabesques, L. 66"]) == [""]
}

test "a title that two names could mean is neither's, unless they're one row's" {
  expect recognized(["Sonata in D"], ["Sonata in D, K. 96", "Sonata in D, K. 119"]) == [""]
  expect recognized(["Suite"], ["Suite, L. 75 = Suite, CD 82"]) == ["Suite, L. 75 = Suite, CD 82"]
}

test "a row for a work that the library lacks takes nothing from another work or row" {
  titles: List<Text> = ["Sonata in D, K. 96", "Sonata in D"]
  expect recognized(titles, ["Sonata in D, K. 119"]) == ["", ""]
  expect recognized(titles, ["Sonata in D, K. 119", "Sonate en ré"])
    == List.filled(2, "Sonate en ré")
}
