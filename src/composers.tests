fn names_for(spellings: List<Text>) -> List<Text> {
  composers = identify(spellings)
  composers.values().map(composer => composer.name)
}

fn count_people(spellings: List<Text>) -> Int {
  Set.of(identify(spellings).values().map(composer => composer.key)).size
}

test "accents, case, dates and word order don't make another composer" {
  names = names_for(["Antonin Dvorak", "DVORÁK, Antonín (1841-1904)", "Antonín Dvořák"])
  expect names == List.filled(3, "Dvořák, Antonín")
  expect count_people(["Ludwig van Beethoven", "Beethoven, Ludwig van", "van Beethoven, L."]) == 1
  expect count_people(["Ralph Vaughan Williams", "Vaughan Williams, Ralph"]) == 1
  expect count_people(["Camille Saint-Saëns", "Saint-Saens, Camille", "Saint-Saëns"]) == 1
}

test "a short name joins the only composer that it could mean" {
  expect names_for(["Bach", "J.S. Bach", "Johann Sebastian Bach"])
    == List.filled(3, "Bach, Johann Sebastian")
  expect names_for(["Bach", "J.S. Bach", "Johann Sebastian Bach", "Johann Christian Bach"])
    == ["Bach", "Bach, Johann Sebastian", "Bach, Johann Sebastian", "Bach, Johann Christian"]
  expect count_people(["Stravinsky, I.", "Igor Stravinsky"]) == 1
  expect count_people(["Joseph Haydn", "Franz Joseph Haydn", "Michael Haydn"]) == 2
}

test "a French form of a name is the same composer" {
  expect count_people(["Jean-Sébastien Bach", "Johann Sebastian Bach", "J.-S. Bach"]) == 1
  expect count_people(["Piotr Ilitch Tchaïkovski", "Pyotr Ilyich Tchaikovsky"]) == 1
  expect count_people(["Dimitri Chostakovitch", "Dmitry Shostakovich"]) == 1
  expect count_people(["Sergueï Rachmaninov", "Sergei Rachmaninoff"]) == 1
  expect count_people(["Alexandre Borodine", "Alexander Borodin"]) == 1
  expect count_people(["Georg Friedrich Haendel", "George Frideric Handel"]) == 1
}

test "relatives stay apart" {
  expect count_people(["Clara Schumann", "Robert Schumann"]) == 2
  expect count_people(["Johann Strauss I", "Johann Strauss II", "Richard Strauss"]) == 3
  expect names_for(["Johann Strauss II", "Strauss II, Johann", "Johann Strauss, Jr."])
    == List.filled(3, "Strauss II, Johann")
}

test "only the first of several composers counts" {
  expect count_people(["W. A. Mozart; Franz Xaver Süssmayr", "Wolfgang Amadeus Mozart"]) == 1
}

test "a track with no composer is still listed" {
  expect names_for(["", "?"]) == ["(no composer)", "(no composer)"]
}

test "every spelling gets a composer" (spellings: List<Text>) {
  composers = identify(spellings)
  expect spellings.all(written => composers.has(written))
}

test "an arranger after a comma doesn't rename the composer" {
  expect names_for(["Ludwig van Beethoven", "Ludwig van Beethoven, Franz Liszt"])
    == List.filled(2, "Beethoven, Ludwig van")
}

const one_composer = [
  "Ludwig van Beethoven",
  "Beethoven, Ludwig van",
  "van Beethoven, Ludwig Maria",
  "J.S. Bach",
  "Bach, Johann Sebastian",
  "Vaughan Williams, Ralph",
  "Saint-Saëns, Charles Camille",
  "Strauss II, Johann Baptist",
  "Strauss, Johann, Jr.",
  "Johann Strauss, Jr.",
]

test "whoever else is credited, and however, a track goes under its first composer" {
  first = each(one_composer)
  joint = each("; ", " / ", ", ", " & ", " et ", " and ", " arr. ", ", arr. ", ", orch. ")
  both = first + joint + each("Franz Liszt", "Maurice Ravel, Franz Liszt")
  expect identify([both])[both] == identify([first])[first]

  // A name that's written surname first is shown as it is, with nothing cut off.
  if first.has(',') and first != "Johann Strauss, Jr." { expect names_for([both]) == [first] }
}

// The export's composers as they're shown, and then the one that each row means.
fn shown_with(spellings: List<Text>, rows: List<List<Text>>) -> List<Text> {
  people = identify_with(spellings, rows)
  all = (spellings + rows.map(names => names[0])).map(written => people[written])
  expect Set.of(all).size == Set.of(all.map(composer => composer.key)).size
  all.map(composer => composer.name)
}

test "a row's names are one composer, shown as the first would be" {
  expect shown_with(
    ["F. Mendelssohn-Bartholdy", "Félix Mendelssohn"],
    [["Mendelssohn", "Felix Mendelssohn-Bartholdy"]],
  ) == List.filled(3, "Mendelssohn, Félix")
  expect shown_with(["Orlando di Lasso"], [["Roland de Lassus", "Lasso"]])
    == List.filled(2, "Lassus, Roland de")
}

test "rows that share a name are one composer" {
  rows: List<List<Text>> = [["Lattre"], ["Lassus", "Lasso"], ["Lattre", "Lasso"]]
  expect shown_with(["Lattre", "Lasso"], rows) == List.filled(5, "Lassus")
}

test "a row with one name finds its composer, and doesn't rename him" {
  expect shown_with(["Beethoven"], [["Ludwig van Beethoven"]]) == List.filled(2, "Beethoven")
  expect shown_with(["Claude Debussy"], [["Debussy"]]) == List.filled(2, "Debussy, Claude")
}

test "a relative in the list doesn't divide a composer, or take his rows" {
  expect shown_with(["Mozart", "W. A. Mozart"], [["Leopold Mozart"], ["Mozart"]])
    == ["Mozart, W. A.", "Mozart, W. A.", "Mozart, Leopold", "Mozart, W. A."]
  expect shown_with(["Schumann"], [["Clara Schumann"], ["Robert Schumann"]])
    == ["Schumann", "Schumann, Clara", "Schumann, Robert"]
}

const relatives: List<Text> = [
  "Bach",
  "J. Bach",
  "S. Bach",
  "J.S. Bach",
  "Johann Sebastian Bach",
  "Johann Christian Bach",
  "Carl Bach",
  "Lasso",
]

test "no list divides a composer, and each row is one" (drawn: List<u8>, pairs: List<(u8, u8)>) {
  spellings = drawn.map(at => relatives[at % relatives.size])
  rows = pairs.map(
    ((one, other)) => Set.of([one, other].map(at => relatives[at % relatives.size])).keys()
  )
  (before, after) = (identify(spellings), identify_with(spellings, rows))
  expect rows.all(names => names.all(name => after[name] == after[names[0]]))
  for one in spellings {
    expect spellings.all(other => before[one] != before[other] or after[one] == after[other])
  }
}
