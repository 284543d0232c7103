fn names_for(spellings: List<Text>) -> List<Text> {
  composers = identify(spellings)
  composers.values().map(composer => composer.name)
}

fn count_people(spellings: List<Text>) -> Int {
  Set.of(identify(spellings).values().map(composer => composer.key)).size
}

test "accents, case, dates and word order don't make another composer" {
  names = names_for(["Antonin Dvorak", "DVORÁK, Antonín (1841-1904)", "Antonín Dvořák"])
  expect names == List.filled(3, "Dvořák, Antonín")
  expect count_people(["Ludwig van Beethoven", "Beethoven, Ludwig van", "van Beethoven, L."]) == 1
  expect count_people(["Ralph Vaughan Williams", "Vaughan Williams, Ralph"]) == 1
  expect count_people(["Camille Saint-Saëns", "Saint-Saens, Camille", "Saint-Saëns"]) == 1
}

test "a short name joins the only composer that it could mean" {
  expect names_for(["Bach", "J.S. Bach", "Johann Sebastian Bach"])
    == List.filled(3, "Bach, Johann Sebastian")
  expect names_for(["Bach", "J.S. Bach", "Johann Sebastian Bach", "Johann Christian Bach"])
    == ["Bach", "Bach, Johann Sebastian", "Bach, Johann Sebastian", "Bach, Johann Christian"]
  expect count_people(["Stravinsky, I.", "Igor Stravinsky"]) == 1
  expect count_people(["Joseph Haydn", "Franz Joseph Haydn", "Michael Haydn"]) == 2
}

test "a French form of a name is the same composer" {
  expect count_people(["Jean-Sébastien Bach", "Johann Sebastian Bach", "J.-S. Bach"]) == 1
  expect count_people(["Piotr Ilitch Tchaïkovski", "Pyotr Ilyich Tchaikovsky"]) == 1
  expect count_people(["Dimitri Chostakovitch", "Dmitry Shostakovich"]) == 1
  expect count_people(["Sergueï Rachmaninov", "Sergei Rachmaninoff"]) == 1
  expect count_people(["Alexandre Borodine", "Alexander Borodin"]) == 1
  expect count_people(["Georg Friedrich Haendel", "George Frideric Handel"]) == 1
}

test "relatives stay apart" {
  expect count_people(["Clara Schumann", "Robert Schumann"]) == 2
  expect count_people(["Johann Strauss I", "Johann Strauss II", "Richard Strauss"]) == 3
  expect names_for(["Johann Strauss II", "Strauss II, Johann", "Johann Strauss, Jr."])
    == List.filled(3, "Strauss II, Johann")
}

test "only the first of several composers counts" {
  expect count_people(["W. A. Mozart; Franz Xaver Süssmayr", "Wolfgang Amadeus Mozart"]) == 1
}

test "a track with no composer is still listed" {
  expect names_for(["", "?"]) == ["(no composer)", "(no composer)"]
}

test "every spelling gets a composer" (spellings: List<Text>) {
  composers = identify(spellings)
  expect spellings.all(written => composers.has(written))
}

test "an arranger after a comma doesn't rename the composer" {
  expect names_for(["Ludwig van Beethoven", "Ludwig van Beethoven, Franz Liszt"])
    == List.filled(2, "Beethoven, Ludwig van")
}

const one_composer = [
  "Ludwig van Beethoven",
  "Beethoven, Ludwig van",
  "van Beethoven, Ludwig Maria",
  "J.S. Bach",
  "Bach, Johann Sebastian",
  "Vaughan Williams, Ralph",
  "Saint-Saëns, Charles Camille",
  "Strauss II, Johann Baptist",
  "Strauss, Johann, Jr.",
  "Johann Strauss, Jr.",
]

test "whoever else is credited, and however, a track goes under its first composer" {
  first = each(one_composer)
  joint = each("; ", " / ", ", ", " & ", " et ", " and ", " arr. ", ", arr. ", ", orch. ")
  both = first + joint + each("Franz Liszt", "Maurice Ravel, Franz Liszt")
  expect identify([both])[both] == identify([first])[first]

  // A name that's written surname first is shown as it is, with nothing cut off.
  if first.has(',') and first != "Johann Strauss, Jr." { expect names_for([both]) == [first] }
}
