const people = [("Paul", "Rey"), ("Inès", "Delorme"), ("Anna", "Sørensen")]

const instruments = """
  piano fortepiano violon flûte flute hautbois oboe clarinette clarinet basson bassoon cor horn
  trompette trumpet trombone guitare guitar harpe harp luth lute contrebasse percussion saxophone
  contre-ténor countertenor récitant récitante narrator
  """

test "each performer is read as one name, however the list is written" {
  cast = people[..each(1..=3)]
  joint = each("; ", " / ", " & ", " | ", ", ")
  role = each(instruments.words().list())
  style = each("plain", "role in brackets", "role after a comma", "surname first")

  // Nothing could tell where one name ends.
  if style == "surname first" and joint == ", " { return }

  written = cast.map(((given, surname)) => match style {
    "plain" => "{given} {surname}"
    "role in brackets" => "{given} {surname} ({role})"
    "role after a comma" => "{given} {surname}, {role}"
    else => "{surname}, {given}"
  })

  expected = cast.flat_map(((given, surname)) => parse("{given} {surname}"))
  expect parse(written.join(joint)) == expected.sorted() and expected.size == cast.size
}

fn names_in(performers: Str) -> Text { parse(performers).join(", ") }

test names_in {
  "LSO (dir. Davis & Previn)"            => "davis, lso, previn"
  "LSO (cond. Davis, Colin); Ax (piano)" => "ax, colin davis, lso"
  "LSO (dir. Davis (1927-2013))"         => "davis, lso"
  "LSO (direction et clavecin : Rey)"    => "lso, rey"
  "LSO (dir. Davis"                      => "davis, lso"
  "Ax (conductor)"                       => "ax"
  "Ax (Conductor and Piano)"             => "ax"
  "Ax (conductor, theorbo)"              => "ax"
  "Ax (conductor from the keyboard)"     => "ax"
  "LSO (London)"                         => "lso"
}

test "a conductor in brackets is named once among merged credits" {
  expect merge(["LSO (dir. Davis)", "LSO; Davis"]) == "LSO (dir. Davis)"
  expect merge(["LSO (dir. Davis); Rey", "LSO; Davis; Ax"]) == "LSO; Davis; Rey; Ax"
}

const fragments = ["(", ")", "[", "]", "dir", "conductor", ".", ",", ";", " ", "et", "É", "a", "1"]

test "any jumble of a credit's parts can be read" (choices: List<u8>) {
  _ = parse(choices.map(choice => fragments[choice % fragments.size].text()).join(""))
}
