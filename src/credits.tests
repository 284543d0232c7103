const people = [("Paul", "Rey"), ("Inès", "Delorme"), ("Anna", "Sørensen")]

const instruments = """
  piano fortepiano violon flûte flute hautbois oboe clarinette clarinet basson bassoon cor horn
  trompette trumpet trombone guitare guitar harpe harp luth lute contrebasse percussion saxophone
  contre-ténor countertenor récitant récitante narrator
  """

test "each performer is read as one name, however the list is written" {
  cast = people[..each(1..=3)]
  joint = each("; ", " / ", " & ", " | ", ", ")
  role = each(instruments.words().list())
  style = each("plain", "role in brackets", "role after a comma", "surname first")

  // Nothing could tell where one name ends.
  if style == "surname first" and joint == ", " { return }

  written = cast.map(((given, surname)) => match style {
    "plain" => "{given} {surname}"
    "role in brackets" => "{given} {surname} ({role})"
    "role after a comma" => "{given} {surname}, {role}"
    else => "{surname}, {given}"
  })

  expected = cast.flat_map(((given, surname)) => parse("{given} {surname}"))
  expect parse(written.join(joint)) == expected.sorted() and expected.size == cast.size
}
