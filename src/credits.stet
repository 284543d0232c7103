// Reads who plays on a track, in a form that can be compared.
import unicode
import ./spelling

const roles = """
  conductor cond direction dir chef piano violin violon viola alto cello violoncelle harpsichord
  clavecin organ orgue soprano mezzo contralto tenor baritone baryton bass basse the
  """

const role_words: Set<Text> = Set.of(spelling.name_words(roles))

// Returns a name for each performer, in alphabetical order. Accents, roles and the order of a
// name's words make no difference.
pub fn parse(performers: Str) -> List<Text> {
  text = spelling.without_brackets(performers)

  // A comma is inside a name in "Gould, Glenn", and wherever semicolons separate the names.
  is_inverted = text.count(",") == 1 and spelling.name_words(text.cut(',').0).size == 1
  splits_at_commas = not text.contains(";") and not is_inverted
  var names = unicode
    .split_where(text, char => char is ';' | '/' | '|' | '&' or (char == ',' and splits_at_commas))
    .map(
      name => spelling.name_words(name).filter(word => not role_words.has(word)).sorted().join(" ")
    )
    .filter(name => not name.is_empty())
    .sorted()
  names.dedup()
  names
}

expect parse("Orchestre de Paris; Sir Georg Solti") == ["de orchestre paris", "georg sir solti"]
expect parse("Hélène Grimaud (piano), Kurt Masur") == parse("Masur, Kurt; GRIMAUD, Helene")
expect parse("Gould, Glenn") == parse("Glenn Gould, piano")
expect parse(" ").is_empty()
