fn numeral_in(title: Str) -> Text {
  words = Tokens(title)
  found = find(words, catalogs.find_all(words)) else return "none"
  Numeral { first, last, part } = found.numeral
  if part is some(number) { return "{first}.{number}" }
  if first == last { "{first}" } else { "{first}-{last}" }
}

test numeral_in {
  "Symphony No. 5, Op. 67: II. Andante"         => "2"
  "Symphony No. 5, Op. 67 - II Andante"         => "2"
  "Symphony No. 5, Op. 67, II. Andante"         => "2"
  "Symphony No. 5 in C minor II. Andante"       => "2"
  "Symphony No. 5: I Allegro"                   => "1"
  "Symphonie n° 5 : 2. Andante"                 => "2"
  "Symphonie n° 5 (2e mouvement)"               => "2"
  "Symphonie n° 5, deuxième mouvement"          => "2"
  "Symphony No. 5: 1st movement"                => "1"
  "Symphony No. 5, Mvt. IV"                     => "4"
  "Sinfonie Nr. 5: 3. Satz"                     => "3"
  "Goldberg Variations, BWV 988: Variatio 25 a 2 Clav." => "25"
  "Kinderszenen, Op. 15: No. 7, Träumerei"      => "7"
  "Concertos: No. 3 in G, BWV 1048: I. Allegro" => "1"
  "Sonata, Hob. XVI:52: III. Presto"            => "3"
  "Suite, L. 75: III. Clair de lune"            => "3"
  "Symphony No. 5, Op. 67, 2. Andante"          => "2"
  "Symphony No. 5, Op. 67. II. Andante"         => "2"
  "Symphonie n°5 op.67-II. Andante"             => "2"
  "Sonata, Op. 81a II. Abwesenheit"             => "2"
  "Symphony No. 6 'Pastoral' III. Allegro"      => "3"
  "symphony no. 5: ii. andante"                 => "2"
  "Suite, IIe mouvement"                        => "2"
  "5. Sinfonie"                                 => "none"
  "Concerto - L. Mozart"                        => "none"
  "I. Allegro"                                  => "1"
  "Symphony No. 5: III-IV. Allegro"             => "3-4"
  "Symphony No. 5: III. & IV."                  => "3-4"
  "Symphony No. 6: III. Allegro - IV. Allegro - V. Allegretto" => "3-5"
  "Symphony No. 5: 3. Allegro - 4. Allegro"     => "3-4"
  "Symphony No. 9: IVb. O Freunde"              => "4.2"
  "Symphony No. 9: 4b. O Freunde"               => "4.2"
  "Symphony No. 9: IV. b) O Freunde"            => "4.2"
  "Symphony No. 9: Mvt 4b"                      => "4.2"
  "Symphony No. 9: IV.2 O Freunde"              => "4.2"
  "Symphony No. 9: IV.b O Freunde"              => "4.2"
  "Symphony No. 9: IV. Finale (Part 2)"         => "4.2"
  "Symphony No. 9: IV. b. 2 Voices"             => "4.2"
  "Symphony No. 8: II. Part 2"                  => "2"
  "Oratorio: 14. Sinfonia to Part II"           => "14"
  "Requiem: III. Sequentia: No. 6, Lacrimosa"   => "3.6"
  "Enigma Variations: I. C.A.E."                => "1"
  "Suite No. 1: V. Menuet I - II"               => "5"
  "Suite No. 1: Menuet I - II"                  => "none"
  "Symphony No. 5, Op. 67"                      => "none"
  "Nocturne, Op. 9 No. 2"                       => "none"
  "Symphony, Hob. I:104"                        => "none"
  "Book 1: No. 1 in C, BWV 846"                 => "none"
  "Messiah: I know that my Redeemer liveth"     => "none"
  "Song (arr. I. Stravinsky)"                   => "none"
  "Suite: L'Oiseau"                             => "none"
  "Sonatine: Mouvement vif"                     => "none"
  "Scaramouche: Vif. Très décidé"               => "none"
  "Album: 3 Songs"                              => "none"
  "Overture: 1812"                              => "none"
  "Symphony in Three Movements"                 => "none"
}

fn section_in(title: Str) -> Int? {
  (number, _) = try find_section(Tokens(title))
  number
}

test section_in {
  "Carmen, Acte II"                   => 2
  "Le Sacre du printemps, 1re partie" => 1
  "Symphony No. 5: Part III"          => 3
  "Variations, Op. 35, Book 2"        => none
  "Préludes, Livre I, L. 117"         => none
  "Two Part Inventions"               => none
}

fn book_in(title: Str) -> Int? {
  words = Tokens(title)
  (try find_book(words, catalogs.find_all(words))).numeral.first
}

test book_in {
  "Variations, Op. 35, Book 2"      => 2
  "Préludes, Livre I, L. 117"       => 1
  "Préludes, 2e livre, L. 123"      => 2
  "Préludes, 2e livre L. 123"       => none
  "Variations, Op. 35, Book I & II" => none
  "The Jungle Book"                 => none
}
