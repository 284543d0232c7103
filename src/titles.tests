fn parts_of(written: Str) -> Text {
  title = parse(written, "Johann Sebastian Bach")
  "{title.work} | {title.numeral?.first else 0} | {title.name}"
}

test parts_of {
  "Suite No. 1, BWV 1007: II. Allemande"        => "Suite No. 1, BWV 1007 | 2 | Allemande"
  "Suite n° 1 – 2. Allemande"                   => "Suite n° 1 | 2 | Allemande"
  "Suite n° 1 (2e mouvement)"                   => "Suite n° 1 | 2 | "
  "Suite No. 1: Ⅱ. Allemande"                   => "Suite No. 1 | 2 | Allemande"
  "J.S. Bach: Suite No. 1: Allemande"           => "Suite No. 1 | 0 | Allemande"
  "Suite: II. Air (2015 Remaster) [Live]"       => "Suite | 2 | Air"
  "Suite: II. Air - Remastered 2015"            => "Suite | 2 | Air"
  "Suite (Live): II. Air (Lento)"               => "Suite | 2 | Air (Lento)"
  "Toccata and Fugue, BWV 565"                  => "Toccata and Fugue, BWV 565 | 0 | "
  "Book 1: Prelude in C, BWV 846"               => "Book 1: Prelude in C, BWV 846 | 0 | "
  "Oratorio, BWV 248, Part II: No. 10 Sinfonia" => "Oratorio, BWV 248 | 10 | Sinfonia"
  "Oratorio, Part II: Sinfonia"                 => "Oratorio | 0 | Part II: Sinfonia"
  "Après-midi"                                  => "Après-midi | 0 | "
}

test "remarks say which occasion it was, and whether it's only an excerpt" {
  expect parse("Boléro (Live, 1962) (Remastered)", "").occasion == "live 1962"
  expect parse("Boléro - Live in Paris, Pleyel / 1974", "").occasion == "live in paris pleyel 1974"
  expect parse("Boléro - en public", "").occasion == "en public"
  expect parse(each("Boléro (extrait)", "Boléro, excerpt", "Boléro: Applause"), "").is_excerpt
  expect not parse("Symphony: IV. Finale (with applause)", "").is_excerpt
}

test "the album names the work if the title doesn't" {
  track = Track {
    album: export.Album { title: "La Mer" },
    number: 2,
    composer: "Debussy",
    title: "II. Jeux de vagues",
    performers: "",
    seconds: 400,
  }

  expect of_track(track).work == "La Mer"
}

const fragments = [
  "Op", "BWV", "Hob", "TWV", "No", "n°", "I", "IV", "IVb", "é", "a", "1", "2", "1000", "Act", "Mvt",
  "Live", "extrait", "rec", "Take", "1946", "Var", "JB", "F", "#", ".", ",", ":", "-", "–", "/",
  "&", "(", ")", "[", "]", " ", " ", " - ", ": ",
]

test "any text can be taken apart" (text: Text) { _ = parse(text, "") }

test "any jumble of a title's parts can be taken apart" (choices: List<u8>) {
  written = choices.map(choice => fragments[choice % fragments.size].text()).join("")
  _ = parse(written, "", Hints { is_one_of_several: each(false, true) })
}

const songs = [
  "I know that my Redeemer liveth",
  "I feel pretty",
  "I got plenty o' nuttin'",
  "I loves you, Porgy",
  "I was glad",
  "I am the very model",
  "I attempt from love's sickness",
  "I will give my love an apple",
  "I have trod the upward slope",
  "I bought me a cat",
  "If music be the food of love",
]

test "capitals never turn a song's words into a numeral" {
  start = each("Songs: ", "Songs - ", "Songs: 4. Air: ", "Songs, Part III: No. 4 Air: ")
  song = each(songs)
  capitals = song.words().map(word => word[..1].upper_ascii() + word[1..]).join(" ")
  expect parse(start + capitals, "").numeral == parse(start + song, "").numeral
}

fn unmarked(written: Str) -> Text {
  title = parse(written, "", Hints { is_one_of_several: true })
  "{title.work} | {title.mark}"
}

test unmarked {
  "Berceuse (1946), Op. 57"        => "Berceuse, Op. 57 | 1946"
  "Berceuse [Take 2] (1844-1845)"  => "Berceuse | take 2 1844 1845"
  "Berceuse (Op. 57, 1946)"        => "Berceuse (Op. 57) | 1946"
  "Berceuse (1946, Paris)"         => "Berceuse (Paris) | 1946"
  "Berceuse (Paris, 1946, Pleyel)" => "Berceuse (Paris, Pleyel) | 1946"
  "Berceuse (Live, 1946)"          => "Berceuse | "
  "Overture 1812 (BWV 1007)"       => "Overture 1812 (BWV 1007) | "
  "(1946)"                         => "(1946) | "
}
