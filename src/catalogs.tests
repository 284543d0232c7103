// A # comes before the number of a piece.
fn numbers_in(title: Str) -> Text {
  find_all(Tokens(title))
    .map(
      found => "{found.catalog.name} {found.number}{found.piece.map(piece => " #{piece}") else ""}"
    )
    .join(", ")
}

test numbers_in {
  "Symphony No. 5 in C Minor, Op. 67" => "opus 67"
  "Symphonie n°5, opus 67"            => "opus 67"
  "Sonata, Op. 27 No. 2"              => "opus 27 #2"
  "Sonate op.27, n° 2"                => "opus 27 #2"
  "Sonate op. 27/2"                   => "opus 27 #2"
  "Sonata, Op. 27 #2"                 => "opus 27 #2"
  "Sonate op. 27,2"                   => "opus 27 #2"
  "Sonate op. 27,2. I. Adagio"        => "opus 27 #2"
  "Sonate op. 27, 2"                  => "opus 27"
  "Sonate op. 27,2. Allegretto"       => "opus 27"
  "Sonata, Op. 81a"                   => "opus 81a"
  "Nocturne, Op. posth. 72 No. 1"     => "opus 72 #1"
  "Nocturne, Op. posth."              => ""
  "Nocturnes, Op. 9: No. 2"           => "opus 9"
  "Suite BWV1007"                     => "bwv 1007"
  "Minuet, BWV Anh. 114"              => "bwv anh114"
  "Book 1, BWV 846-869"               => "bwv 846-869"
  "Sonata, K. 331/300i"               => "k 331"
  "Sonate KV 331"                     => "k 331"
  "Sonata in D, D. 850"               => "d 850"
  "Sonata in D 1st movement"          => ""
  "Beethoven's 5th"                   => ""
  "Sonata, Hob. XVI:52"               => "hob xvi:52"
  "Sonata, Hob.16/52"                 => "hob xvi:52"
  "Concerto, Hob. VIIb:1"             => "hob viib:1"
  "Concerto, Hob. 7b:1"               => "hob viib:1"
  "Má vlast, JB 1:112"                => "jb i:112"
  "Concerto, H. VIIb:1"               => "h viib:1"
  "Concerto, F. I:22"                 => "f i:22"
  "Symphonie, H. 48: 1. Rêveries"     => "h 48"
  "Sonate en F 1er mouvement"         => ""
  "Songs, arr. F. Liszt:2. Air"       => ""
  "Suite, TWV 55:a2"                  => "twv 55a:2"
  "Suite, TWV 55:A2"                  => "twv 55a+:2"
  "Symphony, MWV N 16"                => "mwv n:16"
  "Concerto, Op. 8 No. 1, RV 269"     => "opus 8 #1, rv 269"
  "La Mer, L. 109"                    => "l 109"
}
