const header = "album,track,composer,title,performers,duration\n"

fn mistakes_in(file: Str) -> List<Text> {
  _ = read_tracks(file) catch refused { return refused.mistakes }
  []
}

test "a French export is read, whatever the order of its columns" {
  file = """
    \u{feff}Titre;Durée;Genre;Compositeur;Interprètes;Album;UPC;Disque;Piste;Enregistrement;ISRC;ID
    Boléro;15:02;x; Maurice  Ravel ;"OSM; Charles Dutoit";Ravel;028;2;3/9;12/07/1981;gb-f07-81;A7
    ;;;;;;;;;;;
    """
  expect read_tracks(file) == [
    Track {
      album: Album { title: "Ravel", id: "028" },
      disc: 2,
      number: 3,
      composer: "Maurice Ravel",
      title: "Boléro",
      performers: "OSM; Charles Dutoit",
      seconds: 902,
      year: 1981,
      isrc: "GBF0781",
      id: "A7",
    },
  ]
}

test "a file that isn't UTF-8 is read as Windows-1252" {
  file = concat([header, "A,1,Faur", [0xe9], ",Ch", [0x9c], "ur,P,1:00\n"])
  expect read_tracks(file).map(track => "{track.composer} {track.title}") == ["Fauré Chœur"]
}

test "a nickname's quotes needn't be escaped" {
  expect read_tracks(header + `A,1,C,Sonata "Moonlight",P,1:00`)[0].title == `Sonata "Moonlight"`
}

test "every bad row is reported, and none is skipped" {
  rows = "A,1,C,T,P,1:00\nA,x,C,T,P,1:00\nA,3,C,T,P,\nA,4,C,,P,1:00\nA,5,C,T, Op. 1,P,1:00\n"
  expect mistakes_in(header + rows) == [
    `line 3: the track "x" isn't a number`,
    `line 4: the duration "" isn't a length such as 7:22`,
    "line 5: the title is empty",
    "line 6: it has 7 cells, and the header has 6",
  ]
}

test "a bad header or an open quote is refused" {
  expect mistakes_in("") == ["the file is empty"]
  expect mistakes_in("album,track,composer,title,titre,performers\n") == [
    "two columns give the title",
    "no column gives the duration (call it one of: duration, length, duree)",
  ]
  expect mistakes_in(header + "A,1,C,\"T,P,1:00\n") == ["line 2: a quote isn't closed"]
}

test "any bytes are either read or refused" (bytes: List<u8>) {
  _ = read_tracks(concat([header, bytes])) catch refused {
    expect not refused.mistakes.is_empty()
    return
  }
}
