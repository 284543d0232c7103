const header = "album,track,composer,title,performers,duration\n"

fn mistakes_in(file: [u8]) -> List<Text> {
  _ = read_tracks(file) catch refused { return refused.mistakes }
  []
}

test "a French export is read, whatever the order of its columns" {
  file = """
    \u{feff}Titre;Durée;Genre;Compositeur;Interprètes;Album;UPC;Disque;Piste;Enregistrement;ISRC;ID
    Boléro;15:02;x; Maurice  Ravel ;"OSM; Charles Dutoit";Ravel;028;2;3/9;12/07/1981;gb-f07-81;A7
    ;;;;;;;;;;;
    """
  expect read_tracks(file) == [
    Track {
      album: Album { title: "Ravel", id: "028" },
      disc: 2,
      number: 3,
      composer: "Maurice Ravel",
      title: "Boléro",
      performers: "OSM; Charles Dutoit",
      seconds: 902,
      year: 1981,
      isrc: "GBF0781",
      id: "A7",
    },
  ]
}

test "a file that isn't UTF-8 is read as Windows-1252" {
  file = concat([header, "A,1,Faur", [0xe9], ",Ch", [0x9c], "ur,P,1:00\n"])
  expect read_tracks(file).map(track => "{track.composer} {track.title}") == ["Fauré Chœur"]
}

test "a nickname's quotes needn't be escaped" {
  expect read_tracks(header + `A,1,C,Sonata "Moonlight",P,1:00`)[0].title == `Sonata "Moonlight"`
}

test "every bad row is reported, and none is skipped" {
  rows = "A,1,C,T,P,1:00\nA,x,C,T,P,1:00\nA,3,C,T,P,\nA,4,C,,P,1:00\nA,5,C,T, Op. 1,P,1:00\n"
  expect mistakes_in(header + rows) == [
    `line 3: the track "x" isn't a number`,
    `line 4: the duration "" isn't a length such as 7:22`,
    "line 5: the title is empty",
    "line 6: it has 7 cells, and the header has 6",
  ]
}

test "a bad header or an open quote is refused" {
  expect mistakes_in("") == ["the file is empty"]
  expect mistakes_in("album,track,composer,title,titre,performers\n") == [
    "two columns give the title",
    "no column gives the duration (call it one of: duration, length, duree)",
  ]
  expect mistakes_in(header + "A,1,C,\"T,P,1:00\n") == ["line 2: a quote isn't closed"]
}

test "any bytes are either read or refused" (bytes: List<u8>) {
  _ = read_tracks(concat([header, bytes])) catch refused {
    expect not refused.mistakes.is_empty()
    return
  }
}

test "a stray quote doesn't swallow the rows after it" {
  between = each("", "A,2,C,Air,P,2:00\n", "\n")
  file = header + "A,1,C,\"Eroica,P,1:00\n{between}A,3,C,Single 12\",P,3:00\n"
  expect mistakes_in(file.replace("\n", each("\n", "\r\n")))
    == ["line 2: a quote isn't closed before the next track"]
}

test "commas in the cells don't hide that semicolons separate them" {
  row = "A;1;C;\"a,b,c,d,e,f\ng,h,i,j,k,l\";P;1\n"
  quoted = "\"Air\";\"0\";\"C\";\"a,b,c,d,e,f\ng,h,i,j,k,l\";\"Air\";\"1\"\n"
  expect read_tracks(header.replace(",", ";") + each(row, quoted).repeat(2)).size == 2
}

// Each is a cell's text, and how it's read.
const awkward_cells = [
  ("Air", "Air"),
  ("\"Eroica\"", "\"Eroica\""),
  ("12\"", "12\""),
  ("a, b; c\td", "a, b; c d"),
  ("Rey, ténor\nAx, piano", "Rey, ténor Ax, piano"),
  ("first\r\nsecond", "first second"),
  ("a,b,c,d,e,f\ng,h,i,j,k,l", "a,b,c,d,e,f g,h,i,j,k,l"),
]

test "every row is read as one track, whatever its cells hold" (
  rows: List<(u8, u8, u8, TrackSeconds)>,
  style: u8,
) {
  separator = [",", ";", "\t"][style % 3]
  var file = header.replace(",", separator), expected = List<Track>()
  for number, (first, second, third, seconds) in rows {
    [album, title, performers] = [first, second, third].map(
      drawn => awkward_cells[drawn % awkward_cells.size]
    ) else panic("three were drawn")
    cells: List<Text> = [album.0, "{number}", "C", title.0, performers.0, "{seconds}"]
    file.add(cells.map(cell => "\"" + cell.replace("\"", "\"\"") + "\"").join(separator) + "\n")
    expected.push(Track {
      album: Album { title: album.1 },
      number,
      composer: "C",
      title: title.1,
      performers: performers.1,
      seconds,
    })
  }

  expect read_tracks(file) == expected
}

test "a date with no year is refused, since the year tells performances apart" {
  expect mistakes_in(header.replace("\n", ",recorded\n") + "A,1,C,T,P,1:00,29/03/74")
    == [`line 2: the recording date "29/03/74" has no year`]
}

// Each is a cell's bytes, and how it's read.
const encoded_cells: List<(List<u8>, Text)> = [
  (concat(["Air"]), "Air"),
  (concat(["Dvořák à Noël"]), "Dvořák à Noël"),
  (concat(["Åse\u{a0}: Chœur"]), "Åse : Chœur"),
  (concat(["Ã©"]), "Ã©"),
  (concat(["Faur", [0xe9]]), "Fauré"),
  (concat([[0x9c, 0x85, 0x80, 0xff]]), "œ…€ÿ"),
  (concat([[0xc3]]), "Ã"),
  (concat([[0xa9]]), "©"),
  (concat(["é,;\t\"\n", [0xe9]]), "Ã©,; \" é"),
]

test "each cell is read by its own bytes, whatever the others hold" (
  rows: List<(u8, u8, u8)>,
  style: u8,
  has_mark: Bool,
) {
  separator = [",", ";", "\t"][style % 3]
  accents = [concat(["é"]), concat([[0xe9]])]
  var file = concat([if has_mark { "\u{feff}" } else { "" }]), expected = List<List<Text>>()
  file.extend(
    "Durée,Titre,Interpr#tes,Album,Piste,Compositeur\n"
      .replace(",", separator).bytes
      .replace("é", accents[style / 3 % 2])
      .replace("#", accents[style / 6 % 2])
  )
  for (first, second, third) in rows {
    cells = [first, second, third].map(drawn => encoded_cells[drawn % encoded_cells.size])
    quoted = cells.map(cell => concat(["\"", cell.0.replace("\"", "\"\""), "\""]))
    file.extend(concat(["60", separator, quoted.join(separator), "{separator}1{separator}C\n"]))
    expected.push(cells.map(cell => cell.1))
  }

  expect read_tracks(file).map(track => [track.title, track.performers, track.album.title].list())
    == expected
}

test "a blank row and a stray quote are noticed in either encoding" {
  spaces = [concat(["\u{a0}"]), concat([[0xa0]])]
  (one, other) = (each(spaces), each(spaces))
  expect read_tracks(concat([header, one, ",", other, ",,,,\n"])).is_empty()
  rows = concat(["A,1,C,\"Eroica,P,1:00", one, "\n", one, "\nA,2,C,12\",P,3:00", other, "\n"])
  expect mistakes_in(concat([header, rows.replace("Eroica", concat(["Eroica", other]))]))
    == ["line 2: a quote isn't closed before the next track"]
}
