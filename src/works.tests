const header = "composer,work,movements,shortest\n"

fn mistakes_in(file: [u8]) -> List<Text> {
  list = read_list(file) catch refused { return refused.mistakes }
  sheets.refusal(list.mistakes).mistakes
}

test "a row has names for its composer, its work and its movements" {
  row = "Bach = J.S. Bach,Suite=Partita,Prélude | * Menuets = Menuet I + Menuet II,16:30"
  expect read_list(header + row).rows == [
    Row {
      line: 2,
      composers: ["Bach", "J.S. Bach"],
      titles: ["Suite", "Partita"],
      movements: [
        Movement { names: ["Prélude"], ways: [[key_of("Prelude")]] },
        Movement {
          names: ["Menuets", "Menuet I + Menuet II"],
          ways: [[key_of("Menuets")], [key_of("Menuet I"), key_of("Menuet II")]],
          is_played_alone: true,
        },
      ],
      shortest_seconds: 990,
    },
  ]
}

test "a count is from 1 to 200" {
  count = each(1, 4, 200)
  expect read_list(header + "C,W,{count},").rows[0].movements.size == count
  bad = each("0", "201", "-1", "2.5", "*4", "", "99999999999999999999")
  expect mistakes_in(header + "C,W,{bad},")
    == ["line 2: the movements \"{bad}\" aren't a count from 1 to 200, or names"]
}

test parse_minutes {
  "58"                  => 3480
  "57:59"               => 3479
  "12:3"                => 723
  "0"                   => 0
  "1h05"                => none
  "1:05:00"             => none
  "4:60"                => none
  "4:005"               => none
  "4.5"                 => none
  "-4"                  => none
  "4:"                  => none
  ":45"                 => none
  "9223372036854775807" => none
}

test "no name may be empty" {
  (row, what) = each(
    (",W,1,", "composer"),
    ("C =,W,1,", "composer"),
    ("C, ,1,", "work"),
    ("C,= W,1,", "work"),
    ("C,W,Air | | Gigue,", "movement"),
    ("C,W,Air |,", "movement"),
    ("C,W,Air | *,", "movement"),
    ("C,W,Air | ?,", "movement"),
    ("C,W,Air =,", "movement"),
    ("C,W,Airs = Air I +,", "movement"),
  )
  expect mistakes_in(header + row) == ["line 2: a {what}'s name is empty"]
}

test "only the shortest length's column may be missing" {
  expect read_list("Oeuvre\tNotes\tMouvements\tCompositeur\nW\tx\t1\tC").rows
    == read_list(header + "C,W,1,").rows
  expect mistakes_in("composer,work,shortest\nC,W,4")
    == ["no column gives the movements (call it one of: movements, mouvements)"]
}

test "a stray quote doesn't swallow the rows after it" {
  expect mistakes_in(header + "C,\"Eroica,4,\nC,Air,1,\nC,Single 12\",1,\n")
    == ["line 2: a quote isn't closed before the next work"]
}

test "a name matches in full, except for case, accents and punctuation" {
  expect key_of("De l'aube à midi") == key_of("DE L’AUBE, A MIDI")
  expect key_of("Golliwogg's Cake-walk") == key_of("Golliwoggs Cakewalk")
  expect key_of("Menuet Ⅱ") == key_of("Menuet II")
  expect key_of("Allegro") != key_of("Allegro molto")
  expect key_of("Menuet I-II") != key_of("Menuet III")
  expect key_of("Prelude in C♯") != key_of("Prelude in C")
}

test "any bytes are either read or refused" (bytes: List<u8>) {
  _ = mistakes_in(concat([header, each("", "C,W,", "C,W,1,"), bytes]))
}
