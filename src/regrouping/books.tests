// A book doesn't imply the books before it, but all those that the library shows are needed.
import ../export { Track }
import ../fixtures { nine_minute_album, numbered, offers, verdicts, works_in }
import ../library
import ../search
import ../titles

test "a second book is a whole work, and says which book it is" {
  first = nine_minute_album("A", numbered("Préludes, L. 123, Livre II", 12))
  second = nine_minute_album("B", numbered("Préludes, Livre II, L. 123", 12))
  expect offers(first + second, 108m).lengths() == ["A 108:00", "B 108:00"]
  expect works_in(first + second) is [name] and name.contains("Livre II")
  expect offers(first, 108m).lengths() == ["A 108:00"]
  expect works_in(first) == ["Préludes, L. 123, Livre II"]
  expect works_in(second) == ["Préludes, Livre II, L. 123"]
}

test "a second book isn't whole beside a first, and a second act never is" {
  [first, second] = ["I", "II"].map(book => numbered("Paganini Variations, Op. 35, Book {book}", 3))
    else panic("there are two books")
  expect offers(nine_minute_album("A", first + second) + nine_minute_album("B", second), 60m)
      .lengths()
    == ["A 54:00"]
  expect verdicts(nine_minute_album("A", numbered("Die Walküre, WWV 86B, Act II", 3)))
    == ["lacks 1/I"]
}

// # is the book.
const ways_to_write_a_book = [
  "Studies, Op. 1, Book #",
  "Studies, Book #, Op. 1",
  "Studies, Op. 1: Livre #",
  "Studies (Heft #), Op. 1",
]

// The tracks of each book. The last style has a whole book in one track.
const book_styles: List<List<Text>> = [
  [": I.", ": II."],
  [": Theme", ": Fugue"],
  [": Air #", ": Gigue #"],
  [""],
]

test "an album is complete exactly when it has every book that the library shows" (
  albums: List<(u8, u8)>,
  style: u8,
) {
  drawn = albums.first_items(3).map(((bits, way)) => {
    ([1, 2, 4].filter(book => ((1 + bits % 7) & book) != 0), way % ways_to_write_a_book.size)
  })

  var tracks = List<Track>()
  for at, (books, way) in drawn {
    written = books.flat_map(
      book => book_styles[style % book_styles.size].map(
        piece => "{ways_to_write_a_book[way]}{piece}".replace("#", "{book}")
      )
    )
    tracks.append(nine_minute_album("{at}", written))
  }

  shown = Set.of(drawn.flat_map(each => each.0)).keys().sorted()
  found = library.regroup(tracks)
  expect found.map(each => each.is_complete) == drawn.map(each => each.0 == shown)
  for performance in found {
    name = performance.work.title
    expect performance.work.id == 0
    if shown is [book] {
      expect ways_to_write_a_book.any(way => {
        titles.plain_words(way.replace("#", "{book}")) == titles.plain_words(name)
      })

      expect search.matches(performance, search.keywords(name))
    } else {
      expect name == "Studies, Op. 1"
    }
  }
}

test "any sign of another book keeps the first from being whole" {
  first = nine_minute_album("A", numbered("Studies, Op. 1, Book I", 2))
  other = each(
    nine_minute_album("B", [
      "Studies, Op. 1, Book II" + each("", ": II.", ": III.", ": Fugue", " (extrait)"),
    ]),
    nine_minute_album("Studies, Op. 1, Book II", ["I.", "II."]),
  )
  expect offers(first + other, 60m).is_empty()
}

test "an album needn't say which book its pieces are in" {
  work = each("Studies, Op. 1, Book #", "Studies, Book #, Op. 1")
  (first, second) = each(("1", "2"), ("2", "2"))
  (one, other) = each(("I.", "II."), ("Air", "Gigue"))
  tracks = nine_minute_album("A", [
    "{work.replace("#", first)}: {one}",
    "{work.replace("#", second)}: {other}",
  ]) + nine_minute_album("B", ["Studies, Op. 1: {one}", "Studies, Op. 1: {other}"])
  expect verdicts(tracks) == ["complete", "complete"]
}

test "books that don't share a catalog number are works of their own" {
  (first, second) = each(("", ""), (", L. 117", ", L. 123"))
  written = numbered("Préludes{first}, Livre I", 2) + numbered("Préludes{second}, Livre II", 2)
  expect works_in(nine_minute_album("A", written))
    == ["Préludes{first}, Livre I", "Préludes{second}, Livre II"]
  expect verdicts(nine_minute_album("A", written)) == ["complete", "complete"]
}
