// Tracks for the tests of several modules, and short ways to say what becomes of them.
import ./discs
import ./entries { Entry }
import ./export { Album, Track }
import ./lengths { Gap }
import ./library
import ./performances { Performance }
import ./recordings
import ./sheets { Sheet }
import ./slots
import ./tokens
import ./works

// An album of Beethoven with these titles, numbered from 1, each five minutes long.
pub fn album(name: Str, performers: Str, titles: [Str]) -> List<Track> {
  List.filled_by(titles.size, at => Track {
    album: Album { title: name },
    number: at + 1,
    composer: "Ludwig van Beethoven",
    title: titles[at],
    performers,
    seconds: 300,
  })
}

// An album with these movements of a symphony, such as "I. Allegro | II | Finale".
pub fn symphony(name: Str, performers: Str, movements: Str) -> List<Track> {
  titles = movements.split('|').map(movement => "Symphony No. 5, Op. 67: {movement.trim()}")
  album(name, performers, titles.map(title => title[..]))
}

pub fn entries_of(rows: [Track]) -> List<Entry> {
  tracks = export.without_repeats(rows)
  extents = discs.extents(tracks)
  List.filled_by(tracks.size, at => Entry(tracks[at], extents[at]))
}

pub const loire = "Orchestre de la Loire; Hélène Marchal"

// A work's movements from I on, each nine minutes long, with these guests beside one orchestra and
// its conductor.
pub fn with_guests(work: Str, guests: [Str]) -> List<Track> {
  List.filled_by(guests.size, at => Track {
    album: Album { title: "A" },
    number: at + 1,
    composer: "Ludwig van Beethoven",
    title: "{work}: {tokens.format_roman(at + 1)}.",
    performers: if guests[at].is_empty() { loire } else { "{loire}; {guests[at]}" },
    seconds: 540,
  })
}

// The station's list, with these rows below its header.
pub fn list_of(rows: Str) -> Sheet<works.Row> {
  works.read_list("composer,work,movements,shortest\n{rows}")
}

// An album with performers of its own. Its tracks are written as "I. Allegro 14:00 | II", and last
// five minutes unless they say. Each title follows `work` and a colon, if there's a work.
pub fn issue(name: Str, composer: Str, work: Str, written: Str) -> List<Track> {
  parts = written.split('|').map(part => part.trim().text())
  List.filled_by(parts.size, at => {
    (before, last) = parts[at].cut_last(' ')
    length = if last is some(clock) and clock.has(':') { lengths.parse(clock) } else { none }
    title = if length is none { parts[at][..] } else { before }
    Track {
      album: Album { title: name },
      number: at + 1,
      composer,
      title: if work.is_empty() { title.text() } else { "{work}: {title}" },
      performers: "Orchestra {name}; Chef{name}",
      seconds: length else 300,
    }
  })
}

pub const fifth = "Symphony No. 5, Op. 67"

// An album with performers of its own, whose tracks last nine minutes each.
pub fn nine_minute_album(name: Str, written: [Text]) -> List<Track> {
  tracks = album(name, "Players of {name}", written.map(title => title[..]))
  tracks.map(track => Track { ..track, seconds: 540 })
}

// The titles of a work's movements, from I on.
pub fn numbered(work: Str, count: Size) -> List<Text> {
  List.filled_by(count, at => "{work}: {tokens.format_roman(at + 1)}.")
}

// Albums A to G, which cut Beethoven's Ninth in seven ways.
pub fn ninths() -> List<Track> {
  work = "Symphony No. 9, Op. 125"
  start = "I 14:00 | II 14:00 | III 14:00"
  issue("A", "Beethoven", work, "{start} | IVa. 7:00 | IVb. 18:00")
    + issue("B", "Beethoven", work, "{start} | IVa. 8:00 | IVb. 8:00 | IVc. 8:00")
    + issue("C", "Beethoven", work, "{start} | IVa. 20:00")
    + issue("D", "Beethoven", work, "{start} | IV 17:00 | V 9:00")
    + issue("E", "Beethoven", work, "{start} | IV 15:59")
    + issue("F", "Beethoven", work, "{start} | IV 22:00")
    + issue("G", "Beethoven", "", "{work} 58:00")
}

// Each performance's flaw, or "complete".
pub fn verdicts(tracks: List<Track>) -> List<Text> {
  library.regroup(tracks).map(each => each.flaw() else "complete")
}

pub fn verdict_beside_a_whole_one(movements: Str) -> Text {
  verdicts(symphony("A", "P", "I | II | III | IV") + symphony("B", "P", movements))[1]
}

// The name of each work.
pub fn works_in(tracks: List<Track>) -> List<Text> {
  library.regroup(tracks).chunks_by(each => each.work.id).map(of_work => of_work[0].work.title)
}

// Each performance's album, and its length if it's complete, or else its flaw.
pub fn verdicts_with(rows: Str, tracks: List<Track>) -> List<Text> {
  library.regroup(tracks, list_of(rows)).map(each => {
    "{album_of(each)} {each.flaw() else lengths.format(each.seconds)}"
  })
}

pub fn album_of(performance: Performance) -> Text {
  performance.tracks.entries[0].track.album.title
}

// Each album's performance that's offered for a slot.
pub type Offers { all: List<Frozen<Performance>> }

// `rows` are those of the station's list.
pub fn offers(tracks: List<Track>, slot: Duration, rows: Str = "", gap: Gap = 0) -> Offers {
  all = recordings.fold(library.regroup(tracks, list_of(rows)))
  Offers { all: slots.narrow(all, slot.seconds(), gap).flat_map(offer => offer.editions) }
}

pub fn Offers.is_empty(self) -> Bool { @all.is_empty() }

pub fn Offers.albums(self) -> List<Text> { @all.map(each => album_of(each)) }

// Each one's album and length, as in "A 25:00".
pub fn Offers.lengths(self) -> List<Text> {
  @all.map(each => "{album_of(each)} {lengths.format(each.seconds)}")
}

// Each one's work, album, length and track numbers, as in "Suite: Finale @A 25:00 4,5".
pub fn Offers.details(self) -> List<Text> {
  @all.map(each => {
    numbers = each.tracks.entries.map(entry => "{entry.track.number}").join(",")
    "{each.work.title} @{album_of(each)} {lengths.format(each.seconds)} {numbers}"
  })
}
