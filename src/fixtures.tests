// Tracks for the tests of several modules.
import ./discs
import ./export { Album, Track }
import ./takes { Entry }
import ./tokens

// An album of Beethoven with these titles, numbered from 1, each five minutes long.
pub fn album(name: Str, performers: Str, titles: [Str]) -> List<Track> {
  List.filled_by(titles.size, at => Track {
    album: Album { title: name },
    number: at + 1,
    composer: "Ludwig van Beethoven",
    title: titles[at],
    performers,
    seconds: 300,
  })
}

// An album with these movements of a symphony, such as "I. Allegro | II | Finale".
pub fn symphony(name: Str, performers: Str, movements: Str) -> List<Track> {
  titles = movements.split('|').map(movement => "Symphony No. 5, Op. 67: {movement.trim()}")
  album(name, performers, titles.map(title => title[..]))
}

pub fn entries_of(rows: [Track]) -> List<Entry> {
  tracks = export.without_repeats(rows)
  extents = discs.extents(tracks)
  List.filled_by(tracks.size, at => Entry(tracks[at], extents[at]))
}

pub const loire = "Orchestre de la Loire; Hélène Marchal"

// A work's movements from I on, each nine minutes long, with these guests beside one orchestra and
// its conductor.
pub fn with_guests(work: Str, guests: [Str]) -> List<Track> {
  List.filled_by(guests.size, at => Track {
    album: Album { title: "A" },
    number: at + 1,
    composer: "Ludwig van Beethoven",
    title: "{work}: {tokens.format_roman(at + 1)}.",
    performers: if guests[at].is_empty() { loire } else { "{loire}; {guests[at]}" },
    seconds: 540,
  })
}
