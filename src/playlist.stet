// What's printed for the chosen performance.
import printf
import unicode
import ./export { Track }
import ./lengths
import ./performances { Performance }
import ./takes { Entry }

// A heading, and then a line for each track in playing order, with the time at which it starts.
pub fn format(chosen: Performance) -> Text {
  claim result.ends_with(unicode.format_table(rows_of(chosen.tracks.entries), alignments))

  "{heading_of(chosen)}\n\n{unicode.format_table(rows_of(chosen.tracks.entries), alignments)}"
}

const alignments: List<unicode.Align> = [:right, :right, :right, :right]

fn heading_of(chosen: Performance) -> Text {
  album = chosen.tracks.entries[0].track.album
  lines = [
    "{chosen.work.composer.name}: {chosen.work.title}",
    if chosen.year() is some(year) {
      "{chosen.performers()} ({year})"
    } else {
      chosen.performers()
    },
    if album.id.is_empty() { "Album: {album.title}" } else { "Album: {album.title} ({album.id})" },
    "Length: {lengths.format(chosen.seconds)}",
  ]

  lines.map(line => printf.replace_control_chars(line)).join("\n")
}

fn rows_of(entries: [Entry]) -> List<List<Text>> {
  // Below the columns' titles, each track has one row, in order, and starts as the one before it
  // ends.
  claim result.size == 1 + entries.size
  claim every at, entry in entries {
    any start: Int {
      start == entries[..at].sum(earlier => earlier.track.seconds)
        and result[1 + at] == row_of(entry.track, start)
    }
  }

  var rows: List<List<Text>> = [["Start", "Length", "Disc", "Track", "Title"]], start = 0
  if entries.any(entry => not entry.track.id.is_empty()) { rows[0].push("ID") }
  for at, entry in entries {
    invariant rows.size == 1 + at and start == entries[..at].sum(earlier => earlier.track.seconds)
    invariant every done in 0..at {
      any time: Int {
        time == entries[..done].sum(earlier => earlier.track.seconds)
          and rows[1 + done] == row_of(entries[done].track, time)
      }
    }

    rows.push(row_of(entry.track, start))
    start += entry.track.seconds
  }

  rows
}

fn row_of(track: Track, start: Int) -> List<Text> {
  // It says where to find the track, and how long it is.
  claim result.size == if track.id.is_empty() { 5 } else { 6 }
  claim result[0] == lengths.format(start) and result[1] == lengths.format(track.seconds)
  claim result[2] == "{track.disc}" and result[3] == "{track.number}" and result[4] == track.title
  claim track.id.is_empty() or result[5] == track.id

  var row: List<Text> = [
    lengths.format(start),
    lengths.format(track.seconds),
    "{track.disc}",
    "{track.number}",
    track.title,
  ]
  if not track.id.is_empty() { row.push(track.id) }
  row
}
