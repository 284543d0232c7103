// What's printed for the chosen performance.
import printf
import unicode
import ./entries { Entry }
import ./export { Track }
import ./lengths { Gap }
import ./performances { Performance }

// A heading, and then a line for each track in playing order, with the time at which it starts.
pub fn format(chosen: Performance, gap: Gap = 0) -> Text {
  claim result.ends_with(unicode.format_table(rows_of(chosen.tracks.entries, gap), alignments))

  rows = rows_of(chosen.tracks.entries, gap)
  "{heading_of(chosen, gap)}\n\n{unicode.format_table(rows, alignments)}"
}

const alignments: List<unicode.Align> = [:right, :right, :right, :right]

fn heading_of(chosen: Performance, gap: Gap) -> Text {
  album = chosen.tracks.entries[0].track.album
  var lines: List<Text> = [
    "{chosen.work.composer.name}: {chosen.work.title}",
    if chosen.year() is some(year) {
      "{chosen.performers()} ({year})"
    } else {
      chosen.performers()
    },
    if album.id.is_empty() { "Album: {album.title}" } else { "Album: {album.title} ({album.id})" },
    "Length: {lengths.format(chosen.seconds_on_air(gap))}",
  ]
  if gap != 0 and chosen.tracks.entries.size > 1 { lines.push("Gap: {gap} s") }

  lines.map(line => printf.replace_control_chars(line)).join("\n")
}

// The first track starts at 0:00, and each later one starts the gap after the one before it ends.
pub spec fn start_of(entries: [Entry], at: Int, gap: Gap) -> Int {
  require 0 <= at <= entries.size

  if at == 0 {
    0
  } else {
    start_of(entries, at - 1, gap) + entries[at - 1].track.seconds + gap
  }
}

// The length that's printed, and that has to fit the time left, is when the last track ends.
pub proof fn last_track_ends_on_time(chosen: Performance, gap: Gap) {
  require chosen.tracks.entries.size > 0
  claim chosen.tracks.entries.last() is some(last)
    and start_of(chosen.tracks.entries, chosen.tracks.entries.size - 1, gap) + last.track.seconds
      == chosen.seconds_on_air(gap)

  start_is_a_sum(chosen.tracks.entries, chosen.tracks.entries.size, gap)
}

// A track starts after all of the tracks before it, and a gap for each of them.
proof fn start_is_a_sum(entries: [Entry], at: Int, gap: Gap) {
  require 0 <= at <= entries.size
  claim start_of(entries, at, gap) == entries[..at].sum(earlier => earlier.track.seconds) + gap * at

  if at > 0 { start_is_a_sum(entries, at - 1, gap) }
}

fn rows_of(entries: [Entry], gap: Gap) -> List<List<Text>> {
  // Below the columns' titles, each track has one row, in order, with its start.
  claim result.size == 1 + entries.size
  claim every at, entry in entries {
    any start: Int {
      start == start_of(entries, at, gap) and result[1 + at] == row_of(entry.track, start)
    }
  }

  var rows: List<List<Text>> = [["Start", "Length", "Disc", "Track", "Title"]], start = 0
  if entries.any(entry => not entry.track.id.is_empty()) { rows[0].push("ID") }
  for at, entry in entries {
    invariant rows.size == 1 + at and start == start_of(entries, at, gap)

    rows.push(row_of(entry.track, start))
    start += entry.track.seconds + gap
  }

  rows
}

fn row_of(track: Track, start: Int) -> List<Text> {
  // It says where to find the track, and how long it is.
  claim result.size == if track.id.is_empty() { 5 } else { 6 }
  claim result[0] == lengths.format(start) and result[1] == lengths.format(track.seconds)
  claim result[2] == "{track.disc}" and result[3] == "{track.number}" and result[4] == track.title
  claim track.id.is_empty() or result[5] == track.id

  var row: List<Text> = [
    lengths.format(start),
    lengths.format(track.seconds),
    "{track.disc}",
    "{track.number}",
    track.title,
  ]
  if not track.id.is_empty() { row.push(track.id) }
  row
}
