// What's printed for the chosen performance.
import printf
import unicode
import ./lengths
import ./performances { Performance }

// A heading, and then a line for each track in playing order, with the time at which it starts.
pub fn format(chosen: Performance) -> Text {
  entries = chosen.tracks.entries
  album = entries[0].track.album
  heading = [
    "{chosen.work.composer.name}: {chosen.work.title}",
    if chosen.year() is some(year) {
      "{chosen.performers()} ({year})"
    } else {
      chosen.performers()
    },
    if album.id.is_empty() { "Album: {album.title}" } else { "Album: {album.title} ({album.id})" },
    "Length: {lengths.format(chosen.seconds)}",
  ]

  has_ids = entries.any(entry => not entry.track.id.is_empty())
  var rows: List<List<Text>> = [["Start", "Length", "Disc", "Track", "Title"]], start = 0
  if has_ids { rows[0].push("ID") }
  for entry in entries {
    track = entry.track
    var row: List<Text> = [
      lengths.format(start),
      lengths.format(track.seconds),
      "{track.disc}",
      "{track.number}",
      track.title,
    ]
    if not track.id.is_empty() { row.push(track.id) }
    rows.push(row)
    start += track.seconds
  }

  lines = heading.map(line => printf.replace_control_chars(line))
  "{lines.join("\n")}\n\n{unicode.format_table(rows, [:right, :right, :right, :right])}"
}
