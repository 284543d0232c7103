// What the screen shows, and what each key does.
import extra/term_ui as ui
import extra/tui { Style }
import ./app { App, Level, Row }
import ./lengths
import ./performances { Performance }
import ./recordings { Recording }

const bold = Style { bold: true }
const muted = Style { dim: true }
const warning = Style { color: :yellow }

// What a row shows in one column.
table Column   | title: Str   | width: ui.Length | align: ui.Align {
  composer     | "Composer"   | :weighted(1)     | :left
  work         | "Work"       | :weighted(3)     | :left
  performers   | "Performers" | :weighted(2)     | :left
  work_count   | "Works"      | :fixed(6)        | :right
  complete     | "Complete"   | :fixed(10)       | :right
  length_range | "Length"     | :fixed(14)       | :right
  year         | "Year"       | :fixed(4)        | :right
  albums       | "Albums"     | :fixed(6)        | :right
  length       | "Length"     | :fixed(7)        | :right
  status       | ""           | :fixed(11)       | :right
}

fn columns_of(app: App) -> List<Column> {
  match app.level() {
    :composers => [:composer, :work_count, :complete, :length_range]
    :works => [:work, :complete, :length_range]
    :performances => [:performers, :year, :albums, :length, :status]
  }
}

// This runs again after every key, so it only changes the state inside a handler.
pub fn show(edit app: App) {
  ui.column(padding: (1, 0), () => {
    ui.label(breadcrumb(app), style: bold)
    ui.separator()
    listing(edit app)
    if app.level() is :performances and app.selected_recordings() is [recording] {
      track_list(recording, app.edition)
    }

    ui.key_help()
  })

  handle_keys(edit app)
}

fn handle_keys(edit app: App) {
  if app.level() is :performances {
    has_reissues = app.selected_recordings().any(recording => recording.editions.size > 1)
    if has_reissues and ui.is_pressed(:char('a'), help: "album") { app.show_next_edition() }
  } else if ui.is_pressed(:enter, help: "open") or ui.is_pressed(:right) {
    app.descend()
  }

  if app.scope is not :library and (ui.is_pressed(:left, help: "back") or ui.is_pressed(:escape)) {
    app.ascend()
  }

  if ui.is_pressed(:char('q'), help: "quit") { ui.quit() }
}

fn breadcrumb(app: App) -> Text {
  match app.scope {
    :library => "All composers"
    :composer(composer) => composer.name
    :work(work) => "{work.composer.name} › {work.title}"
  }
}

fn listing(edit app: App) {
  if app.rows.value.is_empty() {
    ui.text("The export has no tracks.", style: warning)
    return ui.spacer()
  }

  columns = columns_of(app)
  headings =
    columns.map(each => ui.TableColumn { title: each.title, width: each.width, align: each.align })
  selected = ui.table_list(
    "{app.level()}",
    headings,
    app.rows.value.size,
    app.selected,
    (row, column) => {
      found = app.recordings_of(app.rows.value[row])
      style = if found.any(each => each.editions[0].is_complete) { Style {} } else { muted }
      edition = found[0].editions[if row == app.selected { app.edition } else { 0 }]
      ui.label(cell(columns[column], found, edition), style: style, align: columns[column].align)
    },
  )
  app.select(selected)
}

// `edition` is one of the first recording's.
fn cell(column: Column, found: [Recording], edition: Performance) -> Text {
  match column {
    :composer => edition.work.composer.name
    :work => edition.work.title
    :performers => edition.performers()
    :work_count => "{found.chunks_by(each => each.editions[0].work.id).size}"
    :complete => "{complete_lengths(found).size}"
    :length_range => length_range(complete_lengths(found))
    :year => if edition.year() is some(year) { "{year}" } else { "" }
    :albums => "{found[0].editions.size}"
    :length => lengths.format(edition.seconds)
    :status => if edition.is_complete { "complete" } else { "incomplete" }
  }
}

fn complete_lengths(found: [Recording]) -> List<Int> {
  found.filter_map(each => if each.editions[0].is_complete {
    each.editions[0].seconds
  } else {
    none
  })
}

fn length_range(seconds: [Int]) -> Text {
  (some(shortest), some(longest)) = (seconds.min(), seconds.max()) else return ""
  if shortest == longest { return lengths.format(longest) }
  "{lengths.format(shortest)}–{lengths.format(longest)}"
}

fn track_list(recording: Recording, position: Size) {
  edition = recording.editions[position]
  entries = edition.tracks.entries
  count = if recording.editions.size > 1 {
    " ({position + 1} of {recording.editions.size})"
  } else {
    ""
  }

  ui.panel(
    "Album{count}: {entries[0].track.album.title}",
    height: :percent(45),
    padding: (1, 0),
    () => {
      if edition.flaw() is some(flaw) { ui.label("Incomplete: {flaw}", style: warning) }
      ui.label(edition.performers(), style: bold)
      for entry in entries {
        ui.row(gap: 2, () => {
          ui.label("{entry.track.disc}-{entry.track.number.zero_pad(2)}", style: muted)
          ui.label(entry.track.title, width: :fill)
          ui.label(lengths.format(entry.track.seconds))
        })
      }
    },
  )
}
