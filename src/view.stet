// What the screen shows, and what each key does.
import extra/term_ui as ui
import extra/tui { Style }
import ./app { App }
import ./lengths { Gap }
import ./performances { Performance }
import ./recordings { Recording }
import ./slots { Reading }

const bold = Style { bold: true }
const muted = Style { dim: true }
const accent = Style { color: :green, bold: true }
const warning = Style { color: :yellow }

// What a row shows in one column.
table Column   | title: Str   | width: ui.Length | align: ui.Align {
  composer     | "Composer"   | :weighted(1)     | :left
  surname      | "Composer"   | :weighted(1)     | :left
  work         | "Work"       | :weighted(3)     | :left
  performers   | "Performers" | :weighted(2)     | :left
  work_count   | "Works"      | :fixed(6)        | :right
  complete     | "Complete"   | :fixed(10)       | :right
  length_range | "Length"     | :fixed(14)       | :right
  year         | "Year"       | :fixed(4)        | :right
  albums       | "Albums"     | :fixed(6)        | :right
  length       | "Length"     | :fixed(7)        | :right
  status       | ""           | :fixed(12)       | :right
}

fn columns_of(app: App) -> List<Column> {
  match app.level() {
    :composers => [:composer, :work_count, :complete, :length_range]
    :works => [:work, :complete, :length_range]
    :performances if app.query().is_flat => [:surname, :work, :performers, :length, :status]
    :performances => [:performers, :year, :albums, :length, :status]
  }
}

// This runs again after every key, so it only changes the state inside a handler.
pub fn show(edit app: App) {
  ui.column(padding: (1, 0), () => {
    heading(app)
    ui.separator()
    table_of_rows(edit app)
    if app.selected_recording() is some(recording) { track_list(recording, app.edition) }

    if app.level() is :composers { unmatched_rows(app.unmatched_lines.value) }
    if app.is_searching { search_line(app) } else { ui.key_help() }
  })

  if app.is_searching { handle_search_keys(edit app) } else { handle_keys(edit app) }
}

fn unmatched_rows(lines: [Int]) {
  first = lines.first() else return
  notice = if lines.size == 1 {
    "1 row of the list matches no track, on line {first}"
  } else {
    "{lines.size} rows of the list match no track, the first on line {first}"
  }

  ui.label(notice, style: warning)
}

fn search_line(app: App) {
  ui.row(gap: 2, () => {
    ui.label("Search: {app.query().search}▏", style: accent, width: :fill)
    ui.label("enter done  escape cancel", style: muted)
  })
}

// The arrows still go to the list.
fn handle_search_keys(edit app: App) {
  ui.intercept_keys(event => {
    var text = copy app.query().search
    match event {
      :key(:char(char), :plain) => text.push_char(char)
      :paste(pasted) => text.add(pasted)
      :key(key, mods) if is_eraser(key, mods) => _ = text.pop()
      :key(:enter, _) => app.is_searching = false
      :key(:escape, _) => (text, app.is_searching) = ("", false)
      else => return false
    }

    if text != app.query().search { app.search_for(text) }
    true
  })
}

// Every printable key that has no other job goes to the time. A key that moves counts as moving on
// even at the end of the list, where the presenter may not notice that it did nothing.
fn handle_time_keys(edit app: App) {
  ui.intercept_keys(event => {
    if event is :paste(pasted) {
      for char in pasted.trim().chars { app.type_time(char) }
      return true
    }

    :key(key, mods) = event else return false
    if is_eraser(key, mods) {
      app.delete_time()
      return true
    }

    match key {
      :char('a' | 'q') => {}
      :char('/') | :enter | :tab | :left | :right => app.move_on()
      :up | :down | :page_up | :page_down | :home | :end => app.move_on()
      :char(char) if mods is :plain => {
        app.type_time(char)
        return true
      }
      else => {}
    }

    false
  })
}

// Some terminals send Backspace as Ctrl-H or as Delete.
fn is_eraser(key: tui.Key, mods: tui.Mods) -> Bool {
  key is :backspace | :delete or (key is :char('h') and mods is :ctrl)
}

fn handle_keys(edit app: App) {
  if app.level() is :performances {
    if app.choice() is not none and ui.is_pressed(:enter, help: "print") {
      app.choose()
      ui.quit()
    }

    has_reissues = app.selected_recording() is some(recording) and recording.editions.size > 1
    if has_reissues and ui.is_pressed(:char('a'), help: "album") { app.show_next_edition() }
  } else if ui.is_pressed(:enter, help: "open") or ui.is_pressed(:right) {
    app.descend()
  }

  can_go_back = app.query().scope is not :library or app.query().is_flat
  if can_go_back and ui.is_pressed(:left, help: "back") { app.ascend() }
  flat_help = if app.query().is_flat { "regroup" } else { "by length" }
  if app.query().scope is not :work(_) and ui.is_pressed(:tab, help: flat_help) {
    app.toggle_flat()
  }

  handle_time_keys(edit app)
  if ui.is_pressed(:char('/'), help: "search") { app.is_searching = true }
  if app.query().time_left.reading() is :blank and app.query().search.is_empty() {
    if ui.is_pressed(:escape) { app.ascend() }
  } else if ui.is_pressed(:escape, help: "clear") {
    app.clear()
  }

  if ui.is_pressed(:char('q'), help: "quit") { ui.quit() }
}

fn heading(app: App) {
  ui.row(gap: 2, () => {
    ui.label(breadcrumb(app), style: bold, width: :fill)
    if not app.query().search.is_empty() { ui.label("“{app.query().search}”", style: accent) }
    typed = app.query().time_left
    match typed.reading() {
      :blank => ui.label("Type the minutes left", style: muted)
      :seconds(slot) => ui.label("Time left: {lengths.format(slot)}", style: accent)
      :invalid => ui.label("“{typed.text}” isn't a time: type 35 or 35:30", style: warning)
    }
  })
}

fn breadcrumb(app: App) -> Text {
  match app.query().scope {
    :library => "All composers"
    :composer(composer) => composer.name
    :work(work) => "{work.composer.name} › {work.title}"
  }
}

fn table_of_rows(edit app: App) {
  if app.listing.size() == 0 {
    ui.column(padding: (0, 1), () => ui.text(why_empty(app), style: warning))
    return ui.spacer()
  }

  columns = columns_of(app)
  time_left = app.query().time_left.reading()
  headings =
    columns.map(each => ui.TableColumn { title: each.title, width: each.width, align: each.align })
  selected = ui.table_list(
    "{app.level()}",
    headings,
    app.listing.size(),
    app.selected,
    (row, column) => {
      found = app.listing.row(row)
      style = if found.any(each => each.editions[0].is_complete) { Style {} } else { muted }
      edition = found[0].editions[if row == app.selected { app.edition } else { 0 }]
      ui.label(
        cell(columns[column], found, edition, time_left, app.query().gap),
        style: style,
        align: columns[column].align,
      )
    },
  )
  app.select(selected)
}

fn why_empty(app: App) -> Text {
  has_search = not app.query().search.is_empty()
  match app.query().time_left.reading() {
    :seconds(slot) if has_search => "Nothing here matches and fits in {lengths.format(slot)}."
    :seconds(slot) => "No complete performance here fits in {lengths.format(slot)}."
    :blank if has_search => "Nothing here matches."
    :blank => "The export has no tracks."
    :invalid => "Nothing is listed until Backspace mends the time, or Esc clears it."
  }
}

// `edition` is one of the first recording's.
fn cell(
  column: Column,
  found: [Recording],
  edition: Performance,
  time_left: Reading,
  gap: Gap,
) -> Text {
  match column {
    :composer => edition.work.composer.name
    :surname => edition.work.composer.name.cut(',').0
    :work => edition.work.title
    :performers => edition.performers()
    :work_count => "{found.chunks_by(each => each.editions[0].work.id).size}"
    :complete => "{complete_lengths(found).size}"
    :length_range => length_range(complete_lengths(found))
    :year => if edition.year() is some(year) { "{year}" } else { "" }
    :albums => "{found[0].editions.size}"
    :length => lengths.format(edition.seconds)
    :status if time_left is :seconds(slot) =>
      "{lengths.format(slot - edition.seconds_on_air(gap))} spare"
    :status => if edition.is_complete { "complete" } else { "incomplete" }
  }
}

fn complete_lengths(found: [Recording]) -> List<Int> {
  found.filter_map(each => if each.editions[0].is_complete {
    each.editions[0].seconds
  } else {
    none
  })
}

fn length_range(seconds: [Int]) -> Text {
  (some(shortest), some(longest)) = (seconds.min(), seconds.max()) else return ""
  if shortest == longest { return lengths.format(longest) }
  "{lengths.format(shortest)}–{lengths.format(longest)}"
}

fn track_list(recording: Recording, position: Size) {
  edition = recording.editions[position]
  entries = edition.tracks.entries
  count = if recording.editions.size > 1 {
    " ({position + 1} of {recording.editions.size})"
  } else {
    ""
  }

  ui.panel(
    "Album{count}: {entries[0].track.album.title}",
    height: :percent(45),
    padding: (1, 0),
    () => {
      if edition.flaw() is some(flaw) { ui.label("Incomplete: {flaw}", style: warning) }
      ui.label(edition.performers(), style: bold)
      for entry in entries {
        ui.row(gap: 2, () => {
          ui.label("{entry.track.disc}-{entry.track.number.zero_pad(2)}", style: muted)
          ui.label(entry.track.title, width: :fill)
          ui.label(lengths.format(entry.track.seconds))
        })
      }
    },
  )
}
