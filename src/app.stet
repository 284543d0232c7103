// Where the presenter is in the library, and what's listed there. This knows nothing of the screen.
import ./composers { Composer }
import ./performances { Performance, Work }
import ./recordings { Recording }

pub type Scope = library | composer(Composer) | work(Frozen<Work>)

// What each row of the list stands for.
pub type Level = composers | works | performances

// A row stands for the recordings `start..end` of those that are listed.
pub data Row { start: Size, end: Size }

pub type App {
  library: Frozen<List<Recording>>,
  pub readonly scope: Scope = :library,
  listed: Frozen<List<Recording>> = Frozen.of([]),
  pub readonly rows: Frozen<List<Row>> = Frozen.of([]),
  pub readonly selected: Size = 0,
  // Which of the selected recording's editions is shown.
  pub readonly edition: Size = 0,
}

// The recordings are in order of composer and then of work.
pub fn App.new(take library: List<Recording>) -> App {
  var app = App { library: Frozen.of(library) }
  app.refresh()
  app
}

pub fn App.level(self) -> Level {
  match @scope {
    :library => :composers
    :composer(_) => :works
    :work(_) => :performances
  }
}

pub fn App.recordings_of(self, row: Row) -> [Recording] { @listed.value[row.start..row.end] }

pub fn App.selected_recordings(self) -> [Recording] {
  row = @rows.value.get(@selected) else return []
  @recordings_of(row)
}

pub fn App.select(edit self, row: Size) {
  if row != @selected { (@selected, @edition) = (row, 0) }
}

pub fn App.show_next_edition(edit self) {
  if @level() is :performances and @selected_recordings() is [recording] {
    @edition = (@edition + 1) % recording.editions.size
  }
}

// Goes into the selected composer or work.
pub fn App.descend(edit self) {
  recording = @selected_recordings().first() else return
  work = recording.editions[0].work
  @scope = match @level() {
    :composers => :composer(work.composer)
    :works => :work(work)
    :performances => return
  }

  @refresh()
}

// Goes up a level, and selects the row that it came from.
pub fn App.ascend(edit self) {
  left = copy @scope
  @scope = match left {
    :library => return
    :composer(_) => :library
    :work(work) => :composer(work.composer)
  }

  @refresh()
  @selected = @rows.value.find_where(row => left.has(@listed.value[row.start])) else 0
}

fn Scope.has(self, recording: Recording) -> Bool {
  match self {
    :library => true
    :composer(composer) => recording.editions[0].work.composer.key == composer.key
    :work(work) => recording.editions[0].work.id == work.id
  }
}

fn App.refresh(edit self) {
  var listed = @library.value.filter(recording => @scope.has(recording))
  if @level() is :performances { listed.sort_by(recording => rank(recording.editions[0])) }

  @rows = Frozen.of(rows_of(listed, @level()))
  @listed = Frozen.of(listed)
  (@selected, @edition) = (0, 0)
}

// Complete performances come first, and the longest of them, which leaves least of a slot to fill.
fn rank(edition: Performance) -> (Bool, Int) { (not edition.is_complete, -edition.seconds) }

fn rows_of(listed: [Recording], level: Level) -> List<Row> {
  var rows = List<Row>()
  for at, recording in listed {
    if edit rows.last() is some(row) and share_a_row(listed[row.start], recording, level) {
      row.end = at + 1
    } else {
      rows.push(Row { start: at, end: at + 1 })
    }
  }

  rows
}

fn share_a_row(first: Recording, second: Recording, level: Level) -> Bool {
  match level {
    :composers => first.editions[0].work.composer.key == second.editions[0].work.composer.key
    :works => first.editions[0].work.id == second.editions[0].work.id
    :performances => false
  }
}
