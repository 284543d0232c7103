// The rows that are listed for a place in the library, the time left and a search.
import ./composers { Composer }
import ./lengths { Gap }
import ./performances { Performance, Work }
import ./recordings { Recording }
import ./search
import ./slots

pub type Scope = library | composer(Composer) | work(Frozen<Work>)

// What each row of the list stands for.
pub type Level = composers | works | performances

// All that the presenter has asked for.
pub data Query {
  scope: Scope = :library,
  time_left: slots.Typed = slots.Typed(),
  // The silence between tracks takes up some of the time left.
  gap: Gap,
  search: Text = "",
  // Lists all of the scope's performances together, in place of its composers or works.
  is_flat: Bool = false,
}

pub fn Query.level(self) -> Level {
  if @is_flat { return :performances }
  match @scope {
    :library => :composers
    :composer(_) => :works
    :work(_) => :performances
  }
}

pub fn Scope.has(self, work: Work) -> Bool {
  match self {
    :library => true
    :composer(composer) => work.composer.key == composer.key
    :work(chosen) => work.id == chosen.id
  }
}

fn is_asked_for(recording: Recording, scope: Scope, wanted: [Text]) -> Bool {
  claim if scope is :library and wanted.is_empty() { result }

  scope.has(recording.editions[0].work)
    and recording.editions.any(edition => search.matches(edition, wanted))
}

// A row stands for the recordings `start..end` of those that are listed.
data Row { start: Size, end: Size }

pub type Listing { pub readonly query: Query, listed: List<Recording>, rows: List<Row> }
  // Once a time is typed, all that's listed is complete and fits in it. While what's typed is no
  // time, nothing is listed.
  claim every recording in @listed { suits(recording, @query) }
  // All that's listed is in some row, and a performance has a row to itself.
  claim are_rows_of(@rows, @listed.size, @query.level())

spec fn are_rows_of(rows: [Row], count: Int, level: Level) -> Bool {
  (every row in rows {
    row.start < row.end <= count and if level is :performances { row.end == row.start + 1 }
  })
    and every at in 0..count {
      any row in rows { row.start <= at < row.end }
    }
}

// The recordings of the row at this position.
pub spec fn Listing.in_row(self, position: Int) -> [Recording] {
  if @rows.get(position) is some(row) { @listed[row.start..row.end] } else { [] }
}

spec fn Listing.has_row_for(self, edition: Frozen<Performance>) -> Bool {
  any position in 0..@rows.size {
    any offer in @in_row(position) { offer.editions.has(edition) }
  }
}

// Of what was asked for, the rows have all that's complete and fits, or with no time, everything.
pub spec fn Listing.omits_nothing_of(self, library: [Recording]) -> Bool {
  every recording in library {
    every edition in recording.editions {
      if is_asked_for(recording, @query.scope, search.keywords(@query.search))
          and may_be_listed(edition, @query) {
        @has_row_for(edition)
      }
    }
  }
}

// Narrowing may leave some of a recording's editions out, but never adds one or joins two
// recordings.
pub spec fn Listing.adds_nothing_to(self, library: [Recording]) -> Bool {
  every offer in @listed {
    any recording in library { offer.is_part_of(recording) }
  }
}

proof fn listed_has_a_row(listing: Listing, at: Int, edition: Frozen<Performance>) {
  require 0 <= at < listing.listed.size, listing.listed[at].editions.has(edition)
  claim listing.has_row_for(edition)
}

spec fn suits(recording: Recording, query: Query) -> Bool {
  every edition in recording.editions { may_be_listed(edition, query) }
}

pub spec fn may_be_listed(edition: Performance, query: Query) -> Bool {
  match query.time_left.reading() {
    :blank => true
    :seconds(slot) => slots.is_offerable(edition, slot, query.gap)
    :invalid => false
  }
}

// The library is in order of composer and then of work.
pub fn Listing.new(library: [Recording], take query: Query) -> Listing {
  claim result.query == old query
  claim result.omits_nothing_of(library)
  claim result.adds_nothing_to(library)

  wanted = search.keywords(query.search)
  reading = query.time_left.reading()
  var listed = List<Recording>()
  if reading is not :invalid {
    listed = library.filter(recording => is_asked_for(recording, query.scope, wanted))
  }

  if reading is :seconds(slot) { listed = slots.narrow(listed, slot, query.gap) }

  if query.level() is :performances {
    // With no time to fill, the order is that of the lengths on the screen.
    gap: Gap = if reading is :blank { 0 } else { query.gap }
    listed.sort_by(recording => rank(recording.editions[0], gap))
  }

  listing = Listing { rows: rows_of(listed, query.level()), listed, query }
  prove every at in 0..listing.listed.size {
    every edition in listing.listed[at].editions { listing.has_row_for(edition) }
  } by {
    listed_has_a_row(listing, at, edition)
  }

  listing
}

pub fn Listing.size(self) -> Size { @rows.size }

// Returns nothing if there's no such row.
pub fn Listing.row(self, position: Size) -> [Recording] {
  claim result == @in_row(position)
  claim every recording in result { suits(recording, @query) }

  row = @rows.get(position) else return []
  @listed[row.start..row.end]
}

pub fn Listing.find_row(self, scope: Scope) -> Size? {
  @rows.find_where(row => scope.has(@listed[row.start].editions[0].work))
}

// Complete performances come first, and the longest of them, which leaves least of a slot to fill.
fn rank(edition: Performance, gap: Gap) -> (Bool, Int) {
  (not edition.is_complete, -edition.seconds_on_air(gap))
}

fn rows_of(listed: [Recording], level: Level) -> List<Row> {
  claim are_rows_of(result, listed.size, level)

  var rows = List<Row>()
  for at, recording in listed {
    invariant are_rows_of(rows, at, level)

    if edit rows.last() is some(row) and share_a_row(listed[row.start], recording, level) {
      row.end = at + 1
    } else {
      rows.push(Row { start: at, end: at + 1 })
    }
  }

  rows
}

fn share_a_row(first: Recording, second: Recording, level: Level) -> Bool {
  match level {
    :composers => first.editions[0].work.composer.key == second.editions[0].work.composer.key
    :works => first.editions[0].work.id == second.editions[0].work.id
    :performances => false
  }
}
