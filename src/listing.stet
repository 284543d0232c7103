// The rows that are listed for a place in the library, the time left and a search.
import ./composers { Composer }
import ./performances { Performance, Work }
import ./recordings { Recording }
import ./search
import ./slots

pub type Scope = library | composer(Composer) | work(Frozen<Work>)

// What each row of the list stands for.
pub type Level = composers | works | performances

// All that the presenter has asked for.
pub data Query {
  scope: Scope = :library,
  time_left: slots.Typed = slots.Typed(),
  search: Text = "",
  // Lists all of the scope's performances together, in place of its composers or works.
  is_flat: Bool = false,
}

pub fn Query.level(self) -> Level {
  if @is_flat { return :performances }
  match @scope {
    :library => :composers
    :composer(_) => :works
    :work(_) => :performances
  }
}

pub fn Scope.has(self, work: Work) -> Bool {
  match self {
    :library => true
    :composer(composer) => work.composer.key == composer.key
    :work(chosen) => work.id == chosen.id
  }
}

fn is_asked_for(recording: Recording, scope: Scope, wanted: [Text]) -> Bool {
  scope.has(recording.editions[0].work)
    and recording.editions.any(edition => search.matches(edition, wanted))
}

// A row stands for the recordings `start..end` of those that are listed.
data Row { start: Size, end: Size }

pub type Listing { pub readonly query: Query, listed: List<Recording>, rows: List<Row> }
  // Once a time is typed, all that's listed is complete and fits in it. While what's typed is no
  // time, nothing is listed.
  claim every recording in @listed { suits(recording, @query) }

pub spec fn suits(recording: Recording, query: Query) -> Bool {
  match query.time_left.reading() {
    :blank => true
    :seconds(slot) => every edition in recording.editions { slots.is_offerable(edition, slot) }
    :invalid => false
  }
}

// The library is in order of composer and then of work.
pub fn Listing.new(library: [Recording], take query: Query) -> Listing {
  claim result.query == old query

  // Nothing that was asked for, is complete and fits is left out.
  claim if result.query.time_left.reading() is :seconds(slot) {
    every recording in library {
      every edition in recording.editions {
        if is_asked_for(recording, result.query.scope, search.keywords(result.query.search))
            and slots.is_offerable(edition, slot) {
          any offer in result.listed { offer.editions.has(edition) }
        }
      }
    }
  }

  wanted = search.keywords(query.search)
  var listed = library.filter(recording => is_asked_for(recording, query.scope, wanted))
  match query.time_left.reading() {
    :blank => {}
    :seconds(slot) => listed = slots.narrow(listed, slot)
    :invalid => listed.clear()
  }

  if query.level() is :performances { listed.sort_by(recording => rank(recording.editions[0])) }
  Listing { rows: rows_of(listed, query.level()), listed, query }
}

pub fn Listing.size(self) -> Size { @rows.size }

// Returns nothing if there's no such row.
pub fn Listing.row(self, position: Size) -> [Recording] {
  claim every recording in result { suits(recording, @query) }

  row = @rows.get(position) else return []
  @listed[row.start..row.end]
}

pub fn Listing.find_row(self, scope: Scope) -> Size? {
  @rows.find_where(row => scope.has(@listed[row.start].editions[0].work))
}

// Complete performances come first, and the longest of them, which leaves least of a slot to fill.
fn rank(edition: Performance) -> (Bool, Int) { (not edition.is_complete, -edition.seconds) }

fn rows_of(listed: [Recording], level: Level) -> List<Row> {
  var rows = List<Row>()
  for at, recording in listed {
    if edit rows.last() is some(row) and share_a_row(listed[row.start], recording, level) {
      row.end = at + 1
    } else {
      rows.push(Row { start: at, end: at + 1 })
    }
  }

  rows
}

fn share_a_row(first: Recording, second: Recording, level: Level) -> Bool {
  match level {
    :composers => first.editions[0].work.composer.key == second.editions[0].work.composer.key
    :works => first.editions[0].work.id == second.editions[0].work.id
    :performances => false
  }
}
