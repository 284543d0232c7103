// The state of the interface, and what the presenter can do to it. This knows nothing of the
// screen.
import ./lengths { Gap }
import ./listing { Level, Listing, Query }
import ./performances { Performance }
import ./playlist
import ./recordings { Recording }
import ./slots

// The state is copied at every key, so its large parts are shared.
pub type App {
  library: Frozen<List<Recording>>,
  // The lines of the rows in the station's list that match no track.
  pub readonly unmatched_lines: Frozen<List<Int>>,
  pub readonly listing: Frozen<Listing>,
  pub readonly selected: Size = 0,
  // Which of the selected recording's editions is shown.
  pub readonly edition: Size = 0,
  // While this is set, letters and digits go to the search.
  pub is_searching: Bool = false,
  // Whether the presenter has gone on to something else since the time was last edited. Nothing
  // changes it while the time is invalid, so deleting a stray key undoes all that it did.
  has_moved_on: Bool = false,
  pub readonly chosen: Frozen<Performance>? = none,
}
  // The list is never out of date.
  claim every method { @library == old @library }
  claim @listing.omits_nothing_of(@library.value) and @listing.adds_nothing_to(@library.value)
  // Only typing, deleting and clearing change the time. `ask` is private, and its callers are
  // covered.
  claim every method except [type_time, delete_time, clear, ask] {
    @listing.query.time_left == old @listing.query.time_left
  }
  // Nothing that the presenter does changes the gap.
  claim every method except [ask] { @listing.query.gap == old @listing.query.gap }
  // While the question stays the same, only the presenter moves the selection.
  claim every method except [select, show_next_edition] {
    if @listing.query == old @listing.query {
      @selected == old @selected and @edition == old @edition
    }
  }
  // What's chosen is the selected row's edition that's shown. It's complete, and fits the time.
  claim if @chosen is some(chosen) {
    @listing.in_row(@selected) is [recording]
      and recording.editions.get(@edition) == chosen
      and chosen.is_complete
      and listing.may_be_listed(chosen, @listing.query)
  }

// What a presenter would notice: the tracks that she chose outlast the time that she wrote, or the
// last one on her printed list ends after it.
pub proof fn choice_never_runs_over(app: App, chosen: Frozen<Performance>) {
  require app.chosen == chosen, app.listing.query.time_left.text != ""
  claim slots.time_written(app.listing.query.time_left.text.bytes) is some(slot)
    and chosen.tracks.entries.sum(entry => entry.track.seconds) <= slot

  claim slots.time_written(app.listing.query.time_left.text.bytes) is some(slot)
    and chosen.tracks.entries.last() is some(last)
    and playlist.start_of(
      chosen.tracks.entries,
      chosen.tracks.entries.size - 1,
      app.listing.query.gap,
    ) + last.track.seconds <= slot

  playlist.last_track_ends_on_time(chosen, app.listing.query.gap)
}

pub fn App.new(
  take library: List<Recording>,
  take unmatched_lines: List<Int> = [],
  gap: Gap = 0,
) -> App {
  claim result.library.value == old library and result.chosen is none
  claim result.listing.query.gap == gap

  App {
    listing: Frozen.of(Listing(library, Query { gap })),
    library: Frozen.of(library),
    unmatched_lines: Frozen.of(unmatched_lines),
  }
}

pub fn App.query(self) -> read Query { @listing.query }

pub fn App.level(self) -> Level { @query().level() }

// It's none unless performances are listed.
pub fn App.selected_recording(self) -> read Recording? {
  if @level() is :performances { @listing.row(@selected).first() } else { none }
}

pub fn App.select(edit self, row: Size) {
  if row != @selected {
    (@selected, @edition, @chosen, @has_moved_on) = (row, 0, none, true)
  }
}

pub fn App.show_next_edition(edit self) {
  if @selected_recording() is some(recording) {
    (@edition, @chosen) = ((@edition + 1) % recording.editions.size, none)
  }
}

// The edition that Enter would print. It's none if that isn't complete.
pub fn App.choice(self) -> Frozen<Performance>? {
  claim if result is some(chosen) {
    chosen.has_all_of_work() and match @listing.query.time_left.reading() {
      :blank => true
      :seconds(slot) => slots.is_offerable(chosen, slot, @listing.query.gap)
      :invalid => false
    }
  }

  edition = (try @selected_recording()).editions[@edition]
  if edition.is_complete { edition } else { none }
}

pub fn App.choose(edit self) {
  // Any complete performance that's shown can be chosen, and choosing changes nothing else.
  claim if @selected_recording() is some(recording)
      and recording.editions.get(@edition) is some(shown)
      and shown.is_complete {
    @chosen == shown
  }

  claim @listing == old @listing and @selected == old @selected and @edition == old @edition

  @chosen = @choice()
}

// Goes into the selected composer or work.
pub fn App.descend(edit self) {
  recording = @listing.row(@selected).first() else return
  work = recording.editions[0].work
  match @level() {
    :composers => @ask(Query { ..@query(), scope: :composer(work.composer) })
    :works => @ask(Query { ..@query(), scope: :work(work) })
    :performances => {}
  }
}

// Goes up a level, and selects the row that it came from if that's still listed.
pub fn App.ascend(edit self) {
  if @query().is_flat { return @toggle_flat() }
  left = copy @query().scope
  match left {
    :library => return
    :composer(_) => @ask(Query { ..@query(), scope: :library })
    :work(work) => @ask(Query { ..@query(), scope: :composer(work.composer) })
  }

  @selected = @listing.find_row(left) else 0
}

pub fn App.toggle_flat(edit self) {
  if @query().scope is not :work(_) { @ask(Query { ..@query(), is_flat: not @query().is_flat }) }
}

fn App.has_valid_time(self) -> Bool { @query().time_left.reading() is :seconds(_) }

pub fn App.move_on(edit self) {
  if @has_valid_time() { @has_moved_on = true }
}

// After moving on, a digit starts a new time. An invalid one has to be mended or cleared first.
pub fn App.type_time(edit self, key: Char) {
  // The key is added to the time, unless it's a digit that starts a new one.
  claim if (old self).query().time_left.text != "" {
    @query().time_left.text
      == if old @has_moved_on and key is '0'..='9' and (old self).has_valid_time() {
        "{key}"
      } else {
        (old self).query().time_left.text + "{key}"
      }
  }

  var query = copy @query()
  if @has_moved_on and key is '0'..='9' and @has_valid_time() { query.time_left = slots.Typed() }

  query.time_left.add(key)
  if query.time_left.reading() is :blank { return }
  @ask(query)
  if @has_valid_time() { @has_moved_on = false }
}

pub fn App.delete_time(edit self) {
  if @has_valid_time() { @has_moved_on = false }
  var query = copy @query()
  query.time_left.delete_last()
  @ask(query)
}

pub fn App.search_for(edit self, text: Str) { @ask(Query { ..@query(), search: text }) }

// Forgets what has been typed, and stays in the same place.
pub fn App.clear(edit self) {
  @ask(Query { scope: @query().scope, gap: @query().gap, is_flat: @query().is_flat })
}

fn App.ask(edit self, take query: Query) {
  if query == @query() { return }
  @listing = Frozen.of(Listing(@library.value, query))
  (@selected, @edition, @chosen) = (0, 0, none)
}
