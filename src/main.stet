// wholeworks EXPORT [--works LIST] [--gap SECONDS]
//
// Lets a presenter browse a library's export by composer, work and performance, and prints
// the tracks of the one that's chosen.
import cli
import io
import screen_io { ScreenIo }
import system
import terminal
import extra/term_ui as ui
import ./app { App }
import ./export
import ./lengths { Gap }
import ./library
import ./playlist
import ./recordings
import ./sheets { Refused, Sheet }
import ./view
import ./works

// Finds whole works among the tracks in EXPORT, a CSV file.
data Options {
  export: cli.File,
  works: cli.File?,  // a CSV file that says what makes each work whole
  gap: Gap = 0,      // the silence between tracks
}

Options is cli.Cli {
  export as "EXPORT", works as "--works LIST", gap as "--gap SECONDS"
}

// How long the program has to finish after a signal such as SIGTERM.
const time_to_stop = 5s

// Esc and a quick second key are two keys.
const screen_options = ui.Options { uses_alt: false }

// Takes over the terminal, runs the view until it ends, and then puts the terminal back. Standard
// output may be a file or a pipe.
fn run_on_screen(take start: App) -> (ui.Ending, App) {
  var app = start
  (ending, received) = terminal.take_over_output(
    () => terminal.full_screen(time_to_stop, screen => with ScreenIo = screen.io() {
      ui.run(edit app, screen_options, (edit draft, edit provider) => with ui.View = edit provider {
        view.show(edit draft)
      })
    })
  )

  // If a signal stopped the program, it exits by that signal once main has returned.
  if received is some(signal) { Signals.exit_with_signal(signal) }
  (ending, app)
}

// `place` goes before each mistake.
fn report(refused: Refused, place: Str = "") -> u8 {
  for mistake in refused.mistakes {
    Log.line("wholeworks: {system.unquoted_line(place + mistake)}")
  }

  1
}

fn main() -> u8 {
  // The list that's printed is that of the performance that was chosen when the screen closed.
  claim before io.write_stdout(printed) {
    last run_on_screen returned (_, closed)
      and closed.chosen is some(choice)
      and last cli.read<Options> returned asked
      and printed == playlist.format(choice, asked.gap).bytes
  }

  // Only the screen and the command line's help print anything else.
  claim never uses Stdout except [io.write_stdout, run_on_screen, cli.read, cli.report]

  // It's printed once, and the program doesn't report success unless that worked.
  claim io.write_stdout.calls.size <= 1
  claim result != 0
    or not (last run_on_screen returned (_, closed) and closed.chosen is not none)
    or io.write_stdout returned _

  // The screen starts with all of the tracks that were read, the list as it was read, and the
  // same gap as the printed list.
  claim before run_on_screen(opened) {
    last library.regroup returned found
      and last library.unmatched_lines returned lines
      and last cli.read<Options> returned asked
      and opened == App.new(recordings.fold(found), lines, asked.gap)
  }

  claim before library.regroup(given, listed) {
    last export.read_tracks returned read_in
      and given == read_in
      and (works.read_list never called
        or (last works.read_list returned sheet and listed == sheet))
  }

  options = cli.read<Options>("wholeworks") catch e { return cli.report(e) }
  file = io.read(options.export.path()) catch e { return io.report(1, "wholeworks: {e}") }
  tracks = export.read_tracks(file) catch refused { return report(refused) }
  var list = Sheet<works.Row> {}, in_list = ""
  if options.works is some(given) {
    in_list = "{given.path()}: "
    bytes = io.read(given.path()) catch e { return io.report(1, "wholeworks: {e}") }
    list = works.read_list(bytes) catch refused { return report(refused, in_list) }
  }

  all = library.regroup(tracks, list) catch refused { return report(refused, in_list) }
  unmatched = library.unmatched_lines(list.rows, all)
  start = App.new(recordings.fold(all), unmatched, options.gap)
  (ending, app) = run_on_screen(start) catch e {
    return io.report(1, "wholeworks: can't use the terminal: {e}")
  }

  if ending is :interrupted { return 130 }  // as a shell reports Ctrl-C
  if app.chosen is some(chosen) {
    io.write_stdout(playlist.format(chosen, options.gap)) catch e {
      return io.report(1, "wholeworks: can't print the tracks: {e}")
    }
  }

  0
}
