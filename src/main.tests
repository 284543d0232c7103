// These tests run the real main on a fake terminal. Time is simulated, so waiting takes no time.
import random
import sockets { FakeSignals }
import system { FakeDisk, FakeEnv, FakeLog, FakeStdin, FakeStdout }
import unix { FakeTerminal }

const export_file = """
  album,track,composer,title,performers,duration
  Ravel,1,Maurice Ravel,Boléro,Charles Dutoit,15:02
  """

fn disk_with_library() -> FakeDisk {
  var disk = FakeDisk.new()
  disk.files["library.csv"] = copy export_file.bytes
  disk
}

with Env = FakeEnv { vars: Map(), arguments: ["library.csv"] },
  Fs, Disk = disk_with_library(),
  Log = FakeLog.new(),
  Signals = FakeSignals.new(),
  Stdin = FakeStdin { input: [], stays_open: true },
  Stdout, Console = FakeStdout.new(),
  Terminal = FakeTerminal.new()

test "q quits, and the terminal is put back" {
  // If the q were lost, the program would rightly keep running.
  run_as_written()
  Stdin.after(2s, "q")
  expect main() == 0 and Terminal.mode is :normal
  expect Stdout.out.contains("Ravel, Maurice") and not Stdout.out.contains("Start")
}

test "the chosen performance is printed after the screen has closed" {
  run_as_written()
  Terminal.has_piped_output = each(false, true)
  Stdin.after(1s, "16\r\r\r")
  expect main() == 0 and Terminal.mode is :normal
  expect Stdout.out.ends_with(
    "Start  Length  Disc  Track  Title\n 0:00   15:02     1      1  Boléro\n"
  )
}

test "Ctrl-C isn't a success" {
  run_as_written()
  Stdin.after(1s, "\x03")
  expect main() == 130
}

test "the terminal is put back after SIGTERM" {
  run_as_written()  // If the signal were lost, the program would rightly keep running.
  Signals.after(1s, :term)
  _ = main()
  expect Terminal.mode is :normal and Signals.exit_signal == :term
}

test "it says so if there's no terminal" {
  Terminal.attached = false
  expect main() == 1 and Log.lines.any(line => line.contains("can't use the terminal"))
}

test "a damaged export is refused before the screen opens" {
  run_as_written()
  Fs.files["library.csv"].extend("\nRavel,2,Maurice Ravel,La Valse,Charles Dutoit,soon")
  expect main() == 1 and Stdout.out.is_empty()
  expect Log.lines == ["wholeworks: line 3: the duration \"soon\" isn't a length such as 7:22"]
}

test "it says so if the export is missing" {
  run_as_written()
  Fs.files.clear()
  expect main() == 1 and Log.lines.any(line => line.contains("no such file"))
}

// An album with one suite, which has as many movements as there are lengths. If there's a movement
// at `second_disc_from`, it starts the second disc.
data Suite { lengths: List<u16>, first_number: u8, second_disc_from: u8, has_ids: Bool }
  where 2 <= lengths.size <= 12

type Suites = List<Suite> where 1 <= it.size <= 5

fn clock(seconds: Int) -> Text { "{seconds / 60}:{seconds % 60 / 10}{seconds % 10}" }

fn Suite.seconds(self, gap: Gap) -> Int { @lengths.sum(length => 1 + Int(length) + gap) - gap }

// Returns the suite's rows in the export, and the lines that should print for it.
fn Suite.written(self, album: Int, gap: Gap) -> (List<Text>, List<Text>) {
  work = "Suite, Op. {@lengths.size}"
  var rows = List<Text>(), start = 0, disc = 1, number = Int(@first_number)
  var lines: List<Text> = [
    "Lully: {work}",
    "Player{album}",
    "Album: A{album}",
    "Length: {clock(@seconds(gap))}",
  ]
  if gap > 0 { lines.push("Gap: {gap} s") }
  lines.push("")
  lines.push("Start Length Disc Track Title{if @has_ids { " ID" } else { "" }}")
  for at, length in @lengths {
    if at == @second_disc_from { (disc, number) = (2, 1) }
    (seconds, title) = (1 + Int(length), "{work}: {at + 1}. Air")
    id = if @has_ids { "T{album}-{at}" } else { "" }
    rows.push("A{album};{disc};{number};Lully;{title};Player{album};{seconds};{id}")
    lines.push("{clock(start)} {clock(seconds)} {disc} {number} {title} {id}".trim())
    (start, number) = (start + seconds + gap, number + 1)
  }

  (rows, lines)
}

test "whichever row I choose, its tracks print in playing order" (
  suites: Suites,
  seed: u16,
  longest: u8,
  row: u8,
  given_gap: Gap?,
) {
  run_as_written()
  gap = given_gap else 0
  if given_gap is not none { Env.arguments = ["library.csv", "--gap", "{gap}"] }
  var rows = List.filled_by(suites.size, at => suites[at].written(at, gap).0).flatten()
  var rng = random.new(seed)
  rng.shuffle(edit rows)
  Fs.files["library.csv"] =
    concat(["album;disc;track;composer;title;performers;duration;id\n", rows.join("\n")])

  slot = suites[longest % suites.size].seconds(gap)
  offered =
    suites.map(suite => suite.seconds(gap)).filter(seconds => seconds <= slot).sorted().reversed()
  downs = row % offered.size
  Stdin.after(1s, "{clock(slot)}\t{"\x1b[B".repeat(downs)}\r")
  expect main() == 0

  (_, some(after_screen)) =
    Stdout.out.utf8_lossy().cut_text("Lully: ") else panic("nothing was printed")
  printed = "Lully: {after_screen}".lines().map(line => line.words().list().join(" "))
  album = printed[2].trim_prefix("Album: A").to_int() else panic("the third line has the album")
  expect suites[album].seconds(gap) == offered[downs]
  expect printed == suites[album].written(album, gap).1
}

test "keys that come after Enter don't change what prints" {
  run_as_written()
  Stdin.after(1s, "16\t\r" + each("5", "\x7f", "\x1b[D", "q"))
  expect main() == 0 and Stdout.out.ends_with("Boléro\n")
}

const sample: [u8] = embed "../examples/library.csv"

const two_rows = """
  composer,work,movements,shortest
  Beethoven,"Symphony No. 5, Op. 67",4,
  Sibelius,"Finlandia, Op. 26",1,

  """

fn give_list(list: Str) {
  run_as_written()
  Env.arguments = ["library.csv", "--works", "works.csv"]
  Fs.files["library.csv"] = copy sample
  Fs.files["works.csv"] = copy list.bytes
}

test "a row that matches no track is pointed out, and adds no composer" {
  give_list(two_rows)
  Stdin.after(1s, "q")
  expect main() == 0 and not Stdout.out.contains("Sibelius")
  expect Stdout.out.contains("1 row of the list matches no track, on line 3")
}

test "a bad list is refused before the screen opens, with all of its bad lines" {
  give_list(
    two_rows + """
      Ravel,Boléro,0,
      Debussy,La Mer,De l'aube à midi | | Dialogue,
      Fauré,"Pavane, op. 50",1,1h05
      L. van Beethoven,"Symphonie n° 5, op. 67",4,
      """
  )
  expect main() == 1 and Stdout.out.is_empty()
  expect Log.lines == [
    `wholeworks: works.csv: line 4: the movements "0" aren't a count from 1 to 200, or names`,
    "wholeworks: works.csv: line 5: a movement's name is empty",
    `wholeworks: works.csv: line 6: the shortest length "1h05" isn't one such as 58 or 57:30`,
    "wholeworks: works.csv: line 7: it's a second row for the work on line 2",
  ]
}

test "it says so if the list is missing, or has no movements column" {
  give_list("composer,work\nRavel,Boléro")
  if each(true, false) { Fs.files.retain((name, _) => name != "works.csv") }
  expect main() == 1 and Stdout.out.is_empty()
  expect Log.lines is [line] and line.contains("works.csv")
}

test "a movement that's played alone prints only its tracks, from 0:00" {
  give_list(
    "composer,work,movements\nBeethoven,Symphony No. 9,Allegro | Scherzo | Adagio | *Finale"
  )
  Stdin.after(1s, "24\t\r")
  expect main() == 0
  printed = Stdout.out.utf8_lossy().lines().last_items(2)
  expect printed[0].starts_with(" 0:00    6:22") and printed[1].starts_with(" 6:22   17:34")
}

const sample_list: [u8] = embed "../examples/works.csv"

// The lines that print from the sample library, below the work's name. `search` has to leave one
// composer, one work and one performance.
fn printed_with(options: Str, search: Str) -> List<Text> {
  give_list(sample_list.utf8_lossy())
  Env.arguments = "library.csv {options}".words().map(word => word.text())
  Stdout.out.clear()
  Stdin.after(1s, "/{search}\r\r\r\r")
  expect main() == 0
  after_screen = Stdout.out.utf8_lossy().split_text("\x1b").last() else ""
  after_screen.lines()[1..].map(line => line.words().list().join(" "))
}

// The heading from its Length on, and then each track's start and length.
fn times_in(printed: [Text]) -> List<Text> {
  [heading, tracks] = printed.split_where(line => line.is_empty()) else panic("it has two parts")
  heading[2..] + tracks[1..].map(line => line.words().list().first_items(2).join(" "))
}

test "each track starts the gap after the one before it ends" {
  expect times_in(printed_with("--gap 3", "beethoven nordsee"))
    == ["Length: 30:06", "Gap: 3 s", "0:00 6:48", "6:51 8:41", "15:35 14:31"]
}

test "the gap comes between a movement's parts too" {
  expect times_in(printed_with("--gap 10", "beethoven 125")) == [
    "Length: 67:30", "Gap: 10 s",
    "0:00 15:28", "15:38 11:01", "26:49 16:25", "43:24 6:22", "49:56 17:34",
  ]
}

test "a work in one track prints as it does with no gap" {
  printed = printed_with("--gap 60", "pavane")
  expect times_in(printed) == ["Length: 6:14", "0:00 6:14"]
  expect printed == printed_with("", "pavane")
}

test "a gap may come before or after the list of works" {
  options = each("--gap 2 --works works.csv", "--works works.csv --gap 2")
  expect times_in(printed_with(options, "125 finale"))
    == ["Length: 23:58", "Gap: 2 s", "0:00 6:22", "6:24 17:34"]
}

test "a gap of 0 is no gap" {
  printed = printed_with("--gap 0", "beethoven nordsee")
  expect times_in(printed) == ["Length: 30:00", "0:00 6:48", "6:48 8:41", "15:29 14:31"]
  expect printed == printed_with("", "beethoven nordsee")
}

test "a bad gap is refused before the screen opens" {
  run_as_written()
  value = each("61", "-1", "2.5", "0:03", "three", "", "3s", "99999999999999999999")
  Env.arguments = "library.csv --gap {value}".words().map(word => word.text())
  expect main() == 2 and Stdout.out.is_empty()
  expect Log.lines[0].contains("--gap")
}
