// A Session runs the view with no terminal, on the sample library.
import ./export
import ./fixtures
import ./library
import ./playlist
import ./works

const sample: [u8] = embed "../examples/library.csv"

const down = "\x1b[B"
const left = "\x1b[D"
const right = "\x1b[C"
const page_up = "\x1b[5~"
const page_down = "\x1b[6~"
const home = "\x1b[H"
const end = "\x1b[F"
const open_beethoven = "{down}\r"
const open_fifth = "{open_beethoven}{down}\r"

const sample_list: [u8] = embed "../examples/works.csv"

fn sample_app(file: [u8] = sample, list: [u8] = "composer,work,movements", gap: Gap = 0) -> App {
  listed = works.read_list(list)
  all = library.regroup(export.read_tracks(file), listed)
  App.new(recordings.fold(all), library.unmatched_lines(listed.rows, all), gap)
}

fn render(edit session: ui.Session, edit state: App) -> tui.Frame {
  session.render((edit provider) => with ui.View = edit provider { show(edit state) })
}

fn squeezed(line: Str) -> Text { line.words().list().join(" ") }

data Outcome { state: App, frame: tui.Frame, has_quit: Bool }

// Starts a session on a screen of this size, and sends it the keys.
fn press(keys: Str, take start: App, size: (Int, Int) = (100, 24)) -> Outcome {
  var state = start, session = ui.Session.new(size)
  session.send_keys(keys, uses_alt: false)
  frame = render(edit session, edit state)
  Outcome { state, frame, has_quit: session.has_quit() }
}

// The screen's lines, with each run of spaces made one.
fn Outcome.screen(self) -> List<Text> { @frame.text().lines().map(line => squeezed(line)) }

// The rows of the list, which are below the heading, a rule and the columns' titles.
fn Outcome.rows(self) -> List<Text> { @screen()[3..].split_where(line => line.is_empty())[0] }

// The lines that print, with each run of spaces made one.
fn Outcome.printed(self) -> List<Text> {
  chosen = @state.chosen else return []
  playlist.format(chosen, @state.query().gap).lines().map(line => squeezed(line))
}

fn screen_after(keys: Str, file: [u8] = sample) -> List<Text> {
  press(keys, sample_app(file)).screen()
}

fn rows_after(keys: Str, file: [u8] = sample) -> List<Text> { press(keys, sample_app(file)).rows() }

fn selection_after(keys: Str) -> Text {
  squeezed(ui.highlighted_text(press(keys, sample_app()).frame))
}

test "each composer is listed once" {
  expect rows_after("") == [
    "Bach, Johann Sebastian 1 1 17:45",
    "Beethoven, Ludwig van 3 4 15:16–66:50",
    "Debussy, Claude 3 3 3:24–17:32",
    "Dvořák, Antonín 1 2 39:10–41:37",
    "Fauré, Gabriel 1 1 6:14",
    "Ravel, Maurice 1 1 15:02",
    "Saint-Saëns, Camille 1 1 7:05",
  ]
}

test "Enter descends to a composer's works, and then to a work's performances" {
  expect rows_after(open_beethoven) == [
    "Sonate n° 14, op. 27 n° 2 « Clair de lune » 1 15:16",
    "Symphony No. 5 in C Minor, Op. 67 2 30:00–33:22",
    "Symphonie n° 9 en ré mineur, op. 125 1 66:50",
  ]
  expect rows_after(open_fifth) == [
    "Orchestre de la Loire; Hélène Marchal 1998 3 33:22 complete",
    "Nordsee Philharmonie; Jürgen Albrecht 2011 1 30:00 complete",
    "Prager Kammerorchester; Tomáš Havránek 1985 1 27:23 incomplete",
  ]
}

test "Left goes back to the row that it came from" {
  expect selection_after("{open_fifth}{left}").starts_with("Symphony No. 5")
  expect selection_after("{open_fifth}{left}\x1b").starts_with("Beethoven")
}

test "End and Page Down go to the last composer, Home and Page Up to the first, and Right opens" {
  expect heading_after(each(end, page_down) + right).starts_with("Saint-Saëns, Camille")
  expect heading_after(each(end + home, page_down + page_up) + right).starts_with("Bach, Johann")
}

test "the selected performance shows its tracks, and what it lacks" {
  expect screen_after(open_fifth).any(line => line.contains("II. Andante con moto 10:00"))
  expect screen_after("{open_fifth}{down}{down}")
    .any(line => line.contains("Incomplete: lacks III"))
}

test "a goes through a recording's albums" {
  expect screen_after("{open_fifth}a").any(line => line.contains("(2 of 3): The Marchal Years"))
  expect selection_after("{open_fifth}a").ends_with("33:28 complete")
  expect selection_after("{open_fifth}aa").ends_with("7:22 incomplete")
  expect screen_after("{open_fifth}aaa") == screen_after(open_fifth)
}

test "an empty library says so" {
  expect press("\r{down}a{left}", App.new([]), (80, 24)).screen().has("The export has no tracks.")
}

test "a screen of any size can be drawn" (columns: u8, rows: u8) {
  _ = press(open_fifth, sample_app(), (Int(columns), Int(rows)))
}

test "the minutes left narrow every level" {
  expect rows_after("7") == ["Debussy, Claude 2 2 3:24–4:21", "Fauré, Gabriel 1 1 6:14"]
  expect rows_after("{open_beethoven}30") == [
    "Sonate n° 14, op. 27 n° 2 « Clair de lune » 1 15:16",
    "Symphony No. 5 in C Minor, Op. 67 1 30:00",
  ]
  expect rows_after("{open_fifth}30")
    == ["Nordsee Philharmonie; Jürgen Albrecht 2011 1 30:00 0:00 spare"]
  expect rows_after("{open_fifth}29:59") == ["No complete performance here fits in 29:59."]
}

test "a reissue that runs over isn't among a recording's albums" {
  expect selection_after("{open_fifth}33:27a").ends_with("1998 1 33:22 0:05 spare")
  expect selection_after("{open_fifth}33:28a").ends_with("2 33:28 0:00 spare")
}

test "Backspace and Esc take the time back" {
  expect screen_after("75\x7f") == screen_after("7")
  expect screen_after("{open_fifth}30\x1b") == screen_after(open_fifth)
}

fn heading_after(keys: Str) -> Text { screen_after(keys)[0] }

test "a time may be written with ' and \", or without minutes" {
  expect heading_after("17'30\t") == "All composers Time left: 17:30"
  expect rows_after("17'30\t")[0].starts_with("Beethoven Sonate n° 14")
  expect rows_after("17'30\t")[0].ends_with("15:16 2:14 spare")
  expect rows_after("17'32\"\t")[0]
    == "Debussy Suite bergamasque, L. 75 Inès Delorme 17:32 0:00 spare"
  expect heading_after(":45") == "All composers Time left: 0:45"
  expect rows_after(":45") == ["No complete performance here fits in 0:45."]
}

const no_time = "Nothing is listed until Backspace mends the time, or Esc clears it."

test "a stray key spoils the time until Backspace removes it" {
  expect heading_after("\t17,5") == "All composers “17,5” isn't a time: type 35 or 35:30"
  expect rows_after("\t17,5") == [no_time]
  expect album_chosen_by("\t17,5\r") is none
  expect rows_after("\t17,5\r\x7f") == [no_time]
  expect heading_after("\t17,5\r\x7f\x7f") == "All composers Time left: 17:00"
  expect rows_after("\t17,5\r\x7f\x7f")[0].starts_with("Beethoven Sonate n° 14")
  expect rows_after("\t17,5\r\x7f\x7f")[0].ends_with("15:16 1:44 spare")
}

test "Esc clears a spoiled time, and a stray key doesn't begin one" {
  typed = each("1h05", "17.5", "17 30")
  expect heading_after(typed).contains("“{typed}” isn't a time")
  expect rows_after(typed) == [no_time]
  expect screen_after("{typed}\x1b") == screen_after("")
  expect screen_after("h") == screen_after("")
  expect selection_after("{down}h").starts_with("Beethoven")
}

test "once I've moved on, a digit starts a new time, and : and Backspace edit the old one" {
  expect heading_after("35\r20").ends_with("Time left: 20:00")
  expect heading_after("17\t:32").ends_with("Time left: 17:32")
  expect heading_after("17\t\x7f").ends_with("Time left: 1:00")
}

test "the mouse moves on too, but a doesn't, and editing goes back to the old time" {
  wheel_down = "\x1b[<65;10;5M"
  expect heading_after("35{wheel_down}20").ends_with("Time left: 20:00")
  expect heading_after("3a5").ends_with("Time left: 35:00")
  expect heading_after("17\t\x7f8").ends_with("Time left: 18:00")
}

test "a stray key that's deleted doesn't join a new time to the old one" {
  expect heading_after("35\rh\x7f20").ends_with("Time left: 20:00")
}

test "moving on doesn't mend a spoiled time" {
  expect heading_after("17,\t30").contains("“17,30” isn't a time")
  expect heading_after("17:x\r\x7f30").ends_with("Time left: 17:30")
  expect rows_after("17,/ravel\r") == [no_time]
}

// The album of the performance that these keys choose, if they choose one and quit.
fn album_chosen_by(keys: Str) -> Text? {
  Outcome { state, has_quit, .. } = press(keys, sample_app(), (80, 24))
  if has_quit { fixtures.album_of(try state.chosen) } else { none }
}

test "Enter chooses the album that's shown, but only if it's complete" {
  expect album_chosen_by("{open_fifth}\r") == "Beethoven : Symphonies 5 & 9"
  expect album_chosen_by("{open_fifth}a\r") == "The Marchal Years"
  expect album_chosen_by("{open_fifth}a{down}\r") == "Beethoven in Bremen"
  expect album_chosen_by("{open_fifth}a31\r") == "Beethoven in Bremen"
  expect album_chosen_by(open_fifth + each("aa\r", "{down}{down}\r", "29\r", "q")) is none
}

test "Tab lists all that fits, with the closest fit first" {
  expect rows_after("7:05\t") == [
    "Saint-Saëns Danse macabre, op. 40 Orchestre de la Loire; H… 7:05 0:00 spare",
    "Fauré Pavane, op. 50 Orchestre de la Loire; H… 6:14 0:51 spare",
    "Debussy Arabesque n° 1, L. 66 Inès Delorme 4:21 2:44 spare",
    "Debussy Arabesque n° 2, L. 66 Inès Delorme 3:24 3:41 spare",
  ]
  expect rows_after("{open_beethoven}\t31").size == 2
  expect screen_after(open_beethoven + each("\t\t", "\t{left}")) == screen_after(open_beethoven)
  expect album_chosen_by("\t40\r") == "Nouveau Monde"
}

test "a search finds composers, any spelling of a work, and performers" {
  expect rows_after("/DVORAK") == ["Dvořák, Antonín 1 2 39:10–41:37"]
  expect rows_after("/nouveau monde jürgen") == ["Nothing here matches."]
  expect rows_after("/new world marchal") == ["Dvořák, Antonín 1 1 39:10"]
  expect rows_after("/op.67 albr\r\r") == ["Symphony No. 5 in C Minor, Op. 67 1 30:00"]
  expect rows_after("/op 6") == ["Nothing here matches."]
}

test "keys are only text until the search is done, and Esc cancels it" {
  expect screen_after("/q5").any(line => line.starts_with("Search: q5"))
  expect rows_after("/debussyx\x7f\r4") == ["Debussy, Claude 1 1 3:24"]
  expect screen_after(each("/ravel\x1b", "/ravel\r\x1b")) == screen_after("")
}

const mozart = """
  album,track,composer,title,performers,duration
  Sonatas,1,Mozart,"Piano Sonata No. 11, K. 331: I. Andante grazioso",Inès Delorme,13:00
  Sonatas,2,Mozart,"Piano Sonata No. 11, K. 331: II. Menuetto",Inès Delorme,6:00
  Sonatas,3,Mozart,"Piano Sonata No. 11, K. 331: III. Alla turca",Inès Delorme,3:30
  Matins,1,Mozart,"Marche turque, K. 331",Paul Rey,3:25
  Soirs,1,Mozart,"Marche turque, K. 331",Maël Kervadec,3:40
  """

fn mozart_after(keys: Str) -> App { press(keys, sample_app(mozart), (80, 24)).state }

test "a sonata isn't named after the finale that compilations have" {
  works = mozart_after(each("\r", "/turque\r\r")).listing
  expect works.size() == 1
  expect works.row(0).map(each => each.editions[0].is_complete) == [true, false, false]
  expect works.row(0)[0].editions[0].work.title == "Piano Sonata No. 11, K. 331"

  chosen = mozart_after("23\t\r").chosen else panic("the sonata fits")
  expect playlist.format(chosen).lines()[0] == "Mozart: Piano Sonata No. 11, K. 331"
}

const useful_keys = [
  "\r",
  "\r",
  down,
  down,
  "\x1b[A",
  left,
  "\t",
  "a",
  "3",
  "7",
  ":",
  "\x7f",
  "/",
  "\x1b",
]

test "whatever is pressed, what's chosen fits the time on the screen" (
  choices: List<u8>,
  gap: Gap,
) {
  var state = sample_app(gap: gap), session = ui.Session.new((80, 24))
  var screen = render(edit session, edit state).text()
  for choice in choices {
    session.send_keys(useful_keys[choice % useful_keys.size], uses_alt: false)
    after = render(edit session, edit state).text()
    if state.chosen is some(chosen) {
      expect chosen.flaw() is none and screen.contains(chosen.tracks.entries[0].track.album.title)
      if screen.lines()[0].cut_text("Time left: ") is (_, some(shown)) {
        (minutes, some(seconds)) = shown.trim().cut(':') else panic("it's shown as m:ss")
        expect (minutes.to_int(), seconds.to_int()) is (some(m), some(s))
          and chosen.tracks.entries.sum(entry => entry.track.seconds + gap) - gap <= 60 * m + s
      }

      return
    }

    screen = after
  }
}

// A time as a presenter means it, and the way that she writes it.
data Meant { minutes: u8?, seconds: Seconds?, has_primes: Bool, is_closed: Bool }
  where minutes is not none or seconds is not none

type Seconds = Int where 0 <= it < 60

fn Meant.keys(self) -> Text {
  minutes = if @minutes is some(count) { "{count}" } else { "" }
  seconds = @seconds else return minutes
  divider = if @has_primes { "'" } else { ":" }
  "{minutes}{divider}{seconds.zero_pad(2)}{if @is_closed { "\"" } else { "" }}"
}

// Each of these moves on from a time, even where the list has nowhere to go.
const ways_to_move_on = [
  down,
  "\x1b[A",
  page_up,
  page_down,
  home,
  end,
  left,
  right,
  "\r",
  "\t",
  "/\r",
  "/e\r",
  "/e\x1b",
]

test "the time left is the last one that I wrote" (earlier: Meant?, way: u8, meant: Meant) {
  // A time that has no minutes would edit the one before it.
  before = if earlier is some(first) and meant.minutes is not none {
    first.keys() + ways_to_move_on[way % ways_to_move_on.size]
  } else {
    ""
  }

  expect heading_after(before + meant.keys())
    .ends_with("Time left: {meant.minutes else 0}:{(meant.seconds else 0).zero_pad(2)}")
}

test "any stray key in a time stops everything until it's deleted" (
  meant: Meant,
  at: u8,
  key: Char,
) {
  keys = meant.keys()
  cut = 1 + at % keys.size
  if key.is_unsafe_to_print() or key is '0'..='9' | ':' | '\'' | '"' { return }
  typed = "\t{keys[..cut]}{key}{keys[cut..]}"
  if key is 'a' {
    expect heading_after(typed) == heading_after(keys)
  } else if key is not ('q' | '/') {
    expect rows_after(typed) == [no_time] and album_chosen_by("{typed}\r") is none
    mended = typed + "\x7f".repeat(keys.size - cut + 1) + keys[cut..]
    expect screen_after(mended) == screen_after("\t{keys}")
  }
}

const ctrl_h = "\x08"

fn pasted(text: Str) -> Text { "\x1b[200~{text}\x1b[201~" }

test "Backspace works where it sends Ctrl-H, and a time can be pasted" {
  expect heading_after("17{ctrl_h}6").ends_with("Time left: 16:00")
  expect heading_after("17{pasted(":")}30").ends_with("Time left: 17:30")
  expect heading_after(pasted("17:30\n")).ends_with("Time left: 17:30")
  expect screen_after("/ravelx{ctrl_h}") == screen_after("/ravel")
}

// Backspace as terminals send it, and Delete.
const erasers = ["\x7f", ctrl_h, "\x1b[3~"]

type Stroke = typed(u8) | pasted(u8, u8) | erased(u8)

fn time_key(drawn: u8) -> Text { ["1", "7", "0", ":"][drawn % 4] }

test "however my terminal sends it, the time is what a line editor would hold" (
  strokes: List<Stroke>,
) {
  var keys = "", line = ""
  for stroke in strokes.first_items(8) {
    match stroke {
      :typed(key) => (keys, line) = (keys + time_key(key), line + time_key(key))
      :pasted(first, second) => {
        text = time_key(first) + time_key(second)
        (keys, line) = (keys + pasted(text), line + text)
      }
      :erased(way) => {
        keys.add(erasers[way % erasers.size])
        _ = line.pop()
      }
    }
  }

  expect mozart_after(keys).query().time_left.text == line
}

test "Backspace with no time typed doesn't change what Enter prints" {
  expect album_chosen_by("{open_fifth}{down}\x7f\r") == "Beethoven in Bremen"
  expect album_chosen_by("{open_fifth}a\x7f\r") == "The Marchal Years"
}

test "a row in Windows-1252 doesn't garble a library in UTF-8" {
  row = `Pavane,1,1,Gabriel Fauré,"Pavane, op. 50",Orchestre de la Loire; Hélène Marchal,6:30,2001`
  file = concat([sample, row.bytes.replace("é", [0xe9]).replace("è", [0xe8])])
  var composers = rows_after("")
  composers[4] = "Fauré, Gabriel 1 2 6:14–6:30"
  expect rows_after("", file) == composers
  expect rows_after("8\t", file)[0].starts_with("Saint-Saëns Danse macabre, op. 40")
  expect not rows_after("8\t", file).any(line => line.contains("Beethoven"))
}

test "one cell in Windows-1252 changes nothing, even after a byte order mark" {
  file = concat(["\u{feff}", sample.replace("Fauré", concat(["Faur", [0xe9]]))])
  expect export.read_tracks(file) == export.read_tracks(sample)
  expect screen_after("\t", file) == screen_after("\t")
}

const list_header = "composer,work,movements,shortest\n"

// The screen is wide enough for a movement's name after its work's.
fn outcome_with(list: [u8], keys: Str, file: [u8] = sample, gap: Gap = 0) -> Outcome {
  press(keys, sample_app(file, list, gap), (120, 24))
}

fn rows_with(list: [u8], keys: Str, file: [u8] = sample, gap: Gap = 0) -> List<Text> {
  outcome_with(list, keys, file, gap).rows()
}

fn look_alike(one: Outcome, other: Outcome) -> Bool {
  one.screen() == other.screen() and one.printed() == other.printed()
}

const bergamasque = list_header
  + `Debussy,"Suite bergamasque, L. 75",Prélude | Menuet | *Clair de lune | Passepied,16`

test "Clair de lune is counted, folded, found and printed like any other work" {
  expect rows_with(bergamasque, "").has("Debussy, Claude 4 4 3:24–17:32")
  arabesques: List<Text> = [
    "Debussy Arabesque n° 1, L. 66 Inès Delorme 4:21 0:45 spare",
    "Debussy Arabesque n° 2, L. 66 Inès Delorme 3:24 1:42 spare",
  ]
  rows = rows_with(bergamasque, "5:06\t")
  expect rows[0] == "Debussy Suite bergamasque, L. 75: Clair de lune Inès Delorme 5:06 0:00 spare"
  expect rows[1..] == arabesques
  expect rows_with(bergamasque, "5:05\t").map(row => row.contains("Arabesque")) == [true, true]
  expect rows_with(bergamasque, "/debussy clair\r\r")
    == ["Suite bergamasque, L. 75: Clair de lune 1 5:06"]

  expect outcome_with(bergamasque, "5:06\t\r").printed()[6..]
    == ["0:00 5:06 1 3 Suite bergamasque, L. 75 : Clair de lune"]
  expect outcome_with(bergamasque, "5:06\ta\r").printed()[6..]
    == ["0:00 5:06 1 3 Suite bergamasque: III. Clair de lune"]
}

test "the suite keeps its performance, and the other composers theirs" {
  printed = outcome_with(bergamasque, "/bergamasque\r\t\r").printed()
  expect printed[0] == "Debussy, Claude: Suite bergamasque, L. 75"
  expect printed[3] == "Length: 17:32" and printed[6..].size == 4
  composer = each("bach", "beethoven", "dvorak", "faure", "ravel", "saens")
  keys = "/{composer}\r" + each("", "\r", "\t")
  expect look_alike(outcome_with(bergamasque, keys), outcome_with(list_header, keys))
}

test "two names for Mendelssohn and for his overture are one, in either encoding" {
  file = """
    album,track,composer,title,performers,duration
    A,1,Felix Mendelssohn,"The Hebrides, Op. 26",P,10:00
    B,1,Felix Mendelssohn-Bartholdy,La Grotte de Fingal,Q,9:30
    B,2,Felix Mendelssohn-Bartholdy,"Ruy Blas, Op. 95",Q,7:00
    """
  names = "Felix Mendelssohn = Felix Mendelssohn-Bartholdy"
  titles = "The Hebrides, Op. 26 = La Grotte de Fingal"
  list = each([
    concat([list_header, "{names},\"{titles}\",1,"]),
    concat(["Compositeur;", [0x8c], "uvre;Mouvements;Minimum\r\n{names};{titles};1;\r\n"]),
  ])
  hebrides = "The Hebrides, Op. 26 2 9:30–10:00"
  expect rows_with(list, "", file) == ["Mendelssohn, Felix 2 3 7:00–10:00"]
  expect rows_with(list, "\r", file) == ["Ruy Blas, Op. 95 1 7:00", hebrides]
  expect rows_with(list, "/fingal\r\r", file) == [hebrides]
  expect rows_with(list, "/bartholdy\r\r", file).size == 2
}

test "the sample list matches the sample library" {
  expect not outcome_with(sample_list, "").screen().any(line => line.contains("no track"))
  expect outcome_with(sample_list, "/finale\r\t\r")
      .printed()[6..]
      .map(line => line.first_bytes(14).text())
    == ["0:00 6:22 2 4 ", "6:22 17:34 2 5"]
}

test "the screen says that a performance is too short" {
  screen = outcome_with(list_header + "Ravel,Boléro,1,15:03", "/bolero marchal\r\t").screen()
  expect screen.any(line => line.contains("Incomplete: shorter than 15:03"))
}

test "the first screen counts the rows that match no track" {
  list = list_header + "Ravel,Boléro,1,\n\nRavel,La Valse,1,\nSibelius,Finlandia,1,"
  notice = "2 rows of the list match no track, the first on line 4"
  expect outcome_with(list, "").screen().has(notice)
    and not outcome_with(list, "\r").screen().has(notice)
}

test "the silence counts against the time left, even after Esc has cleared one" {
  keys = open_fifth + each("", "45\x1b")
  expect rows_with(list_header, "{keys}30:05", gap: 3)
    == ["No complete performance here fits in 30:05."]
  expect outcome_with(list_header, "{keys}30:05\r", gap: 3).printed() == []
  expect rows_with(list_header, "{keys}30:06", gap: 3)
    == ["Nordsee Philharmonie; Jürgen Albrecht 2011 1 30:00 0:00 spare"]
  expect outcome_with(list_header, "{keys}30:06\r", gap: 3).printed()[3] == "Length: 30:06"
  expect rows_with(list_header, "{open_beethoven}30", gap: 3)
    == ["Sonate n° 14, op. 27 n° 2 « Clair de lune » 1 15:16"]
}

test "the closest fit is the one that leaves least to spare after its silence" {
  file = """
    album,track,composer,title,performers,duration
    A,1,Ravel,Boléro,P,15:02
    B,1,Ravel,Sonatine: I. Modéré,Q,7:00
    B,2,Ravel,Sonatine: II. Menuet,Q,8:00
    """
  expect rows_with(list_header, "\t16", file, 3)
    == ["Ravel Sonatine Q 15:00 0:57 spare", "Ravel Boléro P 15:02 0:58 spare"]
  expect rows_with(list_header, "\t", file, 3)
    == ["Ravel Boléro P 15:02 complete", "Ravel Sonatine Q 15:00 complete"]
}

test "with no time typed, the gap changes nothing on the screen" {
  keys = each("", "\t", open_beethoven, open_fifth, "{open_fifth}a")
  expect look_alike(outcome_with(sample_list, keys, gap: 60), outcome_with(sample_list, keys))
}

test "of two recordings that a year tells apart, the closer fit is listed first" {
  file = """
    album,disc,track,composer,title,performers,duration
    A,1,9,Chopin,"Berceuse, Op. 57 (1946)",P,4:30
    A,2,{each(1, 10)},Chopin,"Berceuse, Op. 57 (1958)",P,4:32
    """
  expect rows_after("5\t", file)
    == ["Chopin Berceuse, Op. 57 P 4:32 0:28 spare", "Chopin Berceuse, Op. 57 P 4:30 0:30 spare"]
}
