// These tests run the real main on a fake terminal. Time is simulated, so waiting takes no time.
import sockets { FakeSignals }
import system { FakeDisk, FakeEnv, FakeLog, FakeStdin, FakeStdout }
import unix { FakeTerminal }

const export_file = """
  album,track,composer,title,performers,duration
  Ravel,1,Maurice Ravel,Boléro,Charles Dutoit,15:02
  """

fn disk_with_library() -> FakeDisk {
  var disk = FakeDisk.new()
  disk.files["library.csv"] = copy export_file.bytes
  disk
}

with Env = FakeEnv { vars: Map(), arguments: ["library.csv"] },
  Fs, Disk = disk_with_library(),
  Log = FakeLog.new(),
  Signals = FakeSignals.new(),
  Stdin = FakeStdin { input: [], stays_open: true },
  Stdout, Console = FakeStdout.new(),
  Terminal = FakeTerminal.new()

test "q quits, and the terminal is put back" {
  // If the q were lost, the program would rightly keep running.
  run_as_written()
  Stdin.after(2s, "q")
  expect main() == 0 and Terminal.mode is :normal
  expect Stdout.out.contains("Ravel, Maurice") and not Stdout.out.contains("Start")
}

test "the chosen performance is printed after the screen has closed" {
  run_as_written()
  Terminal.has_piped_output = each(false, true)
  Stdin.after(1s, "16\r\r\r")
  expect main() == 0 and Terminal.mode is :normal
  expect Stdout.out.ends_with(
    "Start  Length  Disc  Track  Title\n 0:00   15:02     1      1  Boléro\n"
  )
}

test "Ctrl-C isn't a success" {
  run_as_written()
  Stdin.after(1s, "\x03")
  expect main() == 130
}

test "the terminal is put back after SIGTERM" {
  run_as_written()  // If the signal were lost, the program would rightly keep running.
  Signals.after(1s, :term)
  _ = main()
  expect Terminal.mode is :normal and Signals.exit_signal == :term
}

test "it says so if there's no terminal" {
  Terminal.attached = false
  expect main() == 1 and Log.lines.any(line => line.contains("can't use the terminal"))
}

test "a damaged export is refused before the screen opens" {
  run_as_written()
  Fs.files["library.csv"].extend("\nRavel,2,Maurice Ravel,La Valse,Charles Dutoit,soon")
  expect main() == 1 and Stdout.out.is_empty()
  expect Log.lines == ["wholeworks: line 3: the duration \"soon\" isn't a length such as 7:22"]
}

test "it says so if the export is missing" {
  run_as_written()
  Fs.files.clear()
  expect main() == 1 and Log.lines.any(line => line.contains("no such file"))
}
