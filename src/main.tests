// These tests run the real main on a fake terminal. Time is simulated, so waiting takes no time.
import sockets { FakeSignals }
import system { FakeDisk, FakeEnv, FakeLog, FakeStdin, FakeStdout }
import unix { FakeTerminal }
import extra/tui
import ./guest { escape }

with Env = FakeEnv.new(),
  Fs, Disk = FakeDisk.new(),
  Log = FakeLog.new(),
  Signals = FakeSignals.new(),
  Stdin = FakeStdin { input: [], stays_open: true },
  Stdout, Console = FakeStdout.new(),
  Terminal = FakeTerminal.new()

// Returns what a terminal showed just before the program left its alternate screen.
fn last_screen() -> Text {
  var pane = tui.Pane.new(80, 24, 0)
  _ = pane.push(Stdout.out.cut_bytes("\x1b[?1049l").0)
  pane.frame(0).text()
}

test "Ctrl-Q quits, and the terminal is put back" {
  // If the key were lost, the program would rightly keep running.
  run_as_written()
  Stdin.after(1s, "\r")
  Stdin.after(2s, "\x11")
  expect main() == 0 and Terminal.mode is :normal
  expect Stdout.out.contains("Aardvark")
}

test "Ctrl-C isn't a success" {
  run_as_written()
  Stdin.after(1s, "\x03")
  expect main() == 130
}

test "the terminal is put back after SIGTERM" {
  run_as_written()  // If the signal were lost, the program would rightly keep running.
  Signals.after(1s, :term)
  _ = main()
  expect Terminal.mode is :normal and Signals.exit_signal == :term
}

test "with no terminal, the program says so and exits with 1" {
  Terminal.attached = false
  expect main() == 1 and Log.lines.any(line => line.contains("can't use the terminal"))
}

test "the host's list takes the place of the creatures" {
  run_as_written()
  Env.arguments = ["drinks.txt"]
  Fs.files["drinks.txt"] = copy "Tea\r\nCafé au lait\r\n\r\nCocoa\r\ntea\r\n".bytes
  Stdin.after(1s, "\x11")
  expect main() == 0
  screen = last_screen()
  expect screen.contains("Café au lait") and screen.contains("3 cards")
  expect not screen.contains("Aardvark")
}

test "a list that can't be used is refused before the screen opens" {
  run_as_written()
  (contents, message) = each(
    (concat(["tea\n"]), "at least two different entries"),
    (concat(["tea\nco\x07ffee\n"]), "line 2"),
    (concat(["tea\ncaf", [0xe9]]), "UTF-8"),
  )
  Env.arguments = ["drinks.txt"]
  Fs.files["drinks.txt"] = contents
  expect main() == 1 and Log.lines.any(line => line.contains(message)) and Stdout.out.is_empty()
}

test "a missing list is reported" {
  Env.arguments = ["drinks.txt"]
  expect main() == 1 and Log.lines.any(line => line.contains("no such file"))
}

test "a wrong command line is refused" {
  Env.arguments = ["one.txt", "two.txt"]
  expect main() == 2 and Stdout.out.is_empty()
}

test "a key that comes straight after Esc isn't lost" {
  run_as_written()
  Stdin.after(1s, "\rotter{escape}1")
  Stdin.after(2s, "\x11")
  expect main() == 0 and last_screen().contains("Round 2 ·")
}

test "each run fills the drawers differently" {
  run_as_written()
  var screens = Set<Text>()
  for _ in 0..2 {
    Stdout.out.clear()
    Stdin.after(1s, "\r")
    Stdin.after(2s, "\x11")
    expect main() == 0 and last_screen().contains("Round 1 ·")
    _ = screens.add(last_screen())
  }

  expect screens.size == 2
}
