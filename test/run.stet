// Plays a whole game with the built program, PROGRAM, on a terminal of its own. The host's list
// has a million entries, and the guest searches for hers and lies twice. She then denies her card
// twice, and at last shows another. A second run starts a game with a million long titles.
import exec
import io
import net
import settings
import tasks
import extra/tui

const entry_count = 1_000_000
const choice = "Specimen 0654321"
const lie_in = [2, 9]

// Plays the program's output on `screen`, which is a terminal emulator, until a finished frame
// shows one of `texts`.
fn wait_for(terminal: net.Conn, edit screen: tui.Pane, texts: [Str]) -> Text {
  loop {
    shown = screen.frame(0).text()
    if not screen.is_updating() and texts.any(text => shown.contains(text)) { return shown }
    output = tasks.limit_waits(60s, () => terminal.next()) catch _ { none }
    _ = screen.push(output else panic("it didn't show {texts}, but {shown}"))
  }
}

// Answers from this round on, until the questions stop.
fn answer_all(terminal: net.Conn, edit screen: tui.Pane, edit round: Int) {
  loop {
    next = wait_for(terminal, edit screen, ["Round {round} ·", "I have it."])
    if next.contains("I have it.") { break }
    terminal.add("\x1b[200~{choice}\x1b[201~".bytes)
    shown = wait_for(terminal, edit screen, ["Search: {choice}"])
    truth = [1, 2, 3, 4].first_where(drawer => shown.contains("{drawer} · 1 match"))
      else panic("her choice is in no drawer: {shown}")
    if shown.count("0 matches") != 3 { panic("her choice is in two drawers: {shown}") }
    terminal.add("\r{if lie_in.has(round) { truth % 4 + 1 } else { truth }}".bytes)
    round += 1
  }
}

fn play(terminal: net.Conn) {
  var screen = tui.Pane.new(80, 24, 0), round = 1
  _ = wait_for(terminal, edit screen, ["1,000,000 cards"])
  for retry in 0..=2 {
    keys = if retry == 0 { "\t\r" } else { "\t" }
    terminal.add(keys.bytes)
    answer_all(terminal, edit screen, edit round)
    terminal.add("\r\r".bytes)
    denial = if retry == 0 { "" } else { " You denied your own card." }
    shown = wait_for(terminal, edit screen, ["You lied in rounds 2 and 9.{denial}"])
    if not shown.contains(" {choice} ") { panic("it named something else: {shown}") }
  }

  terminal.add("\x1b[C\x1b[B".bytes)
  _ = wait_for(terminal, edit screen, ["► Specimen 0000001"])
  terminal.add("0999999\r".bytes)
  shown = wait_for(terminal, edit screen, ["So you say it was"])
  if not shown.contains("No. 1000000 ") { panic("it showed something else: {shown}") }
}

// The titles all begin alike, so their ends have to be kept.
fn browse_titles(terminal: net.Conn) {
  var screen = tui.Pane.new(80, 24, 0)
  _ = wait_for(terminal, edit screen, ["1,000,000 cards"])
  terminal.add("\r".bytes)
  shown = wait_for(terminal, edit screen, ["Round 1 ·"])
  if shown.count("The long… 0000") != 60 { panic("the drawers aren't full: {shown}") }
  terminal.add("of 0654321".bytes)
  _ = wait_for(terminal, edit screen, ["The long history of 0654321"])
}

// Runs the program with a list of names that begin with `start`, and quits once `guest` is done.
fn run_with<E>(start: Str, guest: fn(net.Conn) fails E) {
  io.save("list.txt", List.filled_by(entry_count, at => "{start} {at.zero_pad(7)}").join("\n"))
  program = settings.program("PROGRAM") else panic("PROGRAM isn't set")
  options = exec.Start {
    input: :terminal,
    output: :terminal,
    rows: 24,
    columns: 80,
    input_permit: exec.any_input(),
  }

  :started(child) = exec.start("{program} list.txt", options) else panic("it didn't start")
  terminal = Exec.stream(child, :input) else panic("it has no terminal")
  guest(terminal)
  terminal.add("\x11".bytes)

  // Read to the end, since it can't end while the terminal's buffer is full.
  while tasks.limit_waits(10s, () => terminal.next()) is not none {}
  if not exec.wait_for_end(child) is :exited(0) { panic("it didn't end cleanly") }
}

fn main() {
  run_with("Specimen", play)
  run_with("The long history of", browse_titles)
}
