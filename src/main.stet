// catalog [LIST]
//
// Plays game after game on the terminal, until the user quits.
import cli
import io
import screen_io { ScreenIo }
import terminal
import extra/term_ui as ui
import ./app { App }
import ./catalog { Catalog }
import ./creatures { creatures }
import ./direction
import ./host_list
import ./view

// Reads the mind of a guest who has chosen an item, even if she lies.
data Options {
  list: cli.File?,  // a text file with an entry on each line, to use in place of the creatures
}

Options is cli.Cli { list as "LIST" }

// How long the program has to finish after a signal such as SIGTERM.
const time_to_stop = 5s

// Takes over the terminal, runs the view until it ends, and then puts the terminal back.
fn run_on_screen(edit app: App) -> ui.Ending {
  (ending, received) = terminal.full_screen(time_to_stop, screen => with ScreenIo = screen.io() {
    with ScreenIo = direction.Isolating {} {
      ui.run(
        edit app,
        ui.Options { uses_alt: false },
        (edit draft, edit provider) => with ui.View = edit provider { view.show(edit draft) },
      )
    }
  })

  // If a signal stopped the program, it exits by that signal once main has returned.
  if received is some(signal) { Signals.exit_with_signal(signal) }
  ending
}

fn load_catalog(list: cli.File?) -> Catalog {
  file = list else return creatures()
  host_list.parse(io.read_text(file.path()))
}

fn main() -> u8 {
  options = cli.read<Options>("catalog") catch e { return cli.report(e) }
  items = load_catalog(options.list) catch e { return io.report(1, "catalog: {e}") }
  var app = App.new(items, Random.bytes(8).load_le64(0))
  ending = run_on_screen(edit app) catch e {
    return io.report(1, "catalog: can't use the terminal: {e}")
  }

  match ending {
    :quit => 0
    :interrupted => 130  // as a shell reports Ctrl-C
  }
}
