// drain SNAPSHOT
//
// Rehearses emptying some of a cluster's machines, one move at a time.
import cli
import io
import screen_io { ScreenIo }
import system
import terminal
import extra/term_ui as ui
import ./app { App }
import ./snapshot
import ./view

// Rehearses emptying machines of the cluster in SNAPSHOT.
data Options { snapshot: cli.File }

Options is cli.Cli { snapshot as "SNAPSHOT" }

type Failure { message: LogLine }

// How long the program has to finish after a signal such as SIGTERM.
const time_to_stop = 5s

fn load(path: Path) -> App {
  source = io.read(path) catch e { fail Failure { message: "can't read the snapshot: {e}" } }
  App.new(snapshot.parse(source)) catch invalid {
    fail Failure { message: "can't use the snapshot: {system.unquoted_line(invalid.reason)}" }
  }
}

// Takes over the terminal, runs the view until it ends, and then puts the terminal back.
fn run_on_screen(edit app: App) -> ui.Ending {
  // Without the mouse, the terminal can select names. Without Alt, Esc and a quick key are two
  // keys.
  options = ui.Options { uses_mouse: false, uses_alt: false }
  (ending, received) = terminal.full_screen(time_to_stop, screen => with ScreenIo = screen.io() {
    ui.run(edit app, options, (edit draft, edit provider) => with ui.View = edit provider {
      view.show(edit draft)
    })
  })

  // If a signal stopped the program, it exits by that signal once main has returned.
  if received is some(signal) { Signals.exit_with_signal(signal) }
  ending
}

fn main() -> u8 {
  options = cli.read<Options>("drain") catch e { return cli.report(e) }
  var app = load(options.snapshot.path()) catch e { return io.report(1, "drain: {e.message}") }
  ending = run_on_screen(edit app) catch e {
    return io.report(1, "drain: can't use the terminal: {e}")
  }

  match ending {
    :quit => 0
    :interrupted => 130  // as a shell reports Ctrl-C
  }
}
