// drain SNAPSHOT RUNBOOK
//
// Rehearses emptying some of a cluster's machines, one move at a time, and writes the runbook.
import cli
import io
import screen_io { ScreenIo }
import sockets
import system
import tasks
import terminal
import extra/term_ui as ui
import ./app { App }
import ./display { CancelableOutput, OutputBuffer, UnsentBytes }
import ./keyboard { BufferedInput, CtrlCWatcher, KeyBuffer, Keyboard, UnreadKeys }
import ./runbook
import ./saving
import ./snapshot
import ./view

// Rehearses emptying machines of the cluster in SNAPSHOT, and writes the steps to RUNBOOK.
data Options { snapshot: cli.File, runbook: cli.File }

Options is cli.Cli { snapshot as "SNAPSHOT", runbook as "RUNBOOK" }

type Failure { message: LogLine }

// The runbook of an interrupted rehearsal, and how saving it turned out.
type Rescued { text: Text, outcome: LogLine }

// How long the program has to finish after a signal such as SIGTERM. Running out loses any
// unwritten work, and keys that were typed ahead in a large cluster may have to finish first.
const time_to_stop = 60s

fn load(path: Path) -> App {
  source = io.read(path) catch e { fail Failure { message: "can't read the snapshot: {e}" } }
  App.new(snapshot.parse(source)) catch invalid {
    fail Failure { message: "can't use the snapshot: {system.unquoted_line(invalid.reason)}" }
  }
}

// Takes over the terminal, runs the view until it ends, and then puts the terminal back. Any rescue
// comes first, since putting it back can wait forever, and signals aren't caught afterwards.
fn run_on_screen(edit app: App, runbook_path: Path) -> ui.Ending {
  var rescued: Rescued? = none, had_sigint = false
  (ending, received) = terminal.full_screen(
    time_to_stop,
    screen => with OutputBuffer = UnsentBytes {} {
      // full_screen would end the program at once if it saw a SIGINT after another signal. This
      // hides them from it, but not from until_sigint.
      ended = sockets.ignore_signals([:int], () => {
        why = until_sigint(edit had_sigint, () => run_view(edit app, runbook_path, screen))
        if why is :interrupted {
          rescued = tasks.uncanceled(forever, () => rescue(edit app, runbook_path))
        }

        why
      })

      Stdout.write(OutputBuffer.hand_over())
      ended
    },
  ) catch e {
    report(rescued)
    fail Failure { message: "can't use the terminal: {e}" }
  }

  // If a signal stopped the program, it exits by that signal once main has returned. For SIGINT,
  // asking for that leaves only five seconds, which may be too few to print a long runbook.
  if received is some(signal) { Signals.exit_with_signal(signal) }
  report(rescued)
  if received is none and had_sigint { Signals.exit_with_signal(:int) }
  ending
}

// Cancels the work at a SIGINT. Unlike `sockets.until_signal`, it outlasts any number of them.
fn until_sigint<R: Owned>(edit had_sigint: Bool, work: fn() -> R) -> R {
  sockets.receive_signals([:int], signals => {
    tasks.cancel_when_with(edit had_sigint, work, (edit had) => had = signals.next() is not none)
  })
}

fn run_view(edit app: App, runbook_path: Path, screen: terminal.Screen) -> ui.Ending {
  // Without the mouse, the terminal can select names. Without Alt, Esc and a quick key are two
  // keys.
  options = ui.Options { uses_mouse: false, uses_alt: false }
  ending = with ScreenIo = screen.io(),
      KeyBuffer = UnreadKeys {},
      Keyboard = CtrlCWatcher {},
      ScreenIo = BufferedInput {},
      ScreenIo = CancelableOutput { screen } {
    ui.run(edit app, options, (edit draft, edit provider) => with ui.View = edit provider {
      view.show(edit draft, runbook_path)
    })
  }

  if app.is_interrupted { :interrupted } else { ending }
}

fn rehearse(snapshot_path: Path, runbook_path: Path) -> ui.Ending {
  var app = load(snapshot_path)
  {
    if io.is_same_file(snapshot_path, runbook_path) {
      fail Failure { message: "the runbook would replace the snapshot" }
    }

    saving.check_path(runbook_path)
  } catch io.Error(e) {
    fail Failure { message: "can't use the runbook's path: {e}" }
  }

  // Once the terminal has been put back, a further Ctrl-C is a SIGINT.
  sockets.ignore_signals([:int], () => run_on_screen(edit app, runbook_path))
}

// Nobody was asked, so the work is neither lost nor saved over the runbook.
fn rescue(edit app: App, runbook_path: Path) -> Rescued? {
  saving.recheck(edit app, runbook_path)
  if not app.has_unwritten_work() { return none }

  text = runbook.text(app.plan, app.draining)
  outcome: LogLine = "it's in {saving.set_aside(text).display()}" catch e {
    "saving it failed: {e}"
  }

  Rescued { text, outcome }
}

fn report(rescued: Rescued?) {
  Rescued { text, outcome } = rescued else return
  Console.print(text)
  Log.line("drain: interrupted before the runbook above was written, and {outcome}")
}

fn main() -> u8 {
  options = cli.read<Options>("drain") catch e { return cli.report(e) }
  ending = rehearse(options.snapshot.path(), options.runbook.path()) catch failure {
    return io.report(1, "drain: {failure.message}")
  }

  match ending {
    :quit => 0
    :interrupted => 130  // as a shell reports Ctrl-C
  }
}
