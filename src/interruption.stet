// Runs a rehearsal on the terminal, and sees that an interruption loses none of its work.
//
// An *interruption* is Ctrl-C, the end of the input, SIGHUP, SIGINT, SIGTERM or SIGQUIT. `run` has
// these steps:
//
// 1. The view ends, even if it's busy (keyboard.stet) or the terminal is frozen (display.stet).
// 2. Unwritten work is rescued to a file, which no further interruption can cancel.
// 3. The terminal is put back. This comes after the rescue, since it can wait forever, and most
//    signals aren't caught afterwards.
// 4. The rescue is reported, and if there was a signal, the program is set to end by it.
//
// `terminal.full_screen` catches the signals, but ends the program at once if it sees a SIGINT
// after another signal. So SIGINT alone is handled here: step 1 receives it, `on_full_screen` hides
// it from `full_screen` through steps 1 and 2, and `run` ignores it once `full_screen` has
// returned.
import screen_io { ScreenIo }
import sockets
import tasks
import terminal { Screen }
import unix { SignalKind }
import extra/term_ui as ui
import ./app { App }
import ./display { CancelableOutput, OutputBuffer, UnsentBytes }
import ./keyboard { BufferedInput, CtrlCWatcher, KeyBuffer, Keyboard, UnreadKeys }
import ./runbook
import ./saving
import ./view

// The runbook of an interrupted rehearsal, and how saving it turned out.
type Rescued { text: Text, outcome: LogLine }

// How long the program has to finish after SIGHUP, SIGTERM or SIGQUIT. Running out loses any
// unwritten work, and keys that were typed ahead in a large cluster may have to finish first.
const time_to_stop = 60s

// Fails if the terminal can't be taken over or put back.
pub fn run(edit app: App, runbook_path: Path) -> ui.Ending {
  var rescued: Rescued? = none, had_sigint = false

  // Once the terminal has been put back, a further Ctrl-C is a SIGINT, and would cut step 4 short.
  sockets.ignore_signals([:int], () => with OutputBuffer = UnsentBytes {} {
    (ending, signal) = on_full_screen(screen => {
      ending = cancel_at_sigint(edit had_sigint, () => run_view(edit app, runbook_path, screen))
      if ending is :interrupted {
        rescued = tasks.uncanceled(forever, () => rescue(edit app, runbook_path))
      }

      ending
    }) catch e {
      report(rescued)
      fail e
    }

    report_and_set_exit(rescued, signal, had_sigint)
    ending
  })
}

// Takes over the terminal for the work, and then puts it back. Also returns any signal that
// `full_screen` caught.
fn on_full_screen(work: fn(Screen) -> ui.Ending) -> (ui.Ending, SignalKind?) {
  terminal.full_screen(time_to_stop, screen => {
    ending = sockets.ignore_signals([:int], () => work(screen))
    Stdout.write(OutputBuffer.hand_over())
    ending
  })
}

// Unlike `sockets.until_signal`, this outlasts any number of SIGINTs. It gets them even while its
// callers ignore them.
fn cancel_at_sigint<R: Owned>(edit had_sigint: Bool, work: fn() -> R) -> R {
  sockets.receive_signals([:int], signals => {
    tasks.cancel_when_with(edit had_sigint, work, (edit had) => had = signals.next() is not none)
  })
}

fn run_view(edit app: App, runbook_path: Path, screen: Screen) -> ui.Ending {
  // Without the mouse, the terminal can select names. Without Alt, Esc and a quick key are two
  // keys.
  options = ui.Options { uses_mouse: false, uses_alt: false }

  // Each provider uses those before it, and term_ui gets the last ScreenIo. So the watcher and the
  // buffered input both read the real screen. The output comes after the watcher, since that's what
  // cancels a draw.
  ending = with ScreenIo = screen.io(),
      KeyBuffer = UnreadKeys {},
      Keyboard = CtrlCWatcher {},
      ScreenIo = BufferedInput {},
      ScreenIo = CancelableOutput { screen } {
    ui.run(edit app, options, (edit draft, edit provider) => with ui.View = edit provider {
      view.show(edit draft, runbook_path)
    })
  }

  // A view can only end itself by quitting, so it does that when `a` or `x` is interrupted too.
  if app.has_abandoned_press { :interrupted } else { ending }
}

// Nobody was asked, so the work is neither lost nor saved over the runbook.
fn rescue(edit app: App, runbook_path: Path) -> Rescued? {
  saving.recheck(edit app, runbook_path)
  if not app.has_unwritten_work() { return none }

  text = runbook.text(app.plan, app.draining)
  outcome: LogLine = "it's in {saving.set_aside(text).display()}" catch e {
    "saving it failed: {e}"
  }

  Rescued { text, outcome }
}

// `exit_with_signal` takes effect once main has returned, or when its time runs out. For a SIGINT
// that `full_screen` didn't see, that's only five seconds, which may be too few for a long runbook.
fn report_and_set_exit(rescued: Rescued?, signal: SignalKind?, had_sigint: Bool) {
  if signal is some(caught) { Signals.exit_with_signal(caught) }
  report(rescued)
  if signal is none and had_sigint { Signals.exit_with_signal(:int) }
}

fn report(rescued: Rescued?) {
  Rescued { text, outcome } = rescued else return
  Console.print(text)
  Log.line("drain: interrupted before the runbook above was written, and {outcome}")
}
