import sockets { FakeSignals }
import system { FakeEnv, FakeStdin, FakeStdout }
import terminal
import unix { FakeTerminal }
import extra/term_ui as ui
import extra/tui

with Env = FakeEnv { vars: Map(), arguments: [] },
  Signals = FakeSignals.new(),
  Stdin = FakeStdin { input: [], stays_open: true },
  Stdout = FakeStdout.new(),
  Terminal = FakeTerminal.new()

// Reads once as term_ui would, watches for five seconds, and then reads on, two bytes at a time.
// Returns whether there was an interruption, and all that term_ui got.
fn watch() -> (Bool, Text) {
  var keys = List<u8>()
  (is_interrupted, _) = terminal.full_screen(1s, screen => {
    with ScreenIo = screen.io(),
        KeyBuffer = UnreadKeys {},
        Keyboard = CtrlCWatcher {},
        ScreenIo = BufferedInput {} {
      if ScreenIo.read(2) is :bytes(first) { keys.extend(first) }
      answer = tasks.limit_waits(5s, () => Keyboard.wait_for_interruption())
      while tasks.limit_waits(5s, () => ScreenIo.read(2)) is :bytes(more) { keys.extend(more) }
      answer is :interrupted
    }
  })

  (is_interrupted, keys.utf8_lossy())
}

test "keys that are typed before, during and after the watch all arrive, in order" {
  run_as_written()
  for (time, keys) in [(1s, "abc"), (2s, "d"), (3s, "efg"), (8s, "h")] { Stdin.after(time, keys) }
  expect watch() == (false, "abcdefgh")
}

test "Ctrl-C is noticed behind other keys, even if term_ui has read it already" {
  run_as_written()
  (first, later) = each(("a\x03", "j"), ("ajj\x03", "j"), ("a", "jj\x03"))
  Stdin.after(1s, first)
  Stdin.after(2s, later)
  expect watch() == (true, first + later)
}

test "the end of the input is an interruption" {
  run_as_written()
  Stdin.after(1s, "a")
  Stdin.stays_open = false
  expect watch() == (true, "a")
}

// Whole keys, and parts of sequences, whose meaning depends on how soon the next one follows.
table Piece  | text: Str {
  long_work  | "a"
  letter     | "C"
  escape     | "\x1b"
  bracket    | "["
  closing    | "]"
  letter_o   | "O"
  tilde      | "~"
  arrow      | "\x1b[C"
  half_arrow | "\x1b["
  half_page  | "\x1b[5"
  paste      | "\x1b[200~"
  paste_end  | "\x1b[201~"
  digit      | "1"
  ctrl_c     | "\x03"
}

table Pause | ms: Int {
  at_once   | 0
  slight    | 30
  brief     | 80
  steady    | 500
  long      | 1500
}

// Returns the keys that a view gets, if each `a` keeps it busy for `work_time`.
fn keys_seen(typed: [(Pause, Piece)], work_time: Duration) -> List<tui.Event> {
  var ms = 1000, seen = List<tui.Event>()
  (Stdin.input, Stdin.scheduled) = ([], [])
  Stdin.after(1s, "a")
  for (pause, piece) in typed {
    ms += pause.ms
    Stdin.after(Duration.from_ms(ms), piece.text)
  }

  _ = tasks.limit_waits(10m, () => {
    ui.run(edit seen, ui.Options { uses_alt: false }, (edit draft, edit provider) => {
      with ui.View = edit provider {
        ui.intercept_keys(event => {
          if event is :key(_, _) { draft.push(event) }
          if event is :key(:char('a'), _) and work_time > 0s {
            _ = cancel_at_ctrl_c(() => tasks.sleep(work_time))
          }

          event is not :key(:char('c'), :ctrl)  // Ctrl-C ends the run, as it does a rehearsal.
        })
      }
    })
  })

  seen
}

fn check_keys(typed: [(Pause, Piece)], work_time: Duration) {
  _ = terminal.full_screen(1s, screen => {
    with ScreenIo = screen.io(), KeyBuffer = UnreadKeys {}, Keyboard = CtrlCWatcher {} {
      expected = keys_seen(typed, 0s)
      expect not expected.is_empty()
      with ScreenIo = BufferedInput {} { expect keys_seen(typed, work_time) == expected }
    }
  })
}

test "keys that wait are those that an idle term_ui reads" (typed: List<(Pause, Piece)>, work: u8) {
  run_as_written()
  check_keys(typed.first_items(30), 20ms * Int(work))
}

test "and so is Esc, whenever the work ends" {
  run_as_written()
  typed: List<(Pause, Piece)> = [(:steady, :escape), (each(Pause.all), :bracket), (:brief, :letter)]
  check_keys(typed, each(490ms, 510ms, 540ms, 560ms, 990ms, 5s))
}
