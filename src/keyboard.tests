import sockets { FakeSignals }
import system { FakeEnv, FakeStdin, FakeStdout }
import terminal
import unix { FakeTerminal }

with Env = FakeEnv { vars: Map(), arguments: [] },
  Signals = FakeSignals.new(),
  Stdin = FakeStdin { input: [], stays_open: true },
  Stdout = FakeStdout.new(),
  Terminal = FakeTerminal.new()

// Reads once as term_ui would, watches for five seconds, and then reads on, two bytes at a time.
// Returns whether there was an interruption, and all that term_ui got.
fn watch() -> (Bool, Text) {
  var keys = List<u8>()
  (is_interrupted, _) = terminal.full_screen(1s, screen => {
    with ScreenIo = screen.io(),
        TypedAhead = Backlog {},
        Keyboard = ReadAhead {},
        ScreenIo = ReadAhead {} {
      if ScreenIo.read(2) is :bytes(first) { keys.extend(first) }
      answer = tasks.limit_waits(5s, () => Keyboard.wait_for_interruption())
      while tasks.limit_waits(5s, () => ScreenIo.read(2)) is :bytes(more) { keys.extend(more) }
      answer is :interrupted
    }
  })

  (is_interrupted, keys.utf8_lossy())
}

test "keys that are typed before, during and after the watch all arrive, in order" {
  run_as_written()
  for (time, keys) in [(1s, "abc"), (2s, "d"), (3s, "efg"), (8s, "h")] { Stdin.after(time, keys) }
  expect watch() == (false, "abcdefgh")
}

test "Ctrl-C is noticed behind other keys, even if term_ui has read it already" {
  run_as_written()
  (first, later) = each(("a\x03", "j"), ("ajj\x03", "j"), ("a", "jj\x03"))
  Stdin.after(1s, first)
  Stdin.after(2s, later)
  expect watch() == (true, first + later)
}

test "the end of the input is an interruption" {
  run_as_written()
  Stdin.after(1s, "a")
  Stdin.stays_open = false
  expect watch() == (true, "a")
}
