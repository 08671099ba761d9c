// Keeps a frozen terminal from holding up an interruption.
//
// A plain write stops the whole program until the terminal has taken it. So this puts those off
// until the next draw, which Ctrl-C or a signal can cancel.
import screen_io { ScreenIo }
import terminal { Screen }
import ./keyboard

// Holds the output that has been put off. Whatever is still here at the end has to be written
// before the terminal is put back.
pub shared port OutputBuffer = UnsentBytes { keep, hand_over }

pub data UnsentBytes { bytes: List<u8> = [] }

fn UnsentBytes.keep(edit self, bytes: [u8]) { @bytes.extend(bytes) }

fn UnsentBytes.hand_over(edit self) -> List<u8> { replace(edit @bytes, []) }

pub data CancelableOutput { screen: Screen }

pub CancelableOutput is ScreenIo {
  forward size, palette, is_full_screen, hold, release, read

  fn write(self, text: Str) { OutputBuffer.keep(text) }

  // The screen's own draw can't be canceled partway through a frame.
  fn draw(self, text: Str) -> ScreenIo.draw {
    OutputBuffer.keep(text)
    if catch_up() { :done } else { :canceled }
  }

  // After a SIGCONT, the screen is taken back by a plain write.
  fn wait_for_resize(self) -> ScreenIo.wait_for_resize {
    with Stdout = RedirectedStdout {}, ScreenIo = @screen.io() { ScreenIo.wait_for_resize() }
  }

  // Leaving the screen can't be put off. term_ui has just written something, so see that go first.
  fn suspend(self) -> ScreenIo.suspend {
    if catch_up() { ScreenIo.suspend() } else { :canceled }
  }
}

// Sends all that has been put off. Returns false if an interruption comes first.
fn catch_up() -> Bool {
  bytes = OutputBuffer.hand_over()
  sent = match keyboard.cancel_at_ctrl_c(() => Stdout.write_unbuffered(bytes, more_ms: 0)) {
    :done | :failed(_) | :malformed => return true  // The next read finds a terminal that has gone.
    :torn(count) => count
    :canceled | :timed_out => 0
  }

  OutputBuffer.keep(bytes[sent..])
  false
}

// Sends plain writes to the buffer.
data RedirectedStdout {}

RedirectedStdout is Stdout {
  forward flush, write_unbuffered

  fn write(self, data: [u8]) { OutputBuffer.keep(data) }
}
