// Keeps a frozen terminal from holding up an interruption.
//
// A plain write stops the whole program until the terminal has taken it. So this puts those off
// until the next draw, which Ctrl-C or a signal can cancel.
import screen_io { ScreenIo }
import terminal { Screen }
import ./keyboard

// What's left here at the end has to be written before the screen is left.
pub shared port Postponed = Unsent { keep, hand_over }

pub data Unsent { bytes: List<u8> = [] }

fn Unsent.keep(edit self, bytes: [u8]) { @bytes.extend(bytes) }

fn Unsent.hand_over(edit self) -> List<u8> { replace(edit @bytes, []) }

pub data Display { screen: Screen }

pub Display is ScreenIo {
  forward size, palette, is_full_screen, hold, release, read

  fn write(self, text: Str) { Postponed.keep(text) }

  // The screen's own draw can't be canceled partway through a frame.
  fn draw(self, text: Str) -> ScreenIo.draw {
    Postponed.keep(text)
    if catch_up() { :done } else { :canceled }
  }

  // After a SIGCONT, the screen is taken back by a plain write.
  fn wait_for_resize(self) -> ScreenIo.wait_for_resize {
    with Stdout = Postponer {}, ScreenIo = @screen.io() { ScreenIo.wait_for_resize() }
  }

  // Leaving the screen can't be put off. term_ui has just written something, so see that go first.
  fn suspend(self) -> ScreenIo.suspend {
    if catch_up() { ScreenIo.suspend() } else { :canceled }
  }
}

// Sends all that has been put off. Returns false if an interruption comes first.
fn catch_up() -> Bool {
  bytes = Postponed.hand_over()
  sent = match keyboard.until_interrupted(() => Stdout.write_unbuffered(bytes, more_ms: 0)) {
    :done | :failed(_) | :malformed => return true  // The next read finds a terminal that has gone.
    :torn(count) => count
    :canceled | :timed_out => 0
  }

  Postponed.keep(bytes[sent..])
  false
}

data Postponer {}

Postponer is Stdout {
  forward flush, write_unbuffered

  fn write(self, data: [u8]) { Postponed.keep(data) }
}
