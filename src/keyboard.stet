// Lets Ctrl-C stop a long computation, or a draw on a frozen terminal.
//
// In a full-screen program Ctrl-C is only a key, and term_ui reads no keys while it's handling one.
// So this reads ahead, and keeps the other keys for term_ui.
import cores
import screen_io { ScreenIo }
import tasks

const ctrl_c: u8 = 3

// Work that's quicker than this is finished first, as any other key's would be.
const patience = 1s

pub port Keyboard {
  // Waits for Ctrl-C, or for the input to end.
  wait_for_interruption() within forever -> interrupted
}

// Returns none if Ctrl-C, the end of the input or a signal comes before the work is done.
pub fn unless_interrupted<R: Copy + Owned>(work: pure fn() -> R) -> R? {
  until_interrupted(() => cores.compute(work))
}

// Cancels the work's waits at Ctrl-C or the end of the input.
pub fn until_interrupted<R>(work: fn() -> R) -> R {
  tasks.cancel_when(work, () => if tasks.sleep(patience) is :woke {
    _ = Keyboard.wait_for_interruption()
  })
}

pub shared port TypedAhead = Backlog { keep, hand_over, has_ctrl_c, is_empty }

pub data Backlog {
  waiting: List<u8> = [],
  // What term_ui read last. It may be busy with the first of these keys.
  handed_over: List<u8> = [],
}

fn Backlog.keep(edit self, bytes: [u8]) { @waiting.extend(bytes) }

fn Backlog.hand_over(edit self, max_bytes: Size) -> List<u8> {
  @handed_over = @waiting.first_items(max_bytes)
  @waiting.remove_range(0, @handed_over.size)
  @handed_over
}

fn Backlog.has_ctrl_c(self) -> Bool { @handed_over.has(ctrl_c) or @waiting.has(ctrl_c) }

fn Backlog.is_empty(self) -> Bool { @waiting.is_empty() }

// Provide this as the Keyboard first and then as the ScreenIo, so that both read from the real one.
pub data ReadAhead {}

pub ReadAhead is ScreenIo {
  forward size, palette, is_full_screen, hold, release, draw, write, wait_for_resize, suspend

  fn read(self, max_bytes: Size) -> ScreenIo.read {
    if TypedAhead.is_empty() {
      answer = ScreenIo.read(max_bytes)
      :bytes(bytes) = answer else return answer
      TypedAhead.keep(bytes)
    }

    :bytes(TypedAhead.hand_over(max_bytes))
  }
}

pub ReadAhead is Keyboard {
  fn wait_for_interruption(self) -> Keyboard.wait_for_interruption {
    while not TypedAhead.has_ctrl_c() {
      match ScreenIo.read(4096) {
        :bytes(bytes) => TypedAhead.keep(bytes)
        :closed | :malformed => break
        :canceled | :timed_out => return :canceled
      }
    }

    :interrupted
  }
}
