// Lets Ctrl-C stop a long computation, or a draw on a frozen terminal.
//
// In a full-screen program Ctrl-C is only a key, and term_ui reads no keys while it's handling one.
// So this reads ahead, and keeps the other keys for term_ui.
//
// Only a pause tells Esc from the start of an arrow, and a buffer has no pauses. So each key is
// worked out as it's typed, and kept in a spelling that can't run into the next.
import cores
import screen_io { ScreenIo }
import system
import tasks
import extra/tui { InputParser }

const ctrl_c: u8 = 3
const read_size = 4096

// Work that's quicker than this is finished first, as any other key's would be.
const patience = 1s

pub port Keyboard {
  // Waits for Ctrl-C, or for the input to end.
  wait_for_interruption() within forever -> interrupted
}

// Returns none if Ctrl-C, the end of the input or a signal comes before the work is done.
pub fn compute_or_abandon<R: Copy + Owned>(work: pure fn() -> R) -> R? {
  cancel_at_ctrl_c(() => cores.compute(work))
}

// Cancels the work's waits at Ctrl-C or the end of the input.
pub fn cancel_at_ctrl_c<R>(work: fn() -> R) -> R {
  tasks.cancel_when(work, () => {
    _ = tasks.all(() => Keyboard.wait_for_interruption(), () => tasks.sleep(patience))
  })
}

// Holds the keys that have been read from the terminal, until term_ui asks for them.
pub shared port KeyBuffer = UnreadKeys {
  keep,
  note_pause,
  next_timeout,
  hand_over,
  has_ctrl_c,
  is_empty,
}

pub data UnreadKeys {
  parser: InputParser = InputParser.new(system.no_limit),
  waiting: List<u8> = [],
  // What term_ui read last. It may be busy with the first of these keys.
  handed_over: List<u8> = [],
}

fn UnreadKeys.keep(edit self, bytes: [u8]) {
  @parser.push(bytes)
  @spell_keys()
}

fn UnreadKeys.note_pause(edit self) {
  @parser.flush()
  @spell_keys()
}

// Returns how long a pause would end the key that has begun, or none if none has.
fn UnreadKeys.next_timeout(self) -> Duration? { @parser.next_timeout() }

// Keys that could begin a longer one are spelled as in kitty's protocol, which term_ui also reads.
fn UnreadKeys.spell_keys(edit self) {
  while @parser.next_without_alt() is some(event) {
    match event {
      :key(:escape, :plain) => @waiting.extend("\x1b[27u")
      :key(:char(char), :alt) => @waiting.extend("\x1b[{Int(char)};3u")
      :paste(_) | :unknown(_) => {}  // The view has no use for these.
      else => @waiting.extend(@parser.last_bytes())
    }
  }
}

fn UnreadKeys.hand_over(edit self, max_bytes: Size) -> List<u8> {
  @handed_over = @waiting.first_items(max_bytes)
  @waiting.remove_range(0, @handed_over.size)
  @handed_over
}

fn UnreadKeys.has_ctrl_c(self) -> Bool { @handed_over.has(ctrl_c) or @waiting.has(ctrl_c) }

fn UnreadKeys.is_empty(self) -> Bool { @waiting.is_empty() }

// Gives term_ui its keys through the buffer, so that those which were read ahead come first.
pub data BufferedInput {}

pub BufferedInput is ScreenIo {
  forward size, palette, is_full_screen, hold, release, draw, write, wait_for_resize, suspend

  fn read(self, max_bytes: Size) -> ScreenIo.read {
    while KeyBuffer.is_empty() {
      answer = ScreenIo.read(max_bytes)
      :bytes(bytes) = answer else return answer
      keep_whole_keys(bytes)
    }

    :bytes(KeyBuffer.hand_over(max_bytes))
  }
}

// Reads ahead into the buffer. It needs the real ScreenIo, since BufferedInput would take the keys
// out again.
pub data CtrlCWatcher {}

pub CtrlCWatcher is Keyboard {
  fn wait_for_interruption(self) -> Keyboard.wait_for_interruption {
    while not KeyBuffer.has_ctrl_c() {
      match ScreenIo.read(read_size) {
        :bytes(bytes) => keep_whole_keys(bytes)
        :closed | :malformed => break
        :canceled | :timed_out => return :canceled
      }
    }

    :interrupted
  }
}

// If the bytes stop partway through a key, this waits for the rest or for a pause, even after a
// cancel. Nobody may be reading again in time to tell which came first.
fn keep_whole_keys(bytes: [u8]) {
  KeyBuffer.keep(bytes)
  while KeyBuffer.next_timeout() is some(timeout) {
    if tasks.uncanceled(timeout, () => ScreenIo.read(read_size)) is :bytes(more) {
      KeyBuffer.keep(more)
    } else {
      KeyBuffer.note_pause()
    }
  }
}
