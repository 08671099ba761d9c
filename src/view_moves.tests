// Carrying workloads by hand, and undoing and redoing those moves.
import io
import system { FakeDisk }
import extra/term_ui as ui
import ./keyboard
import ./samples
import ./screens {
  cache_to_fir, cursor, draw, escape, home, listed_moves, open_example, press, screen_after,
  screen_of, shown_status, state_after,
}

with Fs, Disk, FileInfo = FakeDisk.new(), keyboard.Keyboard = samples.Undisturbed {}

test "a carried workload is on both lanes, and each lane says whether it fits" {
  screen = screen_after(" l")
  for text in ["-db-1*", "+db-1*", "1Gi OVER", " full ", " clash "] { expect screen.contains(text) }
  expect screen.contains("That would leave birch over capacity by 1Gi of memory.")
  expect screen_after("jj l").contains("Safe: it would begin wave 1.")
  expect screen_after("lj h").contains("It will have to move again")
}

test "Space or Enter picks a workload up and drops it" {
  expect listed_moves(state_after(each("jj l ", "jj\rl\r"))) == ["queue-1 from ash to birch (1)"]
  expect screen_after("jj l ").contains("Moved queue-1 from ash to birch, in wave 1.")
  expect screen_after("jj l ").contains("›queue-1")
}

test "a refused workload stays in hand" {
  expect listed_moves(state_after("j l ")).is_empty()
  expect screen_after("j l ").contains("Refused: that would leave web-1 and web-2 on one machine.")
  expect listed_moves(state_after("j l ll ")) == ["web-1 from ash to elm (1)"]
}

test "Esc, or a drop where it came from, puts a workload back" {
  expect screen_after(each("jj l{escape}", "jj lh ")) == screen_after("jj")
}

test "Tab finds a lane that fits, or says that there's none" {
  expect listed_moves(state_after("j \t ")) == ["web-1 from ash to elm (1)"]
  expect screen_after(" \t").contains("No unmarked machine can take db-1 as things stand.")
}

test "moves can be undone and redone, until another is made" {
  two_moves = "jj l hkkkj \t "
  expect listed_moves(state_after("{two_moves}u")) == ["queue-1 from ash to birch (1)"]
  expect listed_moves(state_after("{two_moves}uuUU")) == listed_moves(state_after(two_moves))
    and listed_moves(state_after(two_moves)).size == 2
  expect screen_after("{two_moves}uuu").contains("There's nothing to undo.")
  expect screen_after("jj l u lll U").contains("There's nothing to redo.")
}

test "the status line follows a move from its lift to its undo" {
  var state = state_after("{cache_to_fir}{home}kkj ")
  expect shown_status(state) == "Carry it left or right."
  press(edit state, "lll")
  expect shown_status(state) == "Safe: it would join wave 1."
  press(edit state, " u")
  expect shown_status(state) == "Undid web-1 from ash to elm, in wave 1."
  expect cursor(state) == "web-1 in ash"
  expect screen_of(edit state, "q").contains("Your latest changes aren't in the runbook.")
}

const readme: [u8] = embed "../README.md"

// These are the first three steps of its rehearsal.
const in_readme = " l\x1bljj \t \t \t "

test "the first rehearsal in README.md goes as it says" {
  var state = open_example(), session = ui.Session.new((80, 24))
  by_hand = draw(edit session, edit state, in_readme).text()
  expect by_hand.contains("Moved db-1 from ash to birch, in wave 2.")
  for key in ["a", "w"] {
    expect draw(edit session, edit state, key).text().contains("2 of 2 drained")
    expect readme.contains("\"{shown_status(state)}\"")
  }

  _ = draw(edit session, edit state, "q")
  beginning = io.read_text("runbook.txt").lines()[..16].join("\n")
  expect session.has_quit() and readme.contains("```text\n{beginning}\n```")
}

test "the rest of the example can be drained by hand too" {
  // The other workloads fit once cache-2 has left elm. db-2 has to wait for that, and then for
  // db-1.
  rest = "llkkj ll " + "\t \t ".repeat(5)
  screen = screen_after("{in_readme}{rest}w")
  expect screen.contains("2 of 2 drained") and screen.contains("DRAIN: empty")
  expect screen.contains("Wrote 8 moves in 3 waves to runbook.txt.\n")
}
