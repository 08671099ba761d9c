// What `w` and `q` say and ask. saving.tests checks what happens to the file.
import system { FakeDisk }
import extra/term_ui as ui
import ./keyboard
import ./samples
import ./screens { draw, open_example, screen_after, three_moves }

with Fs, Disk, FileInfo = FakeDisk.new(), keyboard.Keyboard = samples.Undisturbed {}

test "writing says what was written, and what's still to do" {
  expect screen_after("{three_moves}w")
    .contains("Wrote 3 moves in 2 waves to runbook.txt. 2 marked machines aren't empty.")
}

test "q asks only if the moves or marks differ from the runbook's" {
  keys = each("jj l q", "dq", "jj l wuq")
  expect screen_after(keys).contains("Quit without writing?")
}

test "q doesn't ask if there's nothing to lose" {
  keys = each("q", "jj l wq", "jj l uq", "ddq", "jj l qwq")
  expect not screen_after(keys).contains("Quit without writing?")
}

test "w and q work in a terminal that's too small" {
  var state = open_example()
  var session = ui.Session.new(each((80, 6), (10, 24), (1, 1), (0, 0)))
  _ = draw(edit session, edit state, "jj l qn")
  expect not session.has_quit()
  _ = draw(edit session, edit state, "wq")
  expect session.has_quit() and Fs.files["runbook.txt"].contains("Move queue-1 from ash to birch")
}
