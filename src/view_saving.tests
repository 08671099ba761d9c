// What `w` and `q` say and ask. saving.tests checks what happens to the file.
import io
import system { FakeDisk }
import extra/term_ui as ui
import ./keyboard
import ./samples
import ./screens { cursor, draw, open_example, open_snapshot, screen_after, screen_of, three_moves }

with Fs, Disk, FileInfo = FakeDisk.new(), keyboard.Keyboard = samples.Undisturbed {}

test "writing says what was written, and what's still to do" {
  expect screen_after("{three_moves}w")
    .contains("Wrote 3 moves in 2 waves to runbook.txt. 2 marked machines aren't empty.")
}

test "the cursor opens on the first marked machine, and a plan with no moves can be written" {
  ash = `"ash", "zone": "east", "memory_mib": 16384, "cpu_millis": 8000`
  marked_ash = ash + `, "drain": true`
  var state = open_snapshot(samples.edited_example([(marked_ash, ash)]))
  expect cursor(state) == "db-2 in cedar"
  expect screen_of(edit state, "w")
    .lines()
    .has("Wrote 0 moves in 0 waves to runbook.txt. 1 marked machine isn't empty.")
}

test "each question says what's wrong with the file" {
  io.save("runbook.txt", "last week's")
  var state = open_example(), session = ui.Session.new((80, 24))
  expect draw(edit session, edit state, "aw").text().contains("runbook.txt is already there.")
  _ = draw(edit session, edit state, "y")
  edited = io.read_text("runbook.txt") + "a note\n"
  expect edited.starts_with("DRAIN RUNBOOK: 9 moves")

  io.save("runbook.txt", edited)
  replacing = draw(edit session, edit state, "w").text()
  expect replacing.contains("runbook.txt has changed since you wrote it.")
  quitting = draw(edit session, edit state, "nq").text()
  expect quitting.contains("The runbook may not have your work.")
  _ = draw(edit session, edit state, "y")
  expect session.has_quit() and io.read_text("runbook.txt") == edited
}

test "q asks only if the moves or marks differ from the runbook's" {
  keys = each("jj l q", "dq", "jj l wuq")
  expect screen_after(keys).contains("Quit without writing?")
}

test "q doesn't ask if there's nothing to lose" {
  keys = each("q", "jj l wq", "jj l uq", "ddq", "jj l qwq")
  expect not screen_after(keys).contains("Quit without writing?")
}

test "w and q work in a terminal that's too small" {
  var state = open_example()
  var session = ui.Session.new(each((80, 6), (10, 24), (1, 1), (0, 0)))
  _ = draw(edit session, edit state, "jj l qn")
  expect not session.has_quit()
  _ = draw(edit session, edit state, "wq")
  expect session.has_quit() and Fs.files["runbook.txt"].contains("Move queue-1 from ash to birch")
}
