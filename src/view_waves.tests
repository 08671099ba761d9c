// The list of waves, and replaying them.
import system { FakeDisk }
import ./keyboard
import ./samples
import ./screens { cursor, escape, listed_moves, press, screen_after, state_after, three_moves }

with Fs, Disk, FileInfo = FakeDisk.new(), keyboard.Keyboard = samples.Undisturbed {}

test "the waves are listed as the moves are made" {
  screen = screen_after(three_moves)
  expect screen.contains("3 moves in 2 waves")
  expect screen.contains("Wave 1 (2 moves): queue-1 → birch, web-1 → elm")
  expect screen.contains("Wave 2 (1 move): queue-2 → elm")
}

test "a wave can be replayed, with its old and new copies on the lanes" {
  first = screen_after("{three_moves}]")
  for text in ["Wave 1 at its fullest", "-web-1", "-queue-1", "+queue-1"] {
    expect first.contains(text)
  }

  expect not first.contains("-queue-2")
  expect screen_after("{three_moves}]\t").contains("+web-1")

  second = screen_after(three_moves + each("]]", "["))
  expect second.contains("-queue-2")
    and second.contains("+queue-2")
    and not second.contains("+web-1")
}

test "during a replay, Tab goes round the wave's moves" {
  var state = state_after("a]")
  expect cursor(state) == "web-2 in elm"
  for place in [
    "cache-2 in oak", "web-1 in fir", "cache-1 in fir", "queue-1 in oak", "web-2 in elm",
  ] {
    press(edit state, "\t")
    expect cursor(state) == place
  }
}

test "replaying changes nothing, and ends at Esc or past either end" {
  expect listed_moves(state_after("{three_moves}] l u")) == listed_moves(state_after(three_moves))
  expect not screen_after(three_moves + each("]]]", "][", "]{escape}")).contains("fullest")
  expect screen_after("]").contains("There are no waves yet.")
}
