// Rehearsing with services that are already below strength.
import system { FakeDisk }
import ./keyboard
import ./samples
import ./screens { end, escape, open_snapshot, screen_after, screen_of }

with Fs, Disk, FileInfo = FakeDisk.new(), keyboard.Keyboard = samples.Undisturbed {}

test "the opening screen counts the short services, if there are any" {
  size = (80, each(24, 12, 7))
  var two = open_snapshot(samples.edited_example(without: ["web-4", "api-3"]))
  expect screen_of(edit two, "", size).contains("2 services are already below strength.")

  var one = open_snapshot(samples.edited_example(without: ["cache-1", "cache-2"]))
  expect screen_of(edit one, "", size).contains("1 service is already below strength.")
  expect not screen_after(each("", "j")).contains("below strength")
}

test "a short service's workloads say so, and can move together if they start first" {
  var state = open_snapshot(samples.edited_example(without: ["web-4", "api-3"]))
  expect screen_of(edit state, "").contains("db needs 2 of 3 running · one per zone")
  expect screen_of(edit state, "j").contains("web needs 4, has 3 · already below strength")
  expect screen_of(edit state, " \t").contains(" fits ")
  expect screen_of(edit state, " hkkj ll ").contains("Wave 1 (2 moves): web-1 → elm, web-3 → fir")
}

test "a short service's workloads can't move if they stop first, but another's can" {
  source = samples.edited_example([(`"queue", "required": 1`, `"queue", "required": 3`)])
  var state = open_snapshot(source)
  screen = screen_of(edit state, "jj lll ")
  expect screen.count(" needed ") == 3
  expect screen.contains(
    "Refused: that would leave queue below strength, with 1 running and 3 required."
  )
  expect screen_of(edit state, "\t").contains("No unmarked machine can take queue-1")
  expect screen_of(edit state, "{escape}{end}jj h ")
    .contains("Moved batch-1 from oak to fir, in wave 1.")
}
