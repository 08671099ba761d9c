// Moving the cursor, and marking the machine that it's on.
import system { FakeDisk }
import ./cluster { Amounts }
import ./keyboard
import ./samples
import ./screens {
  cursor, end, home, open_cluster, page_down, page_up, press, screen_after, screen_of,
}

with Fs, Disk, FileInfo = FakeDisk.new(), keyboard.Keyboard = samples.Undisturbed {}

test "the lanes scroll to follow the cursor, which stops at the edges" {
  expect screen_after("hk").contains("3 more ›") and screen_after("hk").contains("›db-1")
  expect screen_after("{end}ljjjj").contains("‹ 3 more")
  expect screen_after("{end}ljjjj").contains("›batch-1")
  expect screen_after("{end}{home}") == screen_after("")
}

test "a long lane scrolls too" {
  var cluster =
    samples.one_service(List.filled(40, 0), needs: Amounts { memory_mib: 0, cpu_millis: 0 })
  var state = open_cluster(cluster)
  screen = screen_of(edit state, page_down.repeat(4))
  expect screen.contains("›w39") and screen.contains("-40/40") and not screen.contains("w0")
}

test "Page Down and Page Up go ten workloads, and stop at the lane's ends" {
  nothing = Amounts { memory_mib: 0, cpu_millis: 0 }
  var state = open_cluster(samples.one_service(List.filled(25, 0), needs: nothing))
  for (key, presses, name) in [
    (page_down, 1, "w10"),
    (page_down, 2, "w24"),
    (page_up, 1, "w14"),
    (page_up, 2, "w0"),
  ] {
    press(edit state, key.repeat(presses))
    expect cursor(state) == "{name} in m0"
  }
}

test "with nothing in hand, Tab finds a machine that has to be emptied" {
  expect screen_after("\t").contains("›db-2") and screen_after("\t\t").contains("›db-1")
  expect screen_after("dlld\t").contains("No marked machine has anything left on it.")
}

test "d marks a machine, or takes its mark away" {
  expect screen_after("ld").contains("0 of 3 drained")
  expect screen_after("dlld").contains("no machine is marked")
}
