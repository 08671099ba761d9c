// A Session runs the view with no terminal.
import ./cluster { Amounts }
import ./plan { Plan }
import ./samples

const home = "\x1b[H"
const end = "\x1b[F"
const page_down = "\x1b[6~"

fn screen_of(edit state: App, keys: Str, size: (Int, Int) = (80, 24)) -> Text {
  var session = ui.Session.new(size)
  session.send_keys(keys, uses_alt: false)
  session.render((edit provider) => with ui.View = edit provider { show(edit state) }).text()
}

// Returns the text on the screen after these keys are typed at the example.
fn screen_after(keys: Str) -> Text {
  var state = App.new(samples.example())
  screen_of(edit state, keys)
}

test "a lane shows its machine's free room and its workloads" {
  screen = screen_after("")
  for text in [
    "ash · east", "DRAIN: 3 left", "4.5Gi free", "3.5 free", "›db-1*", "0 of 2 drained",
  ] {
    expect screen.contains(text)
  }
}

test "the rules for the workload under the cursor are spelled out" {
  expect screen_after("").contains("db-1* stops first · db needs 2 of 3 running · one per zone")
  expect screen_after("lj").contains("api-1 starts first · api needs 3 of 3 running")
}

test "the lanes scroll to follow the cursor, which stops at the edges" {
  expect screen_after("hk").contains("3 more ›") and screen_after("hk").contains("›db-1")
  expect screen_after("{end}ljjjj").contains("‹ 3 more")
  expect screen_after("{end}ljjjj").contains("›batch-1")
  expect screen_after("{end}{home}") == screen_after("")
}

test "a long lane scrolls too" {
  var cluster =
    samples.one_service(List.filled(40, 0), needs: Amounts { memory_mib: 0, cpu_millis: 0 })
  var state = App { plan: Plan.new(cluster), draining: Set(), lane: 0 }
  screen = screen_of(edit state, page_down.repeat(4))
  expect screen.contains("›w39") and screen.contains("-40/40") and not screen.contains("w0")
}

test "d marks a machine, or takes its mark away" {
  expect screen_after("ld").contains("0 of 3 drained")
  expect screen_after("dlld").contains("no machine is marked")
}
