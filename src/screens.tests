// Helps tests to type keys at the view and to read its screen. A Session runs it with no terminal.
import extra/term_ui as ui
import extra/tui
import ./app { App }
import ./cluster { Cluster, MachineId }
import ./plan { Plan }
import ./samples
import ./snapshot { Snapshot }
import ./view
import ./wording

pub const escape = "\x1b"
pub const home = "\x1b[H"
pub const end = "\x1b[F"
pub const page_up = "\x1b[5~"
pub const page_down = "\x1b[6~"

// These keys move the example's cache-1 to fir.
pub const cache_to_fir = "ljj lll "

// These move queue-1 to birch, queue-2 to elm and web-1 to elm. The queue can only spare one
// workload at a time.
pub const three_moves = "jj \t \tjj \t \tj \t "

// What `a` plans for the example.
pub const planned_example: List<Text> = [
  "web-2 from birch to elm (1)",
  "db-1 from ash to birch (2)",
  "cache-2 from elm to oak (1)",
  "db-2 from cedar to elm (3)",
  "web-1 from ash to fir (1)",
  "cache-1 from birch to fir (1)",
  "web-3 from cedar to birch (2)",
  "queue-1 from ash to oak (1)",
  "queue-2 from cedar to fir (2)",
]

pub fn open_example() -> App { App.new(samples.example()) }

pub fn open_snapshot(source: Str) -> App { App.new(snapshot.parse(source)) }

pub fn open_cluster(take cluster: Cluster, marked: [MachineId] = []) -> App {
  App.new(Snapshot { plan: Plan.new(cluster), draining: Set.of(marked) })
}

// Types these keys, and draws the view.
pub fn draw(edit session: ui.Session, edit state: App, keys: Str = "") -> tui.Frame {
  session.send_keys(keys, uses_alt: false)
  session.render((edit provider) => with ui.View = edit provider {
    view.show(edit state, "runbook.txt")
  })
}

// Types these keys in a new session, and returns the text on its screen.
pub fn screen_of(edit state: App, keys: Str, size: (Int, Int) = (80, 24)) -> Text {
  var session = ui.Session.new(size)
  draw(edit session, edit state, keys).text()
}

pub fn press(edit state: App, keys: Str) { _ = screen_of(edit state, keys) }

// Returns the text on the screen after these keys are typed at the example.
pub fn screen_after(keys: Str) -> Text {
  var state = open_example()
  screen_of(edit state, keys)
}

// Returns the example as these keys leave it.
pub fn state_after(keys: Str) -> App {
  var state = open_example()
  press(edit state, keys)
  state
}

// Returns the moves in the order that they were made, each with its wave, as in
// "db-1 from ash to birch (2)".
pub fn listed_moves(state: App) -> List<Text> {
  state.plan.moves.map(move => "{wording.move(state.plan.cluster.value, move)} ({move.wave + 1})")
}

// Reads the status line, which is just above the list of keys, on a screen too wide to wrap it.
pub fn shown_status(state: App) -> Text {
  var drawn = copy state
  screen_of(edit drawn, "", (200, 24)).lines()[22]
}

// Says where the cursor is, as in "web-1 in ash".
pub fn cursor(state: App) -> Text {
  id = state.selected() else panic("the lane is empty")
  "{state.plan.cluster.workloads[id].name} in {state.plan.cluster.machines[state.lane].name}"
}

// Returns the title and the rows of a lane, counting from the left, without their spaces.
pub fn lane_rows(screen: Str, lane: Size) -> List<Text> {
  screen
    .replace("╭", "│")
    .replace("╮", "│")
    .lines()
    .filter_map(line => line.split_text("│").get(2 * lane + 1).map(row => unspaced(row)))
}

pub fn unspaced(text: Str) -> Text { text.words().list().join("") }
