// Draws the machines side by side, each with its gauges and its workloads.
import unicode
import extra/term_ui as ui
import extra/tui { Color, Run, Style }
import ./app { App, Scene }
import ./checks
import ./cluster { Cluster, Machine, MachineId, Resource, WorkloadId }
import ./wording

// The columns that a lane needs beside a workload's name, and the most that a name is given.
const columns_beside_name = 18
const name_columns = (6, 30)

// The corners and spaces around a title in a border.
const columns_beside_title = 4

// The rows, or the columns, that a panel's border takes.
pub const borders = 2

// The smallest lane has its two gauges, and one workload with the start of its name.
pub const least_rows = borders + 3
pub const least_columns = 20

const service_colors: [Color; 6] = [:cyan, :magenta, :blue, :green, :yellow, :usual]
const muted = Style { dim: true }

// The lanes that are on the screen, and what they have room for above their gauges.
pub type Layout {
  first: MachineId,
  end: MachineId,
  title_rows: Size,  // This is 0 if the titles are in the borders.
  badge_rows: Size,
}

// `rows` is the most that the lanes could be given.
pub fn Layout.new(state: App, columns: Size, rows: Size) -> Layout {
  require columns >= least_columns and rows >= least_rows

  longest = state.plan.cluster.workloads.map(workload => workload.name.size).max() else 0
  lane_columns = columns_beside_name + longest.clamp(name_columns.0, name_columns.1)
  (first, end) = window(state.lane_count(), state.lane, max(columns / lane_columns, 1))
  wrapped = rows_for_titles(state.plan.cluster.machines[first..end], columns / (end - first))
  title_rows = if wrapped <= rows - least_rows { wrapped } else { 0 }
  Layout { first, end, title_rows, badge_rows: min(rows - least_rows - title_rows, 1) }
}

// A title that's too long for the border is wrapped below it, since any part may be all that tells
// two machines apart.
fn rows_for_titles(machines: [Machine], columns: Size) -> Size {
  titles = machines.map(machine => title(machine))
  if titles.all(text => unicode.display_width(text) + columns_beside_title <= columns) { return 0 }
  titles.map(text => wrapped_rows(text, columns - borders)).max() else 0
}

pub fn wrapped_rows(text: Str, columns: Size) -> Size { tui.wrap([Run { text }], columns).size }

// Returns the height of a lane that shows one workload, with no heading.
pub fn Layout.needed_rows(self) -> Size { least_rows + @title_rows + @badge_rows }

pub fn show(state: App, layout: Layout, rows: Size) {
  scene = state.scene()
  ui.row(
    height: :fill,
    () => for machine in layout.first..layout.end { lane(state, scene, machine, layout) },
  )
  if layout.end - layout.first < state.lane_count() and rows > layout.needed_rows() {
    hidden_lanes(layout.first, state.lane_count() - layout.end)
  }
}

// Returns the part of a list that fits in `room`, with `cursor` as near its middle as can be.
pub fn window(count: Size, cursor: Size, room: Size) -> (Size, Size) {
  first = (cursor - room / 2).clamp(0, max(count - room, 0))
  (first, min(first + room, count))
}

fn hidden_lanes(left: Size, right: Size) {
  ui.row(() => {
    if left > 0 { ui.label(" ‹ {left} more", style: muted) }
    ui.spacer()
    if right > 0 { ui.label("{right} more › ", style: muted) }
  })
}

fn title(machine: Machine) -> Text {
  if machine.zone is some(zone) { "{machine.name} · {zone}" } else { machine.name }
}

fn lane(state: App, scene: Scene, id: MachineId, layout: Layout) {
  name = title(state.plan.cluster.machines[id])
  border = if id == state.lane { ui.theme().focus } else { muted }
  ui.panel(
    if layout.title_rows == 0 { name } else { "" },
    width: :fill,
    height: :fill,
    border_style: border,
    () => {
      if layout.title_rows > 0 { ui.text(name, style: border) }
      if layout.badge_rows > 0 { badges(state, scene, id) }
      for resource in Resource.all { gauge(state.plan.cluster.value, scene, id, resource) }
      workload_list(state, scene, id)
    },
  )
}

fn badges(state: App, scene: Scene, id: MachineId) {
  runs = [drain_badge(state, scene, id), landing_badge(state, scene, id)].filter_map(run => run)
  ui.styled_text(runs + [Run { text: " " }], wraps: false)
}

fn drain_badge(state: App, scene: Scene, machine: MachineId) -> Run? {
  if not state.draining.has(machine) { return none }
  left = scene.workloads_on(machine).size
  if left == 0 { badge("DRAIN: empty", :green) } else { badge("DRAIN: {left} left", :yellow) }
}

// Says whether the workload that's being carried could be dropped here.
fn landing_badge(state: App, scene: Scene, machine: MachineId) -> Run? {
  :carrying(workload) = state.mode else return none
  if scene.before[workload] == machine { return none }
  match state.plan.refusal(workload, machine) {
    none => badge("fits", :green)
    some(:over_capacity(_, _, _)) => badge("full", :red)
    some(:below_strength(_, _)) => badge("needed", :red)
    some(:too_close(_, _)) => badge("clash", :red)
  }
}

fn badge(text: Str, color: Color) -> Run {
  Run { text: " {text} ", style: Style { color, bold: true, reverse: true } }
}

fn gauge(cluster: Cluster, scene: Scene, machine: MachineId, resource: Resource) {
  capacity = cluster.machines[machine].capacity.of(resource)
  used = checks.peak_use(cluster, scene.before, scene.after, machine, resource)
  free = capacity - used
  color: Color = if free < 0 { :red } else if free * 10 <= capacity { :yellow } else { :green }
  room = "{wording.amount(resource, free.abs())} {if free < 0 { "OVER" } else { "free" }}"
  ui.row(gap: 1, () => {
    ui.label(if resource is :memory { "mem" } else { "cpu" }, style: muted)
    ui.progress_bar(used, capacity, style: Style { color })
    ui.label(room.pad_start(11), style: Style { color: if free < 0 { :red } else { :usual } })
  })
}

fn workload_list(state: App, scene: Scene, machine: MachineId) {
  residents = scene.workloads_on(machine)
  cursor = if machine == state.lane { state.row } else { 0 }
  ui.with_size((_, rows) => {
    (first, end) = window(residents.size, cursor, max(rows - 1, 1))
    heading = if end - first < residents.size { "{first + 1}-{end}/{residents.size}" } else { "" }
    if rows > 1 { list_row(" {heading}", "mem", "cpu", muted) }
    for at in first..end {
      is_selected = machine == state.lane and at == cursor
      workload_row(state, scene, machine, residents[at], is_selected)
    }
  })
}

fn workload_row(state: App, scene: Scene, machine: MachineId, id: WorkloadId, is_selected: Bool) {
  workload = state.plan.cluster.workloads[id]
  is_arriving = scene.before[id] != machine
  is_leaving = scene.after[id] != machine
  marker = if is_arriving {
    "+"
  } else if is_leaving {
    "-"
  } else if is_selected {
    "›"
  } else {
    " "
  }

  stops_first = if state.plan.cluster.service_of(id).handover is :stop_first { "*" } else { "" }
  list_row(
    "{marker}{workload.name}{stops_first}",
    wording.amount(:memory, workload.needs.memory_mib),
    wording.amount(:cpu, workload.needs.cpu_millis),
    Style {
      color: service_colors[workload.service % service_colors.size],
      bold: is_arriving,
      dim: is_leaving,
      reverse: is_selected,
    },
    sign: if workload.is_pinned { "@" } else { " " },
  )
}

// The labels inherit the row's style. Giving it to them again would undo its reverse video.
// The sign has a column of its own, so that it isn't cut off with a long name.
fn list_row(name: Str, memory: Str, cpu: Str, style: Style, sign: Str = " ") {
  ui.row(style: style, () => {
    ui.label(name, width: :fill)
    ui.label("{sign}{memory.pad_start(6)} {cpu.pad_start(4)}")
  })
}
