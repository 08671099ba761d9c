// The state of the interface, and what the operator can do to it. It knows nothing of the screen.
import ./cluster { MachineId, WorkloadId }
import ./history { Change, History, Press }
import ./plan { Move, Plan, TakeBack }
import ./planner { Outcome }
import ./shortages
import ./snapshot { Snapshot }
import ./wording

pub type Mode =
  | browsing               // The lanes show the cluster after the last wave.
  | carrying(WorkloadId)   // The workload hovers over the cursor's lane, and isn't in the plan yet.
  | replaying(wave: Size)  // The lanes show this wave at its fullest.

// How the last key turned out, or what she should know before the first.
pub type Notice = done(Text) | refused(Text) | warning(Text)

pub type Dialog = help | confirm_replace | confirm_quit

// All of the operator's work that goes into a runbook.
pub data Work { moves: List<Move> = [], draining: Set<MachineId> = Set() }

const nothing_left = "No marked machine has anything left on it."

pub data App {
  plan: Plan,
  history: History = History.new(),
  // The machines that are marked to be emptied.
  draining: Set<MachineId>,
  // The cursor. `row` counts the lane's workloads, and is 0 in an empty lane.
  lane: MachineId,
  row: Size = 0,
  mode: Mode = :browsing,
  notice: Notice? = none,
  dialog: Dialog? = none,
  // The work that quitting wouldn't lose: what was last written, or else what was loaded. It's
  // none if the file can't be relied on, because a write has failed or someone has changed it.
  kept: Work? = Work {},
  // What the last successful write put in the file.
  last_written: Frozen<List<u8>>? = none,
  // Whether the view gave up on a press of `a` or `x`. It has then quit without being asked to.
  has_abandoned_press: Bool = false,
}

// What the lanes show: where each workload is coming from, and where it's going.
pub data Scene { before: List<MachineId>, after: List<MachineId> }

pub fn Scene.workloads_on(self, machine: MachineId) -> List<WorkloadId> {
  var found = List<WorkloadId>()
  for id in 0..@before.size {
    if @before[id] == machine or @after[id] == machine { found.push(id) }
  }

  found
}

pub fn App.new(take loaded: Snapshot) -> App {
  short = shortages.of(loaded.plan.cluster.value).size
  warning = "{short.with_noun("service is", "services are")} already below strength."
  App {
    lane: loaded.draining.keys().min() else 0,
    plan: loaded.plan,
    draining: loaded.draining,
    notice: if short > 0 { :warning(warning) } else { none },
    kept: Work { draining: loaded.draining },
  }
}

pub fn App.lane_count(self) -> Size { @plan.cluster.machines.size }

pub fn App.scene(self) -> Scene {
  if @mode is :replaying(wave) {
    return Scene { before: @plan.placement(wave), after: @plan.placement(wave + 1) }
  }

  places = @plan.final_placement()
  var scene = Scene { before: places, after: places }
  if @mode is :carrying(workload) { scene.after[workload] = @lane }
  scene
}

pub fn App.selected(self) -> WorkloadId? { @scene().workloads_on(@lane).get(@row) }

// The cursor stops at the edges.
pub fn App.move_cursor(edit self, lanes: Int, rows: Int) {
  @notice = none
  @lane = (@lane + lanes).clamp(0, @lane_count() - 1)
  if @mode is :carrying(workload) { return @point_at(workload) }
  @row = (@row + rows).clamp(0, max(@scene().workloads_on(@lane).size - 1, 0))
}

fn App.point_at(edit self, workload: WorkloadId) {
  scene = @scene()
  @lane = scene.after[workload]
  @row = scene.workloads_on(@lane).find(workload) else panic("a workload is in its own lane")
}

pub fn App.find_unfinished(edit self) {
  unfinished = @unfinished()
  @jump_to(@next_lane(machine => unfinished.has(machine)), otherwise: nothing_left)
}

pub fn App.find_room(edit self, workload: WorkloadId) {
  destinations = @plan.destinations(workload)
  @jump_to(
    @next_lane(to => destinations.has(to) and not @draining.has(to)),
    otherwise: "No unmarked machine can take {@plan.cluster.workloads[workload].name} as things stand.",
  )
}

fn App.jump_to(edit self, found: MachineId?, otherwise: Str) {
  if found is some(lane) {
    @move_cursor(lane - @lane, -@row)
  } else {
    @notice = :refused(otherwise)
  }
}

// Searches to the right, wraps around, and tries the cursor's own lane last.
fn App.next_lane(self, matches: fn(MachineId) -> Bool) -> MachineId? {
  for step in 1..=@lane_count() {
    lane = (@lane + step) % @lane_count()
    if matches(lane) { return lane }
  }

  none
}

pub fn App.pick_up(edit self) {
  @notice = none
  id = @selected() else return
  workload = @plan.cluster.workloads[id]
  if workload.is_pinned {
    @notice = :refused("{workload.name} is pinned.")
  } else {
    @mode = :carrying(id)
  }
}

pub fn App.put_back(edit self, workload: WorkloadId) {
  (@mode, @notice) = (:browsing, none)
  @point_at(workload)
}

// If the move is refused, the workload stays in hand, so that another lane can be tried.
pub fn App.drop(edit self, workload: WorkloadId) {
  if @plan.final_placement()[workload] == @lane { return @put_back(workload) }

  move = @plan.add(workload, @lane) catch breach {
    @notice = :refused("Refused: that would leave {wording.breach(@plan.cluster.value, breach)}.")
    return
  }

  @history.record(:moved(move))
  @mode = :browsing
  @announce("Moved", :moved(move), workload)
}

// Takes on what the planner has made of the plan and the marks as they stand.
pub fn App.adopt(edit self, outcome: Outcome) {
  added = outcome.plan.moves[@plan.moves.size..]
  var sentences = List<Text>()
  if added.last() is some(last) {
    press = Press { count: added.size, first: added[0].workload, last: last.workload }
    @plan = outcome.plan
    @history.record(:planned(press))
    @point_at(press.last)
    sentences.push(wording.planned(press.count, outcome.room_moves))
  }

  if outcome.stuck.first() is some(largest) {
    @point_at(largest.workload)
    sentences.push(wording.stuck(@plan.cluster.value, outcome.stuck.size, largest))
    @notice = :warning(sentences.join(" "))
  } else {
    @notice = if sentences is [planned] { :done(planned) } else { :refused(nothing_left) }
  }
}

// Takes on what `Plan.without_last_move` has made of the plan as it stands.
pub fn App.take_back(edit self, workload: WorkloadId, outcome: TakeBack) {
  claim if outcome is :taken(_, rest) {
    identical(@plan, rest.value) and @history.undone.is_empty()
  } else {
    identical(@plan, old @plan) and identical(@history, old @history)
  }

  cluster = @plan.cluster.value
  match outcome {
    :no_move => @notice = :refused("{cluster.workloads[workload].name} has no move to take back.")
    :refused(later, breach) =>
      @notice = :refused(wording.cannot_take_back(cluster, workload, later, breach))
    :taken(move, rest) => {
      change = Change.took_back(move, Frozen.of(@plan))
      @history.record(change)
      @plan = rest.value
      @announce("Took back", change, move.workload)
    }
  }
}

pub fn App.undo(edit self) {
  change = @history.undo(edit @plan) else {
    @notice = :refused("There's nothing to undo.")
    return
  }

  match change {
    :moved(move) => @announce("Undid", change, move.workload)
    :planned(press) => @announce("Undid", change, press.first)
    :took_back(move, _) => @announce("Restored", change, move.workload)
  }
}

pub fn App.redo(edit self) {
  change = @history.redo(edit @plan) else {
    @notice = :refused("There's nothing to redo.")
    return
  }

  match change {
    :moved(move) => @announce("Redid", change, move.workload)
    :planned(press) => @announce("Redid", change, press.last)
    :took_back(move, _) => @announce("Took back", change, move.workload)
  }
}

// Undoing a take-back restores every move and wave, and redoing it takes the same move back.
pub fn undo_reverses_take_back(
  state: App,
  workload: WorkloadId,
  outcome: TakeBack,
) -> ProofOnly<Bool> {
  require outcome is :taken(_, _)
  claim result

  var changed = copy state
  changed.take_back(workload, outcome)
  taken = copy changed.plan
  changed.undo()
  restored = copy changed.plan
  changed.redo()
  proof_only(identical(restored, state.plan) and identical(changed.plan, taken))
}

// Says what has happened to a change, and puts the cursor on one of its workloads.
fn App.announce(edit self, verb: Str, change: Change, workload: WorkloadId) {
  @point_at(workload)
  @notice = :done("{verb} {wording.change(@plan.cluster.value, change)}.")
}

// Shows a wave, or goes back to browsing if it's past either end.
pub fn App.replay(edit self, wave: Int) {
  if 0 <= wave < @plan.wave_count() { @show_wave(wave) } else { @stop_replaying() }
}

fn App.show_wave(edit self, wave: Size) {
  proved require wave < @plan.wave_count()

  // Every wave has a first move to point at. Putting the cursor there is left to the tests.
  claim never panics except [App.point_at, App.scene, Scene.workloads_on]

  (@mode, @notice) = (:replaying(wave), none)
  @point_at(@plan.moves_in(wave)[0].workload)
}

pub fn App.stop_replaying(edit self) {
  @mode = :browsing
  @move_cursor(0, 0)
  if @plan.moves.is_empty() { @notice = :refused("There are no waves yet.") }
}

// Goes round a wave's moves, starting again if the cursor isn't on one.
pub fn App.find_next_move(edit self, wave: Size) {
  moves = @plan.moves_in(wave)
  selected = @selected()
  next = if moves.find_where(move => move.workload == selected) is some(at) { at + 1 } else { 0 }
  @point_at(moves[next % moves.size].workload)
}

pub fn App.toggle_drain(edit self) {
  @notice = none
  if @draining.has(@lane) { _ = @draining.swap_remove(@lane) } else { @draining.add(@lane) }
}

// Returns the marked machines that the plan doesn't empty yet.
pub fn App.unfinished(self) -> Set<MachineId> {
  Set.of(@plan.final_placement().filter(machine => @draining.has(machine)))
}

fn App.work(self) -> Work { Work { moves: @plan.moves, draining: @draining } }

pub fn App.has_unwritten_work(self) -> Bool { @work() != @kept }

pub fn App.mark_written(edit self, bytes: [u8]) {
  claim @last_written is some(ours) and ours.value == bytes
  claim @kept is some(work) and work.moves == @plan.moves and work.draining == @draining

  (@kept, @last_written) = (@work(), Frozen.of(copy bytes))
}

pub fn App.distrust_file(edit self) { @kept = none }

pub fn App.ask_to_replace(edit self) { (@dialog, @notice) = (:confirm_replace, none) }

pub fn App.report_write(edit self, file_name: Str) {
  (@dialog, @notice) = (none, :done(wording.wrote(@plan, file_name, @unfinished().size)))
}

pub fn App.report_failed_write(edit self, reason: Str) {
  (@dialog, @notice) = (none, :refused("The write failed, so don't rely on the runbook: {reason}"))
}
