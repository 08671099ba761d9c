// The operator's moves, packed into waves.
//
// Waves count from 0. *Stage* n is the quiet time just before wave n, so stage 0 is the snapshot.
import ./checks { Breach }
import ./cluster { Cluster, MachineId, WorkloadId }

pub data Move { workload: WorkloadId, from: MachineId, to: MachineId, wave: Size }

pub type Plan {
  pub readonly cluster: Frozen<Cluster>,
  // In the order that they were made, which isn't the order of their waves.
  pub readonly moves: List<Move>,
}

// Fails if the cluster breaks a rule already.
pub fn Plan.new(take cluster: Cluster) -> Plan {
  if checks.breach_at_rest(cluster) is some(breach) { fail breach }
  Plan { cluster: Frozen.of(cluster), moves: [] }
}

pub fn Plan.wave_count(self) -> Size { first_wave_after(@moves, _ => true) }

pub fn Plan.moves_in(self, wave: Size) -> List<Move> { @moves.filter(move => move.wave == wave) }

// Returns the machine that each workload is on at a stage.
pub fn Plan.placement(self, stage: Size) -> List<MachineId> {
  var places = @cluster.homes()
  for move in @moves {
    if move.wave < stage { places[move.workload] = move.to }
  }

  places
}

pub fn Plan.final_placement(self) -> List<MachineId> { @placement(@wave_count()) }

// Returns the rule that would be broken by moving a workload once every wave is over.
pub fn Plan.refusal(self, workload: WorkloadId, to: MachineId) -> Breach? {
  @breach_if(@wave_count(), workload, @final_placement()[workload], to)
}

// Returns the earliest wave that a move can join, or the number of a new wave if there's none. The
// move has to be safe in that wave, and its workload has to be safe on its new machine in every
// later one. The other moves keep their waves.
pub fn Plan.wave_for(self, workload: WorkloadId, to: MachineId) -> Size {
  from = @final_placement()[workload]
  settled = first_wave_after(@moves, move => move.workload == workload)
  var earliest = @wave_count()
  for wave in reverse settled..@wave_count() {
    if @breach_if(wave, workload, from, to) is none {
      earliest = wave
    } else if @breach_if(wave, workload, to, to) is not none {
      break
    }
  }

  earliest
}

// Moves a workload on from where the plan leaves it. Fails with the rule that this would break.
pub fn Plan.add(edit self, workload: WorkloadId, to: MachineId) -> Move {
  require workload < @cluster.workloads.size and to < @cluster.machines.size
  require to != @final_placement()[workload]

  if @refusal(workload, to) is some(breach) { fail breach }
  move = Move { workload, from: @final_placement()[workload], to, wave: @wave_for(workload, to) }
  @moves.push(move)
  move
}

// Takes back the move that was made last.
pub fn Plan.undo(edit self) -> Move? { @moves.pop() }

// Checks a wave as it would be if `workload` went from one machine to another in it, or stayed
// still if they're the same.
fn Plan.breach_if(
  self,
  wave: Size,
  workload: WorkloadId,
  from: MachineId,
  to: MachineId,
) -> Breach? {
  var before = @placement(wave), after = @placement(wave + 1)
  before[workload] = from
  after[workload] = to
  checks.breach_by(@cluster.value, before, after, workload)
}

// Returns the first wave that's later than all of the moves that match.
fn first_wave_after(moves: [Move], matches: fn(Move) -> Bool) -> Size {
  var first = 0
  for move in moves {
    if matches(move) { first = max(first, move.wave + 1) }
  }

  first
}
