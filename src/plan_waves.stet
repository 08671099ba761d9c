// What a new move would meet in each of a plan's waves. These work it out from the moves, since
// checking the whole cluster once for each wave is too slow when there are hundreds of waves.
part of plan

// Returns the most of a resource that a machine can have in use during each wave.
fn Plan.peak_by_wave(self, machine: MachineId, resource: Resource) -> List<Int> {
  claim result.size == @wave_count()
  claim every wave in 0..result.size { result[wave] == @peak(wave, machine, resource) }

  var arriving = List.filled(@wave_count(), 0), leaving = List.filled(arriving.size, 0)
  for at, move in @moves {
    invariant every wave in 0..arriving.size {
      arriving[wave] == inflow(@cluster.value, in_wave(@moves[..at], wave), machine, resource)
    }

    invariant every wave in 0..arriving.size {
      leaving[wave] == outflow(@cluster.value, in_wave(@moves[..at], wave), machine, resource)
    }

    amount = @cluster.workloads[move.workload].needs.of(resource)
    if move.to == machine { arriving[move.wave] += amount }
    if move.from == machine { leaving[move.wave] += amount }
  }

  start = @cluster.homes()
  var used = checks.peak_use(@cluster.value, start, start, machine, resource), peaks = List<Int>()
  proof begins_at_home(@cluster.value, @moves)
  for wave in 0..arriving.size {
    invariant used
      == most_used(@cluster.value, @at(wave), @at(wave), machine, resource, @cluster.workloads.size)

    proof wave_adds_up(self, wave, machine, resource)
    peaks.push(used + arriving[wave])
    used += arriving[wave] - leaving[wave]
  }

  peaks
}

// Returns how many of a service's workloads stay where they are during each wave.
fn Plan.staying_by_wave(self, service: ServiceId) -> List<Int> {
  claim result.size == @wave_count()
  claim every wave in 0..result.size {
    result[wave] == staying_put(@cluster.value, in_wave(@moves, wave), service)
  }

  var staying = List.filled(@wave_count(), Int(@cluster.copy_count(service)))
  for at, move in @moves {
    invariant every wave in 0..staying.size {
      staying[wave] == staying_put(@cluster.value, in_wave(@moves[..at], wave), service)
    }

    if @cluster.workloads[move.workload].service == service { staying[move.wave] -= 1 }
  }

  staying
}

// Returns true if a workload can't go to a machine until this move is over, because the move is its
// own, or takes another copy from somewhere that's too close.
fn holds_up(cluster: Cluster, move: Move, workload: WorkloadId, to: MachineId) -> Bool {
  claim result == is_held_up_by(cluster, move, workload, to)

  service = cluster.workloads[workload].service
  move.workload == workload
    or (cluster.workloads[move.workload].service == service
      and is_same_spot(cluster, service, to, move.from))
}
