// Compares plans with a slow model, which plays a wave's starts and stops in every order. It calls
// none of the code that it checks.
import random
import ./cluster { Amounts, Apart, Cluster, Handover, Service, Workload }
import ./plan { Move, Plan }
import ./samples

// A copy of a workload on a machine.
pub data Instance { workload: Size, machine: Size }

fn keeps_rules(cluster: Cluster, instances: [Instance]) -> Bool {
  for id, machine in cluster.machines {
    needs = instances.filter(i => i.machine == id).map(i => cluster.workloads[i.workload].needs)
    if needs.sum(need => need.memory_mib) > machine.capacity.memory_mib { return false }
    if needs.sum(need => need.cpu_millis) > machine.capacity.cpu_millis { return false }
  }

  for id, service in cluster.services {
    own = instances.filter(i => cluster.workloads[i.workload].service == id)
    began_with = cluster.workloads.count(workload => workload.service == id)
    if Set.of(own.map(i => i.workload)).size < min(service.required, began_with) { return false }
    for a in own {
      for b in own.filter(i => i.workload != a.workload) {
        shares_zone = cluster.machines[a.machine].zone == cluster.machines[b.machine].zone
        if service.apart == :machine and a.machine == b.machine { return false }
        if service.apart == :zone and shares_zone { return false }
      }
    }
  }

  true
}

// Returns the copies that exist at each point of a wave. A move has two steps, so n moves can be in
// 3^n states.
pub fn moments(cluster: Cluster, places: [Size], moves: [Move]) -> List<List<Instance>> {
  List.filled_by(3.pow(moves.size), state => {
    var instances =
      List.filled_by(places.size, id => Instance { workload: id, machine: places[id] })
    for at, move in moves {
      steps = state / 3.pow(at) % 3
      service = cluster.services[cluster.workloads[move.workload].service]
      (start_step, stop_step) = if service.handover == :start_first { (1, 2) } else { (2, 1) }
      if steps >= stop_step { instances.retain(i => i.workload != move.workload) }
      if steps >= start_step {
        instances.push(Instance { workload: move.workload, machine: move.to })
      }
    }

    instances
  })
}

pub fn is_safe_wave(cluster: Cluster, places: [Size], moves: [Move]) -> Bool {
  if Set.of(moves.map(move => move.workload)).size < moves.size { return false }
  if moves.any(move => places[move.workload] != move.from) { return false }
  moments(cluster, places, moves).all(instances => keeps_rules(cluster, instances))
}

pub fn is_safe_plan(cluster: Cluster, moves: [Move]) -> Bool {
  var places = cluster.workloads.map(workload => workload.home)
  for wave in 0..=(moves.map(move => move.wave).max() else 0) {
    together = moves.filter(move => move.wave == wave)
    if not is_safe_wave(cluster, places, together) { return false }
    for move in together { places[move.workload] = move.to }
  }

  true
}

pub fn wave_count(moves: [Move]) -> Size { moves.map(move => move.wave + 1).max() else 0 }

// Returns the first wave that a workload can move in. Its moves stay in the order that they were
// made.
fn settled_from(moves: [Move], workload: Size) -> Size {
  wave_count(moves.filter(move => move.workload == workload))
}

// Tries a move in each wave, and returns it in the first that leaves the whole plan safe.
pub fn earliest(cluster: Cluster, moves: [Move], workload: Size, from: Size, to: Size) -> Move? {
  for wave in settled_from(moves, workload)..=wave_count(moves) {
    move = Move { workload, from, to, wave }
    if is_safe_plan(cluster, moves + [move]) { return move }
  }

  none
}

// Makes every move but one again, from the snapshot. It stops at one that no wave allows, and
// returns that too.
pub fn all_but(cluster: Cluster, moves: [Move], skipped: Size) -> (List<Move>, Move?) {
  var made = List<Move>()
  for at, move in moves {
    if at == skipped { continue }
    made.push(earliest(cluster, made, move.workload, move.from, move.to) else return (made, move))
  }

  (made, none)
}

pub fn is_short(cluster: Cluster, service: Size) -> Bool {
  cluster.workloads.count(workload => workload.service == service)
    < cluster.services[service].required
}

// Four machines that are rather full, and which may break a rule already.
pub fn crowded_cluster(edit rng: random.Rng) -> Cluster {
  aparts: List<Apart?> = [none, none, :machine, :zone]
  services = List.filled_by(3, id => Service {
    name: "s{id}",
    required: rng.below(3),
    handover: Handover.all[rng.below(2)],
    apart: aparts[rng.below(4)],
  })

  workloads = List.filled_by(6, id => Workload {
    name: "w{id}",
    service: rng.below(3),
    home: rng.below(4),
    needs: Amounts { memory_mib: u32(rng.below(7)), cpu_millis: u32(rng.below(7)) },
  })

  Cluster { machines: samples.machines(4, 10), services, workloads }
}

test "each move joins the first wave that the model allows, or is refused if there's none" {
  var rng = random.new(1), packed = 0, delayed = 0, refused = 0
  var short_moved = 0, short_refused = 0
  for _ in 0..1500 {
    cluster = crowded_cluster(edit rng)
    var plan = Plan.new(cluster) catch _ {
      expect not is_safe_plan(cluster, [])
      continue
    }

    expect is_safe_plan(cluster, [])
    var moves = List<Move>()
    for _ in 0..16 {
      if rng.below(8) == 0 and moves.pop() is not none {
        plan = plan.first_moves(moves.size)
        expect plan.moves == moves
      }

      (workload, to) = (rng.below(6), rng.below(4))
      from = moves.last_where(move => move.workload == workload)?.to
        else cluster.workloads[workload].home
      is_offered = plan.destinations(workload).has(to)
      if from == to {
        expect not is_offered
        continue
      }

      expected = earliest(cluster, moves, workload, from, to)
      expect is_offered == (expected is not none)
      if is_short(cluster, cluster.workloads[workload].service) {
        if expected is none { short_refused += 1 } else { short_moved += 1 }
      }

      if expected is some(move) {
        expect plan.add(workload, to) == move
        if move.wave < wave_count(moves) { packed += 1 }
        if move.wave > settled_from(moves, workload) { delayed += 1 }
        moves.push(move)
      } else {
        expect plan.add(workload, to) fails _
        refused += 1
      }

      expect plan.moves == moves
    }
  }

  expect packed > 200 and delayed > 200 and refused > 200
  expect short_moved > 50 and short_refused > 50
}

test "taking a move back leaves what the model makes of the others, unless it can't make them" {
  var rng = random.new(2), sooner = 0, later = 0, refused = 0
  for _ in 0..1500 {
    cluster = crowded_cluster(edit rng)
    var plan = Plan.new(cluster) catch _ { continue }
    for _ in 0..16 {
      (workload, to) = (rng.below(6), rng.below(4))
      if plan.destinations(workload).has(to) { _ = plan.add(workload, to) }
    }

    for workload in 0..6 {
      outcome = plan.without_last_move(workload)
      at = plan.moves.find_last_where(move => move.workload == workload) else {
        expect outcome is :no_move
        continue
      }

      (expected, impossible) = all_but(cluster, plan.moves, at)
      if impossible is some(move) {
        expect outcome is :refused(blamed, _) and blamed == move
        refused += 1
        continue
      }

      expect outcome is :taken(move, rest) and move == plan.moves[at] and rest.moves == expected
      for position in at..expected.size {
        if expected[position].wave < plan.moves[position + 1].wave { sooner += 1 }
        if expected[position].wave > plan.moves[position + 1].wave { later += 1 }
      }
    }
  }

  expect sooner > 50 and later > 10 and refused > 200
}
