// A slow model of the key `a`, written from its rules. It tries every move and every pair of moves
// on the model of waves, and calls none of the code that it checks.
import ./cluster { Cluster }
import ./model
import ./plan { Move }

// `moves` has the earlier moves too. `stuck` has each workload that's left, with its reason.
pub data Expected { moves: List<Move>, room_moves: Size, stuck: List<(Size, Text)> }

data Drain { cluster: Cluster, marks: Set<Size>, moves: List<Move> }

fn Drain.workloads(self) -> List<Size> { List.filled_by(@cluster.workloads.size, id => Size(id)) }

fn Drain.place(self, id: Size) -> Size {
  @moves.last_where(move => move.workload == id)?.to else @cluster.workloads[id].home
}

fn Drain.size(self, id: Size) -> (Int, Int) {
  (@cluster.workloads[id].needs.memory_mib, @cluster.workloads[id].needs.cpu_millis)
}

fn Drain.stops_first(self, id: Size) -> Bool {
  @cluster.services[@cluster.workloads[id].service].handover == :stop_first
}

// Returns the unmarked machines, beginning with the one that has the most free memory.
fn Drain.unmarked(self) -> List<Size> {
  List
    .filled_by(@cluster.machines.size, id => Size(id))
    .filter(machine => not @marks.has(machine))
    .sorted_by(machine => {
      used = @workloads().filter(id => @place(id) == machine).sum(id => @size(id).0)
      used - @cluster.machines[machine].capacity.memory_mib
    })
}

// Returns how things stand after a drop, or none if it's refused. Each has a wave to itself so far.
fn Drain.after_drop(self, id: Size, to: Size) -> Drain? {
  move = Move { workload: id, from: @place(id), to, wave: model.wave_count(@moves) }
  places = @workloads().map(other => @place(other))
  if move.from == to or @cluster.workloads[id].is_pinned { return none }
  if not model.is_safe_wave(@cluster, places, [move]) { return none }
  Drain { ..self, moves: @moves + [move] }
}

fn Drain.directly(self, id: Size) -> Drain? {
  @unmarked().filter_map(to => @after_drop(id, to)).first()
}

fn Drain.by_making_room(self, id: Size) -> Drain? {
  for other in @workloads().sorted_by(one => (@stops_first(one), @size(one))) {
    if @marks.has(@place(other)) or @moves.any(move => move.workload == other) { continue }
    for to in @unmarked() {
      halfway = @after_drop(other, to) else continue
      if halfway.after_drop(id, @place(other)) is some(done) { return done }
    }
  }

  none
}

fn Drain.reason(self, id: Size) -> Text {
  own = @cluster.workloads[id].service
  service = @cluster.services[own]
  others = @workloads().filter(other => other != id and @cluster.workloads[other].service == own)
  too_close = @unmarked().count(to => others.any(other => match service.apart {
    none => false
    some(:machine) => @place(other) == to
    some(:zone) => @cluster.machines[@place(other)].zone == @cluster.machines[to].zone
  }))

  if @cluster.workloads[id].is_pinned { return "pinned" }
  if @stops_first(id) and others.size < service.required { return "needed" }
  if too_close > 0 and too_close == @unmarked().size { "clash" } else { "full" }
}

pub fn press(cluster: Cluster, marks: Set<Size>, earlier: [Move]) -> Expected {
  var drain = Drain { cluster, marks, moves: earlier }, room_moves = 0
  in_turn = drain.workloads().sorted_by(id => (drain.size(id), -id)).reversed()
  loop {
    count = drain.moves.size
    for id in in_turn {
      if not marks.has(drain.place(id)) { continue }
      if drain.directly(id) is some(done) {
        drain = done
      } else if drain.by_making_room(id) is some(done) {
        drain = done
        room_moves += 1
      }
    }

    if drain.moves.size == count { break }
  }

  var moves = copy earlier
  for move in drain.moves[earlier.size..] {
    packed = model.earliest(cluster, moves, move.workload, move.from, move.to)
    moves.push(packed else panic("a move that's safe by itself has a wave"))
  }

  left = in_turn.filter(id => marks.has(drain.place(id)))
  Expected { moves, room_moves, stuck: left.map(id => (id, drain.reason(id))) }
}
