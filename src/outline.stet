// What a runbook says, section by section, before it's put into words.
//
// The claims read an outline as a person would: from the top, where a section belongs to the wave
// whose heading came last.
import ./cluster { MachineId }
import ./plan { Move, Plan }
import ./safety { is_short }
import ./shortages { Shortage }

// A machine that's marked for draining, and the stage from which it stays empty.
pub data Goal { machine: MachineId, empty_from: Size? }

pub type Section =
  | title
  | summary(List<Goal>)
  | below_strength(List<Shortage>)
  | instructions
  | heading(wave: Size)
  | move(Move)
  | worst_case(wave: Size)
  | emptied(MachineId)  // The machine is empty once this wave is over.

pub fn of(plan: Plan, draining: Set<MachineId>) -> List<Section> {
  // It has each move as often as it was rehearsed, and no other.
  claim every move: Move { result.count_of(:move(move)) == plan.moves.count_of(move) }
  claim headings(result) == plan.wave_count()
  claim reads_true(plan, result)

  // Every marked machine is in the summary.
  claim every machine in draining {
    any section in result {
      section is :summary(listed) and any goal in listed { goal.machine == machine }
    }
  }

  // If any service is short, there's a section to list it.
  claim every id in 0..plan.cluster.services.size {
    if is_short(plan.cluster.value, id) {
      any section in result { section is :below_strength(_) }
    }
  }

  goals = goals_of(plan, draining)
  short = shortages.of(plan.cluster.value)
  var sections: List<Section> = [:title]
  if not goals.is_empty() { sections.push(:summary(goals)) }
  if not short.is_empty() { sections.push(:below_strength(short)) }
  sections.push(:instructions)
  for wave in 0..plan.wave_count() {
    invariant every move: Move {
      sections.count_of(:move(move)) == if move.wave < wave { plan.moves.count_of(move) } else { 0 }
    }

    invariant headings(sections) == wave and reads_true(plan, sections)

    body = wave_body(plan, goals, wave)
    proof wave_reads_true(plan, sections, wave, body)
    sections.append([Section.heading(wave)] + body)
  }

  sections
}

spec fn headings(sections: [Section]) -> Int { sections.count(section => section is :heading(_)) }

spec fn reads_true(plan: Plan, sections: [Section]) -> Bool {
  every at, section in sections { is_true(plan, section, headings(sections[..at])) }
}

// `begun` is the number of headings above the section.
spec fn is_true(plan: Plan, section: Section, begun: Int) -> Bool {
  match section {
    :title | :instructions => true
    :summary(goals) => every goal in goals { is_true_goal(plan, goal) }
    :below_strength(listed) =>
      not listed.is_empty() and shortages.are_exact(plan.cluster.value, listed)
    :heading(wave) => wave == begun
    :move(move) => move.wave + 1 == begun
    :worst_case(wave) => wave + 1 == begun
    :emptied(machine) => is_emptied_at(plan, machine, begun)
  }
}

spec fn is_true_goal(plan: Plan, goal: Goal) -> Bool {
  match goal.empty_from {
    some(stage) => is_emptied_at(plan, goal.machine, stage)
    none => plan.at(plan.wave_count()).has(goal.machine)
  }
}

// Something is on the machine at the stage before `first`, and nothing ever is from then on.
spec fn is_emptied_at(plan: Plan, machine: MachineId, first: Int) -> Bool {
  opaque
  (first == 0 or plan.at(first - 1).has(machine)) and every stage: Size {
    if stage >= first { not plan.at(stage).has(machine) }
  }
}

fn goals_of(plan: Plan, draining: Set<MachineId>) -> List<Goal> {
  claim every goal in result { draining.has(goal.machine) and is_true_goal(plan, goal) }
  claim every machine in draining {
    any goal in result { goal.machine == machine }
  }

  draining.keys().sorted().map(machine => Goal { machine, empty_from: plan.empty_from(machine) })
}

// Returns what follows a wave's heading.
fn wave_body(plan: Plan, goals: [Goal], wave: Size) -> List<Section> {
  proved require every goal in goals { is_true_goal(plan, goal) }
  claim every move: Move {
    result.count_of(:move(move)) == if move.wave == wave { plan.moves.count_of(move) } else { 0 }
  }

  claim every section in result {
    section is not :heading(_) and is_true(plan, section, wave + 1)
  }

  var sections = plan.moves_in(wave).map(move => Section.move(move))
  sections.push(:worst_case(wave))
  for goal in goals {
    if goal.empty_from == wave + 1 { sections.push(:emptied(goal.machine)) }
  }

  sections
}

proof fn wave_reads_true(plan: Plan, above: [Section], wave: Size, body: [Section]) {
  require reads_true(plan, above), headings(above) == wave
  require every section in body {
    section is not :heading(_) and is_true(plan, section, wave + 1)
  }

  claim reads_true(plan, above + ([Section.heading(wave)] + body))
  claim headings(above + ([Section.heading(wave)] + body)) == wave + 1
}
