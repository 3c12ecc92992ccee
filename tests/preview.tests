// A person approves a change by the steps that `plan` returns, so they have to be what then
// happens.

import random
import staged { Change, Coordinator, Element, KeyRange, Stage, Task }

// Returns new elements in a random order. They may depend on each other, and on these others.
fn some_elements(edit rng: random.Rng, prefix: Str, others: [Element]) -> List<Element> {
  var elements = List<Element>()
  for n in 0..rng.below(7) {
    depends_on = (others + elements).filter(_ => rng.below(3) == 0).map(other => other.name)
    elements.push(Element { name: "{prefix} {n}", depends_on })
  }

  rng.shuffle(edit elements)
  elements
}

// Does all the open jobs together until none is left, and returns the elements of each round.
fn work_in_rounds(edit coordinator: Coordinator, task: Task) -> List<List<Text>> {
  var rounds = List<List<Text>>()
  loop {
    jobs = coordinator.jobs().filter(job => job.task == task)
    if jobs.is_empty() { return rounds }
    for job in jobs { coordinator.report_covered(job, KeyRange.all()) }
    for job in coordinator.jobs().filter(job => job.task == :validate) {
      coordinator.report_valid(job)
    }

    rounds.push(jobs.map(job => job.element).sorted())
  }
}

fn stages_of(coordinator: Coordinator, names: [Text]) -> Map<Text, Stage> {
  Map.of(names, name => (name, coordinator.stage(name)))
}

test "a change takes the steps that were planned for it" (seed: u64) {
  var rng = random.new(seed)
  kept = some_elements(edit rng, "kept", [])
  dropped = some_elements(edit rng, "dropped", kept)
  added = some_elements(edit rng, "added", kept)
  names = (kept + dropped + added).map(element => element.name)
  change = Change { add: added, drop: dropped.map(element => element.name) }

  var coordinator = Coordinator.new(dropped + kept)
  steps = coordinator.plan(change)
  coordinator.begin(change)
  var stages = stages_of(coordinator, names)
  for step in steps {
    for move in step.moves {
      for name in move.elements {
        expect stages[name] == move.from and move.from != move.to
        stages[name] = move.to
      }
    }

    expect coordinator.advance() is :published(_)
    expect stages_of(coordinator, names) == stages
    expect work_in_rounds(edit coordinator, :backfill)
      == step.backfills.map(round => round.sorted())
    expect work_in_rounds(edit coordinator, :purge) == step.purges.map(round => round.sorted())
  }

  expect coordinator.advance() == :finished and coordinator.status == :applied
}
