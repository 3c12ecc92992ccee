// Lays a plan out as a list of steps, for a person to review before the change begins.

import ./plans { Phase, Plan, Role }
import ./stages { Stage }

pub data Move { elements: List<Text>, from: Stage, to: Stage }

// One version, and the work that has to be done before the next. The work comes in rounds, and an
// element waits only for elements in earlier rounds.
pub data Step { moves: List<Move>, backfills: List<List<Text>> = [], purges: List<List<Text>> = [] }

Step is Shown {
  fn text(self) -> Text {
    moves = @moves.map(move => "{move.elements.join(", ")}: {move.from.name} -> {move.to.name}")
    backfills = @backfills.map(round => "then backfill and validate {round.join(", ")}")
    purges = @purges.map(round => "then purge {round.join(", ")}")
    (moves + backfills + purges).join("; ")
  }
}

pub fn steps_of(plan: Plan) -> List<Step> {
  :sorted(order) = plans.dependency_order(plan.entries) else panic("a new plan has no cycles")
  first = Int(plan.first_phase())
  var steps = List<Step>()
  for position in first..Int(plan.last_phase()) {
    phase = Phase.all[position + 1]
    var step = Step { moves: moves(plan, Phase.all[position], phase) }
    if phase.added == :backfill {
      step.backfills = rounds(plan, :added, order, name => copy plan.dependencies_of(name))
    }

    if phase.dropped == :delete_only {
      step.purges = rounds(plan, :dropped, order.reversed(), name => plan.dependents_of(name))
    }

    steps.push(step)
  }

  steps
}

fn moves(plan: Plan, from: Phase, to: Phase) -> List<Move> {
  [Role.added, :dropped]
    .map(role => Move { elements: plan.names(role), from: from.stage(role), to: to.stage(role) })
    .filter(move => move.from != move.to and not move.elements.is_empty())
}

// Puts each element with this role in the earliest round that it can have. In `order`, an element
// comes after those that it waits for.
fn rounds(
  plan: Plan,
  role: Role,
  order: [Text],
  waits_for: fn(Str) -> List<Text>,
) -> List<List<Text>> {
  var round_of = Map<Text, Size>()
  for name in order {
    if plan.role(name) != role { continue }
    var round: Size = 0
    for other in waits_for(name) {
      if round_of.get(other) is some(earlier) { round = max(round, earlier) }
    }

    round += 1
    round_of[name] = round
  }

  plan.names(role)
    .map(name => (round_of.get(name) else panic("every element is in the order"), name))
    .sorted_by(((round, _)) => round)
    .chunks_by(((round, _)) => round)
    .map(pairs => pairs.map(((_, name)) => name))
}
