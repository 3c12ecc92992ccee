// The rules that hold of every coordinator. Its type claims them, so each call is proved to keep
// them. They take its fields one by one, since a restore has to test them before it has one.

part of staged

// Whether the latest version and the one before are at phases that the change could have reached.
fn phases_fit(status: Status, fleet: Fleet, plan: Plan, phase: Phase, previous: Phase) -> Bool {
  skips_no_phase(phase, previous)
    and stays_within_the_plan(plan, phase)
    and ends_only_at_the_goal(status, fleet, plan, phase)
    and reverses_only_in_time(status, plan, phase, previous)
    and goes_back_only_in_a_rollback(status, phase, previous)
    and stands_still_only_at_the_start(fleet, plan, phase, previous)
}

// Processes run both versions at once, and only neighboring stages are safe together.
fn skips_no_phase(phase: Phase, previous: Phase) -> Bool { -1 <= Int(phase) - Int(previous) <= 1 }

// A change leaves out the phases in which nothing of its own would move.
fn stays_within_the_plan(plan: Plan, phase: Phase) -> Bool {
  Int(plan.first_phase()) <= Int(phase) <= Int(plan.last_phase())
}

// The next change replaces the plan, so by then every process has to be at the end of this one.
fn ends_only_at_the_goal(status: Status, fleet: Fleet, plan: Plan, phase: Phase) -> Bool {
  if status.is_busy() { return true }
  fleet.is_caught_up() and phase == status.goal(plan)
}

// A rollback would lose data if either version had read a new element, or stopped writing an old
// one.
fn reverses_only_in_time(status: Status, plan: Plan, phase: Phase, previous: Phase) -> Bool {
  if not status.is_reversed() { return true }
  plan.is_reversible(phase) and plan.is_reversible(previous)
}

// Otherwise a process that's behind would get the duties of a phase that the change hasn't reached.
fn goes_back_only_in_a_rollback(status: Status, phase: Phase, previous: Phase) -> Bool {
  status.is_reversed() or Int(previous) <= Int(phase)
}

// Each version moves one phase, so the two are the same only until the change publishes its first.
// Nobody can be behind before that.
fn stands_still_only_at_the_start(fleet: Fleet, plan: Plan, phase: Phase, previous: Phase) -> Bool {
  if previous != phase { return true }
  phase == plan.first_phase() and fleet.is_caught_up()
}

// Whether the backfills and validations that are left are what this change could have left by now.
fn backfills_fit(status: Status, plan: Plan, phase: Phase, unvalidated: Backlog) -> Bool {
  reads_only_what_has_passed(phase, unvalidated)
    and backfills_only_what_is_added(plan, unvalidated)
    and backfills_nothing_too_soon(status, plan, phase, unvalidated)
}

// An element that hasn't passed validation may have missing or bad entries.
fn reads_only_what_has_passed(phase: Phase, unvalidated: Backlog) -> Bool {
  not phase.added.is_read or unvalidated.is_empty()
}

// Any other element is whole already, or isn't in the plan at all.
fn backfills_only_what_is_added(plan: Plan, unvalidated: Backlog) -> Bool {
  unvalidated.keys_left.all((element, _) => plan.role(element) == :added)
}

// A key that's backfilled before every process writes the element, or before its dependencies have
// passed, may be left wrong. That doesn't matter in a rollback, where it will never be read.
fn backfills_nothing_too_soon(
  status: Status,
  plan: Plan,
  phase: Phase,
  unvalidated: Backlog,
) -> Bool {
  if status.is_reversed() { return true }
  has_reached_backfill = Int(phase.added) >= Int(Stage.backfill)
  plan.entries.all((element, entry) => {
    if entry.role != :added { return true }
    may_have_begun =
      has_reached_backfill and not entry.depends_on.any(dependency => unvalidated.has(dependency))
    may_have_begun or unvalidated.is_untouched(element)
  })
}

// Whether the purges that are left are what this change could have left by now. The elements that
// are leaving are the dropped ones, or in a rollback the added ones.
fn purges_fit(
  status: Status,
  fleet: Fleet,
  plan: Plan,
  phase: Phase,
  previous: Phase,
  unpurged: Backlog,
) -> Bool {
  leaving = status.leaving_role()
  forgets_only_what_is_purged(leaving, phase, previous, unpurged)
    and lists_only_purges_that_can_end(leaving, plan, unpurged)
    and purges_nothing_still_written(leaving, fleet, plan, phase, unpurged)
    and purges_dependents_first(plan, unpurged)
}

// Data that's left behind would show up in a later element of the same name. An element has none if
// its change was rolled back before it published a version.
fn forgets_only_what_is_purged(
  leaving: Role,
  phase: Phase,
  previous: Phase,
  unpurged: Backlog,
) -> Bool {
  is_forgotten = phase.stage(leaving) == :absent and previous != phase
  not is_forgotten or unpurged.is_empty()
}

// A purge never opens for an element that's staying, and one with no keys left would get no report.
// Either would hold the change up for good.
fn lists_only_purges_that_can_end(leaving: Role, plan: Plan, unpurged: Backlog) -> Bool {
  unpurged.keys_left.all((element, keys) => plan.role(element) == leaving and not keys.is_empty())
}

// A write would undo the purge. At delete-only, a process that's behind may still make one.
fn purges_nothing_still_written(
  leaving: Role,
  fleet: Fleet,
  plan: Plan,
  phase: Phase,
  unpurged: Backlog,
) -> Bool {
  stage = phase.stage(leaving)
  may_be_written = stage.is_written or (stage.is_deleted and not fleet.is_caught_up())
  if not may_be_written { return true }
  plan.entries.all((element, entry) => entry.role != leaving or unpurged.is_untouched(element))
}

// An element's entries are found from the data of its dependencies, so that has to outlast them.
fn purges_dependents_first(plan: Plan, unpurged: Backlog) -> Bool {
  unpurged.keys_left.all(
    (element, _) => plan.dependencies_of(element)
      .all(dependency => plan.role(dependency) == :kept or unpurged.is_untouched(dependency))
  )
}
