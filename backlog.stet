// The work that's left of one kind: backfills with their validations, or purges.

import ./blockers { Blockers }
import ./keyspace { KeyRange, KeySet }
import ./plans { Plan, Role }

// The blockers follow from the plan and the work that's left, so they're only ever built along with
// it, and aren't saved.
pub type Backlog { pub readonly keys_left: Map<Text, KeySet>, pub readonly blockers: Blockers }

pub fn Backlog.empty() -> Backlog { Backlog { keys_left: Map(), blockers: Blockers.new() } }

pub fn Backlog.of_backfills(plan: Plan, take keys_left: Map<Text, KeySet>) -> Backlog {
  claim identical(result.keys_left, old keys_left) and result.is_in_backfill_order(plan)

  var blockers = Blockers.new()
  for element, entry in plan.entries {
    invariant every a: Text {
      every b: Text {
        blockers.has(a, b)
          == (not _rest.has(a) and plan.dependencies_of(a).has(b) and keys_left.has(b))
      }
    }

    spec before = blockers
    for at, dependency in entry.depends_on {
      invariant every a: Text {
        every b: Text {
          blockers.has(a, b)
            == (before.has(a, b)
              or (a == element and entry.depends_on[..at].has(b) and keys_left.has(b)))
        }
      }

      if keys_left.has(dependency) { blockers.add(element, dependency) }
    }
  }

  Backlog { keys_left, blockers }
}

pub fn Backlog.of_purges(plan: Plan, take keys_left: Map<Text, KeySet>) -> Backlog {
  claim identical(result.keys_left, old keys_left) and result.is_in_purge_order(plan)

  var blockers = Blockers.new()
  for element, _ in keys_left {
    invariant every a: Text {
      every b: Text {
        blockers.has(a, b)
          == (not _rest.has(b) and plan.dependencies_of(b).has(a) and keys_left.has(b))
      }
    }

    spec before = blockers
    dependencies = plan.dependencies_of(element)
    for at, dependency in dependencies {
      invariant every a: Text {
        every b: Text {
          blockers.has(a, b) == (before.has(a, b) or (b == element and dependencies[..at].has(a)))
        }
      }

      blockers.add(dependency, element)
    }
  }

  Backlog { keys_left, blockers }
}

// Returns every key of each element that has this role.
pub fn all_keys_of(plan: Plan, role: Role) -> Map<Text, KeySet> {
  claim every element: Text { result.has(element) == (plan.role(element) == role) }
  claim every _, keys in result { keys.is_all() }

  var keys_left = Map<Text, KeySet>()
  for element, entry in plan.entries {
    if entry.role == role { keys_left[element] = KeySet.all() }
  }

  keys_left
}

pub fn Backlog.is_empty(self) -> Bool { @keys_left.is_empty() }

pub fn Backlog.has(self, element: Str) -> Bool { @keys_left.has(element) }

// Whether the element still has every key left to cover.
pub fn Backlog.is_untouched(self, element: Str) -> Bool {
  @keys_left.get(element) is some(keys) and keys.is_all()
}

pub fn Backlog.cover(edit self, element: Str, keys: KeyRange) {
  proved require @has(element)

  @keys_left[element].remove(keys)
}

// The element has no work left, so those that were waiting for it no longer do.
pub fn Backlog.finish(edit self, element: Str, waiting: [Text]) {
  _ = @keys_left.swap_remove(element)
  @blockers.release(waiting, element)
}

// A backfill waits for each of its dependencies that has yet to pass validation.
pub spec fn Backlog.is_in_backfill_order(self, plan: Plan) -> Bool {
  every element: Text {
    every other: Text {
      @blockers.has(element, other)
        == (plan.dependencies_of(element).has(other) and @keys_left.has(other))
    }
  }
}

// A purge waits for each of its dependents that has yet to be purged.
pub spec fn Backlog.is_in_purge_order(self, plan: Plan) -> Bool {
  every element: Text {
    every other: Text {
      @blockers.has(element, other)
        == (plan.dependencies_of(other).has(element) and @keys_left.has(other))
    }
  }
}
