// The stages that an element passes through, and what a process does with it in each.

// An element that's added moves down this table, one row in each version. One that's dropped or
// rolled back moves up it.
pub table Stage | is_deleted: Bool | is_written: Bool | is_read: Bool {
  absent        | false            | false            | false
  delete_only   | true             | false            | false
  write_only    | true             | true             | false
  backfill      | true             | true             | false
  public        | true             | true             | true
}

pub spec fn are_adjacent(a: Stage, b: Stage) -> Bool { -1 <= Int(a) - Int(b) <= 1 }

// Whether a process at one stage is safe from a process at another. Otherwise it would read data
// that the other failed to write, or leave data that the other fails to delete.
pub spec fn can_rely_on(mine: Stage, other: Stage) -> Bool {
  (not mine.is_read or other.is_written) and (not mine.is_written or other.is_deleted)
}

pub proof fn adjacent_stages_are_consistent(a: Stage, b: Stage) {
  claim if are_adjacent(a, b) { can_rely_on(a, b) }
}
