// Laws that relate several calls. This file is only here for its proofs, and users can't import it.

import ./staged { Coordinator }

pub proof fn processes_are_at_most_one_version_apart(coordinator: Coordinator, a: Text, b: Text) {
  claim if coordinator.version_of(a) is some(mine) and coordinator.version_of(b) is some(other) {
    -1 <= mine - other <= 1
  }
}

pub proof fn every_process_can_get_its_duties(coordinator: Coordinator, process: Text) {
  claim if coordinator.version_of(process) is some(version) { coordinator.is_in_use(version) }
}

// Whatever one process is told to read, all are told to write, and likewise for writes and deletes.
pub proof fn duties_never_conflict(coordinator: Coordinator, a: Int, b: Int, element: Text) {
  claim if coordinator.duties(a) returns mine and coordinator.duties(b) returns other {
    (not mine.to_read.has(element) or other.to_write.has(element))
      and (not mine.to_write.has(element) or other.to_delete.has(element))
  }
}
