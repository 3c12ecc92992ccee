// Laws that relate several calls. This file is only here for its proofs, and users can't import it.

import ./staged { Coordinator, Job }

pub proof fn processes_are_at_most_one_version_apart(coordinator: Coordinator, a: Text, b: Text) {
  claim if coordinator.version_of(a) is some(mine) and coordinator.version_of(b) is some(other) {
    -1 <= mine - other <= 1
  }
}

pub proof fn every_process_can_get_its_duties(coordinator: Coordinator, process: Text) {
  claim if coordinator.version_of(process) is some(version) { coordinator.is_in_use(version) }
}

// Whatever one process is told to read, all are told to write, and likewise for writes and deletes.
pub proof fn duties_never_conflict(coordinator: Coordinator, a: Int, b: Int, element: Text) {
  claim if coordinator.duties(a) returns mine and coordinator.duties(b) returns other {
    (not mine.to_read.has(element) or other.to_write.has(element))
      and (not mine.to_write.has(element) or other.to_delete.has(element))
  }
}

pub proof fn a_backfill_waits_until_all_write(coordinator: Coordinator, job: Job, version: Int) {
  claim if job.task != :purge
      and coordinator.is_open(job)
      and coordinator.duties(version) returns duties {
    duties.to_write.has(job.element)
  }
}

pub proof fn a_purge_waits_until_none_write(coordinator: Coordinator, job: Job, version: Int) {
  claim if job.task == :purge
      and coordinator.is_open(job)
      and coordinator.duties(version) returns duties {
    not duties.to_write.has(job.element) and not duties.to_read.has(job.element)
  }
}

pub proof fn a_change_ends_whole_or_undone(coordinator: Coordinator, element: Text) {
  claim if coordinator.status is :applied {
    coordinator.stage(element) == coordinator.final_stage(element)
  }

  claim if coordinator.status is :rolled_back(_) {
    coordinator.stage(element) == coordinator.starting_stage(element)
  }
}

pub proof fn a_rollback_loses_no_data(coordinator: Coordinator) {
  claim if coordinator.status is :rolling_back(_) { not coordinator.would_lose_data() }
}
