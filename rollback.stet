// Turning a change around. `advance` then walks back through the phases that it came by.

part of staged

pub data Violation { element: Text, details: Text }

pub type Cause = requested | invalid(Violation)

pub type RollbackError = no_change_in_progress | too_late

RollbackError is Shown {
  fn text(self) -> Text {
    match self {
      :no_change_in_progress => "there's no change in progress to roll back"
      :too_late => "the change has gone too far to roll back without losing data"
    }
  }
}

// Records that a backfill or a validation found bad data, and rolls the whole change back. This
// counts even if another worker has finished the job, as long as its version is the latest. If a
// rollback has already begun, it changes nothing.
pub fn Coordinator.report_invalid(edit self, job: Job, details: Str) fails JobError {
  claim if (old self).is_open(job) and job.task != :purge { succeeds }
  claim succeeds
    == (job.task != :purge
      and job.version == @version()
      and @starting_stage(job.element) == :absent
      and @stage(job.element) == :backfill)
  claim if fails or old @status is :rolling_back(_) { identical(self, old self) }
  claim if succeeds and old @status is not :rolling_back(_) {
    @status is :rolling_back(:invalid(cause))
      and cause.element == job.element
      and cause.details == details
  }

  if job.task == :purge { fail :wrong_task(job) }
  if job.version != @version() or @phase != :filling_new or @plan.role(job.element) != :added {
    fail :not_open(job)
  }

  if @status.is_reversed() { return }
  @turn_around(:invalid(Violation { element: job.element, details }))
}

// Rolls back the change in progress. It does nothing if that's already happening.
pub fn Coordinator.roll_back(edit self) fails RollbackError {
  claim if succeeds { @status is :rolling_back(_) } else { identical(self, old self) }
  claim if old @status is :rolling_back(_) { identical(self, old self) }
  claim if old @status is :applying and succeeds { @status is :rolling_back(:requested) }
  claim succeeds == ((old self).is_busy() and not (old self).would_lose_data())

  if not @is_busy() { fail :no_change_in_progress }
  if @status.is_reversed() { return }
  if not @plan.is_reversible(@phase) { fail :too_late }
  @turn_around(:requested)
}

// Users may have stored data in a new element once it's public, and an old one has missed writes
// once it's delete-only.
internal spec fn Coordinator.would_lose_data(self) -> Bool {
  any element, _ in @plan.entries {
    if @starting_stage(element) == :absent {
      @stage(element).is_read
    } else {
      not @stage(element).is_written
    }
  }
}

fn Coordinator.turn_around(edit self, take cause: Cause) {
  proved require @status is :applying and @plan.is_reversible(@phase)

  @status = :rolling_back(cause)
  @unpurged = Backlog.of_purges(@plan, all_keys_of(@plan, :added))
}
