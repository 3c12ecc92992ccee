// The terms in which claims say what work has been done. No code that they check calls them.

part of staged

// Whether the coordinator would let this key of the element be read with no further backfill.
internal spec fn Coordinator.counts_as_filled(self, element: Str, key: [u8]) -> Bool {
  if @plan.role(element) == :added {
    not @status.is_reversed() and not is_pending(@unvalidated, element, key)
  } else {
    @stage(element).is_written
  }
}

// Whether it would let the element be read with no further validation.
internal spec fn Coordinator.counts_as_valid(self, element: Str) -> Bool {
  if @plan.role(element) == :added {
    not @status.is_reversed() and not @unvalidated.keys_left.has(element)
  } else {
    @stage(element).is_written
  }
}

// Whether it would forget the element with no further purge of this key.
internal spec fn Coordinator.counts_as_purged(self, element: Str, key: [u8]) -> Bool {
  @stage(element) == :absent
    or (@plan.role(element) == @status.leaving_role() and not is_pending(@unpurged, element, key))
}

// Whether the element is at a stage that it can't leave until a job has been reported.
spec fn Coordinator.owes_work(self, element: Str) -> Bool {
  (@status is :applying and @stage(element) == :backfill and @unvalidated.keys_left.has(element))
    or (@stage(element) == :delete_only and @unpurged.keys_left.has(element))
}

spec fn Coordinator.counts_as_covered(self, job: Job, key: [u8]) -> Bool {
  if job.task == :purge {
    @counts_as_purged(job.element, key)
  } else {
    @counts_as_filled(job.element, key)
  }
}

spec fn covers_no_more(before: Coordinator, after: Coordinator) -> Bool {
  every element: Text {
    every key: List<u8> {
      (before.counts_as_filled(element, key) or not after.counts_as_filled(element, key))
        and (before.counts_as_purged(element, key) or not after.counts_as_purged(element, key))
    }
  }
}

spec fn gains_nothing(before: Coordinator, after: Coordinator) -> Bool {
  covers_no_more(before, after) and every element: Text {
    before.counts_as_valid(element) or not after.counts_as_valid(element)
  }
}

spec fn is_pending(pending: Backlog, element: Str, key: [u8]) -> Bool {
  pending.keys_left.get(element) is some(keys) and keys.has(key)
}
