// Leases, which say when it's safe to stop waiting for a process.

part of staged

// The deadline has no default, or a process whose message had lost it would never stop.
pub data JoinedWithLease is Json { token: Token, duties: Duties, deadline: Time }

// `version` is the latest. If the process doesn't run it yet, its deadline hasn't moved.
pub data Renewed is Json { deadline: Time, version: Version }

// When the wait for processes will be over at the latest.
pub type Wait = nobody_lags | over_by(Time) | lagging_without_lease

// Returns the latest time that has been given, or 0.
pub fn Coordinator.time(self) -> Time { @fleet.leases.time }

// Like `join`, but the process has to stop touching the data by its deadline, and is dropped then.
pub fn Coordinator.join_with_lease(edit self, process: Str, length: Int) -> JoinedWithLease
    fails ProcessError | LeaseError {
  (token, deadline) = @fleet.join_with_lease(process, length)
  JoinedWithLease { token, duties: @duties(@version()), deadline }
}

// Reports a version, as `report_version` does. If it's the latest, the lease starts again from now.
pub fn Coordinator.renew(edit self, process: Str, token: Token, version: Int) -> Renewed
    fails ProcessError | LeaseError {
  deadline = @fleet.renew(process, token, version)
  Renewed { deadline, version: @version() }
}

// Gives the time, which has to have come. Each process whose deadline is at or before it is dropped
// as if it had left, and they're returned by deadline and then by name. An earlier time does
// nothing.
pub fn Coordinator.report_time(edit self, time: Int) -> List<Expired> { @fleet.report_time(time) }

// Returns none if the process has no lease, or isn't joined.
pub fn Coordinator.deadline_of(self, process: Str) -> Time? { @fleet.lease_of(process)?.deadline }

// Says how long those that lag can hold up the next version. It takes time for each of them.
pub fn Coordinator.longest_wait(self) -> Wait {
  if @fleet.is_caught_up() { return :nobody_lags }
  var last: Time = 0
  for process in @fleet.behind {
    last = max(last, @deadline_of(process) else return :lagging_without_lease)
  }

  :over_by(last)
}
