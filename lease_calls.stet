// The coordinator's calls about leases, which say when it's safe to stop waiting for a process.

part of staged

// The deadline has no default, or a process whose message had lost it would never stop.
pub data JoinedWithLease is Json { token: Token, duties: Duties, deadline: Time }

// `version` is the latest. If the process doesn't run it yet, its deadline hasn't moved.
pub data Renewed is Json { deadline: Time, version: Version }

// When the wait for processes will be over at the latest.
pub type Wait = nobody_lags | over_by(Time) | lagging_without_lease

// Returns the latest time that has been given, or 0.
pub fn Coordinator.time(self) -> Time { @fleet.leases.time }

// Like `join`, but the process has to stop touching the data by its deadline, and is dropped then.
pub fn Coordinator.join_with_lease(edit self, process: Str, length: Int) -> JoinedWithLease
    fails ProcessError | LeaseError {
  claim succeeds
    == ((old self).version_of(process) is none and 1 <= length <= Int.max_value() - @time())
  claim if fails { identical(self, old self) }
  claim if succeeds {
    @version_of(process) == @version() and @token_of(process) == result.token
  }

  claim if succeeds {
    result.deadline == @time() + length
      and @deadline_of(process) == result.deadline
      and @length_of(process) == length
      and @next_length_of(process) == length
  }

  claim if succeeds {
    result.duties.version == @version() and @calls_for(result.duties)
  }

  claim moves_only(process, old self, self)

  (token, deadline) = @fleet.join_with_lease(process, length)
  JoinedWithLease { token, duties: @duties(@version()), deadline }
}

// Reports a version, as `report_version` does. If it's the latest, the lease starts again from now,
// with this length or else the last one that it was given. But a deadline never moves back, so a
// shorter length only takes over at the first renewal where it reaches the deadline.
pub fn Coordinator.renew(
  edit self,
  process: Str,
  token: Token,
  version: Int,
  length: Int? = none,
) -> Renewed fails ProcessError | LeaseError {
  spec wanted = length else (old self).next_length_of(process)

  claim succeeds
    == ((old self).token_of(process) == token
      and (old self).version_of(process) is some(was)
      and was <= version <= @version()
      and (old self).deadline_of(process) is not none
      and wanted is some(next)
      and next >= 1
      and (version < @version() or @time() + next <= Int.max_value()))
  claim if succeeds { @version_of(process) == version } else { identical(self, old self) }
  claim if succeeds {
    result.version == @version() and @deadline_of(process) == result.deadline
  }

  claim if succeeds and version == @version() {
    wanted is some(next)
      and (old self).deadline_of(process) is some(told)
      and result.deadline == max(told, @time() + next)
      and @next_length_of(process) == next
      and @length_of(process)
        == (if @time() + next < told { (old self).length_of(process) } else { wanted })
  } else {
    @fleet.lease_of(process) == (old @fleet).lease_of(process)
  }

  // A process that's stuck can't get more time.
  claim if @lags(process) { @deadline_of(process) == (old self).deadline_of(process) }
  claim moves_only(process, old self, self)

  deadline = @fleet.renew(process, token, version, length)
  Renewed { deadline, version: @version() }
}

// Gives the time, which has to have come. Each process whose deadline is at or before it is dropped
// as if it had left, and they're returned by deadline and then by name. An earlier time does
// nothing.
pub fn Coordinator.report_time(edit self, time: Int) -> List<Expired> {
  claim @time() == max((old self).time(), time)

  // Those that are due are dropped, and nothing changes for the others.
  claim every process: Text {
    if (old self).fleet.is_due(process, time) {
      @version_of(process) is none
    } else {
      fleet.is_unchanged(process, old @fleet, @fleet)
    }
  }

  claim every process: Text {
    (old self).fleet.is_due(process, time) == result.any(run => run.process == process)
  }

  claim every run in result { (old self).token_of(run.process) == run.token }
  claim every i in 1..result.size {
    (old self).fleet.runs_out_before(result[i - 1].process, result[i].process)
  }

  @fleet.report_time(time)
}

// Returns none if the process has no lease, or isn't joined.
pub fn Coordinator.deadline_of(self, process: Str) -> Time? {
  claim if result is some(deadline) { @version_of(process) is not none and @time() < deadline }

  @fleet.lease_of(process)?.deadline
}

// Says how long those that lag can hold up the next version. It takes time for each of them.
pub fn Coordinator.longest_wait(self) -> Wait {
  claim match result {
    :nobody_lags => every process: Text { not @lags(process) }
    :lagging_without_lease => any process: Text { @lags(process) and @deadline_of(process) is none }
    :over_by(time) => (any process: Text { @lags(process) and @deadline_of(process) == time })
      and every process: Text {
        if @lags(process) { @deadline_of(process) is some(deadline) and deadline <= time }
      }
  }

  if @fleet.is_caught_up() { return :nobody_lags }
  var last: Time = 0
  for process in @fleet.behind {
    invariant every other in @fleet.behind {
      _rest.has(other) or (@deadline_of(other) is some(deadline) and deadline <= last)
    }

    invariant last == 0 or any other in @fleet.behind { @deadline_of(other) == last }

    last = max(last, @deadline_of(process) else return :lagging_without_lease)
  }

  :over_by(last)
}

internal fn Coordinator.length_of(self, process: Str) -> Int? {
  (try @fleet.lease_of(process)).length.current()
}

// The length for a renewal that gives none.
internal spec fn Coordinator.next_length_of(self, process: Str) -> Int? {
  (try @fleet.lease_of(process)).length.next()
}

spec fn Coordinator.lags(self, process: Str) -> Bool {
  @version_of(process) is some(version) and version < @version()
}
