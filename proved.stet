// Laws that relate several calls. This file is only here for its proofs, and users can't import it.

import ./staged { Change, Coordinator, Element, Job, KeyRange, Token }

pub proof fn processes_are_at_most_one_version_apart(coordinator: Coordinator, a: Text, b: Text) {
  claim if coordinator.version_of(a) is some(mine) and coordinator.version_of(b) is some(other) {
    -1 <= mine - other <= 1
  }
}

pub proof fn every_process_can_get_its_duties(coordinator: Coordinator, process: Text) {
  claim if coordinator.version_of(process) is some(version) { coordinator.is_in_use(version) }
}

// Whatever one process is told to read, all are told to write, and likewise for writes and deletes.
pub proof fn duties_never_conflict(coordinator: Coordinator, a: Int, b: Int, element: Text) {
  claim if coordinator.duties(a) returns mine and coordinator.duties(b) returns other {
    (not mine.to_read.has(element) or other.to_write.has(element))
      and (not mine.to_write.has(element) or other.to_delete.has(element))
  }
}

pub proof fn a_backfill_waits_until_all_write(coordinator: Coordinator, job: Job, version: Int) {
  claim if job.task != :purge
      and coordinator.is_open(job)
      and coordinator.duties(version) returns duties {
    duties.to_write.has(job.element)
  }
}

pub proof fn a_purge_waits_until_none_write(coordinator: Coordinator, job: Job, version: Int) {
  claim if job.task == :purge
      and coordinator.is_open(job)
      and coordinator.duties(version) returns duties {
    not duties.to_write.has(job.element) and not duties.to_read.has(job.element)
  }
}

// An element is computed from its dependencies, so they have to be whole while it's filled, and it
// has to be gone before they are.
pub proof fn jobs_follow_dependencies(
  coordinator: Coordinator,
  job: Job,
  other: Text,
  key: List<u8>,
) {
  claim if job.task == :backfill
      and coordinator.is_open(job)
      and coordinator.dependencies_of(job.element).has(other) {
    coordinator.counts_as_filled(other, key) and coordinator.counts_as_valid(other)
  }

  claim if job.task == :purge
      and coordinator.is_open(job)
      and coordinator.dependencies_of(other).has(job.element) {
    coordinator.counts_as_purged(other, key)
  }
}

pub proof fn a_change_ends_whole_or_undone(coordinator: Coordinator, element: Text) {
  claim if coordinator.status is :applied {
    coordinator.stage(element) == coordinator.final_stage(element)
  }

  claim if coordinator.status is :rolled_back(_) {
    coordinator.stage(element) == coordinator.starting_stage(element)
  }
}

pub proof fn a_rollback_loses_no_data(coordinator: Coordinator) {
  claim if coordinator.status is :rolling_back(_) { not coordinator.would_lose_data() }
}

// A restore can make any coordinator that its type allows, so these hold for a damaged save too.
// Work counts as done only if its job could have opened.
pub proof fn no_backfill_counts_too_early(
  coordinator: Coordinator,
  element: Text,
  dependency: Text,
  key: List<u8>,
) {
  claim if coordinator.starting_stage(element) == :absent
      and coordinator.counts_as_filled(element, key) {
    coordinator.stage(element) is :backfill | :public
      and (not coordinator.dependencies_of(element).has(dependency)
        or coordinator.counts_as_valid(dependency))
  }
}

pub proof fn no_purge_counts_too_early(
  coordinator: Coordinator,
  element: Text,
  dependent: Text,
  key: List<u8>,
) {
  claim if coordinator.counts_as_purged(element, key) {
    not is_written_anywhere(coordinator, element)
      and (not coordinator.dependencies_of(dependent).has(element)
        or coordinator.counts_as_purged(dependent, key))
  }
}

pub proof fn no_version_reads_what_is_unfinished(
  coordinator: Coordinator,
  version: Int,
  element: Text,
  key: List<u8>,
) {
  claim if coordinator.duties(version) returns duties and duties.to_read.has(element) {
    coordinator.counts_as_filled(element, key) and coordinator.counts_as_valid(element)
  }
}

// The remaining laws follow one process or one element through any series of calls, which may span
// many changes and rollbacks. They keep their own record of the calls that were accepted.

pub type Call =
  | begin(Change)
  | advance
  | roll_back
  | join(Text)
  | join_with_lease(Text, Int)
  | renew(Text, Token, Int, Int?)
  | report_time(Int)
  | leave(Text, Token)
  | report_version(Text, Token, Int)
  | report_covered(Job, KeyRange)
  | report_valid(Job)
  | report_invalid(Job, Text)

// Returns whether the call was accepted.
inline fn make(edit coordinator: Coordinator, call: Call) -> Bool {
  match call {
    :begin(change) => coordinator.begin(change)
    :advance => _ = coordinator.advance()
    :roll_back => coordinator.roll_back()
    :join(process) => _ = coordinator.join(process)
    :join_with_lease(process, length) => _ = coordinator.join_with_lease(process, length)
    :renew(process, token, version, length) =>
      _ = coordinator.renew(process, token, version, length)
    :report_time(time) => _ = coordinator.report_time(time)
    :leave(process, token) => coordinator.leave(process, token)
    :report_version(process, token, version) => coordinator.report_version(process, token, version)
    :report_covered(job, keys) => coordinator.report_covered(job, keys)
    :report_valid(job) => coordinator.report_valid(job)
    :report_invalid(job, details) => coordinator.report_invalid(job, details)
  } catch _ {
    return false
  }

  true
}

// A process runs the version that it joined at or last reported, until it leaves or its deadline
// is given as the time, and only calls with its token are its own. That version is never more than
// one behind the latest, and the process is named as lagging just when it's behind.
pub fn no_process_is_left_behind(schema: [Element], calls: [Call], process: Text) -> Bool {
  claim if succeeds { result }

  var coordinator = Coordinator.new(schema)
  var running: Int? = none
  var held: Token? = none
  for call in calls {
    invariant coordinator.version_of(process) == running
    invariant coordinator.token_of(process) == held

    deadline = coordinator.deadline_of(process)
    if make(edit coordinator, call) {
      match call {
        :join(name) | :join_with_lease(name, _) if name == process => {
          running = coordinator.version()
          held = coordinator.token_of(process)
        }
        :report_version(name, token, version) | :renew(name, token, version, _)
          if name == process and held == token => running = version
        :report_time(time) if deadline is some(due) and due <= time => {
          running = none
          held = none
        }
        :leave(name, token) if name == process and held == token => {
          running = none
          held = none
        }
        else => {}
      }
    }

    lag = coordinator.version() - (running else coordinator.version())
    if lag != Int(coordinator.lagging().has(process)) { return false }
  }

  true
}

// A token that a process has held is never given again, to any name. This starts from any
// coordinator, so the token may have come from a save.
pub fn no_token_is_given_twice(
  take coordinator: Coordinator,
  holder: Text,
  calls: [Call],
  newcomer: Text,
  length: Int?,
) -> Bool {
  claim if succeeds { result }

  token = coordinator.token_of(holder) else return true
  for call in calls {
    invariant coordinator.is_spent(token)

    _ = make(edit coordinator, call)
  }

  match length {
    some(given) => coordinator.join_with_lease(newcomer, given).token != token
    none => coordinator.join(newcomer).token != token
  }
}

// A failure gets the same answer whatever came before it, until the next version is published.
pub fn a_failure_counts_until_the_next_version(
  take coordinator: Coordinator,
  calls: [Call],
  job: Job,
) -> Bool {
  claim result

  var at_once = copy coordinator
  counts = make(edit at_once, :report_invalid(job, ""))
  version = coordinator.version()
  for call in calls {
    invariant coordinator.version() >= version
    invariant coordinator.version() > version
      or counts
        == (job.task != :purge
          and job.version == version
          and coordinator.starting_stage(job.element) == :absent
          and coordinator.stage(job.element) == :backfill)

    _ = make(edit coordinator, call)
  }

  coordinator.version() != version or make(edit coordinator, :report_invalid(job, "")) == counts
}

// Once a run of a process has left or been dropped, its leaves, reports and renewals change
// nothing, whatever has happened since. This starts from any coordinator, so the run may have come
// from a save.
pub fn an_ended_run_changes_nothing(
  take coordinator: Coordinator,
  process: Text,
  calls: [Call],
  version: Int,
  length: Int?,
  time: Int,
) -> Bool {
  claim result

  token = coordinator.token_of(process) else return true
  if coordinator.deadline_of(process) is some(deadline) and deadline <= time {
    _ = coordinator.report_time(time)
  } else {
    coordinator.leave(process, token)
  }

  for call in calls {
    invariant coordinator.is_spent(token) and coordinator.token_of(process) != token

    _ = make(edit coordinator, call)
  }

  before = copy coordinator
  proof equals_itself(before)
  _ = make(edit coordinator, :leave(process, token))
  not make(edit coordinator, :report_version(process, token, version))
    and not make(edit coordinator, :renew(process, token, version, length))
    and coordinator == before
}

proof fn equals_itself(coordinator: Coordinator) { claim coordinator == coordinator }

// Unless it leaves, a process is waited for until the time that's given reaches its deadline, and
// for good if it has none. This starts from any coordinator, so it covers each deadline that a
// join or a renewal has just told it, and one that came from a save.
pub fn no_process_is_dropped_early(
  take coordinator: Coordinator,
  process: Text,
  calls: [Call],
) -> Bool {
  claim result

  token = coordinator.token_of(process) else return true
  told = coordinator.deadline_of(process)
  for call in calls {
    invariant coordinator.token_of(process) == token
    invariant if coordinator.deadline_of(process) is some(deadline) {
      told is some(first) and first <= deadline
    }

    if call == :leave(process, token) { return true }
    if call is :report_time(time) and told is some(deadline) and deadline <= time { return true }
    _ = make(edit coordinator, call)
  }

  running = coordinator.version_of(process) else return false
  _ = coordinator.advance()
  coordinator.token_of(process) == token and coordinator.version() <= running + 1
}

// For as long as a leased run lags, the time since the latest version was published is less than
// the length that its lease had then, whatever it has asked for since.
pub fn no_lease_lags_for_its_whole_length(
  take coordinator: Coordinator,
  process: Text,
  length: Int,
  calls: [Call],
) -> Bool {
  claim if succeeds { result }

  token = coordinator.join_with_lease(process, length).token
  var published_at = coordinator.time(), allowed = length
  for call in calls {
    invariant coordinator.token_of(process) == token
      and coordinator.deadline_of(process) is not none
    invariant coordinator.version_of(process) == coordinator.version()
      or (coordinator.length_of(process) == allowed
        and coordinator.deadline_of(process) is some(deadline)
        and deadline - published_at <= allowed)

    version = coordinator.version()
    _ = make(edit coordinator, call)
    if coordinator.token_of(process) != token { return true }
    if coordinator.version() != version {
      published_at = coordinator.time()
      allowed = coordinator.length_of(process) else return false
    }

    if coordinator.lagging().has(process) and coordinator.time() - published_at >= allowed {
      return false
    }
  }

  true
}

// Once the time that `longest_wait` named has been given, nobody lags behind that version,
// whatever the processes did in between.
pub fn a_wait_ends_when_it_was_said_to(
  take coordinator: Coordinator,
  calls: [Call],
  process: Text,
) -> Bool {
  claim result

  :over_by(end) = coordinator.longest_wait() else return true
  version = coordinator.version()
  for call in calls {
    invariant coordinator.version() >= version
    invariant if coordinator.version_of(process) is some(running) and running < version {
      coordinator.deadline_of(process) is some(deadline) and deadline <= end
    }

    _ = make(edit coordinator, call)
  }

  _ = coordinator.report_time(end)
  (coordinator.version_of(process) else version) >= version
}

// An element keeps the dependencies that it was last declared with, and is never at a later stage
// than one of them.
pub fn nothing_is_ahead_of_a_declared_dependency(
  schema: [Element],
  calls: [Call],
  element: Text,
  dependency: Text,
) -> Bool {
  claim if succeeds { result }

  var coordinator = Coordinator.new(schema)
  var is_declared = declares_dependency(schema, element, dependency)
  for call in calls {
    invariant (coordinator.starting_stage(element) == :absent
        and coordinator.final_stage(element) == :absent)
      or coordinator.dependencies_of(element).has(dependency) == is_declared

    if make(edit coordinator, call)
        and call is :begin(change)
        and change.add.any(each => each.name == element) {
      is_declared = declares_dependency(change.add, element, dependency)
    }

    stage = coordinator.stage(element)
    if is_declared and Int(stage) > Int(coordinator.stage(dependency)) { return false }
    if declares_dependency(coordinator.schema(), element, dependency)
        != (is_declared and stage == :public) {
      return false
    }
  }

  true
}

fn declares_dependency(elements: [Element], element: Str, dependency: Str) -> Bool {
  elements.any(each => each.name == element and each.depends_on.has(dependency))
}

fn covers(call: Call, task: staged.Task, element: Str, key: [u8]) -> Bool {
  call is :report_covered(job, keys)
    and job.task == task
    and job.element == element
    and keys.has(key)
}

// An element is readable only if the key was backfilled, then the element was validated, and it has
// been written ever since. One that's in the first schema starts out that way.
pub fn nothing_is_read_before_its_backfill(
  schema: [Element],
  calls: [Call],
  element: Text,
  key: List<u8>,
) -> Bool {
  claim if succeeds { result }

  var coordinator = Coordinator.new(schema)
  var is_filled = schema.any(each => each.name == element)
  var is_valid = is_filled
  for call in calls {
    invariant is_filled or not coordinator.counts_as_filled(element, key)
    invariant coordinator.stage(element).is_written
      or not coordinator.counts_as_filled(element, key)
    invariant is_valid or not coordinator.counts_as_valid(element)

    if make(edit coordinator, call) {
      if covers(call, :backfill, element, key) { is_filled = true }
      if call is :report_valid(job) and job.element == element { is_valid = is_filled }
    }

    if not coordinator.stage(element).is_written {
      is_filled = false
      is_valid = false
    }

    if coordinator.stage(element).is_read and not is_valid { return false }
  }

  true
}

// An element is absent only if the key was purged after the last version that wrote it was retired.
pub fn nothing_is_forgotten_before_its_purge(
  schema: [Element],
  calls: [Call],
  element: Text,
  key: List<u8>,
) -> Bool {
  claim if succeeds { result }

  var coordinator = Coordinator.new(schema)
  var may_have_data = schema.any(each => each.name == element)
  for call in calls {
    invariant not may_have_data or not coordinator.counts_as_purged(element, key)
    invariant not coordinator.counts_as_purged(element, key)
      or not is_written_anywhere(coordinator, element)

    if make(edit coordinator, call) and covers(call, :purge, element, key) { may_have_data = false }
    prove not coordinator.counts_as_purged(element, key)
      or not is_written_anywhere(coordinator, element)
    if is_written_anywhere(coordinator, element) { may_have_data = true }
    if coordinator.stage(element) == :absent and may_have_data { return false }
  }

  true
}

fn is_written_anywhere(coordinator: Coordinator, element: Str) -> Bool {
  before = coordinator.version() - 1
  coordinator.stage(element).is_written
    or (coordinator.is_in_use(before) and coordinator.stage_in(before, element).is_written)
}
