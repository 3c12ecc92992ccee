// Adds and drops shared data structures in stages, while many processes keep using them.
//
// A Coordinator only keeps the books. Its caller passes on what the processes report, and hands
// their duties and jobs back to them.

pub module

part invariants, job_specs, jobs, lease_calls, rollback, save_forms, saving

must only panic explicitly

import format
import json { Json }
import ./backlog { Backlog, all_keys_of }
import ./checksums
import ./fleet { Fleet }
import ./keyspace { KeySet }
import ./lease_table
import ./plans { Phase, Plan, Role }
import ./stages
import ./steps

pub type Stage = stages.Stage
pub type Version = fleet.Version
pub type Token = fleet.Token
pub type ProcessError = fleet.ProcessError
pub type Time = lease_table.Time
pub type Expired = fleet.Expired
pub type LeaseError = lease_table.LeaseError
pub type KeyRange = keyspace.KeyRange
pub type Element = plans.Element
pub type Change = plans.Change
pub type Dependency = plans.Dependency
pub type PlanError = plans.PlanError
pub type Step = steps.Step
pub type Move = steps.Move

// What a process does with each element while it runs one version. No set has a default, or a
// message that had lost one would tell a process to stop keeping the elements up to date.
pub data Duties is Json {
  version: Version,
  // The elements that may be used to answer a query.
  to_read: Set<Text>,
  // The elements that get a row's new entry when it's inserted or updated.
  to_write: Set<Text>,
  // The elements that lose a row's old entry when it's updated or deleted.
  to_delete: Set<Text>,
}

// What a process starts with. It keeps the token until it leaves.
pub data Joined is Json { token: Token, duties: Duties }

// How the latest change is going. It's `idle` until the first one begins.
pub type Status = idle | applying | applied | rolling_back(Cause) | rolled_back(Cause)

fn Status.is_busy(self) -> Bool { self is :applying | :rolling_back(_) }

fn Status.is_reversed(self) -> Bool { self is :rolling_back(_) | :rolled_back(_) }

fn Status.goal(self, plan: Plan) -> Phase {
  if @is_reversed() { plan.first_phase() } else { plan.last_phase() }
}

fn Status.leaving_role(self) -> Role {
  if @is_reversed() { :added } else { :dropped }
}

pub type Advance = published(Version) | waiting_for_processes | waiting_for_jobs | finished

pub data ChangeInProgress {}

ChangeInProgress is Shown {
  fn text(self) -> Text { "another change is still in progress" }
}

pub type Coordinator {
  pub readonly status: Status,
  fleet: Fleet,
  plan: Plan,
  // The latest version is in `phase` of the plan, and the one before it is in `previous`.
  phase: Phase,
  previous: Phase,
  // Each added element that hasn't passed validation, and the keys left to backfill.
  unvalidated: Backlog,
  // Each element that's on its way out and may still have data, and the keys left to purge.
  unpurged: Backlog,
}
  // invariants.stet has the rules behind these three, and the reason for each.
  claim phases_fit(@status, @fleet, @plan, @phase, @previous)
  claim backfills_fit(@status, @plan, @phase, @unvalidated)
  claim purges_fit(@status, @fleet, @plan, @phase, @previous, @unpurged)
  // Each job is blocked by just the unfinished elements that it has to come after.
  claim @unvalidated.is_in_backfill_order(@plan)
  claim @unpurged.is_in_purge_order(@plan)
  // Each call leaves alone what isn't its business.
  claim every pub method except [begin] { identical(@plan, old @plan) }
  claim every pub method except [advance] { @version() == (old self).version() }
  claim every pub method except [join, join_with_lease, report_version, renew, leave, report_time] {
    every process: Text { @version_of(process) == (old self).version_of(process) }
  }
  claim every pub method except [join, join_with_lease, leave, report_time] {
    every process: Text { @token_of(process) == (old self).token_of(process) }
  }
  claim every pub method except [report_time] { @time() == (old self).time() }
  claim every pub method except [join_with_lease, renew, leave, report_time] {
    every process: Text { @fleet.lease_of(process) == (old @fleet).lease_of(process) }
  }
  claim every pub method except [begin, advance, roll_back, report_invalid] {
    @status == old @status
  }
  // Only a report can count toward an element's progress.
  claim every pub method except [report_covered, report_valid] { gains_nothing(old self, self) }
  // No work that was reported is asked for again, unless the change is turned around.
  claim every pub method except [begin, roll_back, report_invalid, report_covered, report_valid] {
    identical(@unvalidated, old @unvalidated) and identical(@unpurged, old @unpurged)
  }
  // A process can keep the duties that it was given for as long as it runs their version.
  claim every pub method {
    every version: Int {
      if (old self).is_in_use(version) and @is_in_use(version) {
        every element: Text {
          @stage_in(version, element) == (old self).stage_in(version, element)
        }
      }
    }
  }

// Starts at version 1, with the elements that are already public.
pub fn Coordinator.new(schema: [Element]) -> Coordinator fails PlanError {
  claim if succeeds {
    every element: Text {
      result.stage(element)
        == (if plans.declares(schema, element) { Stage.public } else { Stage.absent })
    }
  }

  claim if succeeds {
    result.status is :idle and not result.plan.has_any(:added) and not result.plan.has_any(:dropped)
  }

  claim if succeeds {
    result.version() == 1 and every process: Text { result.version_of(process) is none }
  }

  claim if succeeds { result.time() == 0 }

  claim if succeeds {
    every element in schema { result.dependencies_of(element.name) == element.depends_on }
  }

  plan = Plan.new(schema, Change {})
  phase = plan.first_phase()
  Coordinator {
    status: :idle,
    fleet: Fleet.new(),
    plan,
    phase,
    previous: phase,
    unvalidated: Backlog.empty(),
    unpurged: Backlog.empty(),
  }
}

// Returns the latest version.
pub fn Coordinator.version(self) -> Version { @fleet.latest }

// Returns an element's stage in the latest version. An unknown element is absent.
pub fn Coordinator.stage(self, element: Str) -> Stage { @plan.stage(element, @phase) }

// Returns the elements that are public in the latest version.
pub fn Coordinator.schema(self) -> List<Element> {
  claim every name: Text { plans.declares(result, name) == (@stage(name) == :public) }
  claim every element in result { element.depends_on == @dependencies_of(element.name) }

  @plan.public_elements(@phase)
}

// Whether a change has begun, and `advance` hasn't yet said that it's finished.
pub fn Coordinator.is_busy(self) -> Bool { @status.is_busy() }

// Returns the steps that a change would take, without beginning it.
pub fn Coordinator.plan(self, change: Change) -> List<Step> fails PlanError | ChangeInProgress {
  steps.steps_of(@plan_for(change))
}

// Begins a change. No process is affected until `advance` publishes its first version.
pub fn Coordinator.begin(edit self, change: Change) fails PlanError | ChangeInProgress {
  claim if succeeds {
    old @status is :idle | :applied | :rolled_back(_) and @status is :applying
  } else {
    identical(self, old self)
  }

  claim if succeeds {
    every element: Text {
      @starting_stage(element) == (old self).stage(element)
        and @final_stage(element)
          == if plans.declares(change.add, element) {
            Stage.public
          } else if change.drop.has(element) {
            Stage.absent
          } else {
            (old self).stage(element)
          }
    }
  }

  claim if succeeds {
    every element in change.add { @dependencies_of(element.name) == element.depends_on }
  }

  claim every element: Text {
    if (old self).stage(element) != :absent {
      @dependencies_of(element) == (old self).dependencies_of(element)
    }
  }

  plan = @plan_for(change)
  @status = :applying
  @phase = plan.first_phase()
  @previous = @phase
  @unvalidated = Backlog.of_backfills(plan, all_keys_of(plan, :added))
  @unpurged = Backlog.of_purges(plan, all_keys_of(plan, :dropped))
  @plan = plan
}

fn Coordinator.plan_for(self, change: Change) -> Plan fails PlanError | ChangeInProgress {
  if @is_busy() { fail ChangeInProgress {} }
  Plan.new(@schema(), change)
}

// Publishes the next version if that's safe, and otherwise says what it's waiting for. A change is
// finished once every process runs its last version.
pub fn Coordinator.advance(edit self) -> Advance {
  // No process is left behind, and no stage is skipped.
  claim @version() == (old self).version() + Int(result is :published(_))
  claim if result is :published(version) { version == @version() }
  claim every element: Text {
    stages.are_adjacent(@stage(element), (old self).stage(element))
  }

  // A change that's going forward takes no element away from where it will end.
  claim if @status is :applying {
    every element: Text {
      @stage(element) == (old self).stage(element)
        or Int(@stage(element)) - Int((old self).stage(element))
          == (Int(@final_stage(element)) - Int((old self).stage(element))).sign()
    }
  }

  // A rollback takes each element one stage back toward where it started, in every version.
  claim if @status.is_reversed() and result is :published(_) {
    every element: Text {
      Int(@stage(element)) - Int((old self).stage(element))
        == (Int(@starting_stage(element)) - Int((old self).stage(element))).sign()
    }
  }

  claim (result is :waiting_for_processes) == not (old @fleet).is_caught_up()
  claim (result is :finished) == not @is_busy()
  claim if result is :waiting_for_jobs {
    any element, _ in @plan.entries { @owes_work(element) }
  }

  // A change ends the way that it was going, and a rollback keeps its cause.
  claim match old @status {
    :applying => @status is :applying | :applied
    :rolling_back(cause) => @status is :rolling_back(kept) | :rolled_back(kept) and kept == cause
    :idle | :applied | :rolled_back(_) => identical(self, old self)
  }

  if not @is_busy() { return :finished }
  if not @fleet.is_caught_up() { return :waiting_for_processes }

  next = @phase.toward(@status.goal(@plan))
  if next == @phase {
    @status = if @status is :rolling_back(cause) { :rolled_back(cause) } else { :applied }
    return :finished
  }

  if @has_work_before(next) { return :waiting_for_jobs }
  @fleet.publish()
  @previous = @phase
  @phase = next
  :published(@version())
}

fn Coordinator.has_work_before(self, next: Phase) -> Bool {
  match next {
    :switched => not @unvalidated.is_empty()
    :changed | :unchanged => not @unpurged.is_empty()
    :deleting_new | :writing_new | :filling_new | :writing_old | :deleting_old => false
  }
}

// Adds a process, and returns its token and its first duties. It mustn't touch the data before.
pub fn Coordinator.join(edit self, process: Str) -> Joined fails ProcessError {
  claim succeeds == ((old self).version_of(process) is none)
  claim if fails { identical(self, old self) }
  claim if succeeds {
    @version_of(process) == @version() and @token_of(process) == result.token
  }

  claim if succeeds { @deadline_of(process) is none }

  claim if succeeds {
    result.duties.version == @version() and @calls_for(result.duties)
  }

  claim moves_only(process, old self, self)

  token = @fleet.join(process)
  Joined { token, duties: @duties(@version()) }
}

// Records that a process runs this version, and has finished all its work under earlier ones.
// It's refused unless the name holds this token.
pub fn Coordinator.report_version(edit self, process: Str, token: Token, version: Int)
    fails ProcessError {
  claim succeeds
    == ((old self).token_of(process) == token
      and (old self).version_of(process) is some(was)
      and was <= version <= @version())
  claim if succeeds { @version_of(process) == version } else { identical(self, old self) }
  claim moves_only(process, old self, self)

  @fleet.report(process, token, version)
}

// Stops waiting for a process. Call it only once the process can no longer touch the data. It does
// nothing unless the name holds this token, so it's safe to repeat.
pub fn Coordinator.leave(edit self, process: Str, token: Token) {
  claim if (old self).token_of(process) == token {
    @version_of(process) is none
  } else {
    identical(self, old self)
  }

  claim moves_only(process, old self, self)

  @fleet.leave(process, token)
}

// Returns none if the process hasn't joined, or has left.
pub fn Coordinator.version_of(self, process: Str) -> Version? { @fleet.version_of(process) }

// Returns the token that the name holds now, or none if it isn't joined.
pub fn Coordinator.token_of(self, process: Str) -> Token? {
  claim (result is none) == (@version_of(process) is none)

  @fleet.token_of(process)
}

// Returns the processes that haven't reported the latest version.
pub fn Coordinator.lagging(self) -> List<Text> {
  // A caller may evict those that are named, and waits for no others.
  claim every process: Text {
    result.has(process) == (@version_of(process) is some(version) and version < @version())
  }

  @fleet.behind.keys()
}

// Answers for the latest version, and for the one before while a process still runs it.
pub fn Coordinator.duties(self, version: Int) -> Duties fails ProcessError {
  claim succeeds == @is_in_use(version)

  // A process reports the version that its duties name, so that has to be the one they're for.
  claim if succeeds { result.version == version and @calls_for(result) }

  if version > @version() { fail :unpublished_version(version) }
  if not @is_in_use(version) { fail :outdated_version(version) }

  var duties = Duties { version, to_read: Set(), to_write: Set(), to_delete: Set() }
  for element, _ in @plan.entries {
    stage = @stage_in(version, element)
    if stage.is_read { duties.to_read.add(element) }
    if stage.is_written { duties.to_write.add(element) }
    if stage.is_deleted { duties.to_delete.add(element) }
  }

  duties
}

internal fn Coordinator.is_in_use(self, version: Int) -> Bool {
  version == @version() or (version == @version() - 1 and not @fleet.is_caught_up())
}

internal fn Coordinator.stage_in(self, version: Int, element: Str) -> Stage {
  @plan.stage(element, if version == @version() { @phase } else { @previous })
}

internal spec fn Coordinator.is_spent(self, token: Token) -> Bool { @fleet.is_spent(token) }

// Whether the stages of their version call for just these duties.
internal spec fn Coordinator.calls_for(self, duties: Duties) -> Bool {
  every element: Text {
    duties.to_read.has(element) == @stage_in(duties.version, element).is_read
      and duties.to_write.has(element) == @stage_in(duties.version, element).is_written
      and duties.to_delete.has(element) == @stage_in(duties.version, element).is_deleted
  }
}

// The change stands where it did, and no other process has moved.
spec fn moves_only(process: Str, before: Coordinator, after: Coordinator) -> Bool {
  fleet.only_changed(process, before.fleet, after.fleet) and after.phase == before.phase
}

internal spec fn Coordinator.dependencies_of(self, element: Str) -> [Text] {
  if @plan.entries.get(element) is some(entry) { entry.depends_on } else { [] }
}

// An element's stage before the latest change, and the one that the change would leave it in.
internal spec fn Coordinator.starting_stage(self, element: Str) -> Stage {
  @plan.stage(element, :unchanged)
}

internal spec fn Coordinator.final_stage(self, element: Str) -> Stage {
  @plan.stage(element, :changed)
}
