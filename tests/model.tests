// Compares the coordinator with a slow model, which keeps a stage for each element in each version.
// The model calls nothing of the package's, and rolls back by replaying its versions in reverse.

import json
import random
import staged {
  Cause, Change, Coordinator, Duties, Element, Expired, Job, KeyRange, Renewed, Status, Task, Token,
  Violation, Wait,
}
import ./json_helpers { rearranged, tree_of }

const names: List<Text> = ["a", "b", "c", "d"]
const processes: List<Text> = ["ann", "bo", "cy"]
const absent = 0
const delete_only = 1
const write_only = 2
const backfill = 3
const public = 4

// The key space has two halves.
const halves: List<KeyRange> = [KeyRange { start: [], end: ['m'] }, KeyRange { start: ['m'] }]

// A run's lease is never removed, and counts for as long as that run is joined. Its length is the
// last that it was given.
data Lease { length: Int, deadline: Int }

data Model {
  version: Int = 1,
  processes: Map<Text, Int> = Map(),
  // Every join there has been, in order, and the token that it was given.
  runs: List<(Text, Token)> = [],
  time: Int = 0,
  leases: Map<Token, Lease> = Map(),
  stages: Map<Text, Int> = Map.of(names, name => (name, absent)),
  // The stages of the version before the latest.
  earlier: Map<Text, Int> = Map(),
  depends_on: Map<Text, List<Text>> = Map(),
  has_begun: Bool = false,
  is_busy: Bool = false,
  is_reversed: Bool = false,
  cause: Cause = :requested,
  added: List<Text> = [],
  // The versions that this change has left, and those that it has yet to publish.
  behind: List<Map<Text, Int>> = [],
  ahead: List<Map<Text, Int>> = [],
  covered: Set<(Job, Int)> = Set(),
  valid: Set<Text> = Set(),
}

fn Model.begin(edit self, change: Change) -> Bool {
  added = change.add.map(element => element.name)
  if @is_busy or added.any(name => @stages[name] != absent) { return false }
  if change.drop.any(name => @stages[name] != public) { return false }

  var depends_on = copy @depends_on
  for element in change.add { depends_on[element.name] = element.depends_on }
  after =
    names.filter(name => added.has(name) or (@stages[name] == public and not change.drop.has(name)))

  // Every element can be built in some order unless a dependency is missing or on a cycle.
  var built = List<Text>()
  for _ in names {
    built = after.filter(name => depends_on[name].all(other => built.has(other)))
  }

  if built != after { return false }

  var ahead = List<Map<Text, Int>>(), stages = copy @stages
  while added.any(name => stages[name] != public)
      or change.drop.any(name => stages[name] != absent) {
    for name in added { stages[name] = min(stages[name] + 1, public) }
    if added.all(name => stages[name] == public) {
      for name in change.drop { stages[name] -= 1 }
    }

    ahead.push(stages)
  }

  self = Model {
    version: @version,
    processes: @processes,
    runs: @runs,
    time: @time,
    leases: @leases,
    stages: @stages,
    depends_on,
    has_begun: true,
    is_busy: true,
    added,
    ahead,
  }

  true
}

fn Model.token_of(self, process: Text) -> Token? {
  if not @processes.has(process) { return none }
  @runs.last_where(((name, _)) => name == process).map(((_, token)) => token)
}

fn Model.deadline_of(self, process: Text) -> Int? { @leases.get(try @token_of(process))?.deadline }

fn Model.can_lease(self, length: Int) -> Bool { 1 <= length <= Int.max_value() - @time }

fn Model.can_report(self, process: Text, token: Token, version: Int) -> Bool {
  @token_of(process) == token
    and @processes.get(process) is some(was)
    and was <= version <= @version
}

fn Model.renew(edit self, process: Text, token: Token, version: Int, length: Int?) -> Renewed? {
  if not @can_report(process, token, version) or not @leases.has(token) { return none }
  if length is some(asked) and asked < 1 { return none }
  if version == @version {
    wanted = length else @leases[token].length
    if not @can_lease(wanted) { return none }
    @leases[token] = Lease {
      length: wanted,
      deadline: max(@leases[token].deadline, @time + wanted),
    }
  }

  @processes[process] = version
  Renewed { deadline: @leases[token].deadline, version: @version }
}

fn Model.report_time(edit self, time: Int) -> List<Expired> {
  @time = max(@time, time)
  expired = @runs
    .filter(((name, token)) => @token_of(name) == token and @leases.has(token))
    .filter(((_, token)) => @leases[token].deadline <= @time)
    .sorted_by(((name, token)) => (@leases[token].deadline, name.bytes))
    .map(((process, token)) => Expired { process, token })
  for run in expired { _ = @processes.swap_remove(run.process) }
  expired
}

fn Model.longest_wait(self) -> Wait {
  deadlines = @lagging().filter_map(process => @deadline_of(process))
  if deadlines.size < @lagging().size { return :lagging_without_lease }
  :over_by(deadlines.max() else return :nobody_lags)
}

fn Model.is_caught_up(self) -> Bool { @processes.all((_, version) => version == @version) }

fn Model.status(self) -> Status {
  match (@is_busy, @is_reversed) {
    (true, false) => :applying
    (true, true) => :rolling_back(@cause)
    (false, false) => if @has_begun { :applied } else { :idle }
    (false, true) => :rolled_back(@cause)
  }
}

fn Model.lagging(self) -> List<Text> {
  @processes.keys().filter(process => @processes[process] < @version).sorted()
}

fn Model.duties(self, version: Int) -> Duties? {
  if version != @version and not @processes.values().has(version) { return none }
  stages = if version == @version { @stages } else { @earlier }
  Duties {
    version,
    to_read: Set.of(names.filter(name => stages[name] == public)),
    to_write: Set.of(names.filter(name => stages[name] >= write_only)),
    to_delete: Set.of(names.filter(name => stages[name] >= delete_only)),
  }
}

fn Model.schema(self) -> List<Element> {
  names
    .filter(name => @stages[name] == public)
    .map(name => Element { name, depends_on: @depends_on[name] })
}

fn Model.job(self, task: Task, element: Str) -> Job { Job { task, element, version: @version } }

fn Model.is_covered(self, task: Task, name: Str) -> Bool {
  [0, 1].all(half => @covered.has((@job(task, name), half)))
}

fn Model.remaining_keys(self, job: Job) -> List<KeyRange> {
  left = [0, 1].filter(half => not @covered.has((job, half)))
  if left.size == 2 { [KeyRange { start: [] }] } else { left.map(half => halves[half]) }
}

// It makes no difference whether a rollback has begun.
fn Model.can_fail(self, name: Text) -> Bool { @added.has(name) and @stages[name] == backfill }

fn Model.is_checked(self, name: Text) -> Bool { @can_fail(name) and not @is_reversed }

fn Model.needs_filling(self, name: Text) -> Bool { @is_checked(name) and not @valid.has(name) }

fn Model.needs_purging(self, name: Text) -> Bool {
  @stages[name] == delete_only and @ahead[0][name] == absent and not @is_covered(:purge, name)
}

fn Model.jobs(self) -> List<Job> {
  var jobs = List<Job>()
  for name in names {
    if @needs_filling(name) and not @depends_on[name].any(other => @needs_filling(other)) {
      jobs.push(@job(if @is_covered(:backfill, name) { :validate } else { :backfill }, name))
    }

    is_needed = names.any(other => @needs_purging(other) and @depends_on[other].has(name))
    if @needs_purging(name) and @is_caught_up() and not is_needed { jobs.push(@job(:purge, name)) }
  }

  jobs
}

fn Model.advance(edit self) -> staged.Advance {
  if not @is_caught_up() { return :waiting_for_processes }
  if names.any(name => @needs_filling(name) or @needs_purging(name)) { return :waiting_for_jobs }
  if @ahead.is_empty() {
    @is_busy = false
    return :finished
  }

  @behind.push(@stages)
  @earlier = @stages
  @stages = @ahead.remove(0)
  @version += 1
  :published(@version)
}

fn Model.roll_back(edit self) -> Bool {
  if not @is_busy or @is_reversed { return @is_busy }
  is_lossy = names.any(name => if @added.has(name) {
    @stages[name] == public
  } else {
    @stages[name] < write_only and @behind.any(stages => stages[name] == public)
  })

  if is_lossy { return false }
  @is_reversed = true
  @ahead = @behind.reversed()
  true
}

// The coordinator and the model, which are given the same calls and have to give the same answers.
data Both { real: Coordinator, model: Model = Model {} }

fn Both.new() -> Both { Both { real: Coordinator.new([]) } }

fn Both.join(edit self, process: Text) {
  if @model.processes.has(process) {
    expect @real.join(process) fails :already_joined(_)
  } else {
    joined = @real.join(process)
    @start_run(process, joined.token, joined.duties)
  }
}

fn Both.join_with_lease(edit self, process: Text, length: Int) {
  if @model.processes.has(process) or not @model.can_lease(length) {
    expect not (@real.join_with_lease(process, length) succeeds)
  } else {
    joined = @real.join_with_lease(process, length)
    expect joined.deadline == @model.time + length
    @start_run(process, joined.token, joined.duties)
    @model.leases[joined.token] = Lease { length, deadline: @model.time + length }
  }
}

fn Both.start_run(edit self, process: Text, token: Token, duties: Duties) {
  expect duties == @model.duties(@model.version)
  expect @model.runs.all(((_, given)) => given != token)
  @model.runs.push((process, token))
  @model.processes[process] = @model.version
}

fn Both.leave(edit self, process: Text, token: Token) {
  @real.leave(process, token)
  if @model.token_of(process) == token { _ = @model.processes.swap_remove(process) }
}

fn Both.report_version(edit self, process: Text, token: Token, version: Int) {
  is_fair = @model.can_report(process, token, version)
  expect (@real.report_version(process, token, version) succeeds) == is_fair
  if is_fair { @model.processes[process] = version }
}

fn Both.renew(edit self, process: Text, token: Token, version: Int, length: Int?) {
  if @model.renew(process, token, version, length) is some(renewed) {
    expect @real.renew(process, token, version, length) == renewed
  } else {
    expect not (@real.renew(process, token, version, length) succeeds)
  }
}

fn Both.report_covered(edit self, job: Job, half: Int) {
  is_fair = @model.jobs().has(job) and job.task != :validate
  expect (@real.report_covered(job, halves[half]) succeeds) == is_fair
  if is_fair { @model.covered.add((job, half)) }
}

fn Both.report_valid(edit self, job: Job) {
  is_fair = @model.jobs().has(job) and job.task == :validate
  expect (@real.report_valid(job) succeeds) == is_fair
  if is_fair { @model.valid.add(job.element) }
}

fn Both.report_invalid(edit self, job: Job) {
  is_fair = job.task != :purge and job.version == @model.version and @model.can_fail(job.element)
  expect (@real.report_invalid(job, "bad") succeeds) == is_fair
  if is_fair and not @model.is_reversed {
    expect @model.roll_back()
    @model.cause = :invalid(Violation { element: job.element, details: "bad" })
  }
}

// The save is indented and its fields are shuffled, neither of which should matter.
fn Both.save_and_restore(edit self, edit rng: random.Rng) {
  save = rearranged(tree_of(@real), members => rng.shuffle(edit members))
  restored = json.decode<Coordinator>(json.pretty(save.json()))
  expect restored == @real
  @real = restored
}

fn Both.ask_about(self, version: Int, job: Job) {
  if @model.duties(version) is some(duties) {
    expect @real.duties(version) == duties
  } else {
    expect not (@real.duties(version) succeeds)
  }

  is_open = @model.jobs().has(job)
  expect @real.is_open(job) == is_open
  if is_open and job.task != :validate {
    expect @real.remaining_keys(job) == @model.remaining_keys(job)
  } else {
    expect not (@real.remaining_keys(job) succeeds)
  }
}

fn Both.expect_to_agree(self) {
  expect @real.version() == @model.version and @real.is_busy() == @model.is_busy
  expect @real.status == @model.status()
  expect names.all(name => Int(@real.stage(name)) == @model.stages[name])
  expect @real.jobs().sorted_by(job => job.element[..]) == @model.jobs()
  expect @real.schema().sorted_by(element => element.name[..]) == @model.schema()
  expect @real.lagging().sorted() == @model.lagging()
  expect @model.processes.all((process, version) => @real.version_of(process) == version)
  expect processes.all(process => @real.token_of(process) == @model.token_of(process))
  expect processes.all(process => @real.deadline_of(process) == @model.deadline_of(process))
  expect @real.time() == @model.time and @real.longest_wait() == @model.longest_wait()
}

// A wrong token is mostly an earlier run's or another process's.
fn some_token(edit rng: random.Rng, model: Model, process: Text) -> Token {
  other = rng.choice(model.runs).map(((_, given)) => given) else Token(1)
  if rng.below(4) == 0 { other } else { model.token_of(process) else other }
}

fn some_job(edit rng: random.Rng, model: Model, version: Int) -> Job {
  stray = Job {
    task: Task.all[rng.below(3)],
    element: names[rng.below(4)],
    version: max(version, 1),
  }

  if rng.below(2) == 0 { stray } else { rng.choice(model.jobs()) else stray }
}

fn some_names(edit rng: random.Rng, one_in: Int) -> List<Text> {
  names.filter(_ => rng.below(one_in) == 0)
}

fn some_change(edit rng: random.Rng) -> Change {
  add = some_names(edit rng, 3).map(name => Element { name, depends_on: some_names(edit rng, 4) })
  Change { add, drop: some_names(edit rng, 4) }
}

fn some_length(edit rng: random.Rng, time: Int) -> Int {
  // The longest lease can't be renewed at that length once the time has moved.
  longest = Int.max_value() - time
  [-1, 0, 1, 2, 3, 5, 8, 13, longest, Int.max_value()][rng.below(10)]
}

// Each call is drawn in proportion to its weight. Rollbacks are rare, so that changes can finish.
table Call         | weight: Size {
  join             | 5
  leave            | 2
  report_version   | 25
  advance          | 20
  report_covered   | 15
  report_valid     | 8
  report_invalid   | 1
  save_and_restore | 1
  roll_back        | 1
  begin            | 22
  join_with_lease  | 8
  renew            | 10
  report_time      | 7
}

const weighted_calls: List<Call> = Call.all.flat_map(call => List.filled(call.weight, call))

// Asks some questions and then makes one call, any of which may well be wrong.
fn Both.make_some_call(edit self, edit rng: random.Rng) {
  process = processes[rng.below(3)]
  token = some_token(edit rng, @model, process)
  version = @model.version + [0, 0, 0, 0, 0, 0, -1, -2, 1][rng.below(9)]
  job = some_job(edit rng, @model, version)
  @ask_about(version, job)

  match weighted_calls[rng.below(weighted_calls.size)] {
    :join => @join(process)
    :leave => @leave(process, token)
    :report_version => @report_version(process, token, version)
    :advance => expect @real.advance() == @model.advance()
    :report_covered => @report_covered(job, half: rng.below(2))
    :report_valid => @report_valid(job)
    :report_invalid => @report_invalid(job)
    :save_and_restore => @save_and_restore(edit rng)
    :roll_back => expect (@real.roll_back() succeeds) == @model.roll_back()
    :begin => {
      change = some_change(edit rng)
      expect (@real.begin(change) succeeds) == @model.begin(change)
    }
    :join_with_lease => @join_with_lease(process, some_length(edit rng, @model.time))
    :renew => {
      length: Int? = if rng.below(2) == 0 { some_length(edit rng, @model.time) } else { none }
      @renew(process, token, version, length)
    }
    :report_time => {
      time = @model.time + [-2, 0, 1, 1, 1, 2, 6][rng.below(7)]
      expect @real.report_time(time) == @model.report_time(time)
    }
  }
}

test "the coordinator agrees with the model" (seed: u64) {
  var both = Both.new(), rng = random.new(seed)
  for _ in 0..1_900 {
    both.make_some_call(edit rng)
    both.expect_to_agree()
  }
}

// Returns a coordinator that has been given up to 400 random calls.
pub fn any_coordinator(seed: u64) -> Coordinator {
  var both = Both.new(), rng = random.new(seed)
  for _ in 0..rng.below(400) { both.make_some_call(edit rng) }
  both.real
}
