// Runs a small store whose processes follow their duties and nothing else, in a random order, while
// changes come and go. It checks the data itself, and knows nothing of stages.

import random
import staged { Change, Coordinator, Duties, Element, Job, KeyRange, ProcessError, Token }
import ./helpers { restored }

const row_count = 4
const field = Element { name: "field" }
const index = Element { name: "index", depends_on: ["field"] }

// The field is a copy of each row's value, and the index is computed from the stored field.
data Store {
  rows: Map<Int, Int> = Map(),
  field: Map<Int, Int> = Map(),
  index: Set<(Int, Int)> = Set(),
}

// Inserts, updates or deletes a row, as one transaction.
fn Store.write(edit self, duties: Duties, row: Int, value: Int?) {
  if duties.to_delete.has("index") and @field.get(row) is some(was) {
    @index.swap_remove((was, row))
  }

  if duties.to_delete.has("field") { _ = @field.swap_remove(row) }
  _ = @rows.swap_remove(row)

  new = value else return
  @rows[row] = new
  if duties.to_write.has("field") { @field[row] = new }
  if duties.to_write.has("index") { @index.add((new, row)) }
}

fn Store.work_on(edit self, job: Job, row: Int) {
  match (job.task, job.element[..]) {
    (:backfill, "field") => if @rows.get(row) is some(value) { @field[row] = value }
    (:backfill, "index") => if @field.get(row) is some(value) { @index.add((value, row)) }
    (:purge, "field") => _ = @field.swap_remove(row)
    (:purge, "index") => if @field.get(row) is some(value) { @index.swap_remove((value, row)) }
    else => {}
  }
}

// A process goes on with the job that it has, even once that's over, until it next upgrades.
// Its deadline is the last that it heard of.
data Process { token: Token, duties: Duties, job: Job? = none, deadline: Int? = none }

data World {
  coordinator: Coordinator,
  // The true time, which the coordinator may not have been given yet.
  now: Int = 0,
  store: Store = Store {},
  processes: Map<Text, Process> = Map(),
  // The runs that have stopped. Their messages may arrive at any time, and any number of times.
  ended: List<(Text, Token)> = [],
}

// Frequent writes would soon mend a damaged row, so only one in `quietness` is made.
fn World.act(edit self, edit rng: random.Rng, quietness: Int) {
  name = "process {rng.below(3)}"

  // A name that has stopped without leaving can't be used again until its lease has run out.
  if @coordinator.token_of(name) is none { @start(name, edit rng) }
  edit process = @processes.get(name) else return
  row = rng.below(row_count)

  match rng.below(100) {
    0..=24 if rng.below(quietness) > 0 => {}
    0..=19 => @store.write(process.duties, row, rng.below(3))
    20..=24 => @store.write(process.duties, row, none)
    25..=36 => process = Process {
      ..process,
      duties: @coordinator.duties(@coordinator.version()),
      job: none,
    }
    37..=44 if process.deadline is not none => {
      length: Int? = if rng.below(3) == 0 { 1 + rng.below(20) } else { none }
      renewed = @coordinator.renew(name, process.token, process.duties.version, length)
      if rng.below(4) > 0 { process.deadline = renewed.deadline }  // The answer may be lost.
    }
    37..=51 => @coordinator.report_version(name, process.token, process.duties.version)
    52..=61 => {
      jobs = @coordinator.jobs().filter(job => job.version == process.duties.version)
      if rng.choice(jobs) is some(job) { process.job = job }
    }
    62..=86 => if process.job is some(job) {
      @store.work_on(job, row)
      report(edit @coordinator, job, row, is_valid: rng.below(5) > 0) catch :not_open(_) {}
    }
    87..=94 => _ = @coordinator.advance()
    95..=98 => @begin_any_change(edit rng)
    else => if rng.below(8) == 0 {
      @coordinator.roll_back() catch :too_late | :no_change_in_progress {}
    } else {
      // One that has a lease may crash, and never leave.
      if process.deadline is none or rng.below(2) == 0 { @coordinator.leave(name, process.token) }
      @stop(name)
    }
  }
}

fn World.start(edit self, name: Str, edit rng: random.Rng) {
  if rng.below(4) == 0 {
    joined = @coordinator.join(name)
    @processes[name] = Process { token: joined.token, duties: joined.duties }
  } else {
    joined = @coordinator.join_with_lease(name, 1 + rng.below(20))
    @processes[name] = Process {
      token: joined.token,
      duties: joined.duties,
      deadline: joined.deadline,
    }
  }
}

fn World.stop(edit self, name: Str) {
  process = @processes.swap_remove(name) else panic("{name} should be running")
  @ended.push((name, process.token))
}

// Each process works right up to its deadline, and the coordinator may be told the time late.
fn World.pass_time(edit self, edit rng: random.Rng) {
  @now += 1
  for name in @processes.keys() {
    if @processes[name].deadline is some(deadline) and deadline <= @now { @stop(name) }
  }

  _ = @coordinator.report_time(@now - [0, 0, 0, 1, 3][rng.below(5)])
  if rng.below(10) == 0 { @coordinator = restored(@coordinator) }
}

// A run that was evicted may still hear of new versions, and report them.
fn World.deliver_late_message(edit self, edit rng: random.Rng) {
  (name, token) = rng.choice(@ended) else return
  match rng.below(4) {
    0 => @coordinator.leave(name, token)
    1 => @coordinator.report_version(name, token, @coordinator.version())
    2 => _ = @coordinator.renew(name, token, @coordinator.version())
    else => _ = @coordinator.renew(name, token, @coordinator.version(), length: 1)
  } catch ProcessError.wrong_token(_) | ProcessError.not_joined(_) {}
}

fn report(edit coordinator: Coordinator, job: Job, row: Int, is_valid: Bool) {
  if job.task != :validate {
    start: List<u8> = if row == 0 { [] } else { [u8(row)] }
    end: List<u8>? = if row == row_count - 1 { none } else { [u8(row + 1)] }
    coordinator.report_covered(job, KeyRange { start, end })
  } else if is_valid {
    coordinator.report_valid(job)
  } else {
    coordinator.report_invalid(job, "bad data")
  }
}

fn World.begin_any_change(edit self, edit rng: random.Rng) {
  if @coordinator.is_busy() { return }
  is_first = rng.below(2) == 0
  @coordinator.begin(match @coordinator.schema().size {
    0 => Change { add: if is_first { [field] } else { [index, field] } }
    1 => if is_first { Change { add: [index] } } else { Change { drop: ["field"] } }
    else => Change { drop: if is_first { ["index"] } else { ["field", "index"] } }
  })
}

fn World.expect_consistent(self) {
  whole_index = Set.of(@store.rows.map((row, value) => (value, row)))
  for name, process in @processes {
    expect @coordinator.token_of(name) == process.token
    expect @coordinator.version_of(name) is some(counted) and counted <= process.duties.version
    if process.duties.to_read.has("field") { expect @store.field == @store.rows }
    if process.duties.to_read.has("index") { expect @store.index == whole_index }
    if not process.duties.to_delete.has("field") { expect @store.field.is_empty() }
    if not process.duties.to_delete.has("index") { expect @store.index.is_empty() }
    expect @processes.all((_, other) => other.duties.version - process.duties.version <= 1)
  }
}

// Returns the names of the states that the run got to.
fn run(seed: u64, actions: Int, quietness: Int) -> Set<Text> {
  var world = World { coordinator: Coordinator.new([]) }, rng = random.new(seed), seen = Set<Text>()
  for _ in 0..actions {
    world.act(edit rng, quietness)
    if rng.below(10) == 0 { world.deliver_late_message(edit rng) }
    if rng.below(10) == 0 { world.pass_time(edit rng) }
    world.expect_consistent()
    match world.coordinator.status {
      :applied => seen.add("applied, with {world.coordinator.schema().size}")
      :rolled_back(:requested) => seen.add("canceled")
      :rolled_back(:invalid(_)) => seen.add("invalid")
      :idle | :applying | :rolling_back(_) => {}
    }
  }

  seen
}

test "readers never miss an entry or find a stale one" (seed: u64) { _ = run(seed, 2_000, 1) }

test "a long run adds, drops and rolls back, and stays consistent" {
  expect run(1, 30_000, each(1, 3, 10))
    == Set.of(["applied, with 0", "applied, with 1", "applied, with 2", "canceled", "invalid"])
}
