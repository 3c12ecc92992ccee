// Two small schemas, changes to them, and ways to get partway through one.

import json { Json }
import staged { Change, Coordinator, Element, Job, Task, Token }

pub const schema: List<Element> = [
  Element { name: "fax" },
  Element { name: "by_fax", depends_on: ["fax"] },
]

pub const add_email = Change {
  add: [Element { name: "by_email", depends_on: ["email"] }, Element { name: "email" }],
}

pub const drop_fax = Change { drop: ["fax", "by_fax"] }

pub const replace_fax = Change { add: add_email.add, drop: drop_fax.drop }

// The schema is fax and its index, and Ann and Bo are running.
pub fn with_fax() -> Coordinator {
  var coordinator = Coordinator.new(schema)
  for process in ["ann", "bo"] { _ = coordinator.join(process) }
  coordinator
}

// The schema is email, and nobody has joined.
pub fn with_email() -> Coordinator { Coordinator.new([Element { name: "email" }]) }

// At this time, w joins with a lease of this length. Returns its token too.
pub fn joined_at(time: Int, length: Int) -> (Coordinator, Token) {
  var coordinator = with_email()
  _ = coordinator.report_time(time)
  w = coordinator.join_with_lease("w", length).token
  (coordinator, w)
}

pub const add_index = Change { add: [Element { name: "by_email", depends_on: ["email"] }] }

// c names one of its dependencies twice.
pub const add_three = Change {
  add: [
    Element { name: "a" },
    Element { name: "b" },
    Element { name: "c", depends_on: ["a", "a", "b"] },
  ],
}

// Begins the change, and takes it as far as this version, which nobody has reported yet.
pub fn at_version(take coordinator: Coordinator, change: Change, version: Int) -> Coordinator {
  coordinator.begin(change)
  advance_to(edit coordinator, version)
  coordinator
}

// Publishes each version up to this one, with the reports and the jobs that it waits for.
pub fn advance_to(edit coordinator: Coordinator, version: Int) {
  for next in coordinator.version() + 1..=version {
    catch_up(edit coordinator)
    finish_jobs(edit coordinator)
    expect coordinator.advance() == :published(next)
  }

  expect coordinator.version() == version
}

// Takes the change to its end, and returns the coordinator as each further version was published.
pub fn finish_change(edit coordinator: Coordinator) -> List<Coordinator> {
  var published = List<Coordinator>()
  loop {
    catch_up(edit coordinator)
    finish_jobs(edit coordinator)
    advance = coordinator.advance()
    if advance == :finished { return published }
    published.push(coordinator)
    expect advance is :published(_) and published.size <= 7  // No change takes more.
  }
}

pub fn token(coordinator: Coordinator, process: Str) -> Token {
  coordinator.token_of(process) else panic("{process} should have joined")
}

pub fn catch_up(edit coordinator: Coordinator) {
  for process in coordinator.lagging() {
    coordinator.report_version(process, token(coordinator, process), coordinator.version())
  }
}

// Does just the work that's asked for, which has to be enough to close each job.
pub fn finish_jobs(edit coordinator: Coordinator) {
  while coordinator.jobs() is [job, ..] {
    match job.task {
      :backfill | :purge => for keys in coordinator.remaining_keys(job) {
        coordinator.report_covered(job, keys)
      }
      :validate => coordinator.report_valid(job)
    }

    expect not coordinator.is_open(job)
  }
}

pub fn job_for(coordinator: Coordinator, task: Task, element: Str) -> Job {
  Job { task, element, version: coordinator.version() }
}

pub fn restored(coordinator: Coordinator) -> Coordinator {
  json.decode<Coordinator>(json.encode(coordinator))
}

// A program's own record, which holds a coordinator.
pub data Server is Json { name: Text, coordinator: Coordinator }
