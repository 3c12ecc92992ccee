// Two small schemas, changes to them, and ways to get partway through one.

import json
import staged { Change, Coordinator, Element, Job, KeyRange, Task, Token }

pub const schema: List<Element> = [
  Element { name: "fax" },
  Element { name: "by_fax", depends_on: ["fax"] },
]

pub const add_email = Change {
  add: [Element { name: "by_email", depends_on: ["email"] }, Element { name: "email" }],
}

pub const drop_fax = Change { drop: ["fax", "by_fax"] }

pub const replace_fax = Change { add: add_email.add, drop: drop_fax.drop }

// Ann and Bo are running, and the change has published this many versions. Nobody has reported the
// last of them.
pub fn after_steps(change: Change, count: Int) -> Coordinator {
  var coordinator = Coordinator.new(schema)
  for process in ["ann", "bo"] { _ = coordinator.join(process) }
  coordinator.begin(change)
  for _ in 0..count {
    catch_up(edit coordinator)
    finish_jobs(edit coordinator)
    expect coordinator.advance() is :published(_)
  }

  coordinator
}

pub fn token(coordinator: Coordinator, process: Str) -> Token {
  coordinator.token_of(process) else panic("{process} should have joined")
}

pub fn catch_up(edit coordinator: Coordinator) {
  for process in coordinator.lagging() {
    coordinator.report_version(process, token(coordinator, process), coordinator.version())
  }
}

pub fn finish_jobs(edit coordinator: Coordinator) {
  while coordinator.jobs() is [job, ..] {
    match job.task {
      :backfill | :purge => coordinator.report_covered(job, KeyRange.all())
      :validate => coordinator.report_valid(job)
    }
  }
}

pub fn job_for(coordinator: Coordinator, task: Task, element: Str) -> Job {
  Job { task, element, version: coordinator.version() }
}

pub fn restored(coordinator: Coordinator) -> Coordinator {
  json.decode<Coordinator>(json.encode(coordinator))
}

// Returns what the last build without checksums saved for this coordinator.
pub fn unsealed(coordinator: Coordinator) -> Text {
  contents = json.parse(json.encode(coordinator)).at("sealed").at("contents").raw()
  contents.text().replace(`"previous_phase":`, `"previous":`)
}

// The schema is email, and this change adds an index on it.
pub fn with_email() -> Coordinator { Coordinator.new([Element { name: "email" }]) }

pub const add_index = Change { add: [Element { name: "by_email", depends_on: ["email"] }] }
