# staged

A Stet package for adding and dropping shared data structures, such as indexes and fields, while
many processes keep using them and learn of the change at different moments.

You declare the change, and pass on what your processes report. A `Coordinator` plans the stages,
publishes each version once that's safe, and rolls back if validation fails. It only keeps the
books: it uses no network, disk or clock, and never touches your data.

## Getting started

Add this folder to your project with `stet add PATH/TO/staged local/staged`.

```stet
import local/staged { Change, Coordinator, Element, KeyRange }

fn main() {
  var coordinator = Coordinator.new([Element { name: "email" }])
  var duties = coordinator.join("web-1")
  coordinator.begin(Change { add: [Element { name: "by_email", depends_on: ["email"] }] })

  while coordinator.advance() != :finished {
    // Each process takes up the latest duties, finishes its older transactions, and then says so.
    duties = coordinator.duties(coordinator.version())
    coordinator.report_version("web-1", duties.version)

    // Do each job on your store, and then report it.
    for job in coordinator.jobs() {
      match job.task {
        :backfill | :purge => for keys in coordinator.remaining_keys(job) {
          coordinator.report_covered(job, keys)
        }
        :validate => coordinator.report_valid(job)  // Or report_invalid(job, "why").
      }
    }
  }

  Console.print("version {duties.version} reads {duties.to_read.keys().join(" and ")}")
}
```

[demo/main.stet](demo/main.stet) prints a plan, a rollback and a second attempt. Build and run it
with `stet run demo/main.stet`.

## How a change goes

| Stage | Deletes old entries | Writes new entries | Reads | Jobs before the next stage |
|-|-|-|-|-|
| `absent` | | | | |
| `delete_only` | yes | | | purge, on the way out |
| `write_only` | yes | yes | | |
| `backfill` | yes | yes | | backfill and validate, on the way in |
| `public` | yes | yes | yes | |

An added element moves down this table, and one that's dropped or rolled back moves up it. All the
elements of a change share their versions, so adding any number takes four, dropping takes four, and
doing both takes seven. Dropped elements stay public until every added one has passed validation,
and readers then switch in one version. An element is backfilled after those that it depends on, and
purged before them. Other jobs can run at the same time.

| Call | What it does |
|-|-|
| `Coordinator.new(schema)` | Starts at version 1, with the elements that are already public. |
| `plan(change)` | Returns the steps that a change would take. Each can be printed. |
| `begin(change)` | Begins a change. It refuses a cycle, a missing dependency or a clash of names. |
| `advance()` | Returns `:published(version)`, `:waiting_for_processes`, `:waiting_for_jobs` or `:finished`. |
| `status` | Says whether the change was applied or rolled back, and why. |
| `version()`, `stage(element)`, `schema()` | Describe the latest version. |
| `join(process)`, `leave(process)` | Start and stop waiting for a process. |
| `duties(version)` | Returns the sets `to_read`, `to_write` and `to_delete`. |
| `report_version(process, version)` | Records that a process has moved on. |
| `version_of(process)`, `lagging()` | Say where the processes are. |
| `jobs()`, `is_open(job)`, `remaining_keys(job)` | Say what work can be done now. |
| `report_covered(job, keys)` | Records part of a backfill or a purge, in any order. |
| `report_valid(job)`, `report_invalid(job, details)` | Pass an element, or roll the whole change back. |
| `roll_back()` | Cancels the change, until a new element is public or an old one is delete-only. |

Keys are strings of bytes, and a job has to cover all of them: begin the first range at `""`, and
leave the last one open with `KeyRange.starting_at(key)`. For unsigned numbers, use `n.be_bytes()`.

## What your program has to do

- Have every process `join` before it touches the data, and follow its duties in each transaction.
- Report a version only after that process has finished all its transactions and jobs under earlier
  ones. Give a job only to a process that runs `job.version`.
- Call `leave` only for a process that can't write any more, such as one whose lease has run out.
  Until then, a silent process holds the change up.
- Backfill each row in a transaction with that row, so that a newer write isn't overwritten.
- Keep one coordinator. To survive a restart, save `json.encode(coordinator)` after each call that
  changes it, before any process hears the answer. `Duties`, `Job`, `KeyRange` and `Change` have
  JSON too.

## What's proved

These hold for any order of calls. They're about what the coordinator says, and take your reports at
their word.

- Processes that have joined are never more than one version apart. An element moves at most one
  stage in each version, and a version's duties don't change while a process runs it.
- Whatever one process is told to read, all are told to write. Whatever one is told to write, all
  are told to delete.
- A backfill is open only while every process is told to write the element, and a purge only while
  none is.
- A new element is readable only if every key was reported as backfilled, it then passed validation,
  and it has been written ever since.
- An element is absent only if every key was reported as purged after the last version that wrote it
  went out of use.
- A failure that's reported for an open backfill or validation starts a rollback. Each version of a
  rollback takes every element one stage back, until it's where it started. `roll_back` is refused
  only if no change is in progress, a new element is public or an old one has missed writes.
- A change that finishes has added and dropped exactly what it named, or has changed no stage at all.
- No element is at a later stage than a dependency that the plan holds for it. That the plan holds
  the dependencies that you declared is only tested.

## What's only tested

- That fair changes are accepted and do finish, that cycles are refused, and that jobs come in
  dependency order. These are compared with a slow model.
- That the data stays right. A small store with a field and an index is run by processes at mixed
  versions, through adds, drops and rollbacks.
- The steps that `plan` returns, and saving and restoring. A restored coordinator is checked as it's
  read, but that can't tell an old or edited copy from the real one.
- Size. test/large.stet adds and drops 100,000 elements, with 100,000 processes and as many ranges,
  in about two seconds.
