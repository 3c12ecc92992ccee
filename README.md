# staged

This Stet package adds and drops shared data structures, such as indexes and fields, while many
processes keep using them and learn of the change at different moments.

You declare the change, and pass on what your processes report. A `Coordinator` plans the stages,
publishes each version once that's safe, and rolls back if validation fails. It only keeps the
books: it uses no network, disk or clock, and never touches your data.

## Getting started

Add this folder to your project with `stet add PATH/TO/staged local/staged`. Then put this in
src/main.stet, and `stet run` prints `version 5 reads email and by_email`.

```stet
import local/staged { Change, Coordinator, Element, KeyRange }

fn main() {
  var coordinator = Coordinator.new([Element { name: "email" }])
  web = coordinator.join("web-1")
  var duties = web.duties
  coordinator.begin(Change { add: [Element { name: "by_email", depends_on: ["email"] }] })

  while coordinator.advance() != :finished {
    // Each process takes up the latest duties, finishes its older transactions, and then says so.
    duties = coordinator.duties(coordinator.version())
    coordinator.report_version("web-1", web.token, duties.version)

    // Do each job on your store, and then report it.
    for job in coordinator.jobs() {
      if not coordinator.is_open(job) { continue }  // A failed validation closes the other jobs.
      match job.task {
        :backfill | :purge => for keys in coordinator.remaining_keys(job) {
          coordinator.report_covered(job, keys)
        }
        :validate => coordinator.report_valid(job)  // Or report_invalid(job, "why").
      }
    }
  }

  Console.print("version {duties.version} reads {duties.to_read.keys().join(" and ")}")
}
```

To watch a plan, a rollback and a second attempt, run `stet run demo/main.stet` in this folder.

## How a change goes

| Stage | Deletes old entries | Writes new entries | Reads | Jobs before the next stage |
|-|-|-|-|-|
| `absent` | | | | |
| `delete_only` | yes | | | purge, on the way out |
| `write_only` | yes | yes | | |
| `backfill` | yes | yes | | backfill and validate, on the way in |
| `public` | yes | yes | yes | |

An added element moves down this table, and one that's dropped or rolled back moves up it. All the
elements of a change share their versions, so adding any number takes four, dropping takes four, and
doing both takes seven. Dropped elements stay public until every added one has passed validation,
and readers then switch in one version. Any jobs that are open can run at the same time.

| Call | What it does |
|-|-|
| `Coordinator.new(schema)` | Starts at version 1, with the elements that are already public. |
| `plan(change)` | Returns the steps that a change would take. Each can be printed. |
| `begin(change)` | Begins a change. It refuses a cycle, a missing dependency or a clash of names. |
| `advance()` | Returns `:published(version)`, `:waiting_for_processes`, `:waiting_for_jobs` or `:finished`. |
| `status` | Says whether the change was applied or rolled back, and why. |
| `version()`, `stage(element)`, `schema()` | Describe the latest version. |
| `join(process)` | Starts waiting for a process, and returns its `token` and its first `duties`. |
| `leave(process, token)` | Stops waiting for it. With any other token, it does nothing. |
| `duties(version)` | Returns the sets `to_read`, `to_write` and `to_delete`. |
| `report_version(process, token, version)` | Records that a process has moved on. Any other token is refused. |
| `token_of(process)`, `version_of(process)`, `lagging()` | Say who is joined, and who is behind. |
| `jobs()`, `is_open(job)`, `remaining_keys(job)` | Say what work can be done now. |
| `report_covered(job, keys)` | Records part of a backfill or a purge, in any order. |
| `report_valid(job)`, `report_invalid(job, details)` | Pass an element, or roll the whole change back. A failure is accepted until the next version is published, even during a rollback. |
| `roll_back()` | Cancels the change, until a new element is public or an old one is delete-only. |

Keys are strings of bytes, and a job has to cover all of them: begin the first range at `""`, and
leave the last one open with `KeyRange.starting_at(key)`. For unsigned numbers, use `n.be_bytes()`.

## Replacing a field

**A dependency is permanent.** While lower_email depends on email, email can't be dropped unless
lower_email is too, and no change takes a dependency away. So declare one only if the element should
never outlive its source, as an index shouldn't outlive its field. Leave it out if the new element
is to take over from the old one.

```stet
import local/staged { Change, Coordinator, Element, KeyRange }

fn main() {
  var coordinator = Coordinator.new([Element { name: "email" }])

  // lower_email is filled in from email, but doesn't depend on it, since email is going.
  coordinator.begin(Change { add: [Element { name: "lower_email" }], drop: ["email"] })

  while coordinator.advance() is :published(version) {  // No process has joined, so none lags.
    duties = coordinator.duties(version)
    reads = duties.to_read.keys().join(" and ")
    writes = duties.to_write.keys().join(" and ")
    Console.print("version {version} reads {reads}, and writes {writes}")
    while coordinator.jobs() is [job, ..] {
      Console.print("  {job.task.name} {job.element}")
      match job.task {
        :backfill | :purge => coordinator.report_covered(job, KeyRange.all())
        :validate => coordinator.report_valid(job)
      }
    }
  }
}
```

Readers switch to lower_email at version 5, and email is purged at version 7. With no dependency,
nothing makes one backfill wait for another, so the source has to be public before the change
begins. If you've already declared the dependency, add the new form again under another name, with
none, and drop both of the old elements in that change.

## Leases

A process that joins without a lease holds a change up until it reports or leaves. One that joins
with a lease promises to stop touching the data by its deadline, so the coordinator can stop waiting
for it then. You give the time, as a whole number in your own unit.

```stet
import local/staged { Change, Coordinator, Element }

fn main() {
  var coordinator = Coordinator.new([Element { name: "email" }])
  _ = coordinator.report_time(100)
  web = coordinator.join_with_lease("web-1", 30)  // It has to stop by web.deadline, which is 130.
  _ = coordinator.join_with_lease("web-2", 30)  // This one crashes.
  coordinator.begin(Change { add: [Element { name: "by_email", depends_on: ["email"] }] })
  _ = coordinator.advance()

  // A process renews with the version that it runs. If there's a later one, its deadline stays.
  _ = coordinator.report_time(110)
  var duties = web.duties
  var renewed = coordinator.renew("web-1", web.token, duties.version)
  if renewed.version > duties.version {
    // It takes up the latest duties, finishes its older transactions, and only then says so.
    duties = coordinator.duties(renewed.version)
    renewed = coordinator.renew("web-1", web.token, duties.version)
  }

  Console.print("web-1 may run until {renewed.deadline}")
  if coordinator.longest_wait() is :over_by(time) { Console.print("the wait is over by {time}") }

  // Later, once your clock says 130:
  for expired in coordinator.report_time(130) { Console.print("{expired.process} was dropped") }
  if coordinator.advance() is :published(version) { Console.print("published version {version}") }
}
```

| Call | What it does |
|-|-|
| `report_time(time)` | Gives the time. It drops each process whose deadline is at or before it, as if that had left, and returns their names and tokens, by deadline and then by the bytes of the name. An earlier time does nothing. |
| `time()` | Returns the latest time that you gave. It starts at 0. |
| `join_with_lease(process, length)` | Joins, and also returns the `deadline`, which is the time plus the length. |
| `renew(process, token, version)` | Reports a version, and returns the `deadline` and the latest `version`. Only a renewal with the latest version moves the deadline, to the time plus the length. `report_version` never moves it. |
| `deadline_of(process)` | Returns none if the name has no lease, or isn't joined. |
| `longest_wait()` | Returns `:nobody_lags`, `:lagging_without_lease`, or `:over_by(time)` with the latest deadline of those that lag. |

A join or a renewal is refused if its length is below 1, or its new deadline wouldn't fit in an Int.

## Changing a length

Give `renew` a length along with the latest version, and later renewals that give none use it too.
With the version before, the length is forgotten, so ask again once the process has caught up.

```stet
import local/staged { Coordinator, Element }

fn main() {
  var coordinator = Coordinator.new([Element { name: "email" }])
  token = coordinator.join_with_lease("web-1", 30).token
  longer = coordinator.renew("web-1", token, 1, length: 300)  // The deadline is 300.

  _ = coordinator.report_time(10)
  shorter = coordinator.renew("web-1", token, 1, length: 30)  // It's still 300, and not 40.

  _ = coordinator.report_time(290)
  later = coordinator.renew("web-1", token, 1)  // It's 320, since the length of 30 has taken over.
  Console.print("deadlines {longer.deadline}, {shorter.deadline} and {later.deadline}")
}
```

**A deadline never moves back,** because a process that missed the answer would write on after it
was dropped. A shorter length takes over at the first renewal where it reaches the deadline, unless
you've given another by then. So shorten leases one long length ahead of a change, and have each
process time its renewals by the deadline that it's told.

## Saves and messages

`json.encode(coordinator)` writes a save, and `json.decode<Coordinator>(text)` restores it. A save
holds a checksum of 64 bits, and is refused if any part of it has been lost or changed. It still
restores if it's only indented, has its fields in another order, or is a field of your own record.
The checksum catches accidents, and not forgery.

`Joined`, `JoinedWithLease`, `Renewed`, `Token`, `Duties`, `Job`, `KeyRange` and `Change` have JSON
too. A token is a whole number there, and `Int(token)` and `Token(n)` convert one. A range needs
both its `start` and its `end`, and an open one says `"end":null`.

## What your program has to do

- Have every process `join` before it touches the data, and follow its duties in each transaction.
- Have each run of a process keep the token that it joined with, and send it with each version
  report, renewal and leave. A name can be used again once it has left or been dropped. Don't look
  up a message's token by its name, or a late message would pass for the next run's.
- Weed out repeats of `begin` and of joins, which have no token. A `begin` that's repeated after a
  cancel begins the change anew, and a join that's repeated after a leave starts a new run.
- Report or renew with a version only after that process has finished all its transactions and jobs
  under earlier ones. Give a job only to a process that runs `job.version`.
- Backfill each row in a transaction with that row, so that a newer write isn't overwritten.
- Stop each leased process by the last deadline that it has heard of. By then its transactions and
  its jobs have to be over, and no write can still be on its way. Stop it early, by a margin that
  covers how far its clock may differ from the one that you give the time from. The coordinator
  can't stop a process, and one that writes after it's dropped can leave an index missing rows.
- Give the time before each join and renewal, since a deadline counts from the last time that you
  gave. Giving it late is safe, but never give a time that hasn't come. That drops processes which
  are still writing, and the time can't be put back. After one time that's far too large, leases
  don't run out until that time comes. Until then, remove a crashed process with `leave`.
- Call `leave` only for a process that can't write any more, even if it has a lease. To evict one
  that `lagging` names, get its token from `token_of` as you decide to, and leave with that.
- Keep one coordinator. To survive a restart, save it after each call that changes it, before any
  process hears the answer. That includes each renewal, though one save can cover many calls if you
  hold their answers back.
- Restore only the latest save. An older one isn't noticed, and would give a version number a second
  meaning, give a token out again, or drop a process before the deadline that it was told.

## Limits

- A delayed renewal may put an earlier, longer length back, since the length that counts is the one
  that arrived last. The deadline moves out to match, and later renewals use that length until you
  give the shorter one again.
- Three things take time with the square of their size. Calling `jobs` before each job takes about
  7 s for 10,000 elements, so work through each list that it returns. Calling `advance` after each
  job takes 15 s for an add of 100,000. A chain of 8,000 elements that each depend on the next
  takes 6 s.
- Saving and restoring take time in proportion to the size of the save, which holds every process.
  `longest_wait` looks at each process that lags.
- `advance` and the joins panic if version numbers or tokens run out. `plan` panics if the graph
  library fails to order a change that has no cycle, and saving does if the JSON that it has just
  written can't be read for its checksum.

## What's proved

These hold for any order of calls on one coordinator. They're about what it says, and take your
reports at their word. A process that's dropped counts as having left.

**Processes and leases**

- A process counts as running the version that it joined at or last reported, until it leaves.
  Processes are never more than one version apart, and `lagging` names just those that are behind.
- A process holds the token that it joined with until it leaves, and no later join is given that
  token. A leave, a version report or a renewal with any other token changes nothing, however late
  or often it comes.
- Unless it leaves, a process is waited for until the time that you give has reached every deadline
  that it was told. Time never drops one that has no lease.
- Once a version is published, a leased process catches up or is dropped within its lease's length,
  by the times that you give. If a shorter length has yet to take over, the old one counts.
- `join_with_lease`, `renew`, `report_time` and `longest_wait` do just what "Leases" and "Changing a
  length" say. A refused join or renewal changes nothing, and giving the time publishes nothing.
- Once you've given the time that `longest_wait` named, nobody lags behind the version that was the
  latest when you asked.

**Stages and jobs**

- An element moves at most one stage in each version. Duties name the version that they're for, and
  don't change while a process runs it.
- Whatever one process is told to read, all are told to write. Whatever one is told to write, all
  are told to delete.
- A backfill is open only while every process is told to write the element, and a purge only while
  none is.
- `jobs` lists just the open jobs, and `remaining_keys` just the keys that a job still needs, in
  order. An open backfill or purge always has some. A report for it takes away the keys in its
  range, and no others, in whatever order the reports come.
- A new element is readable only if every key was reported as backfilled, it then passed validation,
  and it has been written ever since.
- An element that has been written becomes absent only once every key has been reported as purged,
  after all processes stopped writing it.
- An element keeps the dependencies that you declared, `schema` returns them, and it's never at a
  later stage than one of them. It's backfilled only after they've passed validation, and they're
  purged only after it has been.

**Changes, rollbacks and restores**

- A change can't begin during another. One that's applied has added and dropped exactly what it
  named. One that's rolled back leaves every element at the stage where it started.
- A failure that's reported for an open backfill or validation starts a rollback. Each version of a
  rollback takes every element one stage back, until it's where it started. A rollback keeps its
  first cause, and can't be turned forward.
- A failure gets the same answer until the next version is published, whatever calls come first. One
  that's reported during a rollback changes nothing.
- `roll_back` is refused only if no change is in progress, a new element is public, or an old one is
  no longer written.
- `advance` waits for processes just when one is behind, and for jobs only while an element has yet
  to pass validation or be purged.
- A restored coordinator counts no backfill or purge as done before the stage and the dependencies
  allow that job, and lets nobody read an element that it counts as unfinished. That's checked on
  every restore, which refuses a save that would break it.

## What's only tested

- A fair change is accepted and does finish, a cycle is refused, and each job opens as soon as it
  can. These are compared with a slow model.
- The data stays right. A small store with a field and an index is run by processes at mixed
  versions, through adds, drops, rollbacks, restarts, crashes, lost renewals and late messages.
- The table of stages and the wording of refusals are right, and the steps that `plan` returns are
  the ones that the change then takes.
- A restore gives back the coordinator that you saved, and the checksum refuses what it should.
  So no rule is proved across a restart, not even the limit on how long a process can lag.
- A save or a message with a misnamed field is refused, and a range that has lost a field never
  counts as more work done.
- Builds before checksums refuse today's saves. Their own saves restore here, and a damaged one is
  refused or can be finished.
- Large inputs are fast. The scripts in test/ add and drop 100,000 elements with 100,000 processes
  in about a second, and make a million renewals in under one. A million ranges take 0.2 s in order,
  0.5 s from two workers of which one is late, and 2.5 s in a random order.

## Upgrading

A save from any earlier build restores. **But you can't go back to a build from before checksums.**
Those refuse today's saves, since they might restore one without its leases or tokens.

- If your program saves a coordinator, a change or a range, `stet check` and `stet release` may fail
  with `old-bytes` after an upgrade. Your old data is read as it was, so `:same` is the answer, and
  not `:lost`. Give it to `stet accept` for each type that the errors name.
- A record can no longer hold a `format.Flat<Coordinator>`. If yours did, read its old saves with
  `json.decode<Coordinator>`, which skips your own fields.
- After you restore a save from before tokens, tell each process in it the token that `token_of`
  gives for it.
- A save from before leases restores at time 0, with no leases. Its processes can't renew, and each
  is waited for until it reports or leaves.

A save from before checksums is only checked for having all its parts, and for whether its stages,
processes, tokens, leases, dependencies and progress fit together. Other damage goes unnoticed:

- If it loses a job that has opened, or some of its keys, that work is skipped. An element can then
  become readable without its backfill or validation.
- If it loses or renames an element that has no dependencies, no dependents and no work left,
  processes are no longer told to keep that up to date.
- If it loses a process that has no lease along with its token, or moves one from `behind` to
  `current`, the next version doesn't wait for that process.
- If its `next_token` is lower, but still above those in use, a token is given out again.
- If a time, a deadline or a length changes to another that still fits, or a lease moves to another
  process, a process may be dropped before the deadline that it was told.
- If it loses a lease, and `lease_count` is lowered to match, that process has no lease.
- If it loses all of `time`, `leases` and `lease_count`, as it does when a build from before leases
  saves it again, it's taken for that build's. If it loses `tokens` and `next_token` as well, its
  tokens start over too.
