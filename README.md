# staged

A Stet package for adding and dropping shared data structures, such as indexes and fields, while
many processes keep using them and learn of the change at different moments.

You declare the change, and pass on what your processes report. A `Coordinator` plans the stages,
publishes each version once that's safe, and rolls back if validation fails. It only keeps the
books: it uses no network, disk or clock, and never touches your data.

## Getting started

Add this folder to your project with `stet add PATH/TO/staged local/staged`.

```stet
import local/staged { Change, Coordinator, Element, KeyRange }

fn main() {
  var coordinator = Coordinator.new([Element { name: "email" }])
  web = coordinator.join("web-1")
  var duties = web.duties
  coordinator.begin(Change { add: [Element { name: "by_email", depends_on: ["email"] }] })

  while coordinator.advance() != :finished {
    // Each process takes up the latest duties, finishes its older transactions, and then says so.
    duties = coordinator.duties(coordinator.version())
    coordinator.report_version("web-1", web.token, duties.version)

    // Do each job on your store, and then report it.
    for job in coordinator.jobs() {
      if not coordinator.is_open(job) { continue }  // A failed validation closes the other jobs.
      match job.task {
        :backfill | :purge => for keys in coordinator.remaining_keys(job) {
          coordinator.report_covered(job, keys)
        }
        :validate => coordinator.report_valid(job)  // Or report_invalid(job, "why").
      }
    }
  }

  Console.print("version {duties.version} reads {duties.to_read.keys().join(" and ")}")
}
```

[demo/main.stet](demo/main.stet) prints a plan, a rollback and a second attempt. Build and run it
with `stet run demo/main.stet`.

## How a change goes

| Stage | Deletes old entries | Writes new entries | Reads | Jobs before the next stage |
|-|-|-|-|-|
| `absent` | | | | |
| `delete_only` | yes | | | purge, on the way out |
| `write_only` | yes | yes | | |
| `backfill` | yes | yes | | backfill and validate, on the way in |
| `public` | yes | yes | yes | |

An added element moves down this table, and one that's dropped or rolled back moves up it. All the
elements of a change share their versions, so adding any number takes four, dropping takes four, and
doing both takes seven. Dropped elements stay public until every added one has passed validation,
and readers then switch in one version. An element is backfilled after those that it depends on, and
purged before them. Other jobs can run at the same time.

| Call | What it does |
|-|-|
| `Coordinator.new(schema)` | Starts at version 1, with the elements that are already public. |
| `plan(change)` | Returns the steps that a change would take. Each can be printed. |
| `begin(change)` | Begins a change. It refuses a cycle, a missing dependency or a clash of names. [A dependency is permanent.](#replacing-a-field) |
| `advance()` | Returns `:published(version)`, `:waiting_for_processes`, `:waiting_for_jobs` or `:finished`. |
| `status` | Says whether the change was applied or rolled back, and why. |
| `version()`, `stage(element)`, `schema()` | Describe the latest version. |
| `join(process)` | Starts waiting for a process, and returns its `token` and its first `duties`. |
| `leave(process, token)` | Stops waiting for it. With any other token, it does nothing. |
| `duties(version)` | Returns the sets `to_read`, `to_write` and `to_delete`. |
| `report_version(process, token, version)` | Records that a process has moved on. Any other token is refused. |
| `token_of(process)` | Returns the token that a name holds, or none if it isn't joined. |
| `version_of(process)`, `lagging()` | Say where the processes are. |
| `jobs()`, `is_open(job)`, `remaining_keys(job)` | Say what work can be done now. |
| `report_covered(job, keys)` | Records part of a backfill or a purge, in any order. |
| `report_valid(job)`, `report_invalid(job, details)` | Pass an element, or roll the whole change back. A failure is accepted until the next version is published, even if a rollback has begun. The first cause stays. |
| `roll_back()` | Cancels the change, until a new element is public or an old one is delete-only. |

Keys are strings of bytes, and a job has to cover all of them: begin the first range at `""`, and
leave the last one open with `KeyRange.starting_at(key)`. For unsigned numbers, use `n.be_bytes()`.
In a JSON message, a range needs both its `start` and its `end`, and an open one says `"end":null`.

## Replacing a field

**A dependency is permanent.** While lower_email depends on email, email can't be dropped unless
lower_email is too, and no change takes a dependency away. So declare one only if the element should
never outlive its source, as an index shouldn't outlive its field. Leave it out if the new element
is to take over from the old one, even though it's computed from it at first.

```stet
import local/staged { Change, Coordinator, Element, KeyRange }

fn main() {
  var coordinator = Coordinator.new([Element { name: "email" }])

  // lower_email is filled in from email, but doesn't depend on it, since email is going.
  coordinator.begin(Change { add: [Element { name: "lower_email" }], drop: ["email"] })

  while coordinator.advance() is :published(version) {  // No process has joined, so none lags.
    duties = coordinator.duties(version)
    reads = duties.to_read.keys().join(" and ")
    writes = duties.to_write.keys().join(" and ")
    Console.print("version {version} reads {reads}, and writes {writes}")
    while coordinator.jobs() is [job, ..] {
      Console.print("  {job.task.name} {job.element}")
      match job.task {
        :backfill | :purge => coordinator.report_covered(job, KeyRange.all())
        :validate => coordinator.report_valid(job)
      }
    }
  }
}
```

Version 4 reads only email, writes both, and backfills lower_email. Version 5 reads only
lower_email. Your processes go on writing email until version 7, which purges it, and the change
ends at version 8.

This is safe without the dependency, because email stays public until lower_email has passed
validation. But nothing then makes one backfill wait for another, so the source has to be public
before the change begins. If you've already declared the dependency, add the new form again under
another name, with none, and drop both of the old elements in that change.

## Leases

A process that joins without a lease holds a change up until it reports or leaves. One that joins
with a lease promises to stop touching the data by its deadline, so the coordinator can stop waiting
for it then. You give the time, as a whole number in your own unit.

```stet
import local/staged { Change, Coordinator, Element }

fn main() {
  var coordinator = Coordinator.new([Element { name: "email" }])
  _ = coordinator.report_time(100)
  web = coordinator.join_with_lease("web-1", 30)  // It has to stop by web.deadline, which is 130.
  _ = coordinator.join_with_lease("web-2", 30)  // This one crashes.
  coordinator.begin(Change { add: [Element { name: "by_email", depends_on: ["email"] }] })
  _ = coordinator.advance()

  // A process renews with the version that it runs. If there's a later one, its deadline stays.
  _ = coordinator.report_time(110)
  var duties = web.duties
  var renewed = coordinator.renew("web-1", web.token, duties.version)
  if renewed.version > duties.version {
    // It takes up the latest duties, finishes its older transactions, and only then says so.
    duties = coordinator.duties(renewed.version)
    renewed = coordinator.renew("web-1", web.token, duties.version)
  }

  Console.print("web-1 may run until {renewed.deadline}")
  if coordinator.longest_wait() is :over_by(time) { Console.print("the wait is over by {time}") }

  // Later, once your clock says 130:
  for expired in coordinator.report_time(130) { Console.print("{expired.process} was dropped") }
  if coordinator.advance() is :published(version) { Console.print("published version {version}") }
}
```

| Call | What it does |
|-|-|
| `report_time(time)` | Gives the time. It drops each process whose deadline is at or before it, as if that had left, and returns their names and tokens, by deadline and then by the bytes of the name. An earlier time does nothing. |
| `time()` | Returns the latest time that you gave. It starts at 0. |
| `join_with_lease(process, length)` | Like `join`, and also returns the `deadline`, which is the time plus the length. The length has to be at least 1. |
| `renew(process, token, version)` | Reports a version, and returns the `deadline` and the latest `version`. Only a renewal with the latest version moves the deadline, to the time plus the length, and never back. `report_version` never moves it. |
| `renew(process, token, version, length)` | Also [changes the length](#changing-a-length), if the version is the latest. With either version, the length has to be at least 1. |
| `deadline_of(process)` | Returns none if the name has no lease, or isn't joined. |
| `longest_wait()` | Returns `:nobody_lags`, `:lagging_without_lease`, or `:over_by(time)` with the latest deadline of those that lag. |

A join or a renewal is refused if its new deadline wouldn't fit in an Int. A refused call changes
nothing.

## Changing a length

Give `renew` a length along with the latest version. Later renewals that give none use it too, and
the process keeps its token. With the version before, the length is forgotten, so ask again once the
process has caught up.

```stet
import local/staged { Coordinator, Element }

fn main() {
  var coordinator = Coordinator.new([Element { name: "email" }])
  token = coordinator.join_with_lease("web-1", 30).token
  longer = coordinator.renew("web-1", token, 1, length: 300)  // The deadline is 300.

  _ = coordinator.report_time(10)
  shorter = coordinator.renew("web-1", token, 1, length: 30)  // It's still 300, and not 40.

  _ = coordinator.report_time(290)
  later = coordinator.renew("web-1", token, 1)  // It's 320, since the length of 30 has taken over.
  Console.print("deadlines {longer.deadline}, {shorter.deadline} and {later.deadline}")
}
```

**A deadline never moves back,** because a process that missed the answer would write on after it
was dropped. If the time plus a shorter length is before the deadline, the lease keeps that deadline
and its old length for now. The shorter length takes over at the first renewal where it reaches the
deadline, unless you've given another by then. So shorten leases one long length ahead of a change,
and have each process time its renewals by the deadline that it's told.

**A delayed renewal may put an earlier, longer length back.** The length that counts is the one that
arrived last, since the coordinator can't tell in what order they were sent. The deadline moves out
to match, and later renewals use that length until you give the shorter one again.

## Saves

`json.encode(coordinator)` writes a save, and `json.decode<Coordinator>(text)` restores it. Both
take time in proportion to its size. A save holds a checksum, and is refused if any part of it has
been lost or changed. It still restores if it's only indented, has its fields in another order, or
is a field of a record of your own. The checksum catches accidents, and not forgery.

**You can't go back to an earlier build.** Every build from before checksums refuses these saves,
since it might restore one without its leases or tokens. Their saves still restore here. When you
upgrade, Stet may ask whether your old data is read as it was, and `:same` is the answer.

A record can't hold a `format.Flat<Coordinator>`. If yours did, read its old saves with
`json.decode<Coordinator>`, which skips your own fields.

## What your program has to do

- Have every process `join` before it touches the data, and follow its duties in each transaction.
- Have each run of a process keep the token that it joined with, and send it with each version
  report, renewal and leave. A name can be used again once it has left or been dropped. Don't look
  up a message's token by its name, or a late message would pass for the next run's.
- Report or renew with a version only after that process has finished all its transactions and jobs
  under earlier ones. Give a job only to a process that runs `job.version`.
- Stop each leased process by the last deadline that it has heard of. By then its transactions and
  its jobs have to be over, and no write can still be on its way. Stop it early, by a margin that
  covers how far its clock may differ from the one that you give the time from. The coordinator
  can't stop a process, and one that writes after it's dropped can leave an index missing rows.
- Never give a time that hasn't come. That drops processes which are still writing, and the time
  can't be put back. Giving it late is safe, but give it before each join and renewal, since a
  deadline counts from the last time that you gave.
- Call `leave` only for a process that can't write any more, even if it has a lease. To evict one
  that `lagging` names, get its token from `token_of` as you decide to, and leave with that.
- Backfill each row in a transaction with that row, so that a newer write isn't overwritten.
- Keep one coordinator. To survive a restart, save `json.encode(coordinator)` after each call that
  changes it, before any process hears the answer. That includes each renewal, though one save can
  cover many calls if you hold their answers back. Restore only the latest save, since an older one
  would give a version number a second meaning, give a token out again, or drop a process before the
  deadline that it was told, and that isn't noticed.
- After you restore a save from a build that had no tokens, tell each process in it the token that
  `token_of` gives for it.

`Joined`, `JoinedWithLease`, `Renewed`, `Token`, `Duties`, `Job`, `KeyRange` and `Change` have JSON
too. A token is a whole number there, and `Int(token)` and `Token(n)` convert one.

## What's proved

These hold for any order of calls on one coordinator. They're about what it says, and take your
reports at their word. A process that's dropped counts as having left.

**Processes and leases**

- A process counts as running the version that it joined at or last reported, until it leaves.
  Processes are never more than one version apart, and `lagging` names just those that are behind.
- A process holds the token that it joined with until it leaves, and no later join is given that
  token. A leave, a version report or a renewal with any other token changes nothing, however late
  or often it comes. A join has no token, so one that's repeated after a leave starts a new run.
- Unless it leaves, a process is waited for until the time that you give has reached every deadline
  that it was told. Time never drops one that has no lease.
- Once a version is published, a leased process catches up or is dropped within its lease's length,
  by the times that you give. If a shorter length has yet to take over, the old one counts. A
  renewal that leaves a process lagging never moves its deadline.
- `join_with_lease` and `renew` accept calls, and set deadlines and lengths, just as "Leases" and
  "Changing a length" say. A refused join or renewal changes nothing.
- `report_time` drops just the processes that are due, returns them in order, and publishes nothing.
- `longest_wait` answers as "Leases" says. Once you've given the time that it named, nobody lags
  behind the version that was the latest when you asked.

**Stages and jobs**

- An element moves at most one stage in each version. Duties name the version that they're for, and
  don't change while a process runs it.
- Whatever one process is told to read, all are told to write. Whatever one is told to write, all
  are told to delete.
- A backfill is open only while every process is told to write the element, and a purge only while
  none is.
- `jobs` lists just the open jobs, and `remaining_keys` just the keys that a job still needs, in
  order. An open backfill or purge always has some. A report for it takes away the keys in its
  range, and no others, in whatever order the reports come.
- A new element is readable only if every key was reported as backfilled, it then passed validation,
  and it has been written ever since.
- An element that has been written becomes absent only once every key has been reported as purged,
  after all processes stopped writing it.
- An element keeps the dependencies that you declared, `schema` returns them, and it's never at a
  later stage than one of them. It's backfilled only after they've passed validation, and they're
  purged only after it has been.

**Changes and rollbacks**

- A change can't begin during another. One that's applied has added and dropped exactly what it
  named. One that's rolled back leaves every element at the stage where it started.
- A failure that's reported for an open backfill or validation starts a rollback. Each version of a
  rollback takes every element one stage back, until it's where it started. A rollback keeps its
  cause, and can't be turned forward.
- A failure gets the same answer until the next version is published, whatever calls come first. One
  that's reported during a rollback changes nothing.
- `roll_back` is refused only if no change is in progress, a new element is public, or an old one is
  no longer written.
- `advance` waits for processes just when one is behind, and for jobs only while an element has yet
  to pass validation or be purged.

**Where the proofs stop**

- That a change is accepted, that its jobs open and that it finishes are only tested. So is the
  table of what a process does in each stage.
- That a restore gives back the coordinator that you saved is only tested, and so is the checksum.
  So no rule is proved across a restart, including the limit on how long a process from the save can
  lag.
- A restored coordinator is proved to count no backfill or purge as done before the stage and the
  dependencies allow that job, and to let nobody read an element that it counts as unfinished. But a
  damaged save from a build before checksums can show work as done that never was, and the element
  then becomes readable without it.

## What's checked at run time

- A save has to match its checksum, which has 64 bits. An intact older save in place of the latest
  goes unnoticed.
- A restored coordinator has to have every field that all builds have saved, and its stages,
  processes, tokens, leases, dependencies and progress have to fit together. It's refused if it has
  lost the time, or all or part of one process's lease, or has a lease that belongs to no process,
  is already over, or has more left than its length. That's all that is checked of a save from a
  build before checksums. There, any damage after which the parts still fit together goes unnoticed,
  such as:
  - The loss of a job that has opened, or of some of its keys. That backfill, validation or purge
    is then skipped.
  - The loss or renaming of an element that has no dependencies, no dependents and no work left.
    Processes are no longer told to keep it up to date.
  - The loss of a process that has no lease along with its token, or a process that has moved from
    `behind` to `current`. The next version doesn't wait for it.
  - A `next_token` that's lower, but still above those in use. A token is then given out again.
  - A time, a deadline or a length that has changed to another that still fits, or a lease that has
    moved to another process. A process may then be dropped before the deadline that it was told.
  - The loss of a lease if `lease_count` is lowered to match. Its process then has no lease.
  - The loss of all three of `time`, `leases` and `lease_count`, which happens if a build from
    before leases saves it again. It's taken for that build's, and restores at time 0 with no
    leases. Its processes can't renew, and each is waited for until it reports or leaves.
  - The loss of those three and of both `tokens` and `next_token`. It's taken for the save of a
    build from before tokens, and its tokens start over too.
- `plan` panics if the graph library fails to order a change that it found no cycle in, and
  `advance` and the joins panic if version numbers or tokens run out. Saving panics if the JSON that
  it has just written can't be read for its checksum.

## What's only tested

- That fair changes are accepted and do finish, that cycles are refused, and that each job opens as
  soon as it can. These are compared with a slow model.
- That the data stays right. A small store with a field and an index is run by processes at mixed
  versions, through adds, drops, rollbacks, restarts, crashes, lost renewals and late messages.
- The table of stages, which is tested in full, and the wording of refusals.
- That the steps that `plan` returns are the ones that the change then takes.
- JSON: that a coordinator is restored as it was saved, even by the first release, keeps the time
  and every deadline and length, and gives no token from before the save again. Also that a save or
  a message with a misnamed field is refused, that a range which has lost a field never counts as
  more work done, and that a damaged save from an earlier build is refused or can be finished.
- That a save is refused once any one part of it is lost, renamed, repeated, moved or changed, and
  is restored however it's laid out. test/builds.sh gives saves to five earlier builds, which have
  to refuse them.
- Size. test/large.stet adds and drops 100,000 elements, with 100,000 processes,
  in about a second. These take time with the square of their size: a chain of elements that
  each depend on the next (6 s for 8,000), and an add in which you call `advance` after every job
  (15 s for 100,000 elements).
  test/ranges.stet reports a million ranges for a job that waited for 100,000 other elements. That
  takes 0.2 s in order, 0.5 s from two workers of which one is late, and 2.5 s in a random order.
  test/renewals.stet makes a million renewals among 100,000 leased processes, each after giving the
  time, in under a second, whether or not they change the length. `longest_wait` looks at each
  process that lags, and a save writes them all.
