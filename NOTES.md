# Notes

## Open questions about the spec
None.

## Rules that must always hold
A process that's dropped because its lease ran out counts as having left.

1. My running processes are never more than one version apart.
2. No process reads an element that another doesn't write, or writes one that another doesn't delete.
3. A backfill begins only after every process writes the new element. Nobody reads that element
   until the backfill has covered every key, and it has passed validation.
4. Nothing is purged while a process may still write it, or forgotten before it's purged.
5. In whatever order ranges are reported, the keys left are just those that no report covered.
6. No element is ever at a later stage than one that it depends on, though they may share one.
7. A rollback passes through the same stages in reverse, and leaves me the schema that I had.
8. No leave, version report or renewal from an earlier run of a process, however late or often it
   comes, changes anything about a later run.
9. Unless it leaves, a process is waited for until every deadline that it was ever told has come,
   even across a save and a restore.
10. A leased process never lags behind a version for longer than its lease's length. A renewal that
    leaves it lagging never gets it more time, whatever length it asks for.
11. A refused renewal changes nothing: not the length, the deadline or the process's version.
12. Neither a misnamed field nor a range that has lost a field is ever read as less work to do. A
    save or a message with a misnamed field is refused.
13. A save with a checksum is refused, or restores just the coordinator that I saved. Every build
    from before checksums refuses it.
14. A save from any earlier build restores, and its change can be finished. But no save restores if
    it shows work done before that could begin, or a change that can't end.

## Other rules

### Changes
- A change is over when every process runs its last version, and `advance` has said `:finished`.
  Until then `plan` is refused, as `begin` is.
- An empty change finishes without a new version.
- One change can't drop and add the same name. Naming a drop twice is the same as naming it once.
- A drop passes through the backfill stage. That costs one version, and hands out no backfill job.
- Version numbers only go up, through rollbacks too. `duties` refuses a version that's older than
  the latest once nobody runs it.
- Asking for a rollback during one does nothing. To undo a change that has gone too far to roll
  back, finish it and begin the opposite one.

### Jobs
- A job lasts for one version. A report for one that's done, or from another version, is refused.
  But a failure counts even if the element had passed, or its job has yet to open.
- An empty or backward range of keys is accepted, and covers nothing.
- Every added element needs a validation report, even if there's nothing to check.
- A rollback purges an added element that got as far as delete-only, even if it was never written.

### Processes
- A process joins at the latest version. Its name can't join again until it has left.
- A process may repeat its version, but a report of an earlier one is refused.
- A run that joined without a lease can't take one later. It has to leave and join again.
- A renewal with the version before sets no new deadline, so it's never refused as too long.

### Messages and saves
- A range, a change or an element with an unknown field is refused. A change's or an element's list
  may be left out or null, so one that's lost on the way is read as empty. Duties, and the answer to
  a join or a renewal, need all their fields.
- If a save's fields have been reordered, `schema` and `jobs` may list the same things in another
  order.
- A save is refused if a process has no token, two share one, a token has no process, or a later
  join would be given one that's in use.
- A save is refused if it has lost the time, or all or part of one process's lease, or has a lease
  that belongs to no process, is already over, or has more left than its length.
- The processes in a save from before tokens get the same tokens each time that it's restored.
- A save from before leases is refused if its `fleet` has an unknown field, since that may be the
  time or the leases under a wrong name.
- In a save, a range with no `end` is open, as builds before `"end":null` wrote it. A save lists the
  keys that are left, so an `end` that's lost there can only ask for work again.
