# Notes

## Open questions about the spec
None.

## Rules that must always hold
A process that's dropped because its lease ran out counts as having left.

1. My running processes are never more than one version apart.
2. No process reads an element that another doesn't write, or writes one that another doesn't delete.
3. A backfill begins only after every process writes the new element.
4. Nothing new is readable until its backfill has covered every key, and it has passed validation.
5. A rollback passes through the same stages in reverse, and leaves me the schema that I had.
6. Nothing is purged while a process may still write it, or forgotten before it's purged.
7. No element is ever at a later stage than one that it depends on.
8. A misnamed field in a save or a message is refused, and never read as less work to do.
9. A save is refused if it shows work done before that could begin, or a change that can't end.
10. No leave, version report or renewal from an earlier run of a process, however late or often it
    comes, changes anything about a later run.
11. A range that has lost a field is never read as more work done.
12. A save from any earlier build restores, and its change can be finished.
13. Unless it leaves, a process is waited for until every deadline that it was ever told has come,
    even across a save and a restore.
14. A leased process never lags behind a version for longer than its lease's length.
15. A refused renewal changes nothing: not the length, the deadline or the process's version.
16. A renewal that leaves a process lagging never gets it more time, whatever length it asks for.
17. A save written from now on is refused, or restores just the coordinator that I saved.
18. In whatever order ranges are reported, the keys left are just those that no report covered.
19. Every build from before checksums refuses a save written from now on.

## Other rules
- Only one change runs at a time. It's over when every process runs its last version, and `advance`
  has said `:finished`. Until then `plan` and `begin` are refused.
- Version numbers only go up, through rollbacks too. `duties` refuses a version that's older than
  the latest once nobody runs it.
- A process joins at the latest version. Its name can't join again until it has left, and a report
  from it after it has left is refused.
- A save is refused if a process has no token, two share one, a token has no process, or a later
  join would be given one that's in use.
- The processes in a save from before tokens get the same tokens each time that it's restored.
- A process may repeat its version, but a report of an earlier one is refused.
- A run that joined without a lease can't take one later. It has to leave and join again.
- A renewal with the latest version may give a new length, which later renewals use too. With the
  version before, the length is forgotten. One below 1 is refused with either version.
- If the time plus a shorter length is before the deadline, the renewal is accepted, but the
  deadline and the lease's length stay (rules 13 and 14). The shorter length is remembered, in a
  save too, and takes over at the first renewal where it reaches the deadline. Giving another length
  replaces it.
- A join or a renewal is refused if its new deadline would be past the largest Int. Such a renewal
  doesn't count as a report either. One with the version before sets no new deadline, so it's never
  refused for that.
- A save is refused if it has lost the time, or all or part of one process's lease, or has a lease
  that belongs to no process, is already over, or has more left than its length.
- A save from before leases restores at time 0, with no leases. It's refused if its `fleet` has an
  unknown field, since that may be the time or the leases under a wrong name.
- A job lasts for one version. A report for one that's done, or from another version, is refused.
  But `report_invalid` counts until the next version is published, even if the element had passed
  or a rollback has begun. Then it's refused, even from a worker that's still on the version before.
- An empty or backward range of keys is accepted, and covers nothing.
- Every added element needs a validation report, even if there's nothing to check.
- An element and one that it depends on may share a stage.
- A removed element is purged over every key, or its data would show up in a later one of that name.
- A drop passes through the backfill stage. That costs one version, and hands out no backfill job.
- A rollback is refused once a new element is public or a dropped one is delete-only, since it would
  lose data. To undo such a change, finish it and begin the opposite one.
- A rollback purges an added element that got as far as delete-only, even if it was never written.
- Asking for a rollback during one does nothing, and a rollback can't be turned forward again.
- One change can't drop and add the same name. Naming a drop twice is the same as naming it once.
- Dropping an element doesn't drop its dependents. The change is refused unless it names them too.
- An empty change finishes without a new version.
- In JSON, a range, a change or an element with an unknown field is refused. A change or an element
  may leave out a list that's empty, so one that loses a list on the way is read as having none.
  Duties, the answer to a join or a renewal, and a saved coordinator need all their fields.
- In an earlier build's save, a range with no `end` is open, as some wrote it. A save lists the keys
  that are left, so an `end` that's lost there can only ask for work again.
- The order of a save's fields isn't part of what it says. If they've been reordered, `schema` and
  `jobs` may list the same things in another order.
