# Reviews

## 2027-01-07, at 55d764f

**No bug found.** I tried the package from a separate project:

- Changes with cycles, a repeated dependency or drop, and an add that needs what's dropped.
- Empty, very long and odd names, times in nanoseconds, the largest deadline, and a million leases
  that tie, each through a save and a restore.
- Messages with lost, null, repeated or misnamed fields, and a save cut short at every byte.
- About 21,000 random saves from this build and four earlier ones, back to the first that saved.
  Each restored, and its change finished.
- About 217,000 saves with one part lost, null or misnamed. Each was refused or could be finished.
  Those that were accepted and did harm are in gap 1.

### Gaps for the owner to decide

I saw each of these, and the worst is first. The schema is email, and "the change" adds by_email.

1. **Some damage to a save goes unnoticed, and more than README.md listed.** Should a save be able
   to tell that it has been altered? Each of these restores:
   - At version 4 of the change, make `unverified` `{}`. `advance` then makes by_email readable
     with no backfill and no validation. README.md named the lost keys, but its list of proofs
     seemed to rule this out.
   - With a schema of email and age, remove age from `plan.entries`. The duties of version 1 no
     longer write or delete it, though processes that have the earlier duties still read it.
   - At version 2, move a process from `behind` to `current`. Version 3 is published while it
     still runs version 1.
   - Lower `next_token` to the token of a run that has left. The next join is given that token.
   - Change a deadline from 30 to 3. Time 3 drops a process that was told 30.
2. **A change that loses a list is read as a smaller one.** `{"add":null,"drop":["x"]}` drops x
   without adding what replaces it, and `"depends_on":null` means no dependencies. You settled that
   a list may be left out. Should a null one be accepted too?
3. **A shorter length doesn't take effect as the ticket says.** Join at time 0 with 300, renew at
   time 10 with 30, and publish a version. The ticket gives deadline 40. The answer is 300, and a
   crash holds the change up until then. It's deliberate, and is the open question in NOTES.md.
4. **A join that arrives again after its run has left starts a run that doesn't exist.** w joins
   and leaves, and its join is repeated. The real w is then refused as already joined. With no
   lease, the change waits at version 2 until you evict the name. Tokens don't cover joins.
5. **A late renewal can put a long length back.** A process has asked for 300 at time 0. At time
   290 it asks for 30, and is told 320. Its first renewal then arrives again, and the deadline
   becomes 590. At time 300, a renewal with no length is told 600. No data is at risk, but a crash
   holds a change up for longer.
6. **`advance` takes time for each element of an add.** Adding 100,000 elements took 15 s when it
   was called after every job report, and 0.03 s when it was called after each round of jobs.

These are as you settled them: an older save isn't noticed (it dropped a process at 30 that had been
told 300), a failure that's reported after the switch is refused, and a long chain and ranges in a
random order are slow (4 s for 8,000 elements, and 28 s for a million ranges).

## 2027-01-07, at ab4520f

**No bug found.** From separate projects, I looked where the review above didn't:

- 45,000 random changes, 15 to a coordinator, on schemas of up to 20 elements whose names come back.
  About 13,500 were rolled back. The moves and the rounds of jobs were those that `plan` gave, and
  the schema was right after each. About 33,000 refusals for a cycle each named a real one.
- 2.4 million ranges in those changes, which overlap, touch, are empty or end at bytes 0 and 255.
- Saves that are indented, have their fields sorted, or sit in a caller's own record or variant, and
  saves read by `decode_strict`, `decode_saved` and `try_decode`. Also lengths above 2^53.
- Messages with odd base64, numbers or shapes, an escaped field name, or a field called `others`.
- Going back to four earlier builds and forward again, and upgrading a program that has a release.
- A cycle of 200,000 elements (0.1 s), 1,000 elements with 500,000 dependencies (2 s), and three
  million processes that join and run out (4 s, and the save doesn't grow).

### Gaps for the owner to decide

I saw each of these, and the worst is first. The schema is email, and "the change" adds by_email.

1. **Going back to an early build loses leases and tokens, with no warning.** w joins with token 1,
   leaves, and joins with token 2 and a lease of 300. Publish version 2 of the change, and save.
   - If 9438cfe, from before leases, restores and saves that, today's build refuses w's renewal,
     and waits for it with no deadline.
   - If f1d8d6e, from before tokens, does so, w then holds token 1. The first run's late leave drops
     it, and the backfill opens while it runs version 1.

   README.md lists both losses. But it also says that a build from before lengths could change
   refuses a save in which a shorter length is waiting. Of the four, only 9ae7bde, which has leases,
   did. The others accepted it, and dropped the lease.
2. **A repeated `begin` undoes a cancel.** Begin dropping email, publish version 2, roll back and
   finish. If the same `Change` then arrives again, it begins anew, and email is purged at version
   6. A retry looks the same, but README.md doesn't say that weeding out repeats is your job.
3. **One time in the wrong unit stops leases from running out, for good.** Give 1800000000, and then
   1800000000000 once. A join with a lease of 30 is told 1800000000030. If it crashes, the change
   still waits at time 1900000000, after a restore too. README.md says that such a time drops
   processes and can't be put back, but gives no way to recover.
4. **An element can never outlive one that it was computed from.** Add lower_email, which depends on
   email. Dropping email is refused, in that change or a later one, and no call removes the
   dependency. To move a field to a new form and retire the old, you have to know beforehand to
   leave the dependency out, and README.md doesn't say so.
5. **A second failure is refused, though NOTES.md reads as if it counted.** Add by_email and age,
   backfill both, and report both as invalid at version 4. The second is refused as `not_open`, as
   is one that's repeated or follows `roll_back`, so `status` never shows it. NOTES.md says that
   `report_invalid` "counts until the next version is published", while README.md says that a failed
   validation closes the other jobs. The rollback goes on either way.
6. **A program that saves a coordinator can't be released after an upgrade until its author vouches
   for the package.** Release one with 9ae7bde, and add today's. `stet release` fails with three
   `old-bytes` errors, until you tell `stet accept` that `Fleet` and `Coordinator` are `:same`.
   README.md doesn't say that this is the right answer, and the errors offer `:lost` too.
7. **README.md leaves out three slow cases.**
   - Every second range of a million, in order, and then the rest, in order: 83 s. That's two
     workers that share the ranges alternately, when one of them starts late.
   - Purging an element that had 100,000 dependents, in 100,000 ranges in order: 48 s, against
     0.004 s with none. With 1,000 dependents, a million ranges took 3.5 s.
   - Calling `jobs` before each job, as the demo does: 7 s to add 10,000 elements.
