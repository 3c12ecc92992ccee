# Reviews

## 2027-01-07, at 55d764f

**No bug found.** I tried the package from a separate project:

- Changes with cycles, a repeated dependency or drop, and an add that needs what's dropped.
- Empty, very long and odd names, times in nanoseconds, the largest deadline, and a million leases
  that tie, each through a save and a restore.
- Messages with lost, null, repeated or misnamed fields, and a save cut short at every byte.
- About 21,000 random saves from this build and four earlier ones, back to the first that saved.
  Each restored, and its change finished.
- About 217,000 saves with one part lost, null or misnamed. Each was refused or could be finished.
  Those that were accepted and did harm are in gap 1.

### Gaps for the owner to decide

I saw each of these, and the worst is first. The schema is email, and "the change" adds by_email.

1. **Some damage to a save goes unnoticed, and more than README.md listed.** Should a save be able
   to tell that it has been altered? Each of these restores:
   - At version 4 of the change, make `unverified` `{}`. `advance` then makes by_email readable
     with no backfill and no validation. README.md named the lost keys, but its list of proofs
     seemed to rule this out.
   - With a schema of email and age, remove age from `plan.entries`. The duties of version 1 no
     longer write or delete it, though processes that have the earlier duties still read it.
   - At version 2, move a process from `behind` to `current`. Version 3 is published while it
     still runs version 1.
   - Lower `next_token` to the token of a run that has left. The next join is given that token.
   - Change a deadline from 30 to 3. Time 3 drops a process that was told 30.
2. **A change that loses a list is read as a smaller one.** `{"add":null,"drop":["x"]}` drops x
   without adding what replaces it, and `"depends_on":null` means no dependencies. You settled that
   a list may be left out. Should a null one be accepted too?
3. **A shorter length doesn't take effect as the ticket says.** Join at time 0 with 300, renew at
   time 10 with 30, and publish a version. The ticket gives deadline 40. The answer is 300, and a
   crash holds the change up until then. It's deliberate, and is the open question in NOTES.md.
4. **A join that arrives again after its run has left starts a run that doesn't exist.** w joins
   and leaves, and its join is repeated. The real w is then refused as already joined. With no
   lease, the change waits at version 2 until you evict the name. Tokens don't cover joins.
5. **A late renewal can put a long length back.** A process has asked for 300 at time 0. At time
   290 it asks for 30, and is told 320. Its first renewal then arrives again, and the deadline
   becomes 590. At time 300, a renewal with no length is told 600. No data is at risk, but a crash
   holds a change up for longer.
6. **`advance` takes time for each element of an add.** Adding 100,000 elements took 15 s when it
   was called after every job report, and 0.03 s when it was called after each round of jobs.

These are as you settled them: an older save isn't noticed (it dropped a process at 30 that had been
told 300), a failure that's reported after the switch is refused, and a long chain and ranges in a
random order are slow (4 s for 8,000 elements, and 28 s for a million ranges).
