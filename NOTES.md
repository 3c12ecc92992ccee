# Notes

## Open questions about the spec
- **How late can a change be rolled back?** The spec doesn't say. Here it's refused once a new
  element is public, or a dropped one is delete-only, since going back from there would lose data.
  To undo such a change, finish it and begin the opposite one.
- **What does a dependency mean?** Here the dependent is computed from what it depends on, as an
  index is from a column. The two may share a stage, but the dependency is backfilled first and
  purged last.
- **What happens to a removed element's data?** The spec has no step for it. Data left behind would
  show up in a later element of the same name, so here a purge has to cover every key first.
- **Does a drop pass through the backfill stage?** The spec asks that of a rollback, and a drop does
  the same here. It costs one version, and no backfill job is handed out.

## Rules that must always hold
1. My running processes are never more than one version apart.
2. No process reads an element that another doesn't write, or writes one that another doesn't delete.
3. A backfill begins only after every process writes the new element.
4. Nothing new is readable until its backfill has covered every key, and it has passed validation.
5. A rollback passes through the same stages in reverse, and leaves me the schema that I had.
6. Nothing is purged while a process may still write it, or forgotten before it's purged.
7. No element is ever at a later stage than one that it depends on.
