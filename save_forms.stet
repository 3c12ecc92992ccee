// Tells a sealed save from an unsealed one, and reads the unsealed kind. These are all the forms
// that builds have written, newest first, and where the difference in each is read:
//
// - Sealed, with a checksum: `Sealed.open`, in saving.stet.
// - Before checksums, with the contents at the top: `SaveForm.read`, below.
// - Before leases, with no time or leases in `fleet`: `SavedFleet.upgrade`, in fleet_saving.stet.
// - Before `"end":null`, with no end in an open range: `KeySet`'s reader, in keyspace.stet.
// - Before tokens, with none in `fleet`: `SavedFleet.upgrade` again.
//
// Each earlier form also lacks whatever those above it lack.

part of staged

type SaveForm = sealed(Sealed) | unsealed(Contents)

fn SaveForm.read<I: format.Reader of json.In>(edit input: I, levels: format.Levels) -> SaveForm? {
  found = try TopFields.get_from(edit input, levels)
  if take found.sealed is some(sealed) { return :sealed(sealed) }

  // Each field is needed, or a copy that had lost one would pass for having no work left.
  :unsealed(Contents {
    status: try needed(edit input, "status", take found.status),
    fleet: try needed(edit input, "fleet", take found.fleet),
    plan: try needed(edit input, "plan", take found.plan),
    phase: try needed(edit input, "phase", found.phase),
    previous: try needed(edit input, "previous", found.previous),
    unvalidated: try needed(edit input, "unverified", take found.unvalidated),
    unpurged: try needed(edit input, "unpurged", take found.unpurged),
  })
}

// What may be at the top of either form. Stet reads an object as one record, so both are listed
// here. With the unsealed fields in a `format.Flat` record, some refusals would change their words.
data TopFields {
  sealed: Sealed? = none,
  status: Status? = none,
  fleet: Fleet? = none,
  plan: Plan? = none,
  phase: Phase? = none,
  previous: Phase? = none,
  unvalidated: Map<Text, KeySet>? = none,
  unpurged: Map<Text, KeySet>? = none,
}

TopFields is Json {
  null_is_none = false
  unvalidated as "unverified"
}

fn needed<I: format.Reader of json.In, T: Owned>(edit input: I, name: Str, take field: T?) -> T? {
  from name

  if field is none { input.missing(name) }
  field
}
