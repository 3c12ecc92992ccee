// Saving a coordinator, and what has to be true of a save before it's restored.

part of staged

// Save it after each change to it, and before any process hears of that change.
pub Coordinator is Json {
  is_saved = true

  fn put_to(self, edit out: json.Out, levels: format.Levels) {
    contents = json.encode_raw(Contents {
      status: @status,
      fleet: @fleet,
      plan: @plan,
      phase: @phase,
      previous: @previous,
      unvalidated: @unvalidated.keys_left,
      unpurged: @unpurged.keys_left,
    })

    checksum = checksums.checksum_of(contents) else panic("a save has no fraction or repeated name")
    Save { sealed: Sealed { checksum, contents } }.put_to(edit out, levels)
  }

  fn get_from<I: format.Reader of json.In>(edit input: I, levels: format.Levels) -> Coordinator? {
    save = try Save.get_from(edit input, levels)
    contents = if save.sealed is some(sealed) {
      try input.read_or_unfit(sealed.open(), "doesn't match its checksum, so it has been damaged")
    } else {
      try save.earlier_contents(edit input)
    }

    input.read_or_unfit(contents.restore(), "must have stages and progress that fit together")
  }
}

// Earlier builds saved all of these but `sealed`, with no checksum. This one saves only `sealed`,
// so that they refuse it. A build that saves more needs a new name too, or this one would lose
// that.
data Save {
  sealed: Sealed? = none,
  status: Status? = none,
  fleet: Fleet? = none,
  plan: Plan? = none,
  phase: Phase? = none,
  previous: Phase? = none,
  unvalidated: Map<Text, KeySet>? = none,
  unpurged: Map<Text, KeySet>? = none,
}

Save is Json {
  null_is_none = false
  unvalidated as "unverified"
}

// Each field is needed, or a copy that had lost one would pass for having no work left.
fn Save.earlier_contents<I: format.Reader of json.In>(take self, edit input: I) -> Contents? {
  Save { status, fleet, plan, phase, previous, unvalidated, unpurged, .. } = take self
  Contents {
    status: try needed(edit input, "status", status),
    fleet: try needed(edit input, "fleet", fleet),
    plan: try needed(edit input, "plan", plan),
    phase: try needed(edit input, "phase", phase),
    previous: try needed(edit input, "previous", previous),
    unvalidated: try needed(edit input, "unverified", unvalidated),
    unpurged: try needed(edit input, "unpurged", unpurged),
  }
}

fn needed<I: format.Reader of json.In, T: Owned>(edit input: I, name: Str, take field: T?) -> T? {
  from name

  if field is none { input.missing(name) }
  field
}

// The checksum is of the JSON itself, so it covers even a part that a reader would do without.
data Sealed is Json { checksum: Text, contents: json.RawJson }

fn Sealed.open(self) -> Contents? {
  if checksums.checksum_of(@contents) != @checksum { return none }
  json.try_decode<Contents>(@contents.text())
}

data Contents {
  status: Status,
  fleet: Fleet,
  plan: Plan,
  phase: Phase,
  previous: Phase,
  unvalidated: Map<Text, KeySet>,
  unpurged: Map<Text, KeySet>,
}

// With the old name, contents that had lost their seal would pass for an earlier build's save.
Contents is Json {
  previous as "previous_phase"
  unvalidated as "unverified"
}

// Returns none for progress that can't have been made, which is whatever breaks an invariant.
fn Contents.restore(take self) -> Coordinator? {
  Contents { status, fleet, plan, phase, previous, unvalidated: to_backfill, unpurged: to_purge } =
    take self
  unvalidated = Backlog.of_backfills(plan, to_backfill)
  unpurged = Backlog.of_purges(plan, to_purge)
  if not phases_fit(status, fleet, plan, phase, previous)
      or not backfills_fit(status, plan, phase, unvalidated)
      or not purges_fit(status, fleet, plan, phase, previous, unpurged) {
    return none
  }

  Coordinator { status, fleet, plan, phase, previous, unvalidated, unpurged }
}
