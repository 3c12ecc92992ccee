// The sealed save that this build writes, and how a coordinator is restored from a save's contents.
// save_forms.stet lists the earlier forms too, and tells them apart.

part of staged

// Save it after each change to it, and before any process hears of that change.
pub Coordinator is Json {
  is_saved = true

  fn put_to(self, edit out: json.Out, levels: format.Levels) {
    SealedSave { sealed: Contents.of(self).seal() }.put_to(edit out, levels)
  }

  fn get_from<I: format.Reader of json.In>(edit input: I, levels: format.Levels) -> Coordinator? {
    contents = match take (try SaveForm.read(edit input, levels)) {
      :sealed(sealed) =>
        try input.read_or_unfit(sealed.open(), "doesn't match its checksum, so it has been damaged")
      :unsealed(unchecked) => unchecked
    }

    input.read_or_unfit(contents.restore(), "must have stages and progress that fit together")
  }
}

// This has none of the fields that a build before checksums needs, so they all refuse it. A build
// that saves more needs a new name too, or this one would lose that.
data SealedSave is Json { sealed: Sealed }

// The checksum is of the JSON itself, so it covers even a part that a reader would do without.
data Sealed is Json { checksum: Text, contents: json.RawJson }

fn Sealed.open(self) -> Contents? {
  if checksums.checksum_of(@contents) != @checksum { return none }
  json.try_decode<Contents>(@contents.text())
}

// What a save says of a coordinator, before it has been checked.
data Contents {
  status: Status,
  fleet: Fleet,
  plan: Plan,
  phase: Phase,
  previous: Phase,
  unvalidated: Map<Text, KeySet>,
  unpurged: Map<Text, KeySet>,
}

Contents is Json {
  // As "previous", contents that had lost their seal would pass for an unsealed save.
  previous as "previous_phase"
  unvalidated as "unverified"
}

fn Contents.of(coordinator: Coordinator) -> Contents {
  Contents {
    status: coordinator.status,
    fleet: coordinator.fleet,
    plan: coordinator.plan,
    phase: coordinator.phase,
    previous: coordinator.previous,
    unvalidated: coordinator.unvalidated.keys_left,
    unpurged: coordinator.unpurged.keys_left,
  }
}

fn Contents.seal(self) -> Sealed {
  contents = json.encode_raw(self)
  checksum = checksums.checksum_of(contents) else panic("a save has no fraction or repeated name")
  Sealed { checksum, contents }
}

// Returns none for progress that can't have been made, which is whatever breaks an invariant.
fn Contents.restore(take self) -> Coordinator? {
  unvalidated = Backlog.of_backfills(@plan, take @unvalidated)
  unpurged = Backlog.of_purges(@plan, take @unpurged)
  if not phases_fit(@status, @fleet, @plan, @phase, @previous)
      or not backfills_fit(@status, @plan, @phase, unvalidated)
      or not purges_fit(@status, @fleet, @plan, @phase, @previous, unpurged) {
    return none
  }

  Coordinator {
    status: @status,
    fleet: @fleet,
    plan: @plan,
    phase: @phase,
    previous: @previous,
    unvalidated,
    unpurged,
  }
}
