// A fleet's part of a save. One in an earlier form is upgraded to today's, and then all are checked
// alike.

part of fleet

pub Fleet is Json {
  fn put_to(self, edit out: json.Out, levels: format.Levels) {
    SavedFleet {
      latest: @latest,
      current: @current,
      behind: @behind,
      tokens: @tokens,
      next_token: @next_token,
      time: @leases.time,
      leases: @leases.held,
      lease_count: @leases.held.size,
    }.put_to(edit out, levels)
  }

  fn get_from<I: format.Reader of json.In>(edit input: I, levels: format.Levels) -> Fleet? {
    var saved = try SavedFleet.get_from(edit input, levels)
    saved.upgrade()
    saved.restore() catch damage { input.read_or_unfit(none, damage.message) }
  }
}

data SavedFleet {
  // Every build has saved these. With a default, a save that had lost one would forget processes.
  latest: Version,
  current: Set<Text>,
  behind: Set<Text>,
  // Builds before tokens didn't save these two, or any below.
  tokens: Map<Text, Token>?,
  next_token: Token?,
  // Builds before leases didn't save these three. Without the count, a process that had lost its
  // lease would pass for one that never had any.
  time: Time?,
  leases: Map<Text, Lease>?,
  lease_count: Int?,
  others: json.Unknown = json.Unknown.empty(),
}

SavedFleet is Json { null_is_none = false }

// Fills in the fields that a build before leases or tokens didn't save. A save that fits no build's
// form is left as it is, for `restore` to refuse.
fn SavedFleet.upgrade(edit self) {
  if not @is_before_leases() { return }
  @time = 0
  @leases = Map<Text, Lease>()
  @lease_count = 0

  // If a save that had tokens were given new ones, an earlier run's could come round again.
  if @tokens is none and @next_token is none { @give_first_tokens() }
}

// An unknown field may be a later one that's misnamed, and no build before leases wrote any.
fn SavedFleet.is_before_leases(self) -> Bool {
  @time is none and @leases is none and @lease_count is none and @others == json.Unknown.empty()
}

fn SavedFleet.give_first_tokens(edit self) {
  processes = @current.keys() + @behind.keys()
  var tokens = Map<Text, Token>()
  for at, process in processes { tokens[process] = Token(at + 1) }
  @tokens = tokens
  @next_token = Token(processes.size + 1)
}

table Damage    | message: Str {
  bad_leases    | "must have the time and all its leases, none of them over or with more left than its length"
  lost_tokens   | "must have both tokens and next_token"
  bad_processes | "must give each process one version, and its own token below next_token"
  stray_lease   | "must have no lease that belongs to no process"
}

fn SavedFleet.restore(take self) -> Fleet fails Damage {
  leases = @restore_leases() else fail :bad_leases
  tokens = take @tokens else fail :lost_tokens
  next_token = @next_token else fail :lost_tokens
  if not fit_together(@latest, @current, @behind, tokens, next_token)
      or Set.of(tokens.values()).size != tokens.size {
    fail :bad_processes
  }

  if not leases.held.all((process, _) => tokens.has(process)) { fail :stray_lease }
  Fleet { latest: @latest, current: @current, behind: @behind, tokens, next_token, leases }
}

fn SavedFleet.restore_leases(self) -> Leases? {
  held = try @leases
  if @lease_count != held.size { return none }
  Leases.of(try @time, held)
}
