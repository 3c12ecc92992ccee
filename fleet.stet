// The running processes, and the version, the token and any lease that each of them has.

part fleet_saving

import format
import json { Json }
import ./lease_table { Lease, LeaseError, Leases, Time }

pub type Version = Int where it >= 1

// Tells one run of a process from another of the same name. It's a type of its own, so that it
// can't be mixed up with a version.
pub type Token = distinct Int

pub Token is Json

pub type ProcessError =
  | already_joined(Text)
  | not_joined(Text)
  | wrong_token(Text)
  | unpublished_version(Int)
  | outdated_version(Int)

ProcessError is Shown {
  fn text(self) -> Text {
    match self {
      :already_joined(process) => "process {process} has already joined"
      :not_joined(process) => "process {process} hasn't joined, or has left"
      :wrong_token(process) => "that token isn't the one that process {process} now holds"
      :unpublished_version(version) => "version {version} hasn't been published"
      :outdated_version(version) => "version {version} is out of date"
    }
  }
}

// A run of a process that was dropped because its lease ran out.
pub data Expired { process: Text, token: Token }

// A process runs either the latest version or the one before, so no wider gap can be recorded.
pub type Fleet {
  pub readonly latest: Version,
  pub readonly current: Set<Text>,
  pub readonly behind: Set<Text>,
  tokens: Map<Text, Token>,
  // Tokens are given in order, so none from here on has been given yet.
  next_token: Token,
  pub readonly leases: Leases,
}
  claim fit_together(@latest, @current, @behind, @tokens, @next_token)
  claim every process, _ in @leases.held { @tokens.has(process) }

// Each process has one version and a token that has been given, and nobody else has a token.
fn fit_together(
  latest: Version,
  current: Set<Text>,
  behind: Set<Text>,
  tokens: Map<Text, Token>,
  next_token: Token,
) -> Bool {
  next_token >= Token(1)
    and current.all(process => tokens.has(process))
    and behind.all(process => latest > 1 and not current.has(process) and tokens.has(process))
    and tokens.all((process, _) => current.has(process) or behind.has(process))
    and tokens.all((_, token) => Token(1) <= token < next_token)
}

pub fn Fleet.new() -> Fleet {
  Fleet {
    latest: 1,
    current: Set(),
    behind: Set(),
    tokens: Map(),
    next_token: Token(1),
    leases: Leases.new(0),
  }
}

pub fn Fleet.version_of(self, process: Str) -> Version? {
  if @current.has(process) { @latest } else if @behind.has(process) { @latest - 1 } else { none }
}

pub fn Fleet.token_of(self, process: Str) -> Token? { @tokens.get(process) }

pub fn Fleet.lease_of(self, process: Str) -> Lease? { @leases.held.get(process) }

// Whether it's too late for a join to be given this token.
pub spec fn Fleet.is_spent(self, token: Token) -> Bool { token < @next_token }

pub fn Fleet.is_caught_up(self) -> Bool { @behind.is_empty() }

// A newcomer can't pick the version before the latest, since work that relies on everyone having
// left that version may have begun.
pub fn Fleet.join(edit self, process: Str) -> Token fails ProcessError {
  claim fails == ((old self).version_of(process) is not none)
  claim if succeeds {
    @version_of(process) == @latest and @token_of(process) == result
  } else {
    identical(self, old self)
  }

  claim only_changed(process, old self, self)

  if @version_of(process) is not none { fail :already_joined(process) }
  token = @next_token
  @next_token = Token(Int(token).checked_add(1) else panic("no fleet sees 2^63 joins"))
  @tokens[process] = token
  @current.add(process)
  token
}

// Returns the process's token and its deadline.
pub fn Fleet.join_with_lease(edit self, process: Str, length: Int) -> (Token, Time)
    fails ProcessError | LeaseError {
  lease = @leases.offer(length)
  token = @join(process)
  @leases.grant(process, lease)
  (token, lease.deadline)
}

pub fn Fleet.report(edit self, process: Str, token: Token, version: Int) fails ProcessError {
  claim succeeds
    == ((old self).token_of(process) == token
      and (old self).version_of(process) is some(was)
      and was <= version <= @latest)
  claim if succeeds { @version_of(process) == version } else { identical(self, old self) }
  claim only_changed(process, old self, self)

  @check_report(process, token, version)
  if version == @latest {
    @behind.swap_remove(process)
    @current.add(process)
  }
}

fn Fleet.check_report(self, process: Str, token: Token, version: Int) fails ProcessError {
  running = @version_of(process) else fail :not_joined(process)
  if @token_of(process) != token { fail :wrong_token(process) }
  if version > @latest { fail :unpublished_version(version) }
  if version < running { fail :outdated_version(version) }
}

// Returns the process's deadline. Only the latest version moves it, so that a process that's alive
// but stuck runs out too.
pub fn Fleet.renew(edit self, process: Str, token: Token, version: Int, length: Int?) -> Time
    fails ProcessError | LeaseError {
  @check_report(process, token, version)
  lease = @lease_of(process) else fail LeaseError.no_lease(process)
  if length is some(asked) { lease_table.check_length(asked) }
  if version < @latest { return lease.deadline }

  renewed = @leases.offer_after(lease, length else lease.length.next())
  @report(process, token, version)
  @leases.grant(process, renewed)
  renewed.deadline
}

pub fn Fleet.leave(edit self, process: Str, token: Token) {
  claim if (old self).token_of(process) == token {
    @version_of(process) is none
  } else {
    identical(self, old self)
  }

  claim only_changed(process, old self, self)

  if @token_of(process) != token { return }
  @current.swap_remove(process)
  @behind.swap_remove(process)
  @tokens.swap_remove(process)
  @leases.end(process)
}

pub fn Fleet.report_time(edit self, time: Int) -> List<Expired> {
  claim terminates

  var expired = List<Expired>()
  while @leases.first_due(time) is some(process) {
    invariant @latest == old @latest and @next_token == old @next_token
    invariant @leases.time == old @leases.time
    invariant not (old self).is_caught_up() or @is_caught_up()
    invariant every name: Text {
      if expired.any(run => run.process == name) {
        (old self).is_due(name, time) and @version_of(name) is none
      } else {
        is_unchanged(name, old self, self)
      }
    }

    invariant every run in expired { (old self).token_of(run.process) == run.token }
    invariant every run in expired {
      every name, _ in @leases.held { (old self).runs_out_before(run.process, name) }
    }

    invariant every i in 1..expired.size {
      (old self).runs_out_before(expired[i - 1].process, expired[i].process)
    }

    decreases @leases.held.size

    token = @token_of(process) else panic("a process that has a lease has a token")
    @leave(process, token)
    expired.push(Expired { process, token })
  }

  @leases.move_to(time)
  expired
}

pub fn Fleet.publish(edit self) {
  proved require @is_caught_up()
  claim @latest == old @latest + 1
  claim every process: Text { @version_of(process) == (old self).version_of(process) }

  @behind = replace(edit @current, Set())
  @latest = @latest.checked_add(1) else panic("no schema lives for 2^63 versions")
}

// Nobody else's version, token or lease has changed, and nobody has fallen behind.
pub spec fn only_changed(process: Str, before: Fleet, after: Fleet) -> Bool {
  after.latest == before.latest
    and (not before.is_caught_up() or after.is_caught_up())
    and every other: Text { other == process or is_unchanged(other, before, after) }
}

pub spec fn is_unchanged(process: Str, before: Fleet, after: Fleet) -> Bool {
  after.version_of(process) == before.version_of(process)
    and after.token_of(process) == before.token_of(process)
    and after.lease_of(process) == before.lease_of(process)
}

pub spec fn Fleet.is_due(self, process: Str, time: Int) -> Bool {
  @lease_of(process) is some(lease) and lease.deadline <= time
}

pub spec fn Fleet.runs_out_before(self, first: Str, second: Str) -> Bool {
  @lease_of(first) is some(a)
    and @lease_of(second) is some(b)
    and (a.deadline < b.deadline or (a.deadline == b.deadline and first < second))
}
