// The running processes, and the version and the token that each of them has.

import format
import json { Json }

pub type Version = Int where it >= 1

// Tells one run of a process from another of the same name. It's a type of its own, so that it
// can't be mixed up with a version.
pub type Token = distinct Int

pub Token is Json

pub type ProcessError =
  | already_joined(Text)
  | not_joined(Text)
  | wrong_token(Text)
  | unpublished_version(Int)
  | outdated_version(Int)

ProcessError is Shown {
  fn text(self) -> Text {
    match self {
      :already_joined(process) => "process {process} has already joined"
      :not_joined(process) => "process {process} hasn't joined, or has left"
      :wrong_token(process) => "that token isn't the one that process {process} now holds"
      :unpublished_version(version) => "version {version} hasn't been published"
      :outdated_version(version) => "version {version} is out of date"
    }
  }
}

// A process runs either the latest version or the one before, so no wider gap can be recorded.
pub type Fleet {
  pub readonly latest: Version,
  pub readonly current: Set<Text>,
  pub readonly behind: Set<Text>,
  tokens: Map<Text, Token>,
  // Tokens are given in order, so none from here on has been given yet.
  next_token: Token,
}
  claim fit_together(@latest, @current, @behind, @tokens, @next_token)

// Each process has one version and a token that has been given, and nobody else has a token.
fn fit_together(
  latest: Version,
  current: Set<Text>,
  behind: Set<Text>,
  tokens: Map<Text, Token>,
  next_token: Token,
) -> Bool {
  next_token >= Token(1)
    and current.all(process => tokens.has(process))
    and behind.all(process => latest > 1 and not current.has(process) and tokens.has(process))
    and tokens.all((process, _) => current.has(process) or behind.has(process))
    and tokens.all((_, token) => Token(1) <= token < next_token)
}

pub Fleet is Json {
  fn put_to(self, edit out: json.Out, levels: format.Levels) {
    SavedFleet {
      latest: @latest,
      current: @current,
      behind: @behind,
      tokens: @tokens,
      next_token: @next_token,
    }.put_to(edit out, levels)
  }

  fn get_from<I: format.Reader of json.In>(edit input: I, levels: format.Levels) -> Fleet? {
    SavedFleet { latest, current, behind, tokens: saved_tokens, next_token: saved_next, others } =
      try SavedFleet.get_from(edit input, levels)
    (tokens, next_token) = match take (saved_tokens, saved_next) {
      (some(tokens), some(next_token)) => (tokens, next_token)
      // If a save that had tokens were given new ones, an earlier run's could come round again.
      (none, none) if others == json.Unknown.empty() => first_tokens(current.keys() + behind.keys())
      else => return input.read_or_unfit(none, "must have both tokens and next_token")
    }

    if not fit_together(latest, current, behind, tokens, next_token)
        or Set.of(tokens.values()).size != tokens.size {
      return input.read_or_unfit(
        none,
        "must give each process one version, and its own token below next_token",
      )
    }

    Fleet { latest, current, behind, tokens, next_token }
  }
}

// Builds from before there were tokens saved only the first three fields. Those have no defaults,
// or a save that had lost one would forget running processes.
data SavedFleet {
  latest: Version,
  current: Set<Text>,
  behind: Set<Text>,
  tokens: Map<Text, Token>?,
  next_token: Token?,
  others: json.Unknown = json.Unknown.empty(),
}

SavedFleet is Json { null_is_none = false }

// Returns a token for each of these processes, and the next one to give.
fn first_tokens(processes: [Text]) -> (Map<Text, Token>, Token) {
  var tokens = Map<Text, Token>()
  for at, process in processes { tokens[process] = Token(at + 1) }
  (tokens, Token(processes.size + 1))
}

pub fn Fleet.new() -> Fleet {
  Fleet { latest: 1, current: Set(), behind: Set(), tokens: Map(), next_token: Token(1) }
}

pub fn Fleet.version_of(self, process: Str) -> Version? {
  if @current.has(process) { @latest } else if @behind.has(process) { @latest - 1 } else { none }
}

pub fn Fleet.token_of(self, process: Str) -> Token? { @tokens.get(process) }

// Whether it's too late for a join to be given this token.
pub spec fn Fleet.is_spent(self, token: Token) -> Bool { token < @next_token }

pub fn Fleet.is_caught_up(self) -> Bool { @behind.is_empty() }

// A newcomer can't pick the version before the latest, since work that relies on everyone having
// left that version may have begun.
pub fn Fleet.join(edit self, process: Str) -> Token fails ProcessError {
  claim fails == ((old self).version_of(process) is not none)
  claim if succeeds {
    @version_of(process) == @latest and @token_of(process) == result
  } else {
    identical(self, old self)
  }

  claim only_changed(process, old self, self)

  if @version_of(process) is not none { fail :already_joined(process) }
  token = @next_token
  @next_token = Token(Int(token).checked_add(1) else panic("no fleet sees 2^63 joins"))
  @tokens[process] = token
  @current.add(process)
  token
}

pub fn Fleet.report(edit self, process: Str, token: Token, version: Int) fails ProcessError {
  claim succeeds
    == ((old self).token_of(process) == token
      and (old self).version_of(process) is some(was)
      and was <= version <= @latest)
  claim if succeeds { @version_of(process) == version } else { identical(self, old self) }
  claim only_changed(process, old self, self)

  running = @version_of(process) else fail :not_joined(process)
  if @token_of(process) != token { fail :wrong_token(process) }
  if version > @latest { fail :unpublished_version(version) }
  if version < running { fail :outdated_version(version) }
  if version == @latest {
    @behind.swap_remove(process)
    @current.add(process)
  }
}

pub fn Fleet.leave(edit self, process: Str, token: Token) {
  claim if (old self).token_of(process) == token {
    @version_of(process) is none
  } else {
    identical(self, old self)
  }

  claim only_changed(process, old self, self)

  if @token_of(process) != token { return }
  @current.swap_remove(process)
  @behind.swap_remove(process)
  @tokens.swap_remove(process)
}

pub fn Fleet.publish(edit self) {
  proved require @is_caught_up()
  claim @latest == old @latest + 1
  claim every process: Text { @version_of(process) == (old self).version_of(process) }

  @behind = replace(edit @current, Set())
  @latest = @latest.checked_add(1) else panic("no schema lives for 2^63 versions")
}

// Nobody else's version or token has changed, and nobody has fallen behind.
pub spec fn only_changed(process: Str, before: Fleet, after: Fleet) -> Bool {
  after.latest == before.latest
    and (not before.is_caught_up() or after.is_caught_up())
    and every other: Text {
      other == process
        or (after.version_of(other) == before.version_of(other)
          and after.token_of(other) == before.token_of(other))
    }
}
