// The running processes, and the version that each of them runs.

import json { Json }

pub type Version = Int where it >= 1

pub type ProcessError =
  | already_joined(Text)
  | not_joined(Text)
  | unpublished_version(Int)
  | outdated_version(Int)

ProcessError is Shown {
  fn text(self) -> Text {
    match self {
      :already_joined(process) => "process {process} has already joined"
      :not_joined(process) => "process {process} hasn't joined, or has left"
      :unpublished_version(version) => "version {version} hasn't been published"
      :outdated_version(version) => "version {version} is out of date"
    }
  }
}

// A process runs either the latest version or the one before, so no wider gap can be recorded.
// No field has a default, or a saved copy that had lost one would forget running processes.
pub type Fleet {
  pub readonly latest: Version,
  pub readonly current: Set<Text>,
  pub readonly behind: Set<Text>,
}
  claim every process in @behind { @latest > 1 and not @current.has(process) }

pub Fleet is Json

pub fn Fleet.new() -> Fleet { Fleet { latest: 1, current: Set(), behind: Set() } }

pub fn Fleet.version_of(self, process: Str) -> Version? {
  if @current.has(process) { @latest } else if @behind.has(process) { @latest - 1 } else { none }
}

pub fn Fleet.is_caught_up(self) -> Bool { @behind.is_empty() }

// A newcomer can't pick the version before the latest, since work that relies on everyone having
// left that version may have begun.
pub fn Fleet.join(edit self, process: Str) fails ProcessError {
  claim fails == ((old self).version_of(process) is not none)
  claim if succeeds { @version_of(process) == @latest } else { identical(self, old self) }
  claim only_changed(process, old self, self)

  if @version_of(process) is not none { fail :already_joined(process) }
  @current.add(process)
}

pub fn Fleet.report(edit self, process: Str, version: Int) fails ProcessError {
  claim succeeds == ((old self).version_of(process) is some(was) and was <= version <= @latest)
  claim if succeeds { @version_of(process) == version } else { identical(self, old self) }
  claim only_changed(process, old self, self)

  running = @version_of(process) else fail :not_joined(process)
  if version > @latest { fail :unpublished_version(version) }
  if version < running { fail :outdated_version(version) }
  if version == @latest {
    @behind.swap_remove(process)
    @current.add(process)
  }
}

pub fn Fleet.leave(edit self, process: Str) {
  claim @version_of(process) is none
  claim only_changed(process, old self, self)

  @current.swap_remove(process)
  @behind.swap_remove(process)
}

pub fn Fleet.publish(edit self) {
  proved require @is_caught_up()
  claim @latest == old @latest + 1
  claim every process: Text { @version_of(process) == (old self).version_of(process) }

  @behind = replace(edit @current, Set())
  @latest = @latest.checked_add(1) else panic("no schema lives for 2^63 versions")
}

// Nobody else's version has changed, and nobody has fallen behind.
pub spec fn only_changed(process: Str, before: Fleet, after: Fleet) -> Bool {
  after.latest == before.latest
    and (not before.is_caught_up() or after.is_caught_up())
    and every other: Text {
      other == process or after.version_of(other) == before.version_of(other)
    }
}
