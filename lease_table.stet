// The table in which a fleet keeps the time, and the leases that haven't run out by then.

import json { Json }
import sorted { SortedMap }

// A whole number, in the caller's own unit.
pub type Time = Int where it >= 0

pub data Lease is Json { length: Length, deadline: Time }

pub type Length = steady(Int) | shortening(Shortening)

// A steady length is a plain number, as it was before lengths could change. No field is optional,
// so a save that has lost one is refused.
pub Length is Json { tag = :untagged }

// A renewal has asked for `next`, which doesn't yet reach the deadline that `current` set.
pub data Shortening { current: Int, next: Int } where 1 <= next < current

// Returns the length that set the deadline.
pub fn Length.current(self) -> Int {
  match self {
    :steady(length) => length
    :shortening(lengths) => lengths.current
  }
}

// Returns the length for a renewal that gives none.
pub fn Length.next(self) -> Int {
  match self {
    :steady(length) => length
    :shortening(lengths) => lengths.next
  }
}

// Whether the lease isn't over yet, and has no more left than its length.
pub fn Lease.is_running_at(self, time: Time) -> Bool { 0 < @deadline - time <= @length.current() }

pub type LeaseError = too_short(Int) | too_long(Int) | no_lease(Text)

LeaseError is Shown {
  fn text(self) -> Text {
    match self {
      :too_short(length) => "a lease of {length} is too short, since the least is 1"
      :too_long(length) => "a lease of {length} would end at a time that's too large to hold"
      :no_lease(process) => "process {process} has no lease to renew"
    }
  }
}

pub type Leases {
  pub readonly time: Time,
  pub readonly held: Map<Text, Lease>,
  // The same leases in the order that they run out, so that giving the time needn't search them.
  by_deadline: SortedMap<(Int, Text), ()>,
}
  claim every _, lease in @held { lease.is_running_at(@time) }
  claim @by_deadline.is_valid()
  claim every process, lease in @held { @by_deadline.has((lease.deadline, process)) }
  claim every entry in @by_deadline.entries() { @held.get(entry.key.1)?.deadline == entry.key.0 }

pub fn Leases.new(time: Time) -> Leases {
  Leases { time, held: Map(), by_deadline: SortedMap.new() }
}

// Returns none if a lease is over, or has more left than its length.
pub fn Leases.of(time: Time, held: Map<Text, Lease>) -> Leases? {
  var leases = Leases.new(time)
  for process, lease in held {
    if not lease.is_running_at(time) { return none }
    leases.grant(process, lease)
  }

  leases
}

pub fn check_length(length: Int) fails LeaseError {
  if length < 1 { fail :too_short(length) }
}

// Returns a lease that begins now, and which nobody holds yet.
pub fn Leases.offer(self, length: Int) -> Lease fails LeaseError {
  check_length(length)
  Lease { length: :steady(length), deadline: @time.checked_add(length) else fail :too_long(length) }
}

// Returns the lease that would follow this one. It never ends sooner, since a process that misses
// the answer works on until the deadline that it was told before.
pub fn Leases.offer_after(self, lease: Lease, length: Int) -> Lease fails LeaseError {
  proved require lease.is_running_at(@time)

  offered = @offer(length)
  if offered.deadline >= lease.deadline { return offered }
  lengths = Shortening { current: lease.length.current(), next: length }
  Lease { length: :shortening(lengths), deadline: lease.deadline }
}

// Gives the process this lease, in place of any that it had.
pub fn Leases.grant(edit self, process: Str, lease: Lease) {
  proved require lease.is_running_at(@time)

  @end(process)
  @held[process] = lease
  _ = @by_deadline.put((lease.deadline, process), ())
}

pub fn Leases.end(edit self, process: Str) {
  lease = @held.swap_remove(process) else return
  _ = @by_deadline.remove((lease.deadline, process))
}

// Returns the process whose lease runs out first, if that's by this time. A tie goes by name.
pub fn Leases.first_due(self, time: Int) -> Text? {
  claim if result is some(first) {
    @held.get(first) is some(due) and due.deadline <= time and every other, lease in @held {
      other == first
        or due.deadline < lease.deadline
        or (due.deadline == lease.deadline and first < other)
    }
  } else {
    every _, lease in @held { time < lease.deadline }
  }

  (deadline, process) = (try @by_deadline.first()).key
  if deadline <= time { process } else { none }
}

// An earlier time does nothing.
pub fn Leases.move_to(edit self, time: Int) {
  proved require every _, lease in @held { time < lease.deadline }

  @time = max(@time, time)
}
