// Keeps a large fleet's leases going through a change, and then lets them all run out.

import json
import staged { Change, Coordinator, Element }

const process_count = 100_000
const renewal_count = 1_000_000

// Each process renews once in every `process_count` units of time.
const length = process_count + 1

fn main() {
  Console.print("with one length")
  run(changes_lengths: false)
  Console.print("with a new length in each renewal")
  run(changes_lengths: true)
}

fn run(changes_lengths: Bool) {
  var coordinator = Coordinator.new([])
  names = List.filled_by(process_count, n => "process {n}")
  tokens = names.map(name => coordinator.join_with_lease(name, length).token)
  coordinator.begin(Change { add: [Element { name: "index" }] })

  start = Clock.monotonic()
  for time in 0..renewal_count {
    if not coordinator.report_time(time).is_empty() { panic("no lease should have run out") }
    n = time % process_count
    (asked, deadline) = renewal_at(time, changes_lengths)
    renewed = coordinator.renew(names[n], tokens[n], coordinator.version(), length: asked)
    if renewed.deadline != deadline { panic("a renewal was told the wrong deadline") }
    if n == process_count - 1 { _ = coordinator.advance() }
  }

  took = Clock.monotonic() - start
  Console.print("renewing: {took}")
  if took > 60s { panic("a million renewals should take seconds") }
  if coordinator.version() != 4 { panic("the change should have got to its backfill") }

  coordinator = json.decode<Coordinator>(json.encode(coordinator))
  coordinator.roll_back()
  _ = coordinator.advance()
  :over_by(end) = coordinator.longest_wait() else panic("every process should lag")
  if coordinator.report_time(end).map(run => run.process) != names {
    panic("every lease should have run out, in order")
  }

  Console.print("restoring and running out: {Clock.monotonic() - start - took}")
}

// Returns the length to ask for, and the deadline to expect. Long and short rounds take turns, and
// a short length doesn't reach the deadline from the round before.
fn renewal_at(time: Int, changes_lengths: Bool) -> (Int?, Int) {
  if not changes_lengths { return (none, time + length) }
  long = 3 * length
  if time / process_count % 2 == 0 { return (long, time + long) }
  (length, time - process_count + long)
}
