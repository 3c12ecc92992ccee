// The words that each refused call is explained in.

import staged { Change, Coordinator, Element, KeyRange }
import ./helpers { add_email, at_version, drop_fax, job_for, schema, token, with_fax }

// Returns the message that a call is refused with, or none if it's accepted.
fn refusal<T, E: Shown>(call: fn() -> T fails E) -> Text? {
  _ = call() catch e { return "{e}" }
  none
}

test "a refused change says what was wrong" {
  var coordinator = Coordinator.new(schema)
  cycle: List<Element> = [
    Element { name: "a", depends_on: ["b"] },
    Element { name: "b", depends_on: ["a"] },
  ]

  (change, message) = each(
    (Change { drop: ["fax"] }, "by_fax depends on fax, which would be missing"),
    (Change { drop: ["telex"] }, "there's no element called telex to drop"),
    (Change { add: schema }, "there's already an element called fax"),
    (Change { add: cycle }, "these elements depend on each other: a, b"),
  )

  expect refusal(() => coordinator.plan(change)) == message
  expect refusal(() => coordinator.begin(change)) == message
}

test "a refused process is told what was wrong" {
  var coordinator = at_version(with_fax(), add_email, 3)
  ann = token(coordinator, "ann")
  expect refusal(() => coordinator.join("bo")) == "process bo has already joined"
  expect refusal(() => coordinator.report_version("cy", ann, 3))
    == "process cy hasn't joined, or has left"
  expect refusal(() => coordinator.report_version("bo", ann, 3))
    == "that token isn't the one that process bo now holds"
  expect refusal(() => coordinator.report_version("bo", token(coordinator, "bo"), 4))
    == "version 4 hasn't been published"
  expect refusal(() => coordinator.duties(1)) == "version 1 is out of date"
}

test "a refused lease says what was wrong" {
  var coordinator = at_version(with_fax(), add_email, 3)
  ann = token(coordinator, "ann")
  _ = coordinator.report_time(1)
  expect refusal(() => coordinator.join_with_lease("cy", 0))
    == "a lease of 0 is too short, since the least is 1"
  expect refusal(() => coordinator.join_with_lease("cy", Int.max_value()))
    == "a lease of 9223372036854775807 would end at a time that's too large to hold"
  expect refusal(() => coordinator.renew("ann", ann, 3)) == "process ann has no lease to renew"
  expect refusal(() => coordinator.renew("cy", ann, 3)) == "process cy hasn't joined, or has left"
}

test "a refused job says what was wrong" {
  var coordinator = at_version(with_fax(), add_email, 4)
  expect refusal(() => coordinator.remaining_keys(job_for(coordinator, :purge, "fax")))
    == "the job to purge fax at version 4 is over, or can't start yet"

  coordinator.report_covered(job_for(coordinator, :backfill, "email"), KeyRange.all())
  expect refusal(() => coordinator.remaining_keys(job_for(coordinator, :validate, "email")))
    == "the job to validate email at version 4 needs another kind of report"
}

test "a call at the wrong time says what was wrong" {
  var idle = Coordinator.new(schema), switched = at_version(with_fax(), add_email, 5)
  expect refusal(() => idle.roll_back()) == "there's no change in progress to roll back"
  expect refusal(() => switched.roll_back())
    == "the change has gone too far to roll back without losing data"
  expect refusal(() => switched.plan(drop_fax)) == "another change is still in progress"
}
