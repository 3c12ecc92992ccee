// Processes that hold leases, and are dropped when those run out.

import json
import staged {
  Change, Coordinator, Expired, Job, JoinedWithLease, KeyRange, LeaseError, Renewed, Token,
}
import ./helpers { add_index, with_email }

test "a process is dropped at its deadline, even with no change in progress" {
  var coordinator = with_email()
  expect coordinator.time() == 0 and coordinator.report_time(100).is_empty()
  joined = coordinator.join_with_lease("w", 30)
  expect joined.deadline == 130 and joined.duties == coordinator.duties(1)
  expect coordinator.report_time(129).is_empty() and coordinator.deadline_of("w") == 130

  expect coordinator.report_time(130) == [Expired { process: "w", token: joined.token }]
  expect coordinator.token_of("w") is none and coordinator.deadline_of("w") is none
  expect coordinator.version() == 1 and coordinator.report_time(130).is_empty()
}

test "an earlier time does nothing" {
  var coordinator = with_email()
  _ = coordinator.report_time(100)
  _ = coordinator.join_with_lease("w", 1)
  before = json.encode(coordinator)
  expect coordinator.report_time(each(100, 99, 0, -1, Int.min_value())).is_empty()
  expect json.encode(coordinator) == before
}

test "a run that has left takes its lease with it" {
  var coordinator = with_email()
  coordinator.leave("w", coordinator.join_with_lease("w", 5).token)
  second = coordinator.join("w").token
  expect coordinator.report_time(Int.max_value()).is_empty()
  expect coordinator.token_of("w") == second
}

test "a refused join changes nothing" {
  var coordinator = with_email()
  _ = coordinator.report_time(10)
  _ = coordinator.join("ann")
  _ = coordinator.join_with_lease("bo", 5)
  before = json.encode(coordinator)
  expect coordinator.join_with_lease(each("ann", "bo"), 9) fails :already_joined(_)
  expect coordinator.join("bo") fails :already_joined("bo")
  expect coordinator.join_with_lease("cy", 0) fails :too_short(0)
  expect coordinator.join_with_lease("cy", Int.max_value() - 9) fails :too_long(_)
  expect json.encode(coordinator) == before
}

test "a lease may end at the last time that there is" {
  var coordinator = with_email()
  expect coordinator.join_with_lease("w", Int.max_value()).deadline == Int.max_value()
  coordinator = restored(coordinator)
  expect coordinator.report_time(Int.max_value() - 1).is_empty()
  expect coordinator.report_time(Int.max_value()).size == 1
  expect coordinator.join_with_lease("w", 1) fails :too_long(1)
}

test "the answer to a join can be sent, but not without its deadline" {
  var coordinator = with_email()
  joined = coordinator.join_with_lease("w", 30)
  sent = json.encode(joined)
  expect json.decode<JoinedWithLease>(sent) == joined
  expect json.try_decode<JoinedWithLease>(sent.replace(`,"deadline":30`, "")) is none
}

test "a renewal whose deadline can't be held isn't a report either" {
  var coordinator = with_email()
  w = coordinator.join_with_lease("w", Int.max_value()).token
  coordinator.begin(add_index)
  expect coordinator.advance() == :published(2) and coordinator.report_time(1).is_empty()
  before = json.encode(coordinator)
  expect coordinator.renew("w", w, 2) fails LeaseError.too_long(_)
  expect coordinator.renew("w", w, 1) == Renewed { deadline: Int.max_value(), version: 2 }
  expect json.encode(coordinator) == before
}

test "the answer to a renewal can be sent, but not without one of its fields" {
  sent = `{"deadline":140,"version":2}`
  expect json.encode(Renewed { deadline: 140, version: 2 }) == sent
  expect json.decode<Renewed>(sent) == Renewed { deadline: 140, version: 2 }
  expect json.try_decode<Renewed>(sent.replace(each("deadline", "version"), "other")) is none
}

// At time 0, w joins with a lease of 10. It renews with each version up to this one.
fn renewing_through(change: Change, last: Int) -> (Coordinator, Token) {
  var coordinator = with_email()
  w = coordinator.join_with_lease("w", 10).token
  coordinator.begin(change)
  for version in 2..=last {
    expect coordinator.advance() == :published(version)
    expect coordinator.renew("w", w, version).deadline == 10
  }

  (coordinator, w)
}

test "a purge opens when the last process that writes the element runs out" {
  (renewed, w) = renewing_through(Change { drop: ["email"] }, 3)
  var coordinator = renewed
  expect coordinator.advance() == :published(4) and coordinator.jobs().is_empty()
  expect coordinator.report_time(9).is_empty() and coordinator.jobs().is_empty()

  expect coordinator.report_time(10) == [Expired { process: "w", token: w }]
  expect coordinator.jobs() == [Job { task: :purge, element: "email", version: 4 }]
  expect coordinator.duties(3) fails :outdated_version(3)
}

test "work that a dropped process reported still counts" {
  (renewed, w) = renewing_through(add_index, 4)
  var coordinator = renewed
  backfill = Job { task: :backfill, element: "by_email", version: 4 }
  coordinator.report_covered(backfill, KeyRange.between("", "m"))
  expect coordinator.report_time(10) == [Expired { process: "w", token: w }]
  expect coordinator.status == :applying
  expect coordinator.remaining_keys(backfill) == [KeyRange.starting_at("m")]

  for length in [0, -1, 9223372036854775807] {
    expect not (coordinator.join_with_lease("w", length) succeeds)
    expect coordinator.token_of("w") is none
  }

  expect coordinator.join("w") succeeds
}

fn restored(coordinator: Coordinator) -> Coordinator {
  json.decode<Coordinator>(json.encode(coordinator))
}

test "a lease is renewed and runs out after a restore" {
  var coordinator = with_email()
  _ = coordinator.report_time(100)
  first = coordinator.join_with_lease("web-1", 30).token
  _ = coordinator.join("web-2")
  _ = coordinator.report_time(120)
  coordinator = restored(coordinator)
  expect coordinator.time() == 120
  expect coordinator.deadline_of("web-1") == 130 and coordinator.deadline_of("web-2") is none
  expect coordinator.renew("web-1", first, 1).deadline == 150

  coordinator = restored(coordinator)
  expect coordinator.report_time(149).is_empty()
  expect coordinator.report_time(150) == [Expired { process: "web-1", token: first }]
}

// The last build without leases wrote this.
const without_leases = `{"status":"applying","fleet":{"latest":2,"current":["web-1"],`
  + `"behind":["web-2"],"tokens":{"web-1":1,"web-2":2},"next_token":3},`
  + `"plan":{"entries":{"email":{"role":"kept","depends_on":[]},`
  + `"by_email":{"role":"added","depends_on":["email"]}},"dependents":{"email":["by_email"]}},`
  + `"phase":"deleting_new","previous":"unchanged",`
  + `"unverified":{"by_email":{"ranges":[{"start":"","end":null}]}},"unpurged":{}}`

test "an earlier build's save restores at time 0, with no leases" {
  var coordinator = json.decode<Coordinator>(without_leases)
  expect coordinator.time() == 0
  expect coordinator.report_time(1_000_000).is_empty() and coordinator.lagging() == ["web-2"]

  coordinator.leave("web-2", Token(2))
  joined = coordinator.join_with_lease("web-2", 30)
  expect joined.duties.version == 2 and joined.deadline == 1_000_030
  expect coordinator.advance() == :published(3)
}
