// Processes that hold leases, and are dropped when those run out.

import json
import staged {
  Change, Coordinator, Expired, Job, KeyRange, LeaseError, ProcessError, Renewed, Token,
}
import ./helpers { add_index, at_version, joined_at, restored, with_email }

test "a process is dropped at its deadline, even with no change in progress" {
  var coordinator = with_email()
  expect coordinator.time() == 0 and coordinator.report_time(100).is_empty()
  joined = coordinator.join_with_lease("w", 30)
  expect joined.deadline == 130 and joined.duties == coordinator.duties(1)
  expect coordinator.report_time(129).is_empty() and coordinator.deadline_of("w") == 130

  expect coordinator.report_time(130) == [Expired { process: "w", token: joined.token }]
  expect coordinator.token_of("w") is none and coordinator.deadline_of("w") is none
  expect coordinator.version() == 1 and coordinator.report_time(130).is_empty()
}

test "an earlier time does nothing" {
  var coordinator = with_email()
  _ = coordinator.report_time(100)
  _ = coordinator.join_with_lease("w", 1)
  before = json.encode(coordinator)
  expect coordinator.report_time(each(100, 99, 0, -1, Int.min_value())).is_empty()
  expect json.encode(coordinator) == before
}

test "a run that has left takes its lease with it" {
  var coordinator = with_email()
  coordinator.leave("w", coordinator.join_with_lease("w", 5).token)
  second = coordinator.join("w").token
  expect coordinator.report_time(Int.max_value()).is_empty()
  expect coordinator.token_of("w") == second
}

test "a refused join changes nothing" {
  var coordinator = with_email()
  _ = coordinator.report_time(10)
  _ = coordinator.join("ann")
  _ = coordinator.join_with_lease("bo", 5)
  before = json.encode(coordinator)
  expect coordinator.join_with_lease(each("ann", "bo"), 9) fails :already_joined(_)
  expect coordinator.join("bo") fails :already_joined("bo")
  expect coordinator.join_with_lease("cy", 0) fails :too_short(0)
  expect coordinator.join_with_lease("cy", Int.max_value() - 9) fails :too_long(_)
  expect json.encode(coordinator) == before
}

test "a lease may end at the last time that there is" {
  var coordinator = with_email()
  expect coordinator.join_with_lease("w", Int.max_value()).deadline == Int.max_value()
  coordinator = restored(coordinator)
  expect coordinator.report_time(Int.max_value() - 1).is_empty()
  expect coordinator.report_time(Int.max_value()).size == 1
  expect coordinator.join_with_lease("w", 1) fails :too_long(1)
}

// Takes web-1 to version 2 of the change, while web-2 stays silent until it's dropped. Returns
// their tokens too.
fn after_a_crash() -> (Coordinator, Token, Token) {
  var coordinator = with_email()
  _ = coordinator.report_time(100)
  first = coordinator.join_with_lease("web-1", 30)
  second = coordinator.join_with_lease("web-2", 30)
  expect first.deadline == 130 and second.deadline == 130
  expect coordinator.longest_wait() == :nobody_lags
  coordinator.begin(add_index)
  expect coordinator.advance() == :published(2) and coordinator.longest_wait() == :over_by(130)

  _ = coordinator.report_time(110)
  expect coordinator.renew("web-1", first.token, 2) == Renewed { deadline: 140, version: 2 }
  expect coordinator.longest_wait() == :over_by(130)
  expect coordinator.report_time(129).is_empty() and coordinator.advance() == :waiting_for_processes
  expect coordinator.report_time(130) == [Expired { process: "web-2", token: second.token }]
  expect coordinator.version() == 2
  (coordinator, first.token, second.token)
}

test "a crashed process holds a change up only until its deadline" {
  var coordinator = after_a_crash().0
  expect coordinator.advance() == :published(3) and coordinator.longest_wait() == :over_by(140)
}

// Goes on to version 3, which web-1 is slow to take up.
fn after_a_slow_upgrade() -> (Coordinator, Token, Token) {
  (crashed, first, second) = after_a_crash()
  var coordinator = crashed
  expect coordinator.advance() == :published(3)
  _ = coordinator.report_time(135)
  expect coordinator.renew("web-1", first, 2) == Renewed { deadline: 140, version: 3 }
  expect coordinator.renew("web-1", first, 1) fails ProcessError.outdated_version(1)
  expect coordinator.renew("web-1", first, 4) fails ProcessError.unpublished_version(4)

  _ = coordinator.report_time(139)
  coordinator.report_version("web-1", first, 3)
  expect coordinator.longest_wait() == :nobody_lags and coordinator.deadline_of("web-1") == 140
  expect coordinator.renew("web-1", first, 3) == Renewed { deadline: 169, version: 3 }
  (coordinator, first, second)
}

test "only a renewal with the latest version moves a deadline" {
  expect after_a_slow_upgrade().0.deadline_of("web-1") == 169
}

test "a dropped process can't renew, and its name starts afresh" {
  (upgraded, first, dropped) = after_a_slow_upgrade()
  var coordinator = upgraded
  expect coordinator.renew("web-2", dropped, 3) fails ProcessError.not_joined("web-2")
  joined = coordinator.join_with_lease("web-2", 10)
  expect joined.duties.version == 3 and joined.deadline == 149
  expect joined.token != dropped and joined.token != first
  expect coordinator.report_time(50).is_empty() and coordinator.time() == 139

  _ = coordinator.report_time(145)
  expect coordinator.renew("web-2", dropped, 3) fails ProcessError.wrong_token("web-2")
  coordinator.leave("web-2", dropped)
  expect coordinator.deadline_of("web-2") == 149

  coordinator.leave("web-2", joined.token)
  _ = coordinator.join("web-2")
  expect coordinator.report_time(200) == [Expired { process: "web-1", token: first }]
}

test "time never drops a process that has no lease" {
  var coordinator = with_email()
  for (process, length) in [("c", 5), ("b", 9), ("a", 9)] {
    _ = coordinator.join_with_lease(process, length)
  }

  d = coordinator.join("d").token
  coordinator = at_version(coordinator, add_index, 2)
  expect coordinator.longest_wait() == :lagging_without_lease
  expect coordinator.report_time(1000).map(expired => expired.process) == ["c", "a", "b"]
  expect coordinator.deadline_of("d") is none

  expect coordinator.renew("d", d, 2) fails LeaseError.no_lease("d")
  expect coordinator.lagging() == ["d"]
  coordinator.report_version("d", d, 2)
  expect coordinator.advance() == :published(3)
}

test "the wait is for the last deadline of those that lag, and of no others" {
  var coordinator = with_email()
  for (process, length) in [("a", 5), ("b", 9), ("c", 7)] {
    _ = coordinator.join_with_lease(process, length)
  }

  coordinator = at_version(coordinator, add_index, 2)
  _ = coordinator.join_with_lease("later", 50)
  _ = coordinator.join("unleased")
  expect coordinator.longest_wait() == :over_by(9)
}

test "a renewal whose deadline can't be held isn't a report either" {
  var coordinator = with_email()
  w = coordinator.join_with_lease("w", Int.max_value()).token
  coordinator.begin(add_index)
  expect coordinator.advance() == :published(2) and coordinator.report_time(1).is_empty()
  before = json.encode(coordinator)
  expect coordinator.renew("w", w, 2) fails LeaseError.too_long(_)
  expect coordinator.renew("w", w, 1) == Renewed { deadline: Int.max_value(), version: 2 }
  expect json.encode(coordinator) == before
}

test "a purge opens when the last process that writes the element runs out" {
  var (coordinator, w) = joined_at(0, length: 10)
  coordinator = at_version(coordinator, Change { drop: ["email"] }, 3)
  expect coordinator.renew("w", w, 3).deadline == 10
  expect coordinator.advance() == :published(4) and coordinator.jobs().is_empty()
  expect coordinator.report_time(9).is_empty() and coordinator.jobs().is_empty()

  expect coordinator.report_time(10) == [Expired { process: "w", token: w }]
  expect coordinator.jobs() == [Job { task: :purge, element: "email", version: 4 }]
  expect coordinator.duties(3) fails :outdated_version(3)
}

test "work that a dropped process reported still counts" {
  var (coordinator, w) = joined_at(0, length: 10)
  coordinator = at_version(coordinator, add_index, 4)
  expect coordinator.renew("w", w, 4).deadline == 10
  backfill = Job { task: :backfill, element: "by_email", version: 4 }
  coordinator.report_covered(backfill, KeyRange.between("", "m"))
  expect coordinator.report_time(10) == [Expired { process: "w", token: w }]
  expect coordinator.status == :applying
  expect coordinator.remaining_keys(backfill) == [KeyRange.starting_at("m")]

  for length in [0, -1, 9223372036854775807] {
    expect not (coordinator.join_with_lease("w", length) succeeds)
    expect coordinator.token_of("w") is none
  }

  expect coordinator.join("w") succeeds
}

test "a lease is renewed and runs out after a restore" {
  var coordinator = with_email()
  _ = coordinator.report_time(100)
  first = coordinator.join_with_lease("web-1", 30).token
  _ = coordinator.join("web-2")
  _ = coordinator.report_time(120)
  coordinator = restored(coordinator)
  expect coordinator.time() == 120
  expect coordinator.deadline_of("web-1") == 130 and coordinator.deadline_of("web-2") is none
  expect coordinator.renew("web-1", first, 1).deadline == 150

  coordinator = restored(coordinator)
  expect coordinator.report_time(149).is_empty()
  expect coordinator.report_time(150) == [Expired { process: "web-1", token: first }]
}

test "after a time that's far too large, a crashed process is waited for until it leaves" {
  var coordinator = with_email()
  for time in [1_800_000_000, 1_800_000_000_000] { _ = coordinator.report_time(time) }
  w = coordinator.join_with_lease("w", 30)
  expect w.deadline == 1_800_000_000_030

  coordinator = at_version(coordinator, add_index, 2)
  expect coordinator.report_time(1_900_000_000).is_empty()
  expect coordinator.time() == 1_800_000_000_000 and coordinator.advance() == :waiting_for_processes
  coordinator.leave("w", w.token)
  expect coordinator.advance() == :published(3)
}
