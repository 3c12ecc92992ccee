// Renewals that change a lease's length.

import json
import staged { Coordinator, Expired, LeaseError, ProcessError, Renewed, Token }
import ./helpers { add_index, at_version, joined_at, restored, with_email }

// Gives a time that has to drop nobody.
fn wait_until(edit coordinator: Coordinator, time: Int) {
  expect coordinator.report_time(time).is_empty()
}

test "a longer length counts for later renewals too, and the process keeps its token" {
  var coordinator = with_email()
  wait_until(edit coordinator, 100)
  token = coordinator.join_with_lease("web-1", 30).token
  wait_until(edit coordinator, 110)
  expect coordinator.renew("web-1", token, 1, length: 300) == Renewed { deadline: 410, version: 1 }
  wait_until(edit coordinator, 130)
  wait_until(edit coordinator, 200)
  expect coordinator.renew("web-1", token, 1).deadline == 500
  wait_until(edit coordinator, 499)
  expect coordinator.report_time(500) == [Expired { process: "web-1", token }]
}

test "with a shorter length, a crash holds a change up less" {
  var (coordinator, w) = joined_at(0, length: 300)
  wait_until(edit coordinator, 290)
  expect coordinator.renew("w", w, 1, length: 30).deadline == 320
  wait_until(edit coordinator, 300)
  expect coordinator.renew("w", w, 1).deadline == 330

  coordinator = at_version(coordinator, add_index, 2)
  expect coordinator.longest_wait() == :over_by(330)
  expect coordinator.report_time(330) == [Expired { process: "w", token: w }]
  expect coordinator.advance() == :published(3)
}

test "a length that comes with the version before is forgotten" {
  var (coordinator, w) = joined_at(100, length: 30)
  coordinator = at_version(coordinator, add_index, 2)
  wait_until(edit coordinator, 110)
  length = each(300, 1, Int.max_value())
  expect coordinator.renew("w", w, 1, length) == Renewed { deadline: 130, version: 2 }
  expect coordinator.longest_wait() == :over_by(130)
  wait_until(edit coordinator, 120)
  expect coordinator.renew("w", w, 2).deadline == 150

  expect coordinator.advance() == :published(3)
  expect coordinator.renew("w", w, 3, length: 300) == Renewed { deadline: 420, version: 3 }
  expect coordinator.lagging().is_empty()
}

test "a refused renewal changes nothing" {
  var (coordinator, w) = joined_at(100, length: 30)
  d = coordinator.join("d").token
  coordinator = at_version(coordinator, add_index, 2)
  before = json.encode(coordinator)
  expect coordinator.renew("w", w, 2, length: 0) fails LeaseError.too_short(0)
  expect coordinator.renew("w", w, 2, length: -1) fails LeaseError.too_short(-1)
  expect coordinator.renew("w", w, 2, length: 9223372036854775807) fails LeaseError.too_long(_)
  expect coordinator.renew("w", w, 1, length: 0) fails LeaseError.too_short(0)
  expect coordinator.renew("w", w, 3, length: 60) fails ProcessError.unpublished_version(3)
  expect coordinator.renew("w", d, 2, length: 60) fails ProcessError.wrong_token("w")
  expect coordinator.renew("d", d, 2, length: 60) fails LeaseError.no_lease("d")

  expect json.encode(coordinator) == before and coordinator.lagging() == ["w", "d"]
  expect coordinator.deadline_of("w") == 130 and coordinator.deadline_of("d") is none
  wait_until(edit coordinator, 110)
  expect coordinator.renew("w", w, 2).deadline == 140
}

test "a new length outlasts a restore, but not its run" {
  var coordinator = with_email()
  a = coordinator.join_with_lease("a", 10).token
  b = coordinator.join_with_lease("b", 10).token
  wait_until(edit coordinator, 5)
  expect coordinator.renew("a", a, 1, length: 100).deadline == 105
  coordinator = restored(coordinator)
  expect coordinator.report_time(10) == [Expired { process: "b", token: b }]
  expect coordinator.renew("a", a, 1).deadline == 110

  coordinator.leave("a", a)
  again = coordinator.join_with_lease("a", 10)
  expect again.deadline == 20
  wait_until(edit coordinator, 15)
  expect coordinator.renew("a", again.token, 1).deadline == 25
}

// At time 0, w is told deadline 300. At time 10 it asks for a length of 30.
fn shortened_early() -> (Coordinator, Token) {
  var (coordinator, w) = joined_at(0, length: 300)
  wait_until(edit coordinator, 10)
  expect coordinator.renew("w", w, 1, length: 30) == Renewed { deadline: 300, version: 1 }
  (coordinator, w)
}

test "a shorter length doesn't take back a deadline that the process was told" {
  var (coordinator, w) = shortened_early()
  if each(false, true) { coordinator = restored(coordinator) }
  coordinator = at_version(coordinator, add_index, 2)
  expect coordinator.longest_wait() == :over_by(300)
  wait_until(edit coordinator, 299)
  expect coordinator.advance() == :waiting_for_processes
  expect coordinator.report_time(300) == [Expired { process: "w", token: w }]
}

test "a shorter length is remembered, and takes over once it reaches the deadline" {
  var (coordinator, w) = shortened_early()
  if each(false, true) { coordinator = restored(coordinator) }
  for (time, deadline) in [(20, 300), (269, 300), (270, 300), (271, 301), (300, 330)] {
    wait_until(edit coordinator, time)
    expect coordinator.renew("w", w, 1).deadline == deadline
  }
}

test "another length replaces one that's waiting" {
  var (coordinator, w) = shortened_early()
  (length, first, second) = each((5, 300, 300), (100, 300, 390), (290, 300, 580), (400, 410, 690))
  expect coordinator.renew("w", w, 1, length).deadline == first
  wait_until(edit coordinator, 290)
  expect coordinator.renew("w", w, 1).deadline == second
}

test "a renewal whose length has to wait is still a report" {
  var (coordinator, w) = joined_at(0, length: Int.max_value())
  coordinator = at_version(coordinator, add_index, 2)
  wait_until(edit coordinator, 10)
  expect coordinator.renew("w", w, 2, length: 30).deadline == Int.max_value()
  expect coordinator.advance() == :published(3)
}

test "a delayed renewal puts an earlier, longer length back" {
  var (coordinator, w) = joined_at(0, length: 30)
  wait_until(edit coordinator, 10)
  expect coordinator.renew("w", w, 1, length: 20).deadline == 30

  // w sent this one before it asked for 20.
  wait_until(edit coordinator, 15)
  expect coordinator.renew("w", w, 1, length: 300).deadline == 315
  wait_until(edit coordinator, 20)
  expect coordinator.renew("w", w, 1).deadline == 320
}
