// A process keeps its name when it restarts, and messages from its earlier runs may still arrive.

import json
import staged { Coordinator, KeyRange, Token }
import ./helpers { add_index, advance_to, at_version, job_for, restored, token, with_email }

test "a repeated leave doesn't drop the next run" {
  var coordinator = with_email()
  first = coordinator.join("web-1").token
  coordinator.leave("web-1", first)
  second = coordinator.join("web-1").token
  expect second != first
  coordinator.leave("web-1", first)
  expect coordinator.version_of("web-1") == 1 and coordinator.token_of("web-1") == second

  coordinator = at_version(coordinator, add_index, 2)
  expect coordinator.advance() == :waiting_for_processes and coordinator.lagging() == ["web-1"]
}

test "an earlier run's report doesn't speak for the next run" {
  var coordinator = with_email()
  first = coordinator.join("web-1").token
  coordinator.leave("web-1", first)
  second = coordinator.join("web-1").token
  coordinator.leave("web-1", first)
  coordinator = at_version(coordinator, add_index, 2)

  expect coordinator.report_version("web-1", first, 2) fails :wrong_token("web-1")
  expect coordinator.lagging() == ["web-1"]
  coordinator.report_version("web-1", second, 2)
  expect coordinator.advance() == :published(3)
}

test "a process that lags can be evicted, but only with its own token" {
  var coordinator = with_email()
  a = coordinator.join("web-1").token
  b = coordinator.join("web-2").token
  coordinator.leave("web-1", b)
  expect coordinator.token_of("web-1") == a and coordinator.token_of("web-2") == b

  coordinator = at_version(coordinator, add_index, 2)
  coordinator.report_version("web-1", a, 2)
  expect coordinator.lagging() == ["web-2"] and coordinator.token_of("web-2") == b
  coordinator.leave("web-2", b)
  expect coordinator.token_of("web-2") is none and coordinator.advance() == :published(3)
}

test "a token isn't given again after a restore, even if nobody was joined" {
  var coordinator = with_email()
  first = coordinator.join("web-1").token
  expect coordinator.token_of("web-1") == first and coordinator.token_of("web-2") is none
  coordinator.leave("web-1", first)
  expect coordinator.token_of("web-1") is none

  coordinator = restored(coordinator)
  second = coordinator.join("web-1").token
  expect second != first
  coordinator.leave("web-1", first)
  expect coordinator.token_of("web-1") == second
}

// The last build without tokens wrote this.
const without_tokens = `{"status":"applying",`
  + `"fleet":{"latest":2,"current":["web-1"],"behind":["web-2"]},`
  + `"plan":{"entries":{"email":{"role":"kept","depends_on":[]},`
  + `"by_email":{"role":"added","depends_on":["email"]}},"dependents":{"email":["by_email"]}},`
  + `"phase":"deleting_new","previous":"unchanged",`
  + `"unverified":{"by_email":{"ranges":[{"start":""}]}},"unpurged":{}}`

test "each process in an earlier build's save gets a token that no later join gives" {
  var coordinator = json.decode<Coordinator>(without_tokens)
  expect coordinator.version_of("web-1") == 2 and coordinator.version_of("web-2") == 1
  a = token(coordinator, "web-1")
  b = token(coordinator, "web-2")

  coordinator.leave("web-2", b)
  joined = coordinator.join("web-2")
  expect joined.duties.version == 2 and Set.of([a, b, joined.token]).size == 3
  coordinator.leave("web-2", b)
  expect coordinator.token_of("web-2") == joined.token

  expect coordinator.advance() == :published(3)
  advance_to(edit coordinator, 4)
  expect coordinator.remaining_keys(job_for(coordinator, :backfill, "by_email")) == [KeyRange.all()]
}

// Build 55d764f wrote this, after w had joined, left, and joined again with a lease of 300.
const second_run = `{"status":"applying",`
  + `"fleet":{"latest":2,"current":[],"behind":["w"],"tokens":{"w":2},"next_token":3,`
  + `"time":0,"leases":{"w":{"length":300,"deadline":300}},"lease_count":1},`
  + `"plan":{"entries":{"email":{"role":"kept","depends_on":[]},`
  + `"by_email":{"role":"added","depends_on":["email"]}},"dependents":{"email":["by_email"]}},`
  + `"phase":"deleting_new","previous":"unchanged",`
  + `"unverified":{"by_email":{"ranges":[{"start":"","end":null}]}},"unpurged":{}}`

test "a second run keeps its token and its lease through an upgrade" {
  var coordinator = json.decode<Coordinator>(second_run)
  coordinator.leave("w", Token(1))
  expect coordinator.deadline_of("w") == 300 and coordinator.advance() == :waiting_for_processes

  advance_to(edit coordinator, 5)
  expect coordinator.stage("by_email") == :public
}
