// A process keeps its name when it restarts, and messages from its earlier runs may still arrive.

import ./helpers { add_index, at_version, restored, with_email }

test "a repeated leave doesn't drop the next run" {
  var coordinator = with_email()
  first = coordinator.join("web-1").token
  coordinator.leave("web-1", first)
  second = coordinator.join("web-1").token
  expect second != first
  coordinator.leave("web-1", first)
  expect coordinator.version_of("web-1") == 1 and coordinator.token_of("web-1") == second

  coordinator = at_version(coordinator, add_index, 2)
  expect coordinator.advance() == :waiting_for_processes and coordinator.lagging() == ["web-1"]
}

test "an earlier run's report doesn't speak for the next run" {
  var coordinator = with_email()
  first = coordinator.join("web-1").token
  coordinator.leave("web-1", first)
  second = coordinator.join("web-1").token
  coordinator.leave("web-1", first)
  coordinator = at_version(coordinator, add_index, 2)

  expect coordinator.report_version("web-1", first, 2) fails :wrong_token("web-1")
  expect coordinator.lagging() == ["web-1"]
  coordinator.report_version("web-1", second, 2)
  expect coordinator.advance() == :published(3)
}

test "a process that lags can be evicted, but only with its own token" {
  var coordinator = with_email()
  a = coordinator.join("web-1").token
  b = coordinator.join("web-2").token
  coordinator.leave("web-1", b)
  expect coordinator.token_of("web-1") == a and coordinator.token_of("web-2") == b

  coordinator = at_version(coordinator, add_index, 2)
  coordinator.report_version("web-1", a, 2)
  expect coordinator.lagging() == ["web-2"] and coordinator.token_of("web-2") == b
  coordinator.leave("web-2", b)
  expect coordinator.token_of("web-2") is none and coordinator.advance() == :published(3)
}

test "a token isn't given again after a restore, even if nobody was joined" {
  var coordinator = with_email()
  first = coordinator.join("web-1").token
  expect coordinator.token_of("web-1") == first and coordinator.token_of("web-2") is none
  coordinator.leave("web-1", first)
  expect coordinator.token_of("web-1") is none

  coordinator = restored(coordinator)
  second = coordinator.join("web-1").token
  expect second != first
  coordinator.leave("web-1", first)
  expect coordinator.token_of("web-1") == second
}
