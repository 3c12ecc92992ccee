// A process keeps its name when it restarts, and messages from its earlier runs may still arrive.

import json
import staged { Coordinator }
import ./helpers { add_index, with_email }

test "a repeated leave doesn't drop the next run" {
  var coordinator = with_email()
  _ = coordinator.join("web-1")
  coordinator.leave("web-1")
  _ = coordinator.join("web-1")
  coordinator.leave("web-1")  // The first run's leave arrives again.
  expect coordinator.version_of("web-1") == 1

  coordinator.begin(add_index)
  expect coordinator.advance() == :published(2)
  expect coordinator.advance() == :waiting_for_processes and coordinator.lagging() == ["web-1"]
}

test "an earlier run's report doesn't speak for the next run" {
  var coordinator = with_email()
  _ = coordinator.join("web-1")
  coordinator.leave("web-1")
  _ = coordinator.join("web-1")
  coordinator.begin(add_index)
  expect coordinator.advance() == :published(2)

  expect not (coordinator.report_version("web-1", 2) succeeds)  // This is from the first run.
  expect coordinator.lagging() == ["web-1"]
}

test "a token isn't given again after a restore, even if nobody was joined" {
  var coordinator = with_email()
  first = coordinator.join("web-1").token
  expect coordinator.token_of("web-1") == first and coordinator.token_of("web-2") is none
  coordinator.leave("web-1")
  expect coordinator.token_of("web-1") is none

  coordinator = json.decode<Coordinator>(json.encode(coordinator))
  expect coordinator.join("web-1").token != first
}
