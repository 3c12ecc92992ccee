// A process keeps its name when it restarts, and messages from its earlier runs may still arrive.

import ./helpers { add_index, with_email }

test "a repeated leave doesn't drop the next run" {
  var coordinator = with_email()
  _ = coordinator.join("web-1")
  coordinator.leave("web-1")
  _ = coordinator.join("web-1")
  coordinator.leave("web-1")  // The first run's leave arrives again.
  expect coordinator.version_of("web-1") == 1

  coordinator.begin(add_index)
  expect coordinator.advance() == :published(2)
  expect coordinator.advance() == :waiting_for_processes and coordinator.lagging() == ["web-1"]
}

test "an earlier run's report doesn't speak for the next run" {
  var coordinator = with_email()
  _ = coordinator.join("web-1")
  coordinator.leave("web-1")
  _ = coordinator.join("web-1")
  coordinator.begin(add_index)
  expect coordinator.advance() == :published(2)

  expect not (coordinator.report_version("web-1", 2) succeeds)  // This is from the first run.
  expect coordinator.lagging() == ["web-1"]
}
