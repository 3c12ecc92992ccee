// Takes a change through at a size that no real schema or fleet should reach.

import json
import staged { Change, Coordinator, Element, KeyRange }

const element_count = 100_000
const process_count = 100_000

fn main() {
  var coordinator = Coordinator.new([])
  for n in 0..process_count { _ = coordinator.join("process {n}") }

  chain = List.filled_by(element_count, n => Element {
    name: "link {n}",
    depends_on: if n + 1 < element_count { ["link {n + 1}"] } else { [] },
  })

  rounds =
    timed("planning a chain", () => coordinator.plan(Change { add: chain })[2].backfills.size)
  if rounds != element_count { panic("each link needs its own round") }

  table = Element { name: "table" }
  indexes = List.filled_by(element_count, n => Element { name: "index {n}", depends_on: ["table"] })
  coordinator.begin(Change { add: indexes + [table] })
  timed("adding", () => while coordinator.is_busy() { step(edit coordinator) })
  if coordinator.schema().size != element_count + 1 { panic("an element wasn't added") }

  coordinator.begin(Change { drop: coordinator.schema().map(element => element.name) })
  coordinator =
    timed("saving and restoring", () => json.decode<Coordinator>(json.encode(coordinator)))
  timed("dropping", () => while coordinator.is_busy() { step(edit coordinator) })
  if not coordinator.schema().is_empty() { panic("an element wasn't dropped") }
}

fn step(edit coordinator: Coordinator) {
  for process in coordinator.lagging() {
    token = coordinator.token_of(process) else panic("a process that lags has a token")
    coordinator.report_version(process, token, coordinator.version())
  }

  for job in coordinator.jobs() {
    if job.task == :validate {
      coordinator.report_valid(job)
    } else {
      coordinator.report_covered(job, KeyRange.all())
    }
  }

  _ = coordinator.duties(coordinator.version())
  _ = coordinator.advance()
}

fn timed<T, E>(label: Str, work: fn() -> T fails E) -> T fails E {
  start = Clock.monotonic()
  result = work()
  Console.print("{label}: {Clock.monotonic() - start}")
  result
}
