// Reports many ranges of keys for one job, and fails if that takes more than seconds.

import random
import staged { Change, Coordinator, Element, Job, KeyRange }

const range_count = 1_000_000
const index_count = 100_000
const time_limit = 10s

fn main() {
  in_order = List.filled_by(range_count, n => u32(n))
  evens = in_order.filter(n => n % 2 == 0)
  odds = in_order.filter(n => n % 2 == 1)

  var coordinator = at_version_4([table], Change { add: [index(0)] })
  job = coordinator.jobs()[0]
  report(edit coordinator, job, evens, "the even ranges")
  if coordinator.remaining_keys(job).size != 500_001 { panic("each gap should be left") }
  report(edit coordinator, job, odds, "the odd ranges")
  expect_the_ends(coordinator, job, range_count)

  var shuffled = copy in_order, rng = random.new(1)
  rng.shuffle(edit shuffled)
  coordinator = at_version_4([table], Change { add: [index(0)] })
  report(edit coordinator, job, shuffled, "a random order")
  expect_the_ends(coordinator, job, range_count)

  schema = [table] + List.filled_by(index_count, n => index(n))
  coordinator = at_version_4(schema, Change { drop: schema.map(element => element.name) })
  for purge in coordinator.jobs() { coordinator.report_covered(purge, KeyRange.all()) }
  last = coordinator.jobs()[0]
  report(edit coordinator, last, in_order[..100_000], "a table after its indexes")
  expect_the_ends(coordinator, last, 100_000)
}

const table = Element { name: "table" }

fn index(n: Int) -> Element { Element { name: "index {n}", depends_on: ["table"] } }

fn at_version_4(schema: [Element], change: Change) -> Coordinator {
  var coordinator = Coordinator.new(schema)
  coordinator.begin(change)
  for _ in 2..=4 { _ = coordinator.advance() }
  coordinator
}

// Range n runs from the key n to the key n + 1.
fn report(edit coordinator: Coordinator, job: Job, order: [u32], label: Str) {
  start = Clock.monotonic()
  for n in order {
    coordinator.report_covered(job, KeyRange.between(n.be_bytes(), (n + 1).be_bytes()))
    if Clock.monotonic() - start > time_limit { panic("{label}: over {time_limit}") }
  }

  Console.print("{label}: {Clock.monotonic() - start}")
}

fn expect_the_ends(coordinator: Coordinator, job: Job, count: Int) {
  ends = [KeyRange.between([], [0, 0, 0, 0]), KeyRange.starting_at(u32(count).be_bytes())]
  if coordinator.remaining_keys(job) != ends { panic("only the two ends should be left") }
}
