// Reports many ranges of keys for one job, and fails if that takes more than seconds. It mustn't
// matter what order they come in, or how many other elements the job had to wait for.

import json
import random
import staged { Change, Coordinator, Element, Job, KeyRange, Task }

const range_count = 1_000_000
const other_count = 100_000
const time_limit = 10s

fn main() {
  in_order = List.filled_by(range_count, n => u32(n))
  evens = in_order.filter(n => n % 2 == 0)
  odds = in_order.filter(n => n % 2 == 1)
  var shuffled = copy in_order, rng = random.new(1)
  rng.shuffle(edit shuffled)

  var coordinator = at_version_4([], Change { add: [Element { name: "table" }] })
  job = coordinator.jobs()[0]
  report(edit coordinator, job, evens, "the even ranges")
  if coordinator.remaining_keys(job).size != 500_001 { panic("each gap should be left") }
  if json.decode<Coordinator>(json.encode(coordinator)) != coordinator {
    panic("a save should keep each gap")
  }

  report(edit coordinator, job, odds, "the odd ranges")
  expect_the_ends(coordinator, job, range_count)

  orders = [
    ("the first 100,000", copy in_order[..100_000]),
    ("forward", copy in_order),
    ("backward", in_order.reversed()),
    ("two workers", evens + odds),
    ("two workers going backward", evens.reversed() + odds.reversed()),
    ("a random order", copy shuffled),
  ]

  for task in [Task.backfill, Task.purge] {
    ready = after_the_others(task)
    last = ready.jobs()[0]
    for (label, order) in orders {
      coordinator = copy ready
      report(edit coordinator, last, order, "{task.name}, {label}")
      expect_the_ends(coordinator, last, order.size)
    }

    coordinator = copy ready
    timed(
      "{task.name}, empty ranges",
      range_count,
      _ => coordinator.report_covered(last, KeyRange.between([], [])),
    )
  }
}

// Returns a coordinator whose one open job is for the table, and had to wait for many others. On
// the way, it asks about that job while just the last of them is left.
fn after_the_others(task: Task) -> Coordinator {
  names = List.filled_by(other_count, n => "other {n}")
  var coordinator = if task == :purge {
    indexes = names.map(name => Element { name, depends_on: ["table"] })
    at_version_4([Element { name: "table" }] + indexes, Change { drop: names + ["table"] })
  } else {
    sources = names.map(name => Element { name })
    at_version_4([], Change { add: sources + [Element { name: "table", depends_on: names }] })
  }

  job = Job { task, element: "table", version: 4 }
  for at, element in names {
    if at == other_count - 1 {
      timed("{task.name}, too soon", range_count, _ => if coordinator.is_open(job) {
        panic("it has to wait")
      })
    }

    coordinator.report_covered(Job { task, element, version: 4 }, KeyRange.all())
    if task == :backfill {
      coordinator.report_valid(Job { task: :validate, element, version: 4 })
    }
  }

  coordinator
}

fn at_version_4(schema: [Element], change: Change) -> Coordinator {
  var coordinator = Coordinator.new(schema)
  coordinator.begin(change)
  for _ in 2..=4 { _ = coordinator.advance() }
  coordinator
}

// Range n runs from the key n to the key n + 1.
fn report(edit coordinator: Coordinator, job: Job, order: [u32], label: Str) {
  timed(label, order.size, at => {
    n = order[at]
    coordinator.report_covered(job, KeyRange.between(n.be_bytes(), (n + 1).be_bytes()))
  })
}

fn timed<E>(label: Str, count: Int, call: fn(Int) fails E) fails E {
  start = Clock.monotonic()
  for at in 0..count {
    call(at)
    if Clock.monotonic() - start > time_limit { panic("{label}: over {time_limit}") }
  }

  Console.print("{label}: {Clock.monotonic() - start}")
}

fn expect_the_ends(coordinator: Coordinator, job: Job, count: Int) {
  ends = [KeyRange.between([], [0, 0, 0, 0]), KeyRange.starting_at(u32(count).be_bytes())]
  if coordinator.remaining_keys(job) != ends { panic("only the two ends should be left") }
}
