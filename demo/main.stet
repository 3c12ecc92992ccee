// Replaces a table's fax field with an email field and its unique index, while two servers run.
// The first attempt finds a duplicate address and rolls back, and the second goes through.

import staged { Change, Coordinator, Duties, Element, Job, KeyRange, Token }

const change = Change {
  add: [Element { name: "email" }, Element { name: "by_email", depends_on: ["email"] }],
  drop: ["fax"],
}

fn main() {
  var coordinator = Coordinator.new([Element { name: "fax" }])
  var tokens = Map<Text, Token>()
  for server in ["web-1", "web-2"] { tokens[server] = coordinator.join(server).token }

  Console.print("The plan:")
  for at, step in coordinator.plan(change) { Console.print("  {at + 1}. {step}") }

  for has_duplicate in [true, false] {
    Console.print("\nAn attempt {if has_duplicate { "with" } else { "without" }} a duplicate:")
    coordinator.begin(change)
    drive(edit coordinator, tokens, has_duplicate)
  }
}

// A real program makes these same calls as messages arrive from its processes, each of which sends
// the token that it was given.
fn drive(edit coordinator: Coordinator, tokens: Map<Text, Token>, has_duplicate: Bool) {
  loop {
    match coordinator.advance() {
      :published(version) => print_duties(coordinator.duties(version))
      :waiting_for_processes => for server in coordinator.lagging() {
        coordinator.report_version(server, tokens[server], coordinator.version())
      }
      :waiting_for_jobs => if coordinator.jobs() is [job, ..] {
        work(edit coordinator, job, has_duplicate)
      }
      :finished => break
    }
  }

  outcome = if coordinator.status is :rolled_back(_) { "rolled back" } else { "applied" }
  Console.print(
    "  {outcome}, leaving {coordinator.schema().map(element => element.name).join(", ")}"
  )
}

fn work(edit coordinator: Coordinator, job: Job, has_duplicate: Bool) {
  Console.print("    {job}")
  match job.task {
    // Two workers could each take one of these ranges.
    :backfill | :purge => for keys in [KeyRange.starting_at("m"), KeyRange.between("", "m")] {
      coordinator.report_covered(job, keys)
    }
    :validate if has_duplicate and job.element == "by_email" => {
      Console.print("    two rows have the same address")
      coordinator.report_invalid(job, "two rows have the same address")
    }
    :validate => coordinator.report_valid(job)
  }
}

fn print_duties(duties: Duties) {
  Console.print(
    "  version {duties.version}: read {listed(duties.to_read)}; write {listed(duties.to_write)}; delete {listed(duties.to_delete)}"
  )
}

fn listed(elements: Set<Text>) -> Text { elements.keys().join(", ") }
