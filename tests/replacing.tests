// Moving a field to a new form, and retiring the old one.

import staged { Change, Dependency, Element }
import ./helpers { advance_to, at_version, finish_change, job_for, with_email }

const independent = Element { name: "lower_email" }
const dependent = Element { name: "lower_email", depends_on: ["email"] }

test "one change replaces a field with one that doesn't depend on it" {
  var coordinator = at_version(with_email(), Change { add: [independent], drop: ["email"] }, 4)
  expect coordinator.duties(4).to_read.keys() == ["email"]
  expect coordinator.duties(4).to_write.keys().sorted() == ["email", "lower_email"]
  expect coordinator.jobs() == [job_for(coordinator, :backfill, "lower_email")]

  advance_to(edit coordinator, 5)
  expect coordinator.duties(5).to_read.keys() == ["lower_email"]

  advance_to(edit coordinator, 7)
  expect coordinator.jobs() == [job_for(coordinator, :purge, "email")]
  advance_to(edit coordinator, 8)
  expect coordinator.advance() == :finished and coordinator.schema() == [independent]
}

test "a field can't be dropped from under one that depends on it, then or later" {
  missing = Dependency { element: "lower_email", needs: "email" }
  var coordinator = with_email()
  expect coordinator.begin(Change { add: [dependent], drop: ["email"] }) fails :missing_dependency(
    refused
  ) and refused == missing

  coordinator.begin(Change { add: [dependent] })
  _ = finish_change(edit coordinator)
  expect coordinator.begin(Change { drop: ["email"] }) fails :missing_dependency(later)
    and later == missing
}

test "a field and its dependent can both be replaced by a third" {
  var coordinator = with_email()
  coordinator.begin(Change { add: [dependent] })
  _ = finish_change(edit coordinator)
  address = Element { name: "address" }
  coordinator.begin(Change { add: [address], drop: ["email", "lower_email"] })
  _ = finish_change(edit coordinator)
  expect coordinator.schema() == [address]
}
