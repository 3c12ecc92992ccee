// A failure rolls its change back. It counts until the next version is published, even once a
// rollback has begun.

import staged { Cause, Change, Element, Job, KeyRange, Task, Violation }
import ./helpers {
  add_email, add_index, add_three, advance_to, at_version, finish_change, finish_jobs, job_for,
  replace_fax, restored, schema, with_email, with_fax,
}

test "a failed validation takes the whole change back through its stages" {
  var coordinator = at_version(with_fax(), replace_fax, 4)
  coordinator.report_covered(job_for(coordinator, :backfill, "email"), KeyRange.all())
  coordinator.report_invalid(job_for(coordinator, :validate, "email"), "row 7 has no @")
  cause = Cause.invalid(Violation { element: "email", details: "row 7 has no @" })
  expect coordinator.status == :rolling_back(cause) and coordinator.jobs().is_empty()
  expect coordinator.advance() == :waiting_for_processes

  expect finish_change(edit coordinator).map(each => each.stage("by_email"))
    == [:write_only, :delete_only, :absent]
  expect coordinator.status == :rolled_back(cause) and coordinator.schema() == schema
  expect coordinator.version() == 7
}

test "a failure counts even after another worker has passed the element" {
  var coordinator = at_version(with_fax(), add_email, 4)
  job = job_for(coordinator, each(Task.backfill, :validate), "email")
  finish_jobs(edit coordinator)
  coordinator.report_invalid(job, "two rows share an address")
  expect coordinator.status is :rolling_back(_)
}

test "only a job that checks a new element can fail a change" {
  var coordinator = at_version(with_fax(), replace_fax, 4)
  expect coordinator.report_invalid(job_for(coordinator, :validate, "fax"), "") fails :not_open(_)
  expect coordinator.report_invalid(job_for(coordinator, :purge, "email"), "") fails :wrong_task(_)
  expect coordinator.status == :applying
}

test "a second failure is accepted, and the first stays the cause" {
  var coordinator =
    at_version(with_email(), Change { add: add_index.add + [Element { name: "age" }] }, 4)
  for job in coordinator.jobs() { coordinator.report_covered(job, KeyRange.all()) }
  by_email = job_for(coordinator, :validate, "by_email")
  age = job_for(coordinator, :validate, "age")

  coordinator.report_invalid(by_email, "duplicate")
  if each(false, true) { coordinator = restored(coordinator) }
  before = copy coordinator
  coordinator.report_invalid(age, "negative")
  coordinator.report_invalid(by_email, "again")
  cause = Cause.invalid(Violation { element: "by_email", details: "duplicate" })
  expect coordinator == before and coordinator.status == :rolling_back(cause)

  expect coordinator.report_valid(age) fails :not_open(_)
  expect coordinator.report_invalid(job_for(coordinator, :validate, "email"), "") fails :not_open(_)
  expect coordinator.report_invalid(job_for(coordinator, :purge, "age"), "") fails :wrong_task(_)

  expect coordinator.advance() == :published(5)
  for version in [4, 5] {
    late = Job { task: :validate, element: "age", version }
    expect coordinator.report_invalid(late, "negative") fails :not_open(_)
  }

  advance_to(edit coordinator, 7)
  expect coordinator.advance() == :finished and coordinator.status == :rolled_back(cause)
  expect coordinator.schema() == [Element { name: "email" }]
}

test "a failure is accepted during a rollback that was asked for, which stays the cause" {
  var coordinator = at_version(with_email(), add_index, 4)
  coordinator.roll_back()
  coordinator.report_invalid(job_for(coordinator, :backfill, "by_email"), "duplicate")
  expect coordinator.status == :rolling_back(:requested)
}

test "a rollback doesn't let in a failure that comes before the backfill" {
  var coordinator = at_version(with_email(), add_index, 3)
  coordinator.roll_back()
  job = job_for(coordinator, each(Task.backfill, :validate), "by_email")
  expect coordinator.report_invalid(job, "duplicate") fails :not_open(_)
}

test "a failure counts before its job has opened, and the purges keep their order in a restore" {
  var coordinator = at_version(with_email(), add_three, 4)
  backfill = job_for(coordinator, :backfill, "c")
  expect not coordinator.is_open(backfill)
  coordinator.report_invalid(backfill, "early")

  advance_to(edit coordinator, 6)
  coordinator = restored(coordinator)
  purge = job_for(coordinator, :purge, "c")
  expect coordinator.jobs() == [purge]
  expect coordinator.report_covered(
    job_for(coordinator, :purge, "a"),
    KeyRange.all(),
  ) fails :not_open(_)
  coordinator.report_covered(purge, KeyRange.all())
  expect coordinator.jobs() == ["a", "b"].map(element => job_for(coordinator, :purge, element))

  _ = finish_change(edit coordinator)
  expect coordinator.version() == 7 and coordinator.schema() == [Element { name: "email" }]
  expect coordinator.status == :rolled_back(:invalid(Violation { element: "c", details: "early" }))
}
