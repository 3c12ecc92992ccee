// When a change can be turned around, and the way that it then goes back.

import staged { Change, Element, Job, KeyRange }
import ./helpers {
  add_email, at_version, catch_up, drop_fax, finish_change, job_for, replace_fax, with_email,
  with_fax,
}

test "a rollback purges what was written before the element is forgotten" {
  var coordinator = at_version(with_fax(), add_email, 3)
  coordinator.roll_back()
  catch_up(edit coordinator)
  expect coordinator.advance() == :published(4)
  coordinator.roll_back()
  catch_up(edit coordinator)
  expect coordinator.advance() == :waiting_for_jobs
  expect coordinator.jobs() == [job_for(coordinator, :purge, "by_email")]
}

test "a drop can be rolled back while the element is still written" {
  var coordinator = at_version(with_fax(), drop_fax, 3)
  coordinator.roll_back()
  expect finish_change(edit coordinator).map(each => each.stage("fax")) == [:backfill, :public]
  expect coordinator.status == :rolled_back(:requested)
}

test "a change that has published nothing is rolled back at once" {
  var coordinator = at_version(with_fax(), each(add_email, drop_fax, replace_fax), 1)
  coordinator.roll_back()
  expect coordinator.advance() == :finished and coordinator.version() == 1
  expect coordinator.roll_back() fails :no_change_in_progress
}

test "a rollback that would lose data is refused" {
  var coordinator = each(
    at_version(with_fax(), drop_fax, 4),
    at_version(with_fax(), add_email, 5),
    at_version(with_fax(), replace_fax, 5),
  )
  expect coordinator.roll_back() fails :too_late
  expect coordinator.status == :applying
}

test "a second attempt gets no credit for the first one's work" {
  var coordinator = at_version(with_fax(), add_email, 4)
  old_job = job_for(coordinator, :backfill, "email")
  coordinator.report_covered(old_job, KeyRange.between("", "m"))
  coordinator.roll_back()
  _ = finish_change(edit coordinator)

  coordinator = at_version(coordinator, add_email, 10)
  expect coordinator.report_covered(old_job, KeyRange.all()) fails :not_open(_)
  expect coordinator.report_invalid(old_job, "late") fails :not_open(_)
  expect coordinator.remaining_keys(job_for(coordinator, :backfill, "email")) == [KeyRange.all()]
}

test "a change that's begun again after it was canceled begins anew" {
  drop_email = Change { drop: ["email"] }
  var coordinator = at_version(with_email(), drop_email, 2)
  coordinator.roll_back()
  expect coordinator.jobs().is_empty() and coordinator.advance() == :published(3)
  expect coordinator.jobs().is_empty() and coordinator.advance() == :finished
  expect coordinator.schema() == [Element { name: "email" }]

  coordinator = at_version(coordinator, drop_email, 6)
  expect coordinator.jobs() == [Job { task: :purge, element: "email", version: 6 }]
  _ = finish_change(edit coordinator)
  expect coordinator.version() == 7 and coordinator.status == :applied
  expect coordinator.schema().is_empty()
}
