// When each backfill, validation and purge opens, and what it takes to finish one.

import staged { Change, Element, KeyRange }
import ./helpers {
  add_email, add_three, at_version, catch_up, drop_fax, finish_change, finish_jobs, job_for,
  replace_fax, restored, token, with_email, with_fax,
}

test "a change has jobs only at the versions that backfill or purge" {
  (change, last, versions_with_jobs): (Change, Int, List<Int>) =
    each((add_email, 5, [4]), (drop_fax, 5, [4]), (replace_fax, 8, [4, 7]))
  for version in 1..=last {
    var coordinator = at_version(with_fax(), change, version)
    catch_up(edit coordinator)
    expect coordinator.jobs().is_empty() != versions_with_jobs.has(version)
  }
}

test "a backfill can't be started or reported before every process writes the element" {
  var coordinator = at_version(with_fax(), add_email, each(1..=3))
  expect coordinator.jobs().is_empty()
  expect coordinator.report_covered(
    job_for(coordinator, :backfill, "email"),
    KeyRange.all(),
  ) fails :not_open(_)
}

test "an element is public only after every key is backfilled and it's validated" {
  var coordinator = at_version(with_fax(), add_email, 4)
  catch_up(edit coordinator)
  backfill = job_for(coordinator, :backfill, "email")
  validate = job_for(coordinator, :validate, "email")
  expect coordinator.jobs() == [backfill]

  coordinator.report_covered(backfill, KeyRange.starting_at("m"))
  expect coordinator.remaining_keys(backfill) == [KeyRange.between("", "m")]
  expect coordinator.report_valid(validate) fails :not_open(_)
  expect coordinator.report_valid(backfill) fails :wrong_task(_)
  expect coordinator.advance() == :waiting_for_jobs

  coordinator.report_covered(backfill, KeyRange.between("", "m"))
  expect coordinator.jobs() == [validate] and coordinator.advance() == :waiting_for_jobs
  expect coordinator.report_covered(validate, KeyRange.all()) fails :wrong_task(_)

  coordinator.report_valid(validate)
  expect coordinator.jobs() == [job_for(coordinator, :backfill, "by_email")]
  expect coordinator.advance() == :waiting_for_jobs

  finish_jobs(edit coordinator)
  expect coordinator.advance() == :published(5)
  expect coordinator.duties(5).to_read.has_all(Set.of(["email", "by_email"]))
}

test "a purge waits until no process writes the element, and dependents go first" {
  var coordinator = at_version(with_fax(), drop_fax, 4)
  coordinator.report_version("ann", token(coordinator, "ann"), 4)
  expect coordinator.stage("fax") == :delete_only and coordinator.jobs().is_empty()

  coordinator.report_version("bo", token(coordinator, "bo"), 4)
  purge = job_for(coordinator, :purge, "by_fax")
  expect coordinator.jobs() == [purge] and coordinator.remaining_keys(purge) == [KeyRange.all()]
  coordinator.report_covered(purge, KeyRange.all())
  expect coordinator.jobs() == [job_for(coordinator, :purge, "fax")]
  expect coordinator.advance() == :waiting_for_jobs

  finish_jobs(edit coordinator)
  expect coordinator.advance() == :published(5) and coordinator.schema().is_empty()
}

test "a purge asks only for the keys that haven't been reported, in a rollback too" {
  is_rollback = each(false, true)
  var coordinator = if is_rollback {
    at_version(with_fax(), add_email, 2)
  } else {
    at_version(with_fax(), drop_fax, 4)
  }

  if is_rollback { coordinator.roll_back() }
  catch_up(edit coordinator)

  purge = job_for(coordinator, :purge, if is_rollback { "by_email" } else { "by_fax" })
  coordinator.report_covered(purge, KeyRange.between("g", "p"))
  expect coordinator.remaining_keys(purge) == [KeyRange.between("", "g"), KeyRange.starting_at("p")]
  expect coordinator.advance() == :waiting_for_jobs
}

test "a backfill waits for each of its dependencies, after a restore too" {
  var coordinator = at_version(with_email(), add_three, 4)
  expect coordinator.jobs() == ["a", "b"].map(element => job_for(coordinator, :backfill, element))

  for (done, next) in [("a", "b"), ("b", "c")] {
    coordinator.report_covered(job_for(coordinator, :backfill, done), KeyRange.all())
    coordinator.report_valid(job_for(coordinator, :validate, done))
    if done == "a" { coordinator = restored(coordinator) }
    expect coordinator.jobs() == [job_for(coordinator, :backfill, next)]
  }

  _ = finish_change(edit coordinator)
  expect coordinator.version() == 5
  expect coordinator.schema().has(Element { name: "c", depends_on: ["a", "a", "b"] })
}
