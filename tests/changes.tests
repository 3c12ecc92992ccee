// How a change moves from version to version, and what each process is told on the way.

import staged { Change, ChangeInProgress, Coordinator, Duties }
import ./helpers { add_email, at_version, catch_up, drop_fax, schema, token, with_fax }

test "a process that joins is told to use the whole schema" {
  var coordinator = Coordinator.new(schema)
  all = Set<Text>.of(["fax", "by_fax"])
  expect coordinator.join("ann").duties
    == Duties { version: 1, to_read: all, to_write: all, to_delete: all }
  expect coordinator.version_of("ann") == 1 and coordinator.schema() == schema
  expect coordinator.duties(2) fails :unpublished_version(2)
  expect coordinator.duties(0) fails :outdated_version(0)
}

test "the first schema is checked like a change" {
  expect Coordinator.new(schema[1..]) fails :missing_dependency(_)
}

test "a change can be planned without beginning it" {
  coordinator = Coordinator.new(schema)
  expect coordinator.plan(Change { drop: ["by_fax"] }).size == 4
  expect coordinator.plan(Change { drop: ["fax"] }) fails :missing_dependency(_)
}

test "the next version waits for the slowest process, or for it to leave" {
  var coordinator = at_version(with_fax(), add_email, 2)
  coordinator.report_version("ann", token(coordinator, "ann"), 2)
  expect coordinator.advance() == :waiting_for_processes and coordinator.lagging() == ["bo"]
  expect coordinator.duties(2).to_delete.has("email")
  expect not coordinator.duties(1).to_delete.has("email")

  coordinator.leave("bo", token(coordinator, "bo"))
  expect coordinator.duties(1) fails :outdated_version(1)
  expect coordinator.advance() == :published(3)
}

test "a process that's behind gets the duties of its own version" {
  coordinator = at_version(with_fax(), drop_fax, 2)
  all = Set<Text>.of(["fax", "by_fax"])
  expect coordinator.duties(1) == Duties { version: 1, to_read: all, to_write: all, to_delete: all }
  expect coordinator.duties(2)
    == Duties { version: 2, to_read: Set(), to_write: all, to_delete: all }
}

test "only a process that's behind is lagging, during a rollback too" {
  var coordinator = at_version(with_fax(), add_email, 3)
  coordinator.report_version("ann", token(coordinator, "ann"), 3)
  coordinator.roll_back()
  expect coordinator.lagging() == ["bo"]
  coordinator.report_version("bo", token(coordinator, "bo"), 3)
  expect coordinator.lagging().is_empty()
}

test "the next change waits until every process has finished the last" {
  var coordinator = at_version(with_fax(), add_email, 5)
  expect coordinator.advance() == :waiting_for_processes
  expect coordinator.begin(drop_fax) fails ChangeInProgress {}

  catch_up(edit coordinator)
  expect coordinator.advance() == :finished and coordinator.status == :applied
  expect coordinator.begin(Change { drop: ["email"] }) fails :missing_dependency(_)
  coordinator.begin(drop_fax)
  expect coordinator.advance() == :published(6)
}

test "an empty change finishes without a new version" {
  var coordinator = at_version(with_fax(), Change {}, 1)
  expect coordinator.advance() == :finished and coordinator.version() == 1
}
