import staged { Change, Coordinator, Duties, Element }

const schema: List<Element> = [
  Element { name: "fax" },
  Element { name: "by_fax", depends_on: ["fax"] },
]

test "a process that joins is told to use the whole schema" {
  var coordinator = Coordinator.new(schema)
  all = Set<Text>.of(["fax", "by_fax"])
  expect coordinator.join("ann")
    == Duties { version: 1, to_read: all, to_write: all, to_delete: all }
  expect coordinator.version_of("ann") == 1 and coordinator.schema() == schema
  expect coordinator.duties(2) fails :unpublished_version(2)
  expect coordinator.duties(0) fails :outdated_version(0)
}

test "the first schema is checked like a change" {
  expect Coordinator.new(schema[1..]) fails :missing_dependency(_)
}

test "a change can be planned without beginning it" {
  coordinator = Coordinator.new(schema)
  expect coordinator.plan(Change { drop: ["by_fax"] }).size == 4
  expect coordinator.plan(Change { drop: ["fax"] }) fails :missing_dependency(_)
}
