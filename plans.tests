const schema: List<Element> = [
  Element { name: "users" },
  Element { name: "fax", depends_on: ["users"] },
  Element { name: "by_fax", depends_on: ["fax"] },
]

fn adding(name: Str, depends_on: List<Text>) -> Change {
  Change { add: [Element { name, depends_on }] }
}

test "readers switch from the old elements to the new in one phase" {
  plan = Plan.new(schema, Change { ..adding("email", ["users"]), drop: ["by_fax"] })
  for phase in Phase.all {
    expect plan.stage("email", phase).is_read != plan.stage("by_fax", phase).is_read
    expect plan.stage("users", phase) == :public and plan.stage("other", phase) == :absent
  }
}

test "a name can't be declared twice, even if the change drops it" {
  expect Plan.new(schema, adding("fax", [])) fails :duplicate_element("fax")
  expect Plan.new(schema + schema, Change {}) fails :duplicate_element("users")
  expect Plan.new(schema, Change {
    ..adding("by_fax", []),
    drop: ["by_fax"],
  }) fails :duplicate_element("by_fax")
}

test "only an element that exists can be dropped" {
  expect Plan.new(schema, Change { drop: ["email"] }) fails :unknown_element("email")
  expect Plan.new(schema, Change { ..adding("email", []), drop: ["email"] }) fails :unknown_element(
    "email"
  )
  expect Plan.new(schema, Change { drop: ["by_fax", "by_fax"] }).names(:dropped) == ["by_fax"]
}

test "nothing may be left without what it depends on" {
  expect Plan.new(schema, adding("by_email", ["email"])) fails :missing_dependency(Dependency {
    element: "by_email",
    needs: "email",
  })

  expect Plan.new(schema, Change { drop: ["fax"] }) fails :missing_dependency(Dependency {
    element: "by_fax",
    needs: "fax",
  })

  expect Plan.new(schema, Change {
    ..adding("area", ["fax"]),
    drop: ["fax", "by_fax"],
  }) fails :missing_dependency(Dependency { element: "area", needs: "fax" })

  expect Plan.new(schema, Change { drop: ["fax", "by_fax"] }) succeeds
}

test "elements can't depend on each other" {
  expect Plan.new(schema, adding("a", ["a"])) fails :dependency_cycle(["a"])
  pair = Change { add: adding("a", ["b"]).add + adding("b", ["a"]).add }
  expect Plan.new(schema, pair) fails :dependency_cycle(["a", "b"])
}

test "a change reads back as it was sent" (change: Change) {
  expect json.decode<Change>(json.encode(change)) == change
}

test "a change with a misnamed field says where that is" {
  sent = `{"add":[{"name":"by_email","dependsOn":["email"]}]}`
  expect json.decode<Change>(sent) fails json.Error { path: "add[0]", .. }
}
