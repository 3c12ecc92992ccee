import ./plans { Change, Element }

const schema: List<Element> = [
  Element { name: "fax" },
  Element { name: "by_fax", depends_on: ["fax"] },
  Element { name: "telex" },
]

fn described(change: Change) -> List<Text> {
  steps_of(Plan.new(schema, change)).map(step => "{step}")
}

test "added elements share four versions, and are backfilled after what they depend on" {
  add: List<Element> = [
    Element { name: "by_email", depends_on: ["email", "fax"] },
    Element { name: "email" },
    Element { name: "age", depends_on: ["fax"] },
  ]

  expect described(Change { add }) == [
    "by_email, email, age: absent -> delete_only",
    "by_email, email, age: delete_only -> write_only",
    "by_email, email, age: write_only -> backfill; then backfill and validate email, age; "
      + "then backfill and validate by_email",
    "by_email, email, age: backfill -> public",
  ]
}

test "dropped elements take the stages in reverse, and are purged before what they depend on" {
  expect described(Change { drop: ["fax", "by_fax", "telex"] }) == [
    "fax, by_fax, telex: public -> backfill",
    "fax, by_fax, telex: backfill -> write_only",
    "fax, by_fax, telex: write_only -> delete_only; then purge by_fax, telex; then purge fax",
    "fax, by_fax, telex: delete_only -> absent",
  ]
}

test "the last step of an add is combined with the first step of a drop" {
  steps = described(Change { add: [Element { name: "email" }], drop: ["telex"] })
  expect steps.size == 7
  expect steps[3] == "email: backfill -> public; telex: public -> backfill"
}

test "an empty change has no steps" { expect described(Change {}).is_empty() }
