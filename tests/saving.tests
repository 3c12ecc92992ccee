// What's read back from a saved coordinator, and which damaged copies are refused.

import json
import staged { Coordinator, Job, KeyRange }

// The first release wrote this, in the middle of a backfill. Later ones have to go on reading it.
const mid_backfill = `{"status":"applying",`
  + `"fleet":{"latest":4,"current":["ann"],"behind":["bo"]},`
  + `"plan":{"entries":{"fax":{"role":"dropped","depends_on":[]},`
  + `"by_fax":{"role":"dropped","depends_on":["fax"]},`
  + `"by_email":{"role":"added","depends_on":["email"]},"email":{"role":"added","depends_on":[]}},`
  + `"dependents":{"fax":["by_fax"],"email":["by_email"]}},`
  + `"phase":"filling_new","previous":"writing_new",`
  + `"unverified":{"by_email":{"ranges":[{"start":""}]},`
  + `"email":{"ranges":[{"start":"","end":"Zw=="},{"start":"cA=="}]}},`
  + `"unpurged":{"fax":{"ranges":[{"start":""}]},"by_fax":{"ranges":[{"start":""}]}}}`

test "a coordinator that the first release saved is restored, and saved the same way" {
  coordinator = json.decode<Coordinator>(mid_backfill)
  job = Job { task: :backfill, element: "email", version: 4 }
  expect coordinator.jobs() == [job] and coordinator.lagging() == ["bo"]
  expect coordinator.remaining_keys(job) == [KeyRange.between("", "g"), KeyRange.starting_at("p")]
  expect json.encode(coordinator) == mid_backfill
}

test "a saved coordinator with a missing field is refused" {
  fields = "status fleet latest current behind plan entries role depends_on dependents phase "
    + "previous unverified unpurged ranges start end"
  name = "\"{each(fields.words().list())}\":"
  expect mid_backfill.contains(name)

  // A new coordinator is tried too, since its fields hold what a default would.
  for saved in [copy mid_backfill, json.encode(Coordinator.new([]))] {
    if saved.contains(name) {
      expect json.try_decode<Coordinator>(saved.replace(name, `"lost":`)) is none
    }
  }
}
