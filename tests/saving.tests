// The saves that this build writes. One is refused if anything that it says has changed, but not if
// it's only laid out anew.

import json { Json, Tree }
import staged { Coordinator, Element, Job, KeyRange }
import ./helpers {
  Server, add_index, at_version, finish_change, job_for, replace_fax, restored, token, with_email,
  with_fax,
}
import ./json_helpers { altered, by_name, parts_of, rearranged, tree_of }
import ./model { any_coordinator }

const backfill = Job { task: :backfill, element: "by_email", version: 4 }

// At version 4, w lags and has until time 30, and the backfill has got as far as "m".
fn mid_backfill() -> Coordinator {
  var coordinator = Coordinator.new([Element { name: "email" }, Element { name: "age" }])
  coordinator.leave("gone", coordinator.join("gone").token)
  _ = coordinator.join_with_lease("w", 30)
  coordinator = at_version(coordinator, add_index, 4)
  coordinator.report_covered(backfill, KeyRange.between("", "m"))
  coordinator
}

// The first build with checksums wrote this. Later ones have to work out the same checksum for it.
const first_sealed = `{"sealed":{"checksum":"dc8857113e3bee00","contents":{"status":"applying",`
  + `"fleet":{"latest":4,"current":[],"behind":["w"],"tokens":{"w":2},"next_token":3,"time":0,`
  + `"leases":{"w":{"length":30,"deadline":30}},"lease_count":1},`
  + `"plan":{"entries":{"email":{"role":"kept","depends_on":[]},`
  + `"age":{"role":"kept","depends_on":[]},"by_email":{"role":"added","depends_on":["email"]}},`
  + `"dependents":{"email":["by_email"]}},"phase":"filling_new","previous_phase":"writing_new",`
  + `"unverified":{"by_email":{"ranges":[{"start":"bQ==","end":null}]}},"unpurged":{}}}}`

test "a save with a checksum is written and restored as it first was" {
  expect json.encode(mid_backfill()) == first_sealed
  expect json.encode(json.decode<Coordinator>(first_sealed)) == first_sealed
}

test "a coordinator that's restored carries on in the middle of a backfill" {
  var coordinator = at_version(with_fax(), replace_fax, 4)
  job = job_for(coordinator, :backfill, "email")
  coordinator.report_covered(job, KeyRange.between("", [0xff, 0]))

  coordinator = restored(coordinator)
  expect coordinator.lagging() == ["ann", "bo"]
  expect coordinator.remaining_keys(job) == [KeyRange.starting_at([0xff, 0])]
  expect finish_change(edit coordinator).map(each => each.stage("fax"))
    == [:backfill, :write_only, :delete_only, :absent]
}

fn expect_replacement_refused(coordinator: Coordinator, from: Str, to: Str) {
  saved = json.encode(coordinator)
  expect saved.contains(from) and json.try_decode<Coordinator>(saved) is not none
  expect json.try_decode<Coordinator>(saved.replace(from, to)) is none
}

test "an altered save is refused, even if its parts still fit together" {
  (from, to) = each(
    (`{"by_email":{"ranges":[{"start":"bQ==","end":null}]}}`, `{}`),
    (`"start":"bQ=="`, `"start":"dA=="`),
    (`"age":{"role":"kept","depends_on":[]},`, ""),
    (`"current":[],"behind":["w"]`, `"current":["w"],"behind":[]`),
    (`"deadline":30`, `"deadline":3`),
  )

  expect_replacement_refused(mid_backfill(), from, to)
}

test "a field may be added beside the seal, but not inside it" {
  saved = json.encode(with_email())
  expect json.parse(saved).at("sealed").at("checksum").text() == "7153fe24850354ca"
  beside = saved.replace(`"sealed":`, `"note":1,"sealed":`)
  expect beside != saved and json.decode<Coordinator>(beside) == with_email()

  inside = saved.replace(`"contents":{`, `"contents":{"note":1,`)
  expect json.decode<Coordinator>(inside) fails error
    and error.text() == "doesn't match its checksum, so it has been damaged"
}

test "a save is refused if its next token has gone back to that of a run that has left" {
  var coordinator = mid_backfill()
  coordinator.leave("w", token(coordinator, "w"))
  expect_replacement_refused(coordinator, `"next_token":3`, `"next_token":2`)
}

test "a save with any one part lost or changed is refused, inside a program's own record too" {
  for other in altered(tree_of(mid_backfill())) {
    expect json.try_decode<Coordinator>(other.json()) is none
    expect json.try_decode<Server>(`{"name":"s","coordinator":` + other.json() + "}") is none
  }
}

fn expect_every_alteration_refused(save: Tree) {
  expect json.try_decode<Coordinator>(save.json()) is not none
  for other in altered(save) { expect json.try_decode<Coordinator>(other.json()) is none }
}

test "whatever calls were made, a save with any one part lost or changed is refused" (seed: u64) {
  expect_every_alteration_refused(tree_of(any_coordinator(seed)))
}

// Random calls once led to this save, in the middle of a rollback.
const with_equal_work = `{"sealed":{"checksum":"804abe41f90027c2","contents":{`
  + `"status":{"rolling_back":"requested"},`
  + `"fleet":{"latest":4,"current":["ann","cy"],"behind":["bo"],"tokens":{"ann":5,"bo":3,"cy":4},`
  + `"next_token":6,"time":25,"leases":{"ann":{"length":8,"deadline":27}},"lease_count":1},`
  + `"plan":{"entries":{"c":{"role":"added","depends_on":["d"]},`
  + `"b":{"role":"added","depends_on":[]},"d":{"role":"added","depends_on":[]}},`
  + `"dependents":{"d":["c"]}},"phase":"deleting_new","previous_phase":"writing_new",`
  + `"unverified":{"c":{"ranges":[{"start":"","end":null}]},`
  + `"d":{"ranges":[{"start":"","end":null}]},"b":{"ranges":[{"start":"","end":null}]}},`
  + `"unpurged":{"b":{"ranges":[{"start":"","end":null}]},`
  + `"d":{"ranges":[{"start":"","end":null}]},"c":{"ranges":[{"start":"","end":null}]}}}}}`

test "two fields that differ only in their order aren't traded to make an altered copy" {
  contents = json.parse(with_equal_work).at("sealed").at("contents")
  backfills = contents.at("unverified").tree()
  purges = contents.at("unpurged").tree()
  expect backfills.json() != purges.json() and by_name(backfills) == by_name(purges)
  expect_every_alteration_refused(json.decode<Tree>(with_equal_work))
}

test "a save is restored however it's laid out, and by each reader" {
  tree = tree_of(Server { name: "s", coordinator: mid_backfill() })
  ordered = each(tree, by_name(tree), rearranged(tree, members => members.reverse()))

  outer = each(ordered.json(), json.pretty(ordered.json()))
  saved = json.parse(outer).at("coordinator").raw().json()
  coordinator = each(
    json.decode<Coordinator>(saved),
    json.decode_strict<Coordinator>(saved),
    json.decode_saved<Coordinator>(saved),
    json.decode<Server>(outer).coordinator,
    json.parse(outer).at("coordinator").decode<Coordinator>(),
    ordered.at("coordinator").decode<Coordinator>(),
  )

  expect coordinator.lagging() == ["w"] and coordinator.deadline_of("w") == 30
  expect coordinator.remaining_keys(backfill) == [KeyRange.starting_at("m")]
}

test "a save is restored after another program has escaped its text" {
  var coordinator = Coordinator.new([Element { name: "é/<" }])
  _ = coordinator.join("é/<")
  escaped = json.encode(coordinator).replace("é/<", `\u00e9\/\u003c`)
  expect json.encode(json.decode<Coordinator>(escaped)) == json.encode(coordinator)
}

// Every build before checksums needs these four fields, so what this reader refuses, they all do.
data EarlierSave is Json { fleet: Tree, plan: Tree, phase: Text, previous: Text }

test "whatever calls were made, no build before checksums could read any part of a save" (
  seed: u64,
) {
  for part in parts_of(tree_of(any_coordinator(seed))) {
    expect json.try_decode<EarlierSave>(part.json()) is none
  }
}
