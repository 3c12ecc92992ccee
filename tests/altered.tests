// A save is refused if anything that it says has changed, but not if it's only laid out anew.

import json
import staged { Coordinator, Element, Job, KeyRange }
import ./copies { altered, by_name, rearranged, tree_of }
import ./helpers { Server, add_index, at_version, token }

const backfill = Job { task: :backfill, element: "by_email", version: 4 }

// At version 4, w lags and has until time 30, and the backfill has got as far as "m".
fn mid_backfill() -> Coordinator {
  var coordinator = Coordinator.new([Element { name: "email" }, Element { name: "age" }])
  coordinator.leave("gone", coordinator.join("gone").token)
  _ = coordinator.join_with_lease("w", 30)
  coordinator = at_version(coordinator, add_index, 4)
  coordinator.report_covered(backfill, KeyRange.between("", "m"))
  coordinator
}

// The first build with checksums wrote this. Later ones have to work out the same checksum for it.
const first_sealed = `{"sealed":{"checksum":"dc8857113e3bee00","contents":{"status":"applying",`
  + `"fleet":{"latest":4,"current":[],"behind":["w"],"tokens":{"w":2},"next_token":3,"time":0,`
  + `"leases":{"w":{"length":30,"deadline":30}},"lease_count":1},`
  + `"plan":{"entries":{"email":{"role":"kept","depends_on":[]},`
  + `"age":{"role":"kept","depends_on":[]},"by_email":{"role":"added","depends_on":["email"]}},`
  + `"dependents":{"email":["by_email"]}},"phase":"filling_new","previous_phase":"writing_new",`
  + `"unverified":{"by_email":{"ranges":[{"start":"bQ==","end":null}]}},"unpurged":{}}}}`

test "a save with a checksum is written and restored as it first was" {
  expect json.encode(mid_backfill()) == first_sealed
  expect json.encode(json.decode<Coordinator>(first_sealed)) == first_sealed
}

fn expect_refused(coordinator: Coordinator, from: Str, to: Str) {
  saved = json.encode(coordinator)
  expect saved.contains(from) and json.try_decode<Coordinator>(saved) is not none
  expect json.try_decode<Coordinator>(saved.replace(from, to)) is none
}

test "an altered save is refused, even if its parts still fit together" {
  (from, to) = each(
    (`{"by_email":{"ranges":[{"start":"bQ==","end":null}]}}`, `{}`),
    (`"start":"bQ=="`, `"start":"dA=="`),
    (`"age":{"role":"kept","depends_on":[]},`, ""),
    (`"current":[],"behind":["w"]`, `"current":["w"],"behind":[]`),
    (`"deadline":30`, `"deadline":3`),
  )

  expect_refused(mid_backfill(), from, to)
}

test "a save is refused if its next token has gone back to that of a run that has left" {
  var coordinator = mid_backfill()
  coordinator.leave("w", token(coordinator, "w"))
  expect_refused(coordinator, `"next_token":3`, `"next_token":2`)
}

test "a save with any one part lost or changed is refused, inside a program's own record too" {
  for other in altered(tree_of(mid_backfill())) {
    expect json.try_decode<Coordinator>(other.json()) is none
    expect json.try_decode<Server>(`{"name":"s","coordinator":` + other.json() + "}") is none
  }
}

test "a save is restored however it's laid out, and by each reader" {
  tree = tree_of(Server { name: "s", coordinator: mid_backfill() })
  ordered = each(tree, by_name(tree), rearranged(tree, members => members.reverse()))

  outer = each(ordered.json(), json.pretty(ordered.json()))
  saved = json.parse(outer).at("coordinator").raw().json()
  coordinator = each(
    json.decode<Coordinator>(saved),
    json.decode_strict<Coordinator>(saved),
    json.decode_saved<Coordinator>(saved),
    json.decode<Server>(outer).coordinator,
    json.parse(outer).at("coordinator").decode<Coordinator>(),
    ordered.at("coordinator").decode<Coordinator>(),
  )

  expect coordinator.lagging() == ["w"] and coordinator.deadline_of("w") == 30
  expect coordinator.remaining_keys(backfill) == [KeyRange.starting_at("m")]
}

test "a save is restored after another program has escaped its text" {
  var coordinator = Coordinator.new([Element { name: "é/<" }])
  _ = coordinator.join("é/<")
  escaped = json.encode(coordinator).replace("é/<", `\u00e9\/\u003c`)
  expect json.encode(json.decode<Coordinator>(escaped)) == json.encode(coordinator)
}
