// A save is refused if anything that it says has changed, but not if it's only laid out anew.

import json
import staged { Coordinator, Element, Job, KeyRange }
import ./helpers { add_index, catch_up, token }

const backfill = Job { task: :backfill, element: "by_email", version: 4 }

// At version 4, w lags and has until time 30, and the backfill has got as far as "m".
fn mid_backfill() -> Coordinator {
  var coordinator = Coordinator.new([Element { name: "email" }, Element { name: "age" }])
  coordinator.leave("gone", coordinator.join("gone").token)
  _ = coordinator.join_with_lease("w", 30)
  coordinator.begin(add_index)
  for version in 2..=4 {
    catch_up(edit coordinator)
    expect coordinator.advance() == :published(version)
  }

  coordinator.report_covered(backfill, KeyRange.between("", "m"))
  coordinator
}

fn expect_refused(coordinator: Coordinator, from: Str, to: Str) {
  saved = json.encode(coordinator)
  expect saved.contains(from) and json.try_decode<Coordinator>(saved) is not none
  expect json.try_decode<Coordinator>(saved.replace(from, to)) is none
}

test "an altered save is refused, even if its parts still fit together" {
  (from, to) = each(
    (`{"by_email":{"ranges":[{"start":"bQ==","end":null}]}}`, `{}`),
    (`"start":"bQ=="`, `"start":"dA=="`),
    (`"age":{"role":"kept","depends_on":[]},`, ""),
    (`"current":[],"behind":["w"]`, `"current":["w"],"behind":[]`),
    (`"deadline":30`, `"deadline":3`),
  )

  expect_refused(mid_backfill(), from, to)
}

test "a save is refused if its next token has gone back to that of a run that has left" {
  var coordinator = mid_backfill()
  coordinator.leave("w", token(coordinator, "w"))
  expect_refused(coordinator, `"next_token":3`, `"next_token":2`)
}
