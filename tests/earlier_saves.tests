// What's read back from the saves of builds before checksums, and which damaged copies are refused.
// All that can be checked of these is that their parts are there, and fit together.

import json
import random
import staged { Change, Coordinator, Job, KeyRange, Token }
import ./helpers {
  Server, add_email, add_index, advance_to, at_version, catch_up, drop_fax, finish_change, job_for,
  joined_at, replace_fax, token, with_fax,
}

// Returns what the last build without checksums saved for this coordinator.
fn unsealed(coordinator: Coordinator) -> Text {
  contents = json.parse(json.encode(coordinator)).at("sealed").at("contents").raw()
  contents.text().replace(`"previous_phase":`, `"previous":`)
}

// The first release wrote this, in the middle of a backfill. Later ones have to go on reading it.
const first_release = `{"status":"applying",`
  + `"fleet":{"latest":4,"current":["ann"],"behind":["bo"]},`
  + `"plan":{"entries":{"fax":{"role":"dropped","depends_on":[]},`
  + `"by_fax":{"role":"dropped","depends_on":["fax"]},`
  + `"by_email":{"role":"added","depends_on":["email"]},"email":{"role":"added","depends_on":[]}},`
  + `"dependents":{"fax":["by_fax"],"email":["by_email"]}},`
  + `"phase":"filling_new","previous":"writing_new",`
  + `"unverified":{"by_email":{"ranges":[{"start":""}]},`
  + `"email":{"ranges":[{"start":"","end":"Zw=="},{"start":"cA=="}]}},`
  + `"unpurged":{"fax":{"ranges":[{"start":""}]},"by_fax":{"ranges":[{"start":""}]}}}`

// The same coordinator, as the last build without checksums saved it.
const last_unsealed = first_release
  .replace(`["bo"]`, `["bo"],"tokens":{"ann":1,"bo":2},"next_token":3`)
  .replace(`"next_token":3`, `"next_token":3,"time":0,"leases":{},"lease_count":0`)
  .replace(`{"start":""}`, `{"start":"","end":null}`)
  .replace(`{"start":"cA=="}`, `{"start":"cA==","end":null}`)

test "a coordinator that the first release saved is restored, and gains the later fields" {
  coordinator = json.decode<Coordinator>(each(first_release, last_unsealed))
  job = Job { task: :backfill, element: "email", version: 4 }
  expect coordinator.jobs() == [job] and coordinator.lagging() == ["bo"]
  expect coordinator.remaining_keys(job) == [KeyRange.between("", "g"), KeyRange.starting_at("p")]
  expect unsealed(coordinator) == last_unsealed
}

test "a save without a checksum is restored inside a program's own record too" {
  server = json.decode<Server>(`{"name":"s","coordinator":` + first_release + `}`)
  expect unsealed(server.coordinator) == last_unsealed
}

// The last build without tokens wrote this.
const without_tokens = `{"status":"applying",`
  + `"fleet":{"latest":2,"current":["web-1"],"behind":["web-2"]},`
  + `"plan":{"entries":{"email":{"role":"kept","depends_on":[]},`
  + `"by_email":{"role":"added","depends_on":["email"]}},"dependents":{"email":["by_email"]}},`
  + `"phase":"deleting_new","previous":"unchanged",`
  + `"unverified":{"by_email":{"ranges":[{"start":""}]}},"unpurged":{}}`

test "each process in a save from before tokens gets a token that no later join gives" {
  var coordinator = json.decode<Coordinator>(without_tokens)
  expect coordinator.version_of("web-1") == 2 and coordinator.version_of("web-2") == 1
  a = token(coordinator, "web-1")
  b = token(coordinator, "web-2")

  coordinator.leave("web-2", b)
  joined = coordinator.join("web-2")
  expect joined.duties.version == 2 and Set.of([a, b, joined.token]).size == 3
  coordinator.leave("web-2", b)
  expect coordinator.token_of("web-2") == joined.token

  expect coordinator.advance() == :published(3)
  advance_to(edit coordinator, 4)
  expect coordinator.remaining_keys(job_for(coordinator, :backfill, "by_email")) == [KeyRange.all()]
}

// The last build without leases wrote this.
const without_leases = `{"status":"applying","fleet":{"latest":2,"current":["web-1"],`
  + `"behind":["web-2"],"tokens":{"web-1":1,"web-2":2},"next_token":3},`
  + `"plan":{"entries":{"email":{"role":"kept","depends_on":[]},`
  + `"by_email":{"role":"added","depends_on":["email"]}},"dependents":{"email":["by_email"]}},`
  + `"phase":"deleting_new","previous":"unchanged",`
  + `"unverified":{"by_email":{"ranges":[{"start":"","end":null}]}},"unpurged":{}}`

test "a save from before leases restores at time 0, with no leases" {
  var coordinator = json.decode<Coordinator>(without_leases)
  expect coordinator.time() == 0
  expect coordinator.report_time(1_000_000).is_empty() and coordinator.lagging() == ["web-2"]

  coordinator.leave("web-2", Token(2))
  joined = coordinator.join_with_lease("web-2", 30)
  expect joined.duties.version == 2 and joined.deadline == 1_000_030
  expect coordinator.advance() == :published(3)
}

// At time 120, Ann has 10 left of her lease of 30, and Bo has no lease.
const with_a_lease = last_unsealed.replace(
  `"time":0,"leases":{},"lease_count":0`,
  `"time":120,"leases":{"ann":{"length":30,"deadline":130}},"lease_count":1`,
)

test "a save keeps the time and each lease" {
  coordinator = json.decode<Coordinator>(with_a_lease)
  expect coordinator.time() == 120
  expect coordinator.deadline_of("ann") == 130 and coordinator.deadline_of("bo") is none
  expect unsealed(coordinator) == with_a_lease
}

// Build 55d764f wrote this, after w had joined, left, and joined again with a lease of 300.
const second_run = `{"status":"applying",`
  + `"fleet":{"latest":2,"current":[],"behind":["w"],"tokens":{"w":2},"next_token":3,`
  + `"time":0,"leases":{"w":{"length":300,"deadline":300}},"lease_count":1},`
  + `"plan":{"entries":{"email":{"role":"kept","depends_on":[]},`
  + `"by_email":{"role":"added","depends_on":["email"]}},"dependents":{"email":["by_email"]}},`
  + `"phase":"deleting_new","previous":"unchanged",`
  + `"unverified":{"by_email":{"ranges":[{"start":"","end":null}]}},"unpurged":{}}`

test "a second run keeps its token and its lease through an upgrade" {
  var coordinator = json.decode<Coordinator>(second_run)
  coordinator.leave("w", Token(1))
  expect coordinator.deadline_of("w") == 300 and coordinator.advance() == :waiting_for_processes

  advance_to(edit coordinator, 5)
  expect coordinator.stage("by_email") == :public
}

// Ann has asked for a length of 5, which won't reach her deadline until time 125.
const with_a_shortening = with_a_lease.replace(`"length":30`, `"length":{"current":30,"next":5}`)

test "a lease from before lengths could change can be shortened, and a save keeps both lengths" {
  var coordinator = json.decode<Coordinator>(with_a_lease)
  expect coordinator.renew("ann", Token(1), 4, length: 5).deadline == 130
  expect unsealed(coordinator) == with_a_shortening
  expect unsealed(json.decode<Coordinator>(with_a_shortening)) == with_a_shortening
}

test "a saved coordinator with a missing field is refused" {
  fields = "status fleet latest current behind plan entries role depends_on dependents phase "
    + "previous unverified unpurged ranges start end tokens next_token time leases lease_count"
  name = "\"{each(fields.words().list())}\":"
  expect last_unsealed.contains(name)

  // A new coordinator is tried too, since its fields hold what a default would.
  for saved in [copy first_release, copy last_unsealed, unsealed(Coordinator.new([]))] {
    if saved.contains(name) {
      expect json.try_decode<Coordinator>(saved.replace(name, `"lost":`)) is none
    }
  }
}

test "a refusal names the field that's missing, and only a strict reader refuses an unknown one" {
  lost = first_release.replace(`"status":"applying",`, "")
  expect json.decode<Coordinator>(lost) fails error and error.text().contains(`"status": is needed`)
  expect json.try_decode<Coordinator>(first_release.replace(`"applying"`, "null")) is none

  extra = first_release.replace(`"status":`, `"note":1,"status":`)
  expect json.decode<Coordinator>(extra) succeeds
  expect json.decode_strict<Coordinator>(extra) fails
  expect json.decode_saved<Coordinator>(extra) fails
}

// Sets the value at a path of names, such as "fleet behind", or removes it if there's no value.
fn damage(edit save: json.Tree, path: Str, value: Str?) {
  names = path.words().list()
  if value is some(text) {
    expect save.put_at(names, json.decode<json.Tree>(text))
  } else {
    expect save.remove_at(names) is not none
  }
}

// The coordinator's unsealed save has to be restored, so that only the damage explains the refusal.
fn expect_damage_refused(coordinator: Coordinator, path: Str, value: Str?) {
  var save = json.decode<json.Tree>(unsealed(coordinator))
  expect json.try_decode<Coordinator>(save.json()) is not none
  damage(edit save, path, value)
  expect json.try_decode<Coordinator>(save.json()) is none
}

test "an unsealed save is sealed when it's next saved, and a damaged one says what's wrong" {
  coordinator = at_version(joined_at(0, length: 30).0, add_index, 2)
  saved = unsealed(coordinator)
  expect json.encode(json.decode<Coordinator>(saved)) == json.encode(coordinator)

  (from, to, message) = each(
    (
      `"time":0,`,
      "",
      `"fleet": must have the time and all its leases, `
        + "none of them over or with more left than its length",
    ),
    (`"next_token":2,`, "", `"fleet": must have both tokens and next_token`),
    (
      `"next_token":2`,
      `"next_token":1`,
      `"fleet": must give each process one version, and its own token below next_token`,
    ),
    (`"leases":{"w":`, `"leases":{"x":`, `"fleet": must have no lease that belongs to no process`),
    (
      `{"by_email":{"ranges":[{"start":"","end":null}]}}`,
      `{}`,
      "must have stages and progress that fit together",
    ),
  )

  expect json.decode<Coordinator>(saved.replace(from, to)) fails error and error.text() == message
}

const all_keys = `{"ranges":[{"start":""}]}`
const half_the_keys = `{"ranges":[{"start":"bQ=="}]}`
const no_keys = `{"ranges":[]}`

fn rolling_back(change: Change, version: Int) -> Coordinator {
  var coordinator = at_version(with_fax(), change, version)
  coordinator.roll_back()
  coordinator
}

test "a save is refused if it has skipped a stage or a backfill" {
  saved = unsealed(at_version(with_fax(), add_email, 4))
  (from, to) = each(
    (`"previous":"writing_new"`, `"previous":"unchanged"`),
    (`"phase":"filling_new","previous":"writing_new"`, `"phase":"switched","previous":"switched"`),
  )

  expect saved.contains(from) and json.try_decode<Coordinator>(saved.replace(from, to)) is none
}

test "a save is refused if it has backfilled keys before the backfill could open" {
  (version, element) = each((1, "by_email"), (2, "by_email"), (3, "email"), (4, "by_email"))
  keys: Str? = each(some(half_the_keys), some(no_keys), none)
  expect_damage_refused(at_version(with_fax(), add_email, version), "unverified {element}", keys)
}

test "a save is refused if it has purged keys while a process may still write them" {
  (coordinator, element) = each(
    (at_version(with_fax(), drop_fax, 1), "by_fax"),
    (at_version(with_fax(), drop_fax, 4), "by_fax"),
    (at_version(with_fax(), replace_fax, 4), "by_fax"),
    (rolling_back(add_email, 3), "by_email"),
  )

  keys: Str? = each(some(half_the_keys), none)
  expect_damage_refused(coordinator, "unpurged {element}", keys)
}

test "a save is refused if its purges are out of order, never end, or were skipped" {
  var purging = at_version(with_fax(), drop_fax, 4)
  catch_up(edit purging)
  (coordinator, path, keys) = each(
    (purging, "unpurged fax", half_the_keys),
    (purging, "unpurged by_fax", no_keys),
    (at_version(with_fax(), drop_fax, 5), "unpurged by_fax", all_keys),
  )

  expect_damage_refused(coordinator, path, keys)
}

test "a save is refused if those that are behind run a version that the change never left" {
  (coordinator, previous) = each(
    (at_version(with_fax(), add_email, 2), "writing_new"),
    (at_version(with_fax(), add_email, 4), "switched"),
    (at_version(with_fax(), add_email, 5), "switched"),
    (rolling_back(add_email, 4), "switched"),
  )

  expect_damage_refused(coordinator, "previous", json.quote(previous))
}

test "a save is refused if its elements depend on each other" {
  (change, first, second) = each((add_email, "email", "by_email"), (drop_fax, "fax", "by_fax"))
  var save = json.decode<json.Tree>(unsealed(at_version(with_fax(), change, 2)))
  damage(edit save, "plan entries {first} depends_on", json.encode([second]))
  damage(edit save, "plan dependents {second}", json.encode([first]))
  expect json.try_decode<Coordinator>(save.json()) is none
}

test "a save is refused if it lists a dependent that has no such dependency" {
  expect_damage_refused(
    at_version(with_fax(), drop_fax, 2),
    "plan dependents by_fax",
    each(`["fax"]`, `["by_fax"]`),
  )
}

test "a save is refused if a token is lost, is shared, or would be given again" {
  (path, value): (Str, Str?) = each(
    ("fleet tokens ann", none),
    ("fleet tokens bo", none),
    ("fleet tokens", none),
    ("fleet tokens", some("null")),
    ("fleet next_token", none),
    ("fleet next_token", some("2")),
    ("fleet next_token", some("1")),
    ("fleet tokens ann", some("3")),
    ("fleet tokens ann", some("2")),
    ("fleet tokens ann", some("-1")),
  )

  expect_damage_refused(json.decode<Coordinator>(last_unsealed), path, value)
}

test "a save is refused if a process is lost, or has two versions" {
  (path, value) = each(
    ("fleet current", `[]`),
    ("fleet behind", `[]`),
    ("fleet behind", `["ann","bo"]`),
    ("fleet latest", "1"),
  )

  expect_damage_refused(json.decode<Coordinator>(last_unsealed), path, value)
}

test "a save whose tokens are damaged isn't taken for one from before there were tokens" {
  damaged = each(`"Tokens":{"ann":1,"bo":2},"nextToken":3`, `"tokens":null,"next_token":null`)
  expect json.try_decode<Coordinator>(first_release.replace(`["bo"]`, `["bo"],` + damaged)) is none
}

test "a save is refused if it has lost the time, or all or part of a lease" {
  path =
    each("time", "leases", "lease_count", "leases ann", "leases ann length", "leases ann deadline")
  value: Str? = each(none, some("null"))
  expect_damage_refused(json.decode<Coordinator>(with_a_lease), "fleet {path}", value)
}

test "a save is refused if a lease is over, or has more left than its length" {
  (path, value) = each(
    ("time", "130"),
    ("time", "99"),
    ("leases ann deadline", "120"),
    ("leases ann deadline", "151"),
    ("leases ann deadline", "{Int.min_value()}"),
    ("leases ann length", "9"),
    ("leases ann length", "0"),
  )

  expect_damage_refused(json.decode<Coordinator>(with_a_lease), "fleet {path}", value)
}

test "a save is refused if it has lost either of a lease's two lengths, or they don't fit" {
  (field, value) = each(
    ("current", none),
    ("current", some("9")),
    ("next", none),
    ("next", some("0")),
    ("next", some("30")),
  )

  coordinator = json.decode<Coordinator>(with_a_shortening)
  expect_damage_refused(coordinator, "fleet leases ann length {field}", value)
}

test "a save is refused if a lease belongs to no process, or its time is before 0" {
  expect json.try_decode<Coordinator>(with_a_lease.replace(`"ann":{`, `"cy":{`)) is none
  expect_damage_refused(json.decode<Coordinator>(last_unsealed), "fleet time", "-1")
}

test "a save that has lost some of its later fields isn't taken for one from before them" {
  fields = ["tokens", "next_token", "time", "leases", "lease_count"]
  lost = fields.filter(_ => each(false, true))
  saved = each(with_a_lease, last_unsealed)
  var save = json.decode<json.Tree>(saved), misnamed = copy saved
  for field in lost {
    damage(edit save, "fleet {field}", none)
    misnamed = misnamed.replace("\"{field}\":", "\"lost_{field}\":")
  }

  is_some_builds = lost.is_empty() or lost == fields[2..] or lost == fields
  expect (json.try_decode<Coordinator>(save.json()) is not none) == is_some_builds
  expect (json.try_decode<Coordinator>(misnamed) is not none) == lost.is_empty()
}

const elements: List<Text> = ["fax", "by_fax", "email", "by_email"]

const phases =
  "unchanged deleting_new writing_new filling_new switched writing_old deleting_old changed"

fn one_of(edit rng: random.Rng, words: Str) -> Text {
  choices = words.words().list()
  choices[rng.below(choices.size)]
}

// Gives one part of a save another value that's well formed.
fn damage_at_random(edit save: json.Tree, edit rng: random.Rng) {
  name = elements[rng.below(elements.size)]
  other = elements[rng.below(elements.size)]
  work = one_of(edit rng, "unverified unpurged")
  match rng.below(8) {
    0 => damage(
      edit save,
      "status",
      one_of(edit rng, `"idle" "applying" "applied" {"rolling_back":"requested"}`),
    )
    1 => damage(edit save, one_of(edit rng, "phase previous"), json.quote(one_of(edit rng, phases)))
    2 => {
      // The tokens are changed to match, or the save would be refused for that alone.
      behind = one_of(edit rng, `[] ["cy"]`)
      for process in save.at("fleet").at("behind").decode<List<Text>>() {
        _ = save.remove_at(["fleet", "tokens", process])
      }

      damage(edit save, "fleet behind", behind)
      damage(edit save, "fleet next_token", "4")
      if behind != `[]` { damage(edit save, "fleet tokens cy", "3") }
    }
    3 => damage(
      edit save,
      "{work} {name}",
      one_of(edit rng, "{all_keys} {half_the_keys} {no_keys}"),
    )
    4 => _ = save.remove_at([work, name])
    5 => damage(
      edit save,
      "plan entries {name} role",
      json.quote(one_of(edit rng, "kept added dropped")),
    )
    else => {
      _ = save.push_at(["plan", "dependents", other], json.from_text(name))
      if rng.below(2) == 0 {
        _ = save.push_at(["plan", "entries", name, "depends_on"], json.from_text(other))
      }
    }
  }
}

test "a damaged save is refused, or else its change ends and another can begin" (seed: u64) {
  var rng = random.new(seed)
  for (change, last) in [(add_email, 5), (drop_fax, 5), (replace_fax, 8)] {
    for version in 1..=last {
      var coordinator = at_version(with_fax(), change, version)
      if rng.below(3) == 0 {
        coordinator.roll_back() catch :too_late {}
      }

      var save = json.decode<json.Tree>(unsealed(coordinator))
      for _ in 0..=rng.below(3) { damage_at_random(edit save, edit rng) }
      coordinator = json.try_decode<Coordinator>(save.json()) else continue
      _ = finish_change(edit coordinator)
      expect coordinator.begin(Change {}) succeeds
    }
  }
}
