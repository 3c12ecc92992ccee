import json
import staged {
  Cause, Change, ChangeInProgress, Coordinator, Duties, Element, Job, Joined, KeyRange, Task, Token,
  Violation,
}
import ./helpers {
  add_email, add_index, at_version, catch_up, drop_fax, finish_change, finish_jobs, job_for,
  replace_fax, schema, token, with_email, with_fax,
}

test "a process that joins is told to use the whole schema" {
  var coordinator = Coordinator.new(schema)
  all = Set<Text>.of(["fax", "by_fax"])
  expect coordinator.join("ann").duties
    == Duties { version: 1, to_read: all, to_write: all, to_delete: all }
  expect coordinator.version_of("ann") == 1 and coordinator.schema() == schema
  expect coordinator.duties(2) fails :unpublished_version(2)
  expect coordinator.duties(0) fails :outdated_version(0)
}

test "the first schema is checked like a change" {
  expect Coordinator.new(schema[1..]) fails :missing_dependency(_)
}

test "a change can be planned without beginning it" {
  coordinator = Coordinator.new(schema)
  expect coordinator.plan(Change { drop: ["by_fax"] }).size == 4
  expect coordinator.plan(Change { drop: ["fax"] }) fails :missing_dependency(_)
}

test "the next version waits for the slowest process, or for it to leave" {
  var coordinator = at_version(with_fax(), add_email, 2)
  coordinator.report_version("ann", token(coordinator, "ann"), 2)
  expect coordinator.advance() == :waiting_for_processes and coordinator.lagging() == ["bo"]
  expect coordinator.duties(2).to_delete.has("email")
  expect not coordinator.duties(1).to_delete.has("email")

  coordinator.leave("bo", token(coordinator, "bo"))
  expect coordinator.duties(1) fails :outdated_version(1)
  expect coordinator.advance() == :published(3)
}

test "a process that's behind gets the duties of its own version" {
  coordinator = at_version(with_fax(), drop_fax, 2)
  all = Set<Text>.of(["fax", "by_fax"])
  expect coordinator.duties(1) == Duties { version: 1, to_read: all, to_write: all, to_delete: all }
  expect coordinator.duties(2)
    == Duties { version: 2, to_read: Set(), to_write: all, to_delete: all }
}

test "only a process that's behind is lagging, during a rollback too" {
  var coordinator = at_version(with_fax(), add_email, 3)
  coordinator.report_version("ann", token(coordinator, "ann"), 3)
  coordinator.roll_back()
  expect coordinator.lagging() == ["bo"]
  coordinator.report_version("bo", token(coordinator, "bo"), 3)
  expect coordinator.lagging().is_empty()
}

test "a change has jobs only at the versions that backfill or purge" {
  (change, last, versions_with_jobs): (Change, Int, List<Int>) =
    each((add_email, 5, [4]), (drop_fax, 5, [4]), (replace_fax, 8, [4, 7]))
  for version in 1..=last {
    var coordinator = at_version(with_fax(), change, version)
    catch_up(edit coordinator)
    expect coordinator.jobs().is_empty() != versions_with_jobs.has(version)
  }
}

test "a backfill can't be started or reported before every process writes the element" {
  var coordinator = at_version(with_fax(), add_email, each(1..=3))
  expect coordinator.jobs().is_empty()
  expect coordinator.report_covered(
    job_for(coordinator, :backfill, "email"),
    KeyRange.all(),
  ) fails :not_open(_)
}

test "an element is public only after every key is backfilled and it's validated" {
  var coordinator = at_version(with_fax(), add_email, 4)
  catch_up(edit coordinator)
  backfill = job_for(coordinator, :backfill, "email")
  validate = job_for(coordinator, :validate, "email")
  expect coordinator.jobs() == [backfill]

  coordinator.report_covered(backfill, KeyRange.starting_at("m"))
  expect coordinator.remaining_keys(backfill) == [KeyRange.between("", "m")]
  expect coordinator.report_valid(validate) fails :not_open(_)
  expect coordinator.report_valid(backfill) fails :wrong_task(_)
  expect coordinator.advance() == :waiting_for_jobs

  coordinator.report_covered(backfill, KeyRange.between("", "m"))
  expect coordinator.jobs() == [validate] and coordinator.advance() == :waiting_for_jobs
  expect coordinator.report_covered(validate, KeyRange.all()) fails :wrong_task(_)

  coordinator.report_valid(validate)
  expect coordinator.jobs() == [job_for(coordinator, :backfill, "by_email")]
  expect coordinator.advance() == :waiting_for_jobs

  finish_jobs(edit coordinator)
  expect coordinator.advance() == :published(5)
  expect coordinator.duties(5).to_read.has_all(Set.of(["email", "by_email"]))
}

test "a purge waits until no process writes the element, and dependents go first" {
  var coordinator = at_version(with_fax(), drop_fax, 4)
  coordinator.report_version("ann", token(coordinator, "ann"), 4)
  expect coordinator.stage("fax") == :delete_only and coordinator.jobs().is_empty()

  coordinator.report_version("bo", token(coordinator, "bo"), 4)
  purge = job_for(coordinator, :purge, "by_fax")
  expect coordinator.jobs() == [purge] and coordinator.remaining_keys(purge) == [KeyRange.all()]
  coordinator.report_covered(purge, KeyRange.all())
  expect coordinator.jobs() == [job_for(coordinator, :purge, "fax")]
  expect coordinator.advance() == :waiting_for_jobs

  finish_jobs(edit coordinator)
  expect coordinator.advance() == :published(5) and coordinator.schema().is_empty()
}

test "a purge asks only for the keys that haven't been reported, in a rollback too" {
  is_rollback = each(false, true)
  var coordinator = if is_rollback {
    at_version(with_fax(), add_email, 2)
  } else {
    at_version(with_fax(), drop_fax, 4)
  }

  if is_rollback { coordinator.roll_back() }
  catch_up(edit coordinator)

  purge = job_for(coordinator, :purge, if is_rollback { "by_email" } else { "by_fax" })
  coordinator.report_covered(purge, KeyRange.between("g", "p"))
  expect coordinator.remaining_keys(purge) == [KeyRange.between("", "g"), KeyRange.starting_at("p")]
  expect coordinator.advance() == :waiting_for_jobs
}

test "the next change waits until every process has finished the last" {
  var coordinator = at_version(with_fax(), add_email, 5)
  expect coordinator.advance() == :waiting_for_processes
  expect coordinator.begin(drop_fax) fails ChangeInProgress {}

  catch_up(edit coordinator)
  expect coordinator.advance() == :finished and coordinator.status == :applied
  expect coordinator.begin(Change { drop: ["email"] }) fails :missing_dependency(_)
  coordinator.begin(drop_fax)
  expect coordinator.advance() == :published(6)
}

test "an empty change finishes without a new version" {
  var coordinator = at_version(with_fax(), Change {}, 1)
  expect coordinator.advance() == :finished and coordinator.version() == 1
}

test "a failed validation takes the whole change back through its stages" {
  var coordinator = at_version(with_fax(), replace_fax, 4)
  coordinator.report_covered(job_for(coordinator, :backfill, "email"), KeyRange.all())
  coordinator.report_invalid(job_for(coordinator, :validate, "email"), "row 7 has no @")
  cause = Cause.invalid(Violation { element: "email", details: "row 7 has no @" })
  expect coordinator.status == :rolling_back(cause) and coordinator.jobs().is_empty()
  expect coordinator.advance() == :waiting_for_processes

  expect finish_change(edit coordinator).map(each => each.stage("by_email"))
    == [:write_only, :delete_only, :absent]
  expect coordinator.status == :rolled_back(cause) and coordinator.schema() == schema
  expect coordinator.version() == 7
}

test "a failure counts even after another worker has passed the element" {
  var coordinator = at_version(with_fax(), add_email, 4)
  job = job_for(coordinator, each(Task.backfill, :validate), "email")
  finish_jobs(edit coordinator)
  coordinator.report_invalid(job, "two rows share an address")
  expect coordinator.status is :rolling_back(_)
}

test "only a job that checks a new element can fail a change" {
  var coordinator = at_version(with_fax(), replace_fax, 4)
  expect coordinator.report_invalid(job_for(coordinator, :validate, "fax"), "") fails :not_open(_)
  expect coordinator.report_invalid(job_for(coordinator, :purge, "email"), "") fails :wrong_task(_)
  expect coordinator.status == :applying
}

test "a rollback purges what was written before the element is forgotten" {
  var coordinator = at_version(with_fax(), add_email, 3)
  coordinator.roll_back()
  catch_up(edit coordinator)
  expect coordinator.advance() == :published(4)
  coordinator.roll_back()
  catch_up(edit coordinator)
  expect coordinator.advance() == :waiting_for_jobs
  expect coordinator.jobs() == [job_for(coordinator, :purge, "by_email")]
}

test "a drop can be rolled back while the element is still written" {
  var coordinator = at_version(with_fax(), drop_fax, 3)
  coordinator.roll_back()
  expect finish_change(edit coordinator).map(each => each.stage("fax")) == [:backfill, :public]
  expect coordinator.status == :rolled_back(:requested)
}

test "a change that has published nothing is rolled back at once" {
  var coordinator = at_version(with_fax(), each(add_email, drop_fax, replace_fax), 1)
  coordinator.roll_back()
  expect coordinator.advance() == :finished and coordinator.version() == 1
  expect coordinator.roll_back() fails :no_change_in_progress
}

test "a rollback that would lose data is refused" {
  var coordinator = each(
    at_version(with_fax(), drop_fax, 4),
    at_version(with_fax(), add_email, 5),
    at_version(with_fax(), replace_fax, 5),
  )
  expect coordinator.roll_back() fails :too_late
  expect coordinator.status == :applying
}

test "a second attempt gets no credit for the first one's work" {
  var coordinator = at_version(with_fax(), add_email, 4)
  old_job = job_for(coordinator, :backfill, "email")
  coordinator.report_covered(old_job, KeyRange.between("", "m"))
  coordinator.roll_back()
  _ = finish_change(edit coordinator)

  coordinator = at_version(coordinator, add_email, 10)
  expect coordinator.report_covered(old_job, KeyRange.all()) fails :not_open(_)
  expect coordinator.report_invalid(old_job, "late") fails :not_open(_)
  expect coordinator.remaining_keys(job_for(coordinator, :backfill, "email")) == [KeyRange.all()]
}

test "duties, jobs and ranges can be sent to another process" {
  coordinator = at_version(with_fax(), add_email, 4)
  message = (coordinator.duties(4), coordinator.jobs(), KeyRange.between("", ""), add_email)
  expect json.decode<(Duties, List<Job>, KeyRange, Change)>(json.encode(message)) == message
}

test "a report that has lost its end doesn't finish a backfill" {
  var coordinator = at_version(with_email(), add_index, 4)
  backfill = job_for(coordinator, :backfill, "by_email")
  expect json.try_decode<KeyRange>(`{"start":""}`) is none
  expect json.encode(coordinator.remaining_keys(backfill)) == `[{"start":"","end":null}]`

  coordinator.report_covered(backfill, json.decode<KeyRange>(`{"start":"","end":""}`))
  expect coordinator.remaining_keys(backfill) == [KeyRange.all()]
  coordinator.report_covered(backfill, json.decode<KeyRange>(`{"start":"","end":"bQ=="}`))
  expect coordinator.jobs() == [backfill]
  coordinator.report_covered(backfill, json.decode<KeyRange>(`{"start":"bQ==","end":null}`))
  expect coordinator.jobs() == [job_for(coordinator, :validate, "by_email")]
}

test "a token is sent as a whole number, alone or with the first duties" {
  var coordinator = Coordinator.new(schema)
  joined = coordinator.join("ann")
  expect json.decode<Joined>(json.encode(joined)) == joined
  expect json.encode(joined.token) == "{Int(joined.token)}"
  expect json.decode<Token>("{joined.token}") == Token(Int(joined.token))
}

test "duties, a job or a change with a misnamed field is refused" {
  coordinator = at_version(with_fax(), replace_fax, 4)
  sent = json.encode((coordinator.duties(4), coordinator.jobs(), replace_fax))
  fields = "version to_read to_write to_delete task element add drop name depends_on"
  misnamed = sent.replace("\"{each(fields.words().list())}\":", `"other":`)
  expect json.try_decode<(Duties, List<Job>, Change)>(sent) is not none
  expect json.try_decode<(Duties, List<Job>, Change)>(misnamed) is none
}

test "a change that's sent may leave out its empty lists" {
  sent = each(`{"add":[{"name":"a"}]}`, `{"add":[{"name":"a","depends_on":null}],"drop":null}`)
  expect json.decode<Change>(sent) == Change { add: [Element { name: "a" }] }
}

// Returns the message that a call is refused with, or none if it's accepted.
fn refusal<T, E: Shown>(call: fn() -> T fails E) -> Text? {
  _ = call() catch e { return "{e}" }
  none
}

test "a refused change says what was wrong" {
  var coordinator = Coordinator.new(schema)
  cycle: List<Element> = [
    Element { name: "a", depends_on: ["b"] },
    Element { name: "b", depends_on: ["a"] },
  ]

  (change, message) = each(
    (Change { drop: ["fax"] }, "by_fax depends on fax, which would be missing"),
    (Change { drop: ["telex"] }, "there's no element called telex to drop"),
    (Change { add: schema }, "there's already an element called fax"),
    (Change { add: cycle }, "these elements depend on each other: a, b"),
  )

  expect refusal(() => coordinator.plan(change)) == message
  expect refusal(() => coordinator.begin(change)) == message
}

test "a refused process is told what was wrong" {
  var coordinator = at_version(with_fax(), add_email, 3)
  ann = token(coordinator, "ann")
  expect refusal(() => coordinator.join("bo")) == "process bo has already joined"
  expect refusal(() => coordinator.report_version("cy", ann, 3))
    == "process cy hasn't joined, or has left"
  expect refusal(() => coordinator.report_version("bo", ann, 3))
    == "that token isn't the one that process bo now holds"
  expect refusal(() => coordinator.report_version("bo", token(coordinator, "bo"), 4))
    == "version 4 hasn't been published"
  expect refusal(() => coordinator.duties(1)) == "version 1 is out of date"
}

test "a refused lease says what was wrong" {
  var coordinator = at_version(with_fax(), add_email, 3)
  ann = token(coordinator, "ann")
  _ = coordinator.report_time(1)
  expect refusal(() => coordinator.join_with_lease("cy", 0))
    == "a lease of 0 is too short, since the least is 1"
  expect refusal(() => coordinator.join_with_lease("cy", Int.max_value()))
    == "a lease of 9223372036854775807 would end at a time that's too large to hold"
  expect refusal(() => coordinator.renew("ann", ann, 3)) == "process ann has no lease to renew"
  expect refusal(() => coordinator.renew("cy", ann, 3)) == "process cy hasn't joined, or has left"
}

test "a refused job says what was wrong" {
  var coordinator = at_version(with_fax(), add_email, 4)
  expect refusal(() => coordinator.remaining_keys(job_for(coordinator, :purge, "fax")))
    == "the job to purge fax at version 4 is over, or can't start yet"

  coordinator.report_covered(job_for(coordinator, :backfill, "email"), KeyRange.all())
  expect refusal(() => coordinator.remaining_keys(job_for(coordinator, :validate, "email")))
    == "the job to validate email at version 4 needs another kind of report"
}

test "a call at the wrong time says what was wrong" {
  var idle = Coordinator.new(schema), switched = at_version(with_fax(), add_email, 5)
  expect refusal(() => idle.roll_back()) == "there's no change in progress to roll back"
  expect refusal(() => switched.roll_back())
    == "the change has gone too far to roll back without losing data"
  expect refusal(() => switched.plan(drop_fax)) == "another change is still in progress"
}
