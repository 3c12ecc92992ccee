// The JSON that's sent between a coordinator and its processes.

import json
import staged {
  Change, Coordinator, Duties, Element, Job, Joined, JoinedWithLease, KeyRange, Renewed, Token,
}
import ./helpers {
  add_email, add_index, at_version, job_for, replace_fax, schema, with_email, with_fax,
}

test "duties, jobs and ranges can be sent to another process" {
  coordinator = at_version(with_fax(), add_email, 4)
  message = (coordinator.duties(4), coordinator.jobs(), KeyRange.between("", ""), add_email)
  expect json.decode<(Duties, List<Job>, KeyRange, Change)>(json.encode(message)) == message
}

test "a report that has lost its end doesn't finish a backfill" {
  var coordinator = at_version(with_email(), add_index, 4)
  backfill = job_for(coordinator, :backfill, "by_email")
  expect json.try_decode<KeyRange>(`{"start":""}`) is none
  expect json.encode(coordinator.remaining_keys(backfill)) == `[{"start":"","end":null}]`

  coordinator.report_covered(backfill, json.decode<KeyRange>(`{"start":"","end":""}`))
  expect coordinator.remaining_keys(backfill) == [KeyRange.all()]
  coordinator.report_covered(backfill, json.decode<KeyRange>(`{"start":"","end":"bQ=="}`))
  expect coordinator.jobs() == [backfill]
  coordinator.report_covered(backfill, json.decode<KeyRange>(`{"start":"bQ==","end":null}`))
  expect coordinator.jobs() == [job_for(coordinator, :validate, "by_email")]
}

test "a token is sent as a whole number, alone or with the first duties" {
  var coordinator = Coordinator.new(schema)
  joined = coordinator.join("ann")
  expect json.decode<Joined>(json.encode(joined)) == joined
  expect json.encode(joined.token) == "{Int(joined.token)}"
  expect json.decode<Token>("{joined.token}") == Token(Int(joined.token))
}

test "the answer to a join can be sent, but not without its deadline" {
  var coordinator = with_email()
  joined = coordinator.join_with_lease("w", 30)
  sent = json.encode(joined)
  expect json.decode<JoinedWithLease>(sent) == joined
  expect json.try_decode<JoinedWithLease>(sent.replace(`,"deadline":30`, "")) is none
}

test "the answer to a renewal can be sent, but not without one of its fields" {
  sent = `{"deadline":140,"version":2}`
  expect json.encode(Renewed { deadline: 140, version: 2 }) == sent
  expect json.decode<Renewed>(sent) == Renewed { deadline: 140, version: 2 }
  expect json.try_decode<Renewed>(sent.replace(each("deadline", "version"), "other")) is none
}

test "duties, a job or a change with a misnamed field is refused" {
  coordinator = at_version(with_fax(), replace_fax, 4)
  sent = json.encode((coordinator.duties(4), coordinator.jobs(), replace_fax))
  fields = "version to_read to_write to_delete task element add drop name depends_on"
  misnamed = sent.replace("\"{each(fields.words().list())}\":", `"other":`)
  expect json.try_decode<(Duties, List<Job>, Change)>(sent) is not none
  expect json.try_decode<(Duties, List<Job>, Change)>(misnamed) is none
}

test "a change that's sent may leave out its empty lists" {
  sent = each(`{"add":[{"name":"a"}]}`, `{"add":[{"name":"a","depends_on":null}],"drop":null}`)
  expect json.decode<Change>(sent) == Change { add: [Element { name: "a" }] }
}
