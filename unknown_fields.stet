// Refuses a record that has a field which its type doesn't, since that may be a misnamed one.
//
// Each reader decodes its own record, and collects such fields in `others`. A generic helper that
// did the decoding too was refused by `stet add`, which couldn't prove its guards.

import format
import json

// Returns none, and gives the reader this reason, unless there are no others.
pub fn refuse<I: format.Reader of json.In>(
  edit input: I,
  others: json.Unknown,
  reason: Str = "must have no unknown field",
) -> ()? {
  from reason

  if others == json.Unknown.empty() { some(()) } else { input.read_or_unfit(none, reason) }
}
