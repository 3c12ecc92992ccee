// Reads a JSON record, and refuses it if it has a field that its type doesn't. `json.decode` would
// skip such a field, so a misnamed one would silently take its default.

import format
import json { Json }

data WithOthers<T> { known: format.Flat<T>, others: format.Flat<Map<Text, json.RawJson>> }

WithOthers<T: Json> is Json

pub fn read_record<T: Json + Owned, I: format.Reader of json.In>(
  edit input: I,
  levels: format.Levels,
) -> T? {
  record = try WithOthers<T>.get_from(edit input, levels)
  if record.others.value.is_empty() { return take record.known.value }
  input.read_or_unfit<T>(none, "must have no unknown field")
}
