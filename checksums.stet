// A checksum of what some JSON says, whatever its spacing, its escapes or the order of its fields.
//
// Saves hold these, so the way that one is worked out can never change. `json.normalize` would do
// the same job, but it sorts, and fails on a text of over 1 GiB.

import format
import json { Json }
import xxh { xxh64 }

// Returns none if a name is repeated or a number isn't whole, which a save never has.
pub fn checksum_of(value: json.RawJson) -> Text? {
  (try json.try_decode<Sum>(value.text())).hash.hex(16)
}

// Any JSON value reads as its hash, so no tree is built.
type Sum { hash: u64 }

type Value = bool(Bool) | number(Int) | text(Text) | list(List<Sum>) | object(Map<Text, Sum>)

Value is Json { tag = :untagged }

Sum is Json {
  fn put_to(self, edit out: json.Out, levels: format.Levels) { panic("a Sum is only read") }

  fn get_from<I: format.Reader of json.In>(edit input: I, levels: format.Levels) -> Sum? {
    if input.is_null() { return Sum { hash: xxh64("null") } }
    Sum { hash: (try Value.get_from(edit input, levels)).hash() }
  }
}

// Each kind of value starts from its own name, so that 1 and "1" differ.
fn Value.hash(self) -> u64 {
  match self {
    :bool(is_true) => xxh64("{is_true}")
    :number(number) => xxh64("number", seed: u64.wrap(number))
    :text(text) => xxh64("text", seed: xxh64(text))
    :list(items) => {
      var hash = xxh64("list")
      for item in items { hash = xxh64(item.hash.le_bytes(), seed: hash) }
      hash
    }
    :object(fields) => {
      var total: u64 = 0
      for name, field in fields { total = total +% xxh64(name, seed: field.hash) }
      xxh64("object", seed: total)
    }
  }
}
