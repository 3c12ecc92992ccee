// Ranges of keys, and the set of keys that a backfill or a purge has yet to cover.
//
// A key is any string of bytes, in the order that a sorted store keeps them. The key space has no
// declared bounds, so a row that's inserted while a change runs can't fall outside it.

import format
import json { Json }

// The keys from `start` up to but not including `end`. With no end, it includes all later keys.
pub data KeyRange { start: List<u8>, end: List<u8>? = none }

// A range with a lost or misnamed field is refused, since it would be read as covering too many
// keys. So an open one says that its end is null.
pub KeyRange is Json {
  fn put_to(self, edit out: json.Out, levels: format.Levels) {
    SentRange.of(self).put_to(edit out, levels)
  }

  fn get_from<I: format.Reader of json.In>(edit input: I, levels: format.Levels) -> KeyRange? {
    sent = try SentRange.get_from(edit input, levels)
    if sent.others != json.Unknown.empty() {
      return input.read_or_unfit(none, "must have no unknown field")
    }

    end = sent.end
      else return input.read_or_unfit(none, "must have an end, which is null if it's open")
    KeyRange { start: sent.start, end }
  }
}

// `end` is none if it's missing, and some(none) if it's null. `others` collects the fields that a
// reader would otherwise skip.
data SentRange is Json {
  start: List<u8>,
  end: List<u8>??,
  others: json.Unknown = json.Unknown.empty(),
}

fn SentRange.of(range: KeyRange) -> SentRange {
  SentRange { start: range.start, end: some(range.end) }
}

pub fn KeyRange.all() -> KeyRange {
  claim every key: List<u8> { result.has(key) }

  KeyRange { start: [] }
}

pub fn KeyRange.between(start: [u8], end: [u8]) -> KeyRange {
  claim every key: List<u8> { result.has(key) == (start <= key and key < end) }

  KeyRange { start, end }
}

pub fn KeyRange.starting_at(start: [u8]) -> KeyRange {
  claim every key: List<u8> { result.has(key) == (start <= key) }

  KeyRange { start }
}

pub fn KeyRange.has(self, key: [u8]) -> Bool {
  claim result == (@start <= key and (@end is none or (@end is some(end) and key < end)))

  @start <= key and not @ends_by(key)
}

pub fn KeyRange.is_empty(self) -> Bool { @ends_by(@start) }

// Whether all of the range comes before this key.
fn KeyRange.ends_by(self, key: [u8]) -> Bool { @end is some(end) and end <= key }

// The ranges are in order and don't overlap, so a report finds its place by binary search.
pub type KeySet { pub readonly ranges: List<KeyRange> }
  claim every range in @ranges { not range.is_empty() }
  claim every i in 1..@ranges.size { @ranges[i - 1].ends_by(@ranges[i].start) }

// Earlier builds saved an open range with no end, so here that's accepted. These are the keys that
// are left, and a range that has lost its end can only add to them.
pub KeySet is Json {
  fn put_to(self, edit out: json.Out, levels: format.Levels) {
    SavedKeys { ranges: @ranges.map(SentRange.of) }.put_to(edit out, levels)
  }

  fn get_from<I: format.Reader of json.In>(edit input: I, levels: format.Levels) -> KeySet? {
    saved = try SavedKeys.get_from(edit input, levels)
    if saved.ranges.any(sent => sent.others != json.Unknown.empty()) {
      return input.read_or_unfit(none, "must have no range with an unknown field")
    }

    ranges = saved.ranges.map(sent => KeyRange { start: sent.start, end: sent.end else none })
    input.read_or_unfit(KeySet.of(ranges), "must have ranges that are in order, and not empty")
  }
}

data SavedKeys is Json { ranges: List<SentRange> }

fn KeySet.of(take ranges: List<KeyRange>) -> KeySet? {
  for at, range in ranges {
    if range.is_empty() or (at > 0 and not ranges[at - 1].ends_by(range.start)) { return none }
  }

  KeySet { ranges }
}

pub fn KeySet.all() -> KeySet {
  claim not result.is_empty()
  claim every key: List<u8> { result.has(key) }

  KeySet { ranges: [KeyRange.all()] }
}

pub spec fn KeySet.has(self, key: [u8]) -> Bool {
  any range in @ranges { range.has(key) }
}

pub fn KeySet.is_empty(self) -> Bool {
  claim result == every key: List<u8> { not @has(key) }

  @ranges.is_empty()
}

pub fn KeySet.remove(edit self, done: KeyRange) {
  claim every key: List<u8> { @has(key) == ((old self).has(key) and not done.has(key)) }

  proof ranges_are_apart(self)
  if done.is_empty() { return }
  first = @ranges.partition_point(range => range.ends_by(done.start))
  after = @ranges.partition_point(range => not done.ends_by(range.start))
  if first >= after { return }

  // Only the first and the last of the overlapping ranges can stick out.
  var rest = List<KeyRange>()
  if @ranges[first].start < done.start {
    rest.push(KeyRange.between(@ranges[first].start, done.start))
  }

  if done.end is some(end) and not @ranges[after - 1].ends_by(end) {
    rest.push(KeyRange { start: end, end: @ranges[after - 1].end })
  }

  @ranges.replace_range(first, after, rest)
}

// The type's claim only compares neighbors, so that a saved set can be checked in one pass.
proof fn ranges_are_apart(keys: KeySet) {
  claim every j in 0..keys.ranges.size {
    every i in 0..j { keys.ranges[i].ends_by(keys.ranges[j].start) }
  }
}
