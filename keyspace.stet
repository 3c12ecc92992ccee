// Ranges of keys, and the set of keys that a backfill or a purge has yet to cover.
//
// A key is any string of bytes, in the order that a sorted store keeps them. The key space has no
// declared bounds, so a row that's inserted while a change runs can't fall outside it.

import format
import json { Json }
import sorted { SortedMap }
import ./unknown_fields

// The keys from `start` up to but not including `end`. With no end, it includes all later keys.
pub data KeyRange { start: List<u8>, end: List<u8>? = none }

// A range with a lost or misnamed field is refused, since it would be read as covering too many
// keys. So an open one says that its end is null.
pub KeyRange is Json {
  fn put_to(self, edit out: json.Out, levels: format.Levels) {
    SentRange.of(self).put_to(edit out, levels)
  }

  fn get_from<I: format.Reader of json.In>(edit input: I, levels: format.Levels) -> KeyRange? {
    sent = try SentRange.get_from(edit input, levels)
    try unknown_fields.refuse(edit input, sent.others)
    end = sent.end
      else return input.read_or_unfit(none, "must have an end, which is null if it's open")
    KeyRange { start: sent.start, end }
  }
}

// `end` is none if it's missing, and some(none) if it's null. `others` collects the fields that a
// reader would otherwise skip.
data SentRange is Json {
  start: List<u8>,
  end: List<u8>??,
  others: json.Unknown = json.Unknown.empty(),
}

fn SentRange.of(range: KeyRange) -> SentRange {
  SentRange { start: range.start, end: some(range.end) }
}

pub fn KeyRange.all() -> KeyRange {
  claim every key: List<u8> { result.has(key) }

  KeyRange { start: [] }
}

pub fn KeyRange.between(start: [u8], end: [u8]) -> KeyRange {
  claim every key: List<u8> { result.has(key) == (start <= key and key < end) }

  KeyRange { start, end }
}

pub fn KeyRange.starting_at(start: [u8]) -> KeyRange {
  claim every key: List<u8> { result.has(key) == (start <= key) }

  KeyRange { start }
}

pub fn KeyRange.has(self, key: [u8]) -> Bool {
  claim result == (@start <= key and (@end is none or (@end is some(end) and key < end)))

  @start <= key and not @ends_by(key)
}

pub fn KeyRange.is_empty(self) -> Bool { @ends_by(@start) }

// Whether all of the range comes before this key.
fn KeyRange.ends_by(self, key: [u8]) -> Bool { @end is some(end) and end <= key }

fn KeyRange.overlaps(self, other: KeyRange) -> Bool {
  not @ends_by(other.start) and not other.ends_by(@start)
}

// Maps the start of each range to its end. None overlap, so a report needs only a few lookups.
pub type KeySet { ends: SortedMap<List<u8>, List<u8>?> }
  claim @ends.is_valid()
  claim every entry in @ends.entries() { not range_of(entry).is_empty() }
  claim every entry in @ends.entries() {
    every later in @ends.entries() {
      if entry.key < later.key { range_of(entry).ends_by(later.key) }
    }
  }

fn range_of(entry: sorted.Entry<List<u8>, List<u8>?>) -> KeyRange {
  KeyRange { start: entry.key, end: entry.value }
}

// Builds before `"end":null` saved an open range with no end, so here that's accepted. These are
// the keys that are left, and a range that has lost its end can only add to them.
pub KeySet is Json {
  fn put_to(self, edit out: json.Out, levels: format.Levels) {
    SavedKeys { ranges: @ranges().map(SentRange.of) }.put_to(edit out, levels)
  }

  fn get_from<I: format.Reader of json.In>(edit input: I, levels: format.Levels) -> KeySet? {
    saved = try SavedKeys.get_from(edit input, levels)
    for sent in saved.ranges {
      try unknown_fields.refuse(edit input, sent.others, "must have no range with an unknown field")
    }

    ranges = saved.ranges.map(sent => KeyRange { start: sent.start, end: sent.end else none })
    input.read_or_unfit(KeySet.of(ranges), "must have ranges that are in order, and not empty")
  }
}

data SavedKeys is Json { ranges: List<SentRange> }

fn KeySet.of(ranges: [KeyRange]) -> KeySet? {
  var ends = SortedMap.new<List<u8>, List<u8>?>()
  for range in ranges {
    if range.is_empty() or (ends.last() is some(last) and not range_of(last).ends_by(range.start)) {
      return none
    }

    _ = ends.put(range.start, range.end)
  }

  KeySet { ends }
}

pub fn KeySet.all() -> KeySet {
  claim result.is_all() and not result.is_empty()
  claim every key: List<u8> { result.has(key) }

  var ends = SortedMap.new<List<u8>, List<u8>?>()
  _ = ends.put([], none)
  KeySet { ends }
}

pub spec fn KeySet.has(self, key: [u8]) -> Bool {
  any entry in @ends.entries() { range_of(entry).has(key) }
}

pub fn KeySet.is_empty(self) -> Bool {
  claim result == every key: List<u8> { not @has(key) }

  @ends.is_empty()
}

// Whether nothing has been removed.
pub fn KeySet.is_all(self) -> Bool {
  claim result == (@ends.size == 1 and every key: List<u8> { @has(key) })

  @ends.first() is some(first) and first.key.is_empty() and first.value is none
}

pub fn KeySet.ranges(self) -> List<KeyRange> {
  claim result.is_empty() == @is_empty()
  claim every key: List<u8> { result.any(range => range.has(key)) == @has(key) }
  claim every i in 1..result.size { result[i - 1].end is some(end) and end <= result[i].start }

  @ends.iter().map((start, end) => KeyRange { start, end })
}

pub fn KeySet.remove(edit self, done: KeyRange) {
  claim every key: List<u8> { @has(key) == ((old self).has(key) and not done.has(key)) }
  claim terminates

  if done.is_empty() { return }
  while @last_overlapping(done) is some(range) {
    invariant every key: List<u8> {
      (@has(key) and not done.has(key)) == ((old self).has(key) and not done.has(key))
    }

    decreases @count_overlapping(done)

    @cut_short(range, done)
    if done.end is some(end) and not range.ends_by(end) {
      @add(KeyRange { start: end, end: range.end })
    }

    // No earlier range can overlap then, so this saves a lookup.
    if range.start <= done.start { break }
  }
}

fn KeySet.last_overlapping(self, done: KeyRange) -> KeyRange? {
  claim if result is some(range) {
    range.overlaps(done) and @ends.get(range.start) == some(range.end) and every key: List<u8> {
      if @has(key) and done.has(key) { key < range.start or range.has(key) }
    }
  } else {
    every entry in @ends.entries() { not range_of(entry).overlaps(done) }
  }

  var before = if done.end is some(end) { @ends.iter().less_than(end) } else { @ends.iter() }
  before = before.descending()
  last = range_of(try before.next())
  if last.overlaps(done) { last } else { none }
}

// Leaves just the part of `range` that comes before `done`.
fn KeySet.cut_short(edit self, range: KeyRange, done: KeyRange) {
  proved require @ends.get(range.start) == some(range.end) and range.overlaps(done)
  claim every key: List<u8> {
    @has(key) == ((old self).has(key) and not (range.has(key) and done.start <= key))
  }

  claim @count_overlapping(done) == (old self).count_overlapping(done) - 1

  _ = if range.start < done.start {
    @ends.put(range.start, done.start)
  } else {
    @ends.remove(range.start)
  }
}

fn KeySet.add(edit self, take range: KeyRange) {
  proved require not range.is_empty()
  proved require every key: List<u8> { not (@has(key) and range.has(key)) }
  claim every key: List<u8> { @has(key) == ((old self).has(key) or (old range).has(key)) }
  claim every other: KeyRange {
    @count_overlapping(other)
      == (old self).count_overlapping(other) + Int((old range).overlaps(other))
  }

  KeyRange { start, end } = take range
  _ = @ends.put(start, end)
}

spec fn KeySet.count_overlapping(self, other: KeyRange) -> Int {
  @ends.entries().count(entry => range_of(entry).overlaps(other))
}
