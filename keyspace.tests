test "ranges may be reported in any order, and may overlap" {
  var keys = KeySet.all()
  keys.remove(KeyRange.between("g", "p"))
  expect keys.ranges() == [KeyRange.between("", "g"), KeyRange.starting_at("p")]
  keys.remove(KeyRange.starting_at("m"))
  keys.remove(KeyRange.between("g", "p"))
  expect keys.ranges() == [KeyRange.between("", "g")]
  keys.remove(KeyRange.between("", "h"))
  expect keys.is_empty()
}

test "a gap of a single key is noticed" {
  var keys = KeySet.all()
  keys.remove(KeyRange.between("", "m"))
  keys.remove(KeyRange.starting_at(['m', 0]))
  expect keys.ranges() == [KeyRange.between("m", ['m', 0])]
}

test "an empty or backward range covers nothing" {
  var keys = KeySet.all()
  keys.remove(KeyRange.between("m", each("m", "a", "")))
  expect keys.ranges() == [KeyRange.all()]
}

// With so few bounds, generated ranges often touch and overlap.
type Bound = u8 where it < 8

test "the keys left are those that no report covered" (reports: List<(Bound, Bound?)>) {
  var keys = KeySet.all(), is_left = [true; 9]
  for (start, end) in reports {
    done = if end is some(stop) {
      KeyRange.between([start], [stop])
    } else {
      KeyRange.starting_at([start])
    }

    keys.remove(done)
    for key in Int(start)..Int(end else 9) { is_left[key] = false }
    for key in 0..9 {
      expect keys.ranges().count(range => range.has([u8(key)])) == Int(is_left[key])
    }
  }
}

test "a range with misspelled fields isn't read as every key" {
  sent = each(
    `{"from":"YQ==","to":"Yg=="}`,
    `{"start":"","stop":"bQ=="}`,
    `{"start":"","End":"bQ=="}`,
    `{"start":"","others":{}}`,
    `{"start":"","end":null,"stop":"bQ=="}`,
    `{"begin":"bQ=="}`,
    `{}`,
  )

  expect json.try_decode<KeyRange>(sent) is none
  expect json.decode<List<KeyRange>>("[{sent}]") fails json.Error { .. }
}

test "a range is open if its end is null, but not if that's left out or empty" {
  expect json.decode<KeyRange>(`{"end":null,"start":"bQ=="}`) == KeyRange.starting_at("m")
  expect json.try_decode<KeyRange>(`{"start":"bQ=="}`) is none
  expect json.decode<KeyRange>(`{"start":"","end":""}`).is_empty()
}

test "a range reads back as it was sent" (range: KeyRange) {
  expect json.decode<KeyRange>(json.encode(range)) == range
}

test "a range that has lost any field is refused" (range: KeyRange) {
  sent = json.encode(range)
  for field in json.parse(sent).root().entries() {
    var damaged = json.decode<json.Tree>(sent)
    expect damaged.remove(field.name) is not none
    expect json.try_decode<KeyRange>(damaged.json()) is none
  }
}

test "a saved set whose range has lost a field is refused, or has no fewer keys left" (
  reports: List<(Bound, Bound)>,
) {
  var keys = KeySet.all()
  for (start, end) in reports { keys.remove(KeyRange.between([start], [end])) }
  expect json.decode<KeySet>(json.encode(keys)) == keys

  for at in 0..keys.ranges().size {
    for field in ["start", "end"] {
      var ranges = keys.ranges().map(range => json.decode<json.Tree>(json.encode(range)))
      _ = ranges[at].remove(field)
      restored = json.try_decode<KeySet>(json.object().put("ranges", ranges).finish()) else continue
      for key in 0..9 {
        if keys.ranges().any(range => range.has([u8(key)])) {
          expect restored.ranges().any(range => range.has([u8(key)]))
        }
      }
    }
  }
}

test "a saved set is refused if a range is empty, out of order or overlaps the next" {
  ranges = each(
    `{"start":"bQ==","end":"bQ=="}`,
    `{"start":"bQ==","end":null},{"start":"","end":"Zw=="}`,
    `{"start":"","end":"cA=="},{"start":"bQ==","end":null}`,
    `{"start":""},{"start":"bQ=="}`,
  )

  expect json.try_decode<KeySet>(`{"ranges":[` + ranges + `]}`) is none
}
