// Ends each lease that's due by this time, and returns their holders.
fn Leases.end_due(edit self, time: Int) -> List<Text> {
  var ended = List<Text>()
  while @first_due(time) is some(process) {
    @end(process)
    ended.push(process)
  }

  ended
}

test "a lease ends its length from now, if that time can be held" {
  leases = Leases.new(10)
  longest = Int.max_value() - 10
  expect leases.offer(1) == Lease { length: :steady(1), deadline: 11 }
  expect leases.offer(longest).deadline == Int.max_value()
  expect leases.offer(longest + 1) fails :too_long(_)
  expect leases.offer(each(0, -1, Int.min_value())) fails :too_short(_)
}

test "leases run out by deadline, and then by the bytes of the name" {
  var leases = Leases.new(0)
  for process in ["é", "web-2", "web-10", "Z", "web", ""] { leases.grant(process, leases.offer(9)) }
  leases.grant("z", leases.offer(5))
  expect leases.end_due(4).is_empty()
  expect leases.end_due(9) == ["z", "", "Z", "web", "web-10", "web-2", "é"]
}

test "a lease that was replaced or ended doesn't run out at its old deadline" {
  var leases = Leases.new(0)
  for process in ["ann", "bo"] { leases.grant(process, leases.offer(5)) }
  leases.move_to(3)
  leases.grant("ann", leases.offer(5))
  leases.end("bo")
  expect leases.end_due(7).is_empty()
  expect leases.end_due(8) == ["ann"] and leases.held.is_empty()
}
