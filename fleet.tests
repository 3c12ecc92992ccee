const ann = Token(1)
const bo = Token(2)

// Ann runs version 2, and Bo still runs version 1.
fn split_fleet() -> Fleet {
  var fleet = Fleet.new()
  expect fleet.join("ann") == ann and fleet.join("bo") == bo
  fleet.publish()
  fleet.report("ann", ann, 2)
  fleet
}

test "the fleet catches up when its last process reports" {
  var fleet = split_fleet()
  expect fleet.version_of("ann") == 2 and fleet.version_of("bo") == 1
  fleet.report("bo", bo, 1)
  expect not fleet.is_caught_up()
  fleet.report("bo", bo, 2)
  expect fleet.is_caught_up()
}

test "a process that has left holds nobody back, and has to join again" {
  var fleet = split_fleet()
  fleet.leave("bo", bo)
  fleet.leave("bo", bo)
  expect fleet.is_caught_up()
  expect fleet.report("bo", bo, 2) fails :not_joined("bo")
  _ = fleet.join("bo")
  expect fleet.version_of("bo") == 2
}

test "two processes can't share a name" {
  var fleet = split_fleet()
  expect fleet.join("bo") fails :already_joined("bo")
  expect fleet.version_of("bo") == 1
}

test "a process can't go back, or run ahead" {
  var fleet = split_fleet()
  expect fleet.report("ann", ann, 1) fails :outdated_version(1)
  expect fleet.report("bo", bo, 0) fails :outdated_version(0)
  expect fleet.report("bo", bo, 3) fails :unpublished_version(3)
  expect fleet.version_of("ann") == 2 and fleet.version_of("bo") == 1
}
