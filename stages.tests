test "a process starts deleting, then writing, and reads last" {
  expect Stage.all.filter(stage => not stage.is_deleted) == [:absent]
  expect Stage.all.filter(stage => stage.is_written) == [:write_only, :backfill, :public]
  expect Stage.all.filter(stage => stage.is_read) == [:public]
}
