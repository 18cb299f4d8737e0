import unix { ChangeKind }

fn is_open_after(kinds: [ChangeKind], size: Int) -> Bool {
  var writers = Writers.new()
  for kind in kinds { writers.notice(Change { id: 1, kind, name: "a".bytes }) }
  writers.was_left_open("a", size)
}

test "a file is open from its creation or a write, until it's closed or replaced" {
  expect is_open_after([:created], 0)
  expect is_open_after([:created, :written, :metadata_changed], 5)
  expect is_open_after([:closed_after_write, :written], 5)
  expect not is_open_after([:written, each(:closed_after_write, :moved_here, :removed)], 5)
}

test "a hard link, or a file that was there all along, isn't open" {
  expect not is_open_after([:created], 5)
  expect not is_open_after([], 0)
}
