import system { FakeDisk }

with Fs, Disk, FileInfo, FileControl = FakeDisk.new()

fn is_read(edit file: LogFile) -> Bool { file.read_if_changed() is not none }

test "the file is read when it changes, once more after a disk's tick, and then left alone" {
  var file = LogFile.new("log")
  expect not is_read(edit file)

  io.save("log", "# Monday\n")
  expect is_read(edit file) and not is_read(edit file)
  _ = tasks.sleep(longest_disk_tick)
  expect is_read(edit file)
  _ = tasks.sleep(1h)
  expect not is_read(edit file)
}
