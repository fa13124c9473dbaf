import system { FakeDisk }
import tasks

test "an edit that leaves the same stamp is noticed, however much later we look"
    with Fs, Disk, FileInfo, FileControl = FakeDisk.new() {
  Fs.files["birds"] = "A1 R/G\n".bytes
  var file = WatchedFile.new("birds")
  file.read()
  for _ in 0..each(0..=2) { expect not file.has_changed() }

  Fs.files["birds"] = "A2 R/G\n".bytes
  expect stamp_of("birds") == file.stamp
  _ = tasks.sleep(each(0s, 1h))
  expect file.has_changed()
}

test "a file that's left alone is soon no longer read"
    with Fs, Disk, FileInfo, FileControl = FakeDisk.new() {
  Fs.files["birds"] = "A1 R/G\n".bytes
  var file = WatchedFile.new("birds")
  file.read()
  _ = tasks.sleep(3s)
  for _ in 0..5 { expect not file.has_changed() }
  expect Fs.read.calls.size == 2
}
