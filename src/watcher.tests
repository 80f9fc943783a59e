import system { Disks, FakeDisk }

with Fs, Disk, Disks, FileInfo, FileControl = FakeDisk.new()

test "a file that changes while it's being read gives no reading" {
  Fs.files["src/a.c"] = copy "a".bytes
  var files = Tree.new("src", [])
  before = files.stat("a.c")
  _ = files.refresh(:paths(Set.of(["a.c"])))
  expect steady_reading(files, "a.c", before)?.source == files.files["a.c"]

  io.save("src/a.c", "ab")
  expect steady_reading(files, "a.c", before) is none
}
