import system { Disk, Disks, FakeDisk, FakeLog }
import tasks

with Fs, Disk, Disks, FileInfo, FileControl = FakeDisk.new(), Log = FakeLog.new()

fn write(path: Str, text: Str = "") { Fs.files["src/{path}"] = copy text.bytes }
fn Tree.names(self) -> Text { @files.keys().sorted().join(" ") }

fn loaded(patterns: [Text] = []) -> Tree {
  var tree = Tree.new("src", patterns)
  _ = tree.refresh(:everything)
  tree
}

test "hidden files, backups and the given patterns are left out" {
  for path in [
    "a.c", "a.c~", "#a.c#", ".a.c.swp", ".git/HEAD", ".config", "ai/b.c", "ai/b.o", "out/c.c",
  ] {
    write(path)
  }

  expect loaded().names() == "a.c ai/b.c ai/b.o out/c.c"
  expect loaded(["*.o", "/out/", "!.config"]).names() == ".config a.c ai/b.c"
}

test "the option that's offered ignores its file and no other, once a shell has read it" {
  file = each("log", "out/a b.o", "*", "[a]", "!a", "#a", "it's ", `a\b`, "$a", "a\nb")
  ["--ignore", pattern] = shlex.split("{ignore_option(file)}") else panic("it's two words")
  tree = Tree.new("src", [pattern])
  expect tree.ignores(file, false)
    and not tree.ignores("ai/{file}", false)
    and not tree.ignores("a", false)
}

test "only the given paths are read again" {
  for path in ["a.c", "b.c"] { write(path) }
  var tree = loaded()
  for path in ["a.c", "b.c"] { write(path, `TUNE_INT("n", 1)`) }
  _ = tree.refresh(:paths(Set.of(["a.c", "never-there.c"])))
  expect tree.names() == "a.c b.c"
  expect tree.files["a.c"].marks.size == 1 and tree.files["b.c"].marks.is_empty()
}

test "a folder takes its files with it when it's moved" {
  for path in ["ai/deep/a.c", "ai/b.c", "aim.c"] { write(path) }
  var tree = loaded()
  io.rename("src/ai", "src/brain")
  _ = tree.refresh(:paths(Set.of(["ai", "brain", "brain/b.c"])))
  expect tree.names() == "aim.c brain/b.c brain/deep/a.c"
}

test "an asset's digest covers all of its pieces" {
  text = "0123456789".repeat(each(0, 1, 30_000))
  write("art.pak", text)
  expect loaded().files["art.pak"] == sources.opaque("file", text)
}

test "an asset is cut short until it has been read whole" {
  write("art.pak", "art")
  Disk.read_at_yielding.answer_next(:failed(:busy))  // as when the file has become shorter
  var tree = loaded()
  expect tree.cut_short.keys() == ["art.pak"] and tree.names() == "art.pak"

  _ = tree.refresh(:paths(Set.of(["art.pak"])))
  expect tree.cut_short.is_empty() and tree.files["art.pak"] == sources.opaque("file", "art")
}

fn point(link: Str, target: Path) {
  io.remove("src/{link}")
  file_details.make_symlink(target, "src/{link}")
}

test "a link is known by its target, and not by what that holds" {
  write("a.c", `TUNE_INT("n", 1)`)
  point("link.c", "a.c")
  before = loaded().files["link.c"]
  expect before.marks.is_empty() and loaded().links["link.c"] == :inside("a.c")

  write("a.c", "other code")
  expect loaded().files["link.c"] == before
  point("link.c", "./a.c")
  expect loaded().files["link.c"] != before
}

test "a hidden link on the way changes a link's code, unless it only picks among ignored files" {
  write("a.c")
  point("link.c", ".now")
  point(".now", "a.o")
  var tree = loaded(["*.o"])
  before = tree.files["link.c"]

  point(".now", "b.o")
  expect tree.refresh(:paths(Set.of([".now"]))).has("link.c") and tree.files["link.c"] == before
  point(".now", "a.c")
  expect tree.refresh(:paths(Set.of([".now"]))).has("link.c") and tree.files["link.c"] != before
}

test "a link to the top leads to every file" {
  for path in ["a.c", "ai/b.c"] { write(path) }
  point("here", ".")
  tree = loaded()
  expect tree.links["here"] == :top
  expect tree.with_linked_files(Set.of(["here"])) == Set.of(["a.c", "ai/b.c", "here"])
}

test "a file that can't be read counts as changed" {
  write("a.c")
  var tree = loaded()
  before = tree.files["a.c"].digest
  file_details.chmod("src/a.c", 0)
  _ = tree.refresh(:paths(Set.of(["a.c"])))
  expect tree.files["a.c"].digest != before and Log.lines.size == 1
}

test "an empty file that can no longer be read has changed" {
  write("a.txt")
  var tree = loaded()
  before = tree.files["a.txt"].digest
  file_details.chmod("src/a.txt", 0)
  _ = tree.refresh(:paths(Set.of(["a.txt"])))
  expect tree.files["a.txt"].digest != before
}

test "a file only gets a new time if it isn't newer already" {
  write("a.c")
  tree = loaded()
  before = tree.stat("a.c")?.modified else panic("the file is there")
  _ = tasks.sleep(1h)
  expect not tree.make_newer_than("a.c", before.moment() - 1ms)
  expect tree.stat("a.c")?.modified == before

  expect tree.make_newer_than("a.c", before.moment())
  expect tree.stat("a.c") is some(after) and after.modified.moment() >= before.moment() + 1h
}

test "a file ends up newer even if the clock has been set back" {
  write("a.c")
  tree = loaded()
  time = Clock.now() + each(0s, 1h)
  expect tree.make_newer_than("a.c", time)
  expect not tree.is_as_old_as("a.c", time)
}

test "a file may have changed if it or a folder that it's in has, whatever its date" {
  for path in ["a.c", "b.c", "gone.c", "ai/deep/c.c", "ui/d.c"] { write(path) }
  point("link.c", "a.c")
  tree = loaded()
  _ = tasks.sleep(1h)
  start = Clock.now()
  expect tree.files_changed_since(start) == ["link.c"]

  tree.set_time("b.c", start - 24h)
  io.remove("src/gone.c")
  io.rename("src/ai", "ai")
  io.rename("ai", "src/ai")
  expect tree.files_changed_since(start).sorted() == ["ai/deep/c.c", "b.c", "gone.c", "link.c"]
}

test "a missing top folder is a failure" { expect loaded() fails io.Error { reason: :missing, .. } }
