import system

const first = `f(TUNE_INT("a", 1), TUNE_INT("twice", 1), TUNE_INT("twice", 1))`

fn built() -> Snapshot {
  Snapshot.of(Map.of_pairs([("a.c", sources.parse("a.c", first))]))
}

fn Overlap.see(edit self, kinds: [ChangeKind], path: Str = "a.c") {
  for kind in kinds { @note(path, kind, built()) }
}

// Checks the latest save against a reading of the file, as it was after save number `version`.
fn Overlap.read_version(edit self, version: Int, text: Str = first) {
  expect @unread.keys() == ["a.c"]
  modified = system.FileTime.of(Moment.from_ms(version))
  stat = io.Stat { kind: :file, size: text.size, modified, device: 1, inode: 1 }
  @check("a.c", Reading { source: sources.parse("a.c", text), stat }, built())
}

// The events of a save in place, by renaming, and with a backup.
fn any_save() -> List<ChangeKind> {
  match each(0..3) {
    0 => [:written, :written, :closed_after_write]
    1 => [:moved_here]
    else => [:moved_away, :created, :written, :metadata_changed, :closed_after_write]
  }
}

test "tuning and comments aren't suspect if each save is read" {
  var overlap = Overlap.new()
  overlap.see(any_save())
  overlap.read_version(1, first.replace(`"a", 1`, `"a", 2`))
  overlap.see(any_save())
  overlap.see([:metadata_changed, :closed_after_write])  // as from touch
  overlap.read_version(2, first + " // back")
  expect overlap.suspects.is_empty() and overlap.unread.is_empty()
}

test "two saves can be told apart by their numbers alone, or by their times alone" {
  var overlap = Overlap.new()
  tuned = first.replace(`"a", 1`, `"a", 2`)
  for (version, text) in [(1, first), (1, tuned[..]), (2, tuned[..])] {
    overlap.see([:moved_here])
    overlap.read_version(version, text)
  }

  expect overlap.suspects.is_empty()
}

test "an edit stays suspect when it's undone" {
  var overlap = Overlap.new()
  overlap.see(any_save())
  overlap.read_version(1, each(first + ";", first.replace("1))", "2))")))
  overlap.see(any_save())
  overlap.read_version(2)
  expect overlap.suspects.keys() == ["a.c"]
}

test "a save is suspect if the next one began before it was read" {
  var overlap = Overlap.new()
  overlap.see(any_save())
  if each(true, false) { overlap.see(any_save()) } else { overlap.see([:written]) }
  overlap.read_version(2)
  expect overlap.suspects.keys() == ["a.c"]
}

test "a save is suspect if its read got the next one's contents" {
  var overlap = Overlap.new()
  for _ in 0..2 {
    overlap.see(any_save())
    overlap.read_version(2)
  }

  expect overlap.suspects.keys() == ["a.c"]
}

test "a save is suspect if its file went before it was read" {
  var overlap = Overlap.new()
  overlap.see([:created, each(:removed, :moved_away)])
  expect overlap.unread.has("a.c")
  overlap.check("a.c", none, built())
  expect overlap.suspects.keys() == ["a.c"]
}

test "a loss of events is remembered, and blamed on no file" {
  var overlap = Overlap.new()
  overlap.note_lost_events()
  overlap.see([:metadata_changed])
  expect overlap.has_lost_events and overlap.suspects.is_empty()
}

test "a source that comes and goes is suspect, but an editor's temporary file isn't" {
  var overlap = Overlap.new()
  overlap.see([:created, :written, :closed_after_write, :moved_away], each("sedAbC", "tmp1.c"))
  overlap.see([:created, :closed_after_write, :removed], "4913")
  overlap.see([:created, :written, :closed_after_write, :removed], "b.c")
  expect overlap.suspects.keys() == ["b.c"] and overlap.unread.is_empty()
}

test "a file is disturbed if it's ever incomplete or missing" {
  var overlap = Overlap.new()
  overlap.see([:moved_here, :metadata_changed, :closed_after_write])
  overlap.see([:created, :written, :closed_after_write, :moved_away], "sedAbC")
  expect overlap.disturbed.is_empty()

  overlap.see([each(:created, :written, :moved_away, :removed)])
  expect overlap.disturbed.keys() == ["a.c"]
}

test "saves that are under way as a build starts count as their events would during it" {
  files: List<Text> = ["a.c", "new.c", "sedAbC"]
  (is_saved, is_open) = (each(true, false), each(true, false))
  var overlap = Overlap.new()
  for file in files {
    overlap.see([if is_saved { :moved_here } else { :moved_away }], file)
  }

  for file in files {
    if is_open { overlap.see([:written], file) }
  }

  saves = UnderWay {
    saved: if is_saved { files } else { [] },
    missing: if is_saved { [] } else { files },
    open: if is_open { files } else { [] },
  }

  expect Overlap.during(saves, built()) == overlap
}
