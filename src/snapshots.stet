// The whole project at one moment, as the code that needs a build and the settings that don't.
import ./sources { Digest, Mark, Source }

// A value that's sent to a name would reach every mark of that name. So marks that share a name
// aren't settings, and their numbers count as code.
pub data Code { digest: Digest, clashing: List<Mark> }

pub data Setting { file: Text, value: Text }

pub data Snapshot {
  code: Map<Text, Code>,         // by file
  settings: Map<Text, Setting>,  // by name
}

// If there's a setting of the mark's name, it has the mark's file and value.
spec fn agrees(settings: Map<Text, Setting>, file: Str, mark: Mark) -> Bool {
  setting = settings.get(mark.name) else return true
  setting.file == file and setting.value == mark.value
}

pub fn Snapshot.of(files: Map<Text, Source>) -> Snapshot {
  // A setting stands for one mark, and there's no other that its value could reach.
  claim every file, source in files {
    every mark in source.marks { agrees(result.settings, file, mark) }
  }

  // The game looks a mark up by its name, even if what it holds can't be tuned.
  claim every _, source in files {
    every name in source.untunable { not result.settings.has(name) }
  }

  // Nothing is overlooked: a mark that isn't a setting is part of the code.
  claim every file, source in files {
    result.code.get(file) is some(code)
      and code.digest == source.digest
      and every mark in source.marks { result.settings.has(mark.name) or code.clashing.has(mark) }
  }

  settings = settings_in(files)
  var by_file = Map<Text, Code>()
  for file, source in files {
    invariant every done, its in files {
      _rest.has(done)
        or (by_file.get(done) is some(code)
          and code.digest == its.digest
          and every mark in its.marks { settings.has(mark.name) or code.clashing.has(mark) })
    }

    by_file[file] = code_of(source, settings)
  }

  Snapshot { code: by_file, settings }
}

// Returns whether the code would stay the same if the file were to hold `source`.
pub fn Snapshot.has_code(self, file: Str, source: Source) -> Bool {
  @code.get(file) == code_of(source, @settings)
}

fn code_of(source: Source, settings: Map<Text, Setting>) -> Code {
  Code { digest: source.digest, clashing: source.marks.filter(mark => not settings.has(mark.name)) }
}

fn settings_in(files: Map<Text, Source>) -> Map<Text, Setting> {
  claim every file, source in files {
    every mark in source.marks { agrees(result, file, mark) }
  }

  var settings = Map<Text, Setting>(), seen = Set<Text>()
  spec var finished = List<Text>()
  for file, source in files {
    invariant every other, _ in files { _rest.has(other) or finished.has(other) }
    invariant every other, its in files {
      if finished.has(other) {
        every done in its.marks { seen.has(done.name) and agrees(settings, other, done) }
      }
    }

    for at, mark in source.marks {
      invariant every other, its in files {
        if finished.has(other) {
          every done in its.marks { seen.has(done.name) and agrees(settings, other, done) }
        }
      }

      invariant every done in source.marks[..at] {
        seen.has(done.name) and agrees(settings, file, done)
      }

      if seen.add(mark.name) {
        settings[mark.name] = Setting { file, value: mark.value }
      } else {
        _ = settings.swap_remove(mark.name)
      }
    }

    spec finished = finished + [file]
  }

  for _, source in files {
    for name in source.untunable { _ = settings.swap_remove(name) }
  }

  settings
}

// Returns the files that were added or removed, or whose code differs.
pub fn changed_files(before: Map<Text, Code>, after: Map<Text, Code>) -> List<Text> {
  removed = before.keys().filter(file => not after.has(file))
  (after.keys().filter(file => before.get(file) != after.get(file)) + removed).sorted()
}
