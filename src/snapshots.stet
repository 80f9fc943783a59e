// The whole project at one moment, as the code that needs a build and the settings that don't.
part proofs/snapshots

import ./sources { Digest, Mark, Source }

// A value that's sent to a name would reach every mark of that name. So marks that share a name
// aren't settings, and their numbers count as code.
pub data Code { digest: Digest, clashing: List<Mark> }

pub data Setting { file: Text, value: Text }

pub data Snapshot {
  code: Map<Text, Code>,         // by file
  settings: Map<Text, Setting>,  // by name
}

// If there's a setting of the mark's name, it has the mark's file and value.
spec fn agrees(settings: Map<Text, Setting>, file: Str, mark: Mark) -> Bool {
  setting = settings.get(mark.name) else return true
  setting.file == file and setting.value == mark.value
}

spec fn is_written(files: Map<Text, Source>, name: Str, setting: Setting) -> Bool {
  files.get(setting.file) is some(source) and any mark in source.marks { mark.name == name }
}

// A mark in `source` that can't be tuned has this name, or a macro may make one of such a string.
spec fn takes_name(files: Map<Text, Source>, source: Source, name: Str) -> Bool {
  source.untunable.has(name)
    or (source.strings.has(name) and any _, other in files { other.has_wrapper })
}

// No other mark has the name of the one at `at` in `file`. The game looks every mark up by its
// name, so that includes those that hold something untunable.
pub spec fn is_alone(files: Map<Text, Source>, name: Str, file: Str, at: Int) -> Bool {
  every other, source in files {
    not takes_name(files, source, name) and every i in 0..source.marks.size {
      source.marks[i].name != name or (other == file and i == at)
    }
  }
}

pub fn Snapshot.of(files: Map<Text, Source>) -> Snapshot {
  // A setting stands for one mark, and there's no other that its value could reach.
  claim every file, source in files {
    every mark in source.marks { agrees(result.settings, file, mark) }
  }

  claim every name, setting in result.settings { is_written(files, name, setting) }

  // A mark is a setting just when its name is its own.
  claim every file, source in files {
    every at in 0..source.marks.size {
      result.settings.has(source.marks[at].name) == is_alone(files, source.marks[at].name, file, at)
    }
  }

  claim every _, source in files {
    every name in source.untunable { not result.settings.has(name) }
  }

  // The code has each file's digest and the marks that aren't settings, and nothing else.
  claim every file, _ in result.code { files.has(file) }
  claim every file, source in files {
    result.code.get(file) is some(code)
      and code.digest == source.digest
      and code.clashing == source.marks.filter(mark => not result.settings.has(mark.name))
  }

  settings = settings_in(files)
  var by_file = Map<Text, Code>()
  for file, source in files {
    invariant every done, its in files {
      _rest.has(done)
        or (by_file.get(done) is some(code)
          and code.digest == its.digest
          and code.clashing == its.marks.filter(mark => not settings.has(mark.name)))
    }

    by_file[file] = code_of(source, settings)
  }

  Snapshot { code: by_file, settings }
}

// The two differ at most in the numbers of marks whose names are their own.
pub spec fn is_only_tuned(before: Map<Text, Source>, after: Map<Text, Source>) -> Bool {
  (every file, _ in after { before.has(file) }) and every file, was in before {
    after.get(file) is some(now)
      and now.digest == was.digest
      and now.untunable == was.untunable
      and now.strings == was.strings
      and now.has_wrapper == was.has_wrapper
      and now.marks.size == was.marks.size
      and every at in 0..was.marks.size {
        now.marks[at].name == was.marks[at].name
          and (now.marks[at] == was.marks[at] or is_alone(before, was.marks[at].name, file, at))
      }
  }
}

pub proof fn tuning_keeps_the_code(before: Map<Text, Source>, after: Map<Text, Source>) {
  require is_only_tuned(before, after)
  claim if Snapshot.of(before) returns first and Snapshot.of(after) returns second {
    first.code == second.code
  }

  if Snapshot.of(before) returns first and Snapshot.of(after) returns second {
    prove every file, was in before { first.code.get(file) == second.code.get(file) } by {
      now = after[file]
      prove every at in 0..was.marks.size {
        first.settings.has(was.marks[at].name) == second.settings.has(now.marks[at].name)
      } by {
        tuning_keeps_names_apart(before, after, was.marks[at].name, file, at)
      }

      same_clashes(was.marks, now.marks, first.settings, second.settings)
    }
  }
}

// Returns whether the code would stay the same if the file were to hold `source`.
pub fn Snapshot.has_code(self, file: Str, source: Source) -> Bool {
  @code.get(file) == code_of(source, @settings)
}

fn code_of(source: Source, settings: Map<Text, Setting>) -> Code {
  Code { digest: source.digest, clashing: source.marks.filter(mark => not settings.has(mark.name)) }
}

fn settings_in(files: Map<Text, Source>) -> Map<Text, Setting> {
  claim every file, source in files {
    every mark in source.marks { agrees(result, file, mark) }
  }

  claim every name, setting in result { is_written(files, name, setting) }

  claim every file, source in files {
    every at in 0..source.marks.size {
      result.has(source.marks[at].name) == is_alone(files, source.marks[at].name, file, at)
    }
  }

  claim every _, source in files {
    every name in source.untunable { not result.has(name) }
  }

  var settings = Map<Text, Setting>(), seen = taken_names(files)
  spec var finished = List<Text>()
  for file, source in files {
    invariant every other, _ in files { _rest.has(other) != finished.has(other) }
    invariant is_settled(files, settings, seen, finished, "", 0)
    invariant every name, setting in settings { is_written(files, name, setting) }

    for at, mark in source.marks {
      invariant is_settled(files, settings, seen, finished, file, at)
      invariant every name, setting in settings { is_written(files, name, setting) }

      if seen.add(mark.name) {
        settings[mark.name] = Setting { file, value: mark.value }
      } else {
        _ = settings.swap_remove(mark.name)
      }
    }

    spec finished = finished + [file]
  }

  settings
}

pub fn has_wrapper(files: Map<Text, Source>) -> Bool {
  files.any((_, source) => source.has_wrapper)
}

fn taken_names(files: Map<Text, Source>) -> Set<Text> {
  claim every _, source in files {
    every name: Text {
      if takes_name(files, source, name) { result.has(name) }
    }
  }

  claim every name in result {
    any _, source in files { takes_name(files, source, name) }
  }

  is_wrapped = has_wrapper(files)
  var names = Set<Text>()
  for _, source in files {
    names.add_all(source.untunable)
    if is_wrapped { names.add_all(source.strings) }
  }

  names
}

// Returns the files that were added or removed, or whose code differs.
pub fn changed_files(before: Map<Text, Code>, after: Map<Text, Code>) -> List<Text> {
  removed = before.keys().filter(file => not after.has(file))
  (after.keys().filter(file => before.get(file) != after.get(file)) + removed).sorted()
}

pub spec fn is_startup_change(
  before: Map<Text, Setting>,
  after: Map<Text, Setting>,
  name: Str,
) -> Bool {
  name.starts_with("startup.")
    and after.get(name) is some(setting)
    and before.get(name)?.value != setting.value
}

pub spec fn has_startup_change(before: Map<Text, Setting>, after: Map<Text, Setting>) -> Bool {
  any name, _ in after { is_startup_change(before, after, name) }
}

// Returns the first name, in sorted order, of a startup number that didn't have this value before.
pub fn first_startup_change(before: Map<Text, Setting>, after: Map<Text, Setting>) -> Text? {
  claim (result is not none) == has_startup_change(before, after)
  claim if result is some(chosen) {
    is_startup_change(before, after, chosen) and every name, _ in after {
      if is_startup_change(before, after, name) { not name < chosen }
    }
  }

  var first: Text? = none
  for name, setting in after {
    if not name.starts_with("startup.") or before.get(name)?.value == setting.value { continue }
    if first is none or first is some(other) and name < other { first = name }
  }

  first
}
