part of snapshots

// What `settings_in` knows once it has been through the `finished` files, and `count` marks of
// `current`.
spec fn is_settled(
  files: Map<Text, Source>,
  settings: Map<Text, Setting>,
  seen: Set<Text>,
  finished: [Text],
  current: Str,
  count: Int,
) -> Bool {
  every file, source in files {
    (every name: Text {
      if takes_name(files, source, name) { seen.has(name) and not settings.has(name) }
    })
      and every at in 0..source.marks.size {
        name = source.marks[at].name
        if finished.has(file) or (file == current and at < count) {
          seen.has(name)
            and agrees(settings, file, source.marks[at])
            and (settings.has(name) or not is_alone(files, name, file, at))
            and every other, its in files {
              every i in 0..its.marks.size {
                is_done = finished.has(other) or (other == current and i < count)
                if is_done and its.marks[i].name == name and settings.has(name) {
                  other == file and i == at
                }
              }
            }
        } else {
          not (seen.has(name) and is_alone(files, name, file, at))
        }
      }
  }
}

proof fn tuning_keeps_names_apart(
  before: Map<Text, Source>,
  after: Map<Text, Source>,
  name: Str,
  file: Str,
  at: Int,
) {
  require is_only_tuned(before, after)
  claim is_alone(before, name, file, at) == is_alone(after, name, file, at)
}

proof fn same_clashes(a: [Mark], b: [Mark], in_a: Map<Text, Setting>, in_b: Map<Text, Setting>) {
  require a.size == b.size
  require every at in 0..a.size {
    in_a.has(a[at].name) == in_b.has(b[at].name) and (in_a.has(a[at].name) or a[at] == b[at])
  }

  claim a.filter(mark => not in_a.has(mark.name)) == b.filter(mark => not in_b.has(mark.name))

  if a.size > 0 { same_clashes(a[..a.size - 1], b[..b.size - 1], in_a, in_b) }
}
