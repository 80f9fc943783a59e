import ./sources

fn snapshot(files: [(Str, Str)]) -> Snapshot {
  Snapshot.of(Map.of(files, ((file, text)) => ("{file}", sources.parse(file, text))))
}

test "each mark is a setting, and its number isn't code" {
  before = snapshot([("a.c", `TUNE_INT("a", 1)`), ("b.c", `TUNE_INT("b", 2)`)])
  after = snapshot([("b.c", `TUNE_INT("b", 3)`), ("a.c", `TUNE_INT("a", 1)`)])
  expect after.code == before.code
  expect after.settings.size == 2 and after.settings["b"] == Setting { file: "b.c", value: "3" }
}

test "a name that two files use is code" {
  before = snapshot([("bat.c", `TUNE_INT("speed", 1)`), ("wolf.c", `TUNE_INT("speed", 1)`)])
  after = snapshot([("bat.c", `TUNE_INT("speed", 2)`), ("wolf.c", `TUNE_INT("speed", 1)`)])
  expect before.settings.is_empty() and after.settings.is_empty()
  expect changed_files(before.code, after.code) == ["bat.c"]
}

test "a name that one file repeats is code, and its other marks can still be tuned" {
  text = `TUNE_INT("a", 1) `.repeat(each(2, 3)) + `TUNE_INT("b", 2)`
  expect snapshot([("a.c", text[..])]).settings.keys() == ["b"]
}

test "a value can't reach a mark of the same name that holds more than a number" {
  plain = `TUNE_INT("a", 1)`
  sum = `TUNE_INT("a", 2 * 3)`
  (first, second) = each((plain, sum), (sum, plain))
  expect snapshot([("a.c", first), ("b.c", second)]).settings.is_empty()
  expect snapshot([("a.c", "{first} {second}"[..])]).settings.is_empty()
}

const knob = "#define KNOB(n, v) TUNE_INT(n, v)\n"

test "with a macro that wraps a mark, a name is shared if its string stands anywhere else" {
  marks = `TUNE_INT("a", 1) TUNE_INT("b", 2) `
  header = (each("knob.h", "knob.inc"), knob)
  other = each(`puts("a");`, `#define NAME "a"`, `#include "a"`)
  expect snapshot([header, ("a.c", marks), (each("b.c", "b.inc"), other)]).settings.keys() == ["b"]
  expect snapshot([header, ("a.c", "{marks}\n{other}"[..])]).settings.keys() == ["b"]
}

test "a comment, another string or a file that isn't searched doesn't share a name" {
  other = each(("b.c", `// "a"`), ("b.c", `f("a ", "A", 'a', a, "\"a")`), ("notes.txt", `"a"`))
  expect snapshot([("knob.h", knob), ("a.c", `TUNE_INT("a", 1)`), other]).settings.keys() == ["a"]
}

test "without such a macro, a string doesn't share a name" {
  text = each(
    "",
    "#define TUNE_INT(name, number) (number)",
    `#define DASH(v) TUNE_INT("dash", v)`,
    "#define EMPTY\nTUNE_INT(n, 1)",
    "#if defined(TUNE_INT)",
    "// #define KNOB TUNE_INT",
    "#define KNOB MY_TUNE_INT /* TUNE_INT */ \"TUNE_INT\"",
  )
  expect snapshot([("knob.h", text), ("a.c", `TUNE_INT("a", 1) puts("a")`)]).settings.keys()
    == ["a"]
}

test "added, edited and removed files have changed" {
  before = snapshot([("edited.c", "a"), ("removed.c", ""), ("same.c", "a")])
  after = snapshot([("same.c", " a"), ("edited.c", "b"), ("added.c", "")])
  expect changed_files(before.code, after.code) == ["added.c", "edited.c", "removed.c"]
}
