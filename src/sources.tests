fn c(text: Str) -> Source { parse("game.c", text) }

fn marks_in(text: Str) -> Text {
  c(text).marks.map(mark => "{mark.name}={mark.value}").join(" ")
}

test "marks are found in code and in macros" {
  expect marks_in(`f(TUNE_INT("a", 3), TUNE_FLOAT("b.c", - /* down */ 9.8f))`) == "a=3 b.c=-9.8"
  expect marks_in("#define JUMP TUNE_FLOAT(\"jump\", \\\n +4)") == "jump=4"
}

test "a mark in a comment or a string isn't one" {
  text = each(
    `// TUNE_INT("a", 1)`,
    `/* TUNE_INT("a", 1) */`,
    `R"(TUNE_INT("a", 1))"`,
    `MY_TUNE_INT("a", 1)`,
    "#define TUNE_INT(name, value) (value)",
  )
  expect c(text).marks.is_empty() and c(text).warnings.is_empty()
}

test "a macro named R before a string doesn't hide the rest of a C file" {
  text = `puts(R"error: " W); f(TUNE_INT("a", 1));`
  expect marks_in(text) == "a=1"
  expect c(text).digest == c("{text} // red").digest
}

test "a mark needs its own punctuation" {
  expect c(each(`TUNE_INT("a" + 1)`, `f(TUNE_INT, "a", 1)`, `TUNE_INT("a", 1, 2)`)).marks.is_empty()
}

test "a marked number and its sign aren't code" {
  expect c(`TUNE_FLOAT("a", 4.5f)`).digest
    == c("TUNE_FLOAT(\"a\", {each("5", "-1e3", "+.1")})").digest
}

test "a mark's name and type are code, and so is whether it has a number" {
  edited = each(`TUNE_INT("b", 1)`, `TUNE_FLOAT("a", 1)`, `TUNE_INT("a", )`, "1")
  expect c(`TUNE_INT("a", 1)`).digest != c(edited).digest
}

test "a mark that can't be tuned is code, with a warning" {
  text = "TUNE_INT(\"a\", {each("1.5", "1 + 1", "- -1", "x", "3000000000")})"
  expect c(text).marks.is_empty() and c(text).digest != c(`TUNE_INT("a", 1)`).digest
  expect c(text).warnings == [`"a" isn't tunable: TUNE_INT needs a whole number that fits an int`]
}

test "a name can't break the pipe's lines" {
  source = c("TUNE_INT(\"{each("", "a b", `a\nb`, "é")}\", 1)")
  expect source.marks.is_empty() and source.warnings.size == 1
}

test "a macro that passes a name on to a mark gets one warning" {
  source = c("#define KNOB(n) TUNE_INT(n, 1) + TUNE_INT(n, 2)")
  expect source.warnings == ["TUNE_INT(n …) isn't tunable: its name has to be one plain string"]
}

test "a file that may be C is compared byte for byte, but its marks' names are taken" {
  text = `TUNE_INT("a", 1) TUNE_INT("b", 2 * 3)`
  source = parse("table.inc", text)
  expect source.marks.is_empty() and source.untunable == Set.of(["a", "b"])
  expect source.digest != parse("table.inc", "{text} ").digest
  expect parse(each("README.md", "game.c.orig"), text).untunable.is_empty()
}

test "a file that's cut off anywhere in a mark has no mark" {
  text = `TUNE_INT("a", -12)`
  expect c(text[..each(0..text.size)]).marks.is_empty()
}

test "every kind of C or C++ file can be tuned and commented" {
  extensions = "c h cc hh cpp hpp cxx hxx c++ h++ inl ipp tpp cppm ixx C H CPP".words().list()
  file = "ai.v2/bat.fly.{extensions[each(0..extensions.size)]}"
  after = parse(file, `TUNE_INT("a", 2) // faster`)
  expect after.digest == parse(file, `TUNE_INT("a", 1)`).digest
  expect after.marks == [Mark { name: "a", value: "2" }]
}

test "spacing that changes the meaning changes the code" {
  (before, after) = each(
    ("#define F(x) x", "#define F (x) x"),
    ("#define A\nb", "#define A b"),
    ("a - --b", "a-- - b"),
    ("a && b", "a & &b"),
    ("int a", "inta"),
    ("a/ *b", "a/*b"),
    (`"a b"`, `"a  b"`),
  )
  expect c(before).digest != c(after).digest
}

// The last two are what the digest puts before a word's text, with and without its size.
const pieces: List<Text> = [
  "#define F",
  "(",
  " ",
  "\n",
  "a",
  "1",
  "#",
  "/*",
  "\"",
  "\0\u{1}\0\0\0\0\0\0\0",
  "\0",
]

test "two files with no marks have the same digest just when they have the same tokens" {
  texts = pieces.flat_map(a => pieces.flat_map(b => pieces.map(last => a + b + last)))
  by_digest = texts.group_by(text => c(text).digest)
  for _, same in by_digest {
    expect same.all(text => tokens.split(text) == tokens.split(same[0]))
  }

  expect by_digest.size == Set.of(texts.map(text => "{tokens.split(text)}")).size
}

test "a name can have every character that the notes allow" {
  expect marks_in(`TUNE_INT("azAZ09_./:-", 1)`) == "azAZ09_./:-=1"
}

test "other kinds of file are compared byte for byte" {
  file = each("Makefile", "c", "a.c/notes", "a.glsl")
  expect parse(file, "a b").digest != parse(file, "a  b").digest
  expect parse(file, `TUNE_INT("a", 1)`).marks.is_empty()
}

// The tokens of a program that has two marks. The numbers are at the positions in `marked`.
fn program(lives: i32, jump: i16) -> List<Text> {
  text = "int n = TUNE_INT ( \"lives\" , {lives} ) * 2 ; y -= TUNE_FLOAT ( \"jump\" , {jump}.5 ) ;"
  text.words().map(word => "{word}")
}

const marked = [7, 18]
const gaps: List<Text> = [" ", "\n\n", "\t", "/* TUNE_INT(\"lives\", 9) */", " // 7 \"\r\n"]

fn lay_out(words: [Text], picks: [u8; 21]) -> Text {
  List.filled_by(words.size, at => words[at] + gaps[Int(picks[at]) % gaps.size]).join("")
}

test "tuning and layout leave the code alone" (lives: i32, jump: i16, picks: [u8; 21]) {
  text = lay_out(program(lives, jump), picks)
  expect c(text).digest == c(program(3, 4).join(" ")).digest
  expect marks_in(text) == "lives={lives} jump={jump}.5"
}

test "changing, adding or removing any other token changes the code" {
  original = program(3, 4)
  at = each(0..original.size)
  var words = copy original
  match each("change", "add", "remove") {
    "change" if not marked.has(at) => words[at] = each("x", "9", `"s"`)
    "add" => words.insert(at, each("x", "9", "*"))
    else => _ = words.remove(at)
  }

  expect c(words.join(" ")).digest != c(original.join(" ")).digest
}

// Some bytes of a file, and the UTF-8 that they stand for.
data Spelled { saved: List<u8>, meant: Text }

const plain_pieces: List<Text> = [`\`, " ", "\r\n", `"`, "'", "//"]

// What a file can be made of, for one of several compilers.
fn any_alphabet() -> List<Spelled> {
  special: List<Spelled> = match each("CP932", "GBK", "Latin-1", "trigraphs") {
    "CP932" => [
      Spelled { saved: [0x94, 0x5c], meant: "能" },
      Spelled { saved: [0x82, 0xa0], meant: "あ" },
      Spelled { saved: [0xb1], meant: "ｱ" },
    ]
    "GBK" => [
      Spelled { saved: [0xb1, 0x5c], meant: "盶" },
      Spelled { saved: [0xb0, 0xa1], meant: "啊" },
    ]
    "Latin-1" => [Spelled { saved: [0xe9], meant: "é" }]
    else => [Spelled { saved: copy "??/".bytes, meant: `\` }]
  }

  special + plain_pieces.map(text => Spelled { saved: copy text.bytes, meant: text })
}

fn all_runs(alphabet: [Spelled], size: Int) -> List<Spelled> {
  if size == 0 { return [Spelled { saved: [], meant: "" }] }
  all_runs(alphabet, size - 1).flat_map(run => alphabet.map(piece => {
    Spelled { saved: run.saved + piece.saved, meant: run.meant + piece.meant }
  }))
}

test "however a compiler reads a file, its code and its marks' names aren't missed" {
  set_time_limit(120s)
  (before, after) = (` f(1, TUNE_INT("a", 1));`, ` f(2, TUNE_INT("a", 1));`)
  for run in all_runs(any_alphabet(), 4) {
    meant = c(run.meant + before)
    found = parse("game.c", concat([run.saved, before]))
    if c(run.meant + after).digest != meant.digest {
      expect parse("game.c", concat([run.saved, after])).digest != found.digest
    }

    // A mark that's missed would get the value of another with its name.
    expect found.marks == meant.marks or (found.marks.is_empty() and found.untunable.has("a"))
  }
}
