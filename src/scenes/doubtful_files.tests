// A C or C++ file that compilers may read differently is compared byte for byte.
import /src/main {
  commands_run, history, logged, player, wait, wait_for_build, warnings, while_playing,
}
import ./helpers/projects { use_two_files }
import ./helpers/saves { Way, move, save_and_wait, save_at_once }

with main

// Returns the text in CP932, for the few characters that these tests use.
fn cp932(text: Str) -> List<u8> {
  codes = Map.of_pairs([
    ('無', 0x96b3),
    ('敵', 0x9347),
    ('機', 0x8b40),
    ('能', 0x945c),
    ('表', 0x955c),
    ('の', 0x82cc),
    ('説', 0x90e0),
    ('明', 0x96be),
    ('紹', 0x8fd0),
    ('介', 0x89ee),
  ])

  var bytes = List<u8>()
  for char in text.chars {
    if codes.get(char) is some(code) {
      bytes.put_be16(u16(code))
    } else {
      bytes.push(u8(Int(char)))
    }
  }

  bytes
}

fn b_with(number: Int, rest: Str) -> Text { "g(TUNE_INT(\"b\", {number}));\n{rest}\n" }

test "a file that compilers may read differently gets one warning, and its edit is built" {
  (before, after) = each(
    ("// 無敵機能\nlives = 5;\n", "// 無敵機能\nlives = 9;\n"),
    (`puts("表"); puts("http://a"); f(1);`, `puts("表"); puts("http://a"); f(2);`),
    ("// why??/\nlives = 5;\n", "// why??\nlives = 5;\n"),
  )
  Fs.files["src/a.c"] = cp932(before)
  while_playing(() => {
    at_start = warnings()
    save_and_wait("a.c", cp932(after))
    expect commands_run() == ["make", "./game", "make"]
    expect at_start is [only] and only.starts_with("warning: a.c: ") and warnings() == at_start
  })
}

test "a Shift-JIS file can be tuned and commented until a line ends in the byte of a backslash" {
  use_two_files()
  Fs.files["src/b.c"] = cp932(b_with(1, "// 機能の説明"))
  while_playing(() => {
    expect logged(() => save_and_wait("b.c", cp932(b_with(2, "// 機能の説明")))) == ["sent b = 2"]
    expect logged(() => save_and_wait("b.c", cp932(b_with(2, "// 機能の紹介")))) == []
    expect warnings() == []
    save_and_wait("b.c", cp932(b_with(2, "// 機能")))
  })

  expect commands_run() == ["make", "./game", "make"] and warnings().size == 1
}

test "a UTF-8 file can be tuned, whatever comes before its backslashes" {
  rest = "// 機能\n" + `puts("é\"");`
  Fs.files["src/b.c"] = b_with(1, rest).into_bytes()
  while_playing(() => {
    expect logged(() => save_and_wait("b.c", b_with(2, rest))) == ["sent b = 2"]
  })

  expect warnings() == []
}

test "a doubtful file is compared byte for byte, and only warned of again if it was mended" {
  way = each(Way.all)
  while_playing(() => {
    for at, (jump, comment, warning_count) in [
      ("4", "??/ ", 1),
      ("5", "??/ ", 1),
      ("5", "??/  ", 1),
      ("5", "?? /", 1),
      ("5", "??/ ", 2),
    ] {
      save_at_once("player.c", player(jump) + "// {comment}.", way)
      wait_for_build()
      expect commands_run().count(command => command == "make") == at + 2
      expect warnings().size == warning_count
      expect history().ends_with(if comment == "?? /" { "(jump 5;)" } else { "./game(\n)" })
    }
  })

  expect warnings()[0]
    == "warning: player.c: any edit rebuilds, and no mark is tunable, since compilers read it"
      + " differently: break up each ??/ (line 2 has one)"
}

test "only a C file is doubtful, and it's warned of again if it goes and comes back" {
  use_two_files("f();")
  for file in ["c.c", "d.inc"] { Fs.files["src/{file}"] = copy "// why??/\n".bytes }
  while_playing(() => {
    at_start = warnings()
    expect at_start is [only] and only.starts_with("warning: c.c: ")
    save_and_wait("c.c", "// why??/\n\n")
    expect warnings() == at_start

    move("src/c.c", "c.c")
    wait(1s)
    move("c.c", "src/c.c")
    wait_for_build()
    expect warnings() == at_start + at_start
  })
}

test "a mark that only some compilers find in a doubtful file doesn't get another's value" {
  Fs.files["src/a.c"] = cp932(
    each("// 機能\n" + player("9"), "// 機能\n#define KNOB TUNE_INT\n// 機能\nKNOB(\"jump\", 9);")
  )
  while_playing(() => save_and_wait("player.c", player("5")))
  expect history() == "make() ./game(\n) make()"
}
