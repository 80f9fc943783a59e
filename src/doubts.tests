fn is_doubtful(contents: [u8]) -> Bool { advice_for(contents) is not none }

test "outside UTF-8, a backslash is unclear between a non-ASCII byte and space, a quote or another" {
  for before in [0x41, 0x7f, 0x80, 0x94, 0xff] {
    for after in 0..256 {
      expect is_doubtful([0xff, u8(before), 0x5c, u8(after)])
        == (before >= 128 and after is 9..=13 | 32 | 34 | 39 | 92)
    }
  }

  expect is_doubtful([0x94, 0x5c, 0x0a])
  expect not is_doubtful([0x94, 0x5c]) and not is_doubtful([0x5c, 0x0a, 0x94])
  expect not is_doubtful("")
}

test "a file is only UTF-8 if all of it is" {
  text = `puts("é\"");`
  expect not is_doubtful(text) and is_doubtful(concat([text, " // ", [0xe9]]))
}

test "??/ is doubtful wherever it stands, and no other trigraph is" {
  expect is_doubtful(each("??/", "/* ???/ */", `"é??/x"`))
  expect not is_doubtful(each("??= ??' ??! ?? / ?/", `"?\?/"`))
}

test "the advice gives each reason, and a line that has it" {
  expect advice_for(concat(["a\n// ??/\n// ", [0x94, 0x5c], "\n"]))
    == "break up each ??/ (line 2 has one) and save it as UTF-8 (line 3 has a byte that may or may"
      + " not be a backslash)"
}
