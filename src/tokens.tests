fn texts(source: Str) -> List<Text> { split(source).map(token => token.text.utf8_lossy()) }
fn shown(source: Str) -> Text { texts(source).join(" ") }
fn is_same(a: Str, b: Str) -> Bool { split(a) == split(b) }

test "the longest symbol is taken" {
  expect shown("a+++b<<=c->*d") == "a ++ + b <<= c ->* d"
  expect shown("list<::name>") == "list < :: name >"
  expect not is_same("a + ++b", "a++ + b")
}

// These are from the C++ standard's [lex.operators]. Keep them apart from the lexer's own list.
const standard_symbols = `{ } [ ] ( ) <: :> <% %> ; : ... ? :: . .* -> ->* ~ ! + - * / % ^ & |`
  + ` = += -= *= /= %= ^= &= |= == != < > <= >= <=> && || << >> <<= >>= ++ -- , # ## %: %:%:`

fn longest_first(text: Str, symbols: [Text]) -> List<Text> {
  if text.is_empty() { return [] }
  first = symbols.filter(symbol => text.starts_with(symbol)).max_by(symbol => symbol.size)
    else panic("every character is a symbol")
  [first] + longest_first(text[first.size..], symbols)
}

test "any two symbols with no space between them are split as the standard says" {
  symbols = standard_symbols.words().map(word => "{word}")
  left = symbols[each(0..symbols.size)]
  for right in symbols {
    text = left + right
    if text.contains("//") or text.contains("/*") or text == "<::" { continue }
    expect texts("a {text}") == ["a"] + longest_first(text, symbols)
  }
}

test "<:: begins with a bracket only before : or >" {
  expect shown("<::") == "< ::"
  expect shown("<:::") == "<: ::"
  expect shown("<::>") == "<: :>"
}

test "every character that can be in a name is part of it" {
  expect texts("a_1$é Z9") == ["a_1$é", "Z9"]
}

// The ways to write a name's character, from the C++ standard's [lex.name] and [lex.charset].
const name_characters: List<Text> = [
  "x",
  "_",
  "é",
  `\u00e9`,
  `\u00C9`,
  `\U000000e9`,
  `\u{e9}`,
  `\N{LATIN SMALL LETTER E WITH ACUTE}`,
]

test "however a name's characters are written, only a space parts them" {
  start = each("", "caf", "1", `"a"`, `R"(a)"`)  // A number or a string can end in a name too.
  first = name_characters[each(0..name_characters.size)]
  for second in name_characters {
    expect texts("{start}{first}{second}1") == ["{start}{first}{second}1"]
    expect texts("{start}{first} {second}1") == ["{start}{first}", "{second}1"]
    expect texts(start + first + second.replace(`\`, "\\\\\n")) == [start + first + second]
  }
}

test "a backslash that begins no whole escape isn't part of a name" {
  rest = each("n", "u00e", "u00eg", "U00e9", `u{}`, `u{e9`, `u{g}`, `N{}`, `N{A`, "N\{A\n}")
  expect texts("a\\{rest}")[..2] == ["a", `\`]
}

test "a number includes its exponent, separators and suffix, but not its sign" {
  expect shown("-1.5e-3f+.5-1'000u") == "- 1.5e-3f + .5 - 1'000u"
  expect shown("1E+3-0x1P-3+0x1p+3-1f+3") == "1E+3 - 0x1P-3 + 0x1p+3 - 1f + 3"
}

test "comments and spacing leave no trace" {
  expect is_same("int a=1;", "/* x */ int\ta // it's \"y\n  = 1 /*/ // **/ ;\r\n")
  expect is_same("#if A\nb\n#endif", "\u{feff}  # if /* \n */ A // x\r\n\r\nb\r#endif\n")
  expect is_same("a b c", "a\u{b}b\u{c}c")
  expect not is_same("ab", "a/**/b")
}

test "what looks like a comment or spacing in a literal is part of it" {
  expect texts(`"a // b" '"' "\" /* c */" "\\" d`)
    == [`"a // b"`, `'"'`, `"\" /* c */"`, `"\\"`, "d"]
  expect not is_same(`"a b"`, `"a  b"`)
  expect not is_same("#include <a//b.h>", "#include <a//c.h>")
  expect not is_same("#if __has_include(<a b>)", "#if __has_include(<a  b>)")
}

test "a literal's prefix and suffix are part of it" {
  expect texts(`L"a" L "a"sv u8'b' x"c"`) == [`L"a"`, "L", `"a"sv`, "u8'b'", "x", `"c"`]
}

test "every prefix of a literal is known" {
  prefix = each("", "L", "u", "U", "u8")
  literals = ["{prefix}'a'", "{prefix}\"a\"", "{prefix}R\"(\" /* a */ \")\"_s"]
  expect texts(literals.join(" ")) == literals
}

test "a header's name is one token wherever it can be written" {
  before = each(
    "#include ",
    "#include_next ",
    "#import ",
    "#embed ",
    "%:include ",
    "#if __has_include(",
    "#if __has_include_next(",
    "#if __has_embed(",
  )
  expect texts("{before}<a//b c>").has("<a//b c>")
}

test "a raw string only ends at its own tag" {
  raw = "R\"x(a )\" // b \\\n c)x\""
  expect texts("{raw};") == [raw, ";"]
  expect texts("{raw}\\\nsv") == ["{raw}sv"]
}

// This is the C++ standard's [lex.string]. Anything else is C, where R is just a name.
test "a string is only raw if a tag of up to 16 allowed characters and a ( follow the quote" {
  prefix = each("R", "u8R")
  odd = each("", "x", "_+#", " ", "\t", ")", `\\`, "é")
  tag = odd + "t".repeat(each(0, 13, 16, 17))
  literal = "\"{tag}(a){tag}\""
  is_raw = odd is "" | "x" | "_+#" and tag.size <= 16
  expect texts(prefix + literal) == if is_raw { [prefix + literal] } else { ["{prefix}", literal] }
  expect texts("{prefix}\"{tag}\"\nf(a)") == [prefix, "\"{tag}\"", "f", "(", "a", ")"]
}

test "a backslash joins two lines anywhere" {
  expect is_same("jump += 1", "\\\nju\\\nmp +\\ \r\n= 1")
  expect shown("a // comment \\\n b\n c") == "a c"
  expect shown("a /\\\n* b *\\\n/ c") == "a c"
}

test "spacing counts where the preprocessor gives it a meaning" {
  expect not is_same("#define A\nb", "#define A b")
  expect not is_same("a\n#b", "a #b")
  expect not is_same("#define F(x) x", each("#define F (x) x", "#define F/**/(x) x"))
  expect is_same("#define F(x) g(x)", "#define F\\\n( x ) \\\n  g (x)")
  expect is_same("#if defined(x)\nint define F(x)", "#if defined (x)\nint define F (x)")
}

test "what isn't closed still makes a token" {
  expect texts("#error can't go\nb") == ["#", "error", "can", "'t go", "", "b"]
  expect not is_same("a", "a /* b")
  expect texts(`R"(a`) == [`R"(a`]
}

const samples: List<Text> = [
  "a",
  "R",
  "u8",
  "é",
  "1",
  "1e",
  "0x1p-2",
  "1'0",
  ".",
  "...",
  "+",
  "++",
  "/",
  "*",
  "<",
  "::",
  "(",
  `"/*"`,
  `'\''`,
  `R"(")"`,
]

const gaps: List<Text> = [" ", "\t", "\n", "\r\n", " /* \" */", " // ' /*\n", " \\\n"]

test "tokens read back the same, whatever separates them" (picks: List<(u8, u8)>) {
  var source = "", expected = List<Text>()
  for (sample, gap) in picks {
    expected.push(samples[Int(sample) % samples.size])
    source += samples[Int(sample) % samples.size] + gaps[Int(gap) % gaps.size]
  }

  expect texts(source) == expected
}

test "a splice changes nothing, wherever it's put" (picks: List<u8>, place: u8) {
  alphabet = "/*\"'\n #<:.+e1L("
  source = picks.map(pick => alphabet[Int(pick) % alphabet.size])
  at = Int(place) % (source.size + 1)
  expect split(concat([source[..at], "\\\n", source[at..]])) == split(source)
}

test "any bytes can be split" (start: u8, rest: List<u8>) {
  source = concat([["", "R\"", "\"\\", "/*", "#include <", "1'"][Int(start) % 6], rest])
  expect split(source).sum(token => token.text.size) <= source.size
}
