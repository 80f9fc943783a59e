// Works out the value that a compiler gives a marked number, and writes it in plain decimal, so
// that the game needn't know C's many ways to spell one.

pub table NumberType | marker: Str  | description: Str {
  int                | "TUNE_INT"   | "a whole number that fits an int"
  float              | "TUNE_FLOAT" | "a plain number that fits a float"
}

// Returns none unless the literal is valid and the type can hold it.
pub fn NumberType.value_of(self, literal: [u8], is_negative: Bool) -> Text? {
  if not is_well_spelled(literal) { return none }
  plain = (try literal.utf8()).lower_ascii().replace("'", "")
  match self {
    :int => "{try i32.of(try parse_integer(plain, is_negative))}"
    :float => float_text(try parse_float(plain, is_negative))
  }
}

// Checks what's lost when a literal is put in lower case and its separators are dropped. A
// separator has to stand between two digits, and the letters of `ll` have to match.
fn is_well_spelled(literal: [u8]) -> Bool {
  radix = if literal is ['0', 'x' | 'X', ..] { 16 } else { 10 }
  for at, byte in literal {
    if byte != '\'' { continue }
    if [at - 1, at + 1].any(side => literal.get(side)?.to_digit(radix) is none) { return false }
  }

  not (literal.has('l') and literal.has('L'))
}

// Interpolation alone would drop the sign of a negative zero.
fn float_text(number: F32) -> Text {
  if number.bits() == 0x8000_0000 { "-0" } else { "{number}" }
}

fn parse_integer(literal: Str, is_negative: Bool) -> Int? {
  suffix_at = literal.find_in(suffix_letters) else literal.size
  body = literal.bytes[..suffix_at]
  suffix = literal.bytes[suffix_at..]
  if not integer_suffixes.any(valid => suffix == valid.bytes) { return none }

  radix = match body {
    ['0', 'x', ..] => 16
    ['0', 'b', ..] => 2
    ['0', ..] => 8
    else => 10
  }

  magnitude = try (if radix is 16 | 2 { body[2..] } else { body }).parse_digits(radix)
  if not is_negative { return magnitude }

  // Negating an unsigned number wraps it, by a width that only the compiler knows.
  may_be_unsigned = suffix.has('u') or (radix != 10 and magnitude > i32.max_value())
  if may_be_unsigned { none } else { -magnitude }
}

const suffix_letters = ascii_set("ul")
const integer_suffixes: List<Text> = ["", "u", "l", "ul", "lu", "ll", "ull", "llu"]

fn parse_float(literal: Str, is_negative: Bool) -> F32? {
  if parse_integer(literal, is_negative) is some(whole) { return F32(whole) }
  if not (literal.has('.') or literal.has('e')) { return none }

  // Without an f, the compiler rounds to a double first, and that can change the last bit.
  magnitude = match literal.strip_suffix("f") {
    some(digits) => try digits.to_f32()
    none => F32(try literal.to_float())
  }

  if not magnitude.is_finite() { return none }
  if is_negative { -magnitude } else { magnitude }
}
