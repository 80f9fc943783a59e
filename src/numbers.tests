fn value(kind: NumberType, literal: Str) -> Text? {
  kind.value_of(literal.trim_prefix("-"), literal.starts_with("-"))
}

test "every spelling of a whole number gives the same value" {
  expect value(each(NumberType.all), each("26", "0x1A", "032", "0b1'1010", "26u", "26LL")) == "26"
  expect value(each(NumberType.all), each("0", "-0")) == "0"
  expect value(:float, "0x1ef") == "495"
}

test "an int has to be whole and in range" {
  expect value(:int, "2147483647") == "2147483647"
  expect value(:int, "-2147483648") == "-2147483648"
  expect value(:int, each("2147483648", "-2147483649", "99999999999999999999", "1.0", "1e3"))
    is none
}

test "every spelling of a fraction gives the same value" {
  expect value(:float, each("0.5", ".5f", "0.500F", "5e-1", "00.5")) == "0.5"
  expect value(:float, "-4.") == "-4"
  expect value(:float, "-0.0") == "-0"
}

test "a float is rounded as the compiler rounds it" {
  expect value(:float, "1.00000005960464477540") == "1"
  expect value(:float, "1.00000005960464477540f") == "1.0000001"
  expect value(:float, each("1e39", "1e39f", "1e999")) is none
}

test "a literal that's invalid, or whose value isn't certain, has no value" {
  literal = each("08", "0x", "1f", "1.2.3", "1e", "1uu", "10_px", "-1u", "-0x80000000", "0x1.8p1")
  expect value(each(NumberType.all), literal) is none
}

test "any int reads back" (number: i32) { expect value(:int, "{number}") == "{number}" }

test "a value never has a space or a line break" (kind: NumberType, literal: List<u8>) {
  if kind.value_of(literal, true) is some(text) { expect text.to_float() is not none }
}
