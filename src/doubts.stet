// Finds the C and C++ files whose tokens depend on how the compiler is set up. They differ over
// whether some bytes are a backslash, and so over where a comment or a string ends.

const trigraph = "??/"

// A backslash before one of these can move the end of a comment or a string.
const escapable = ascii_set(" \t\n\u{b}\u{c}\r\"'\\")

// Returns what to change, if the file is doubtful.
pub fn advice_for(contents: [u8]) -> Text? {
  var remedies = List<Text>()
  if contents.find_bytes(trigraph) is some(at) {
    remedies.push("break up each {trigraph} (line {line_of(contents, at)} has one)")
  }

  if contents.utf8() is none and find_unclear_backslash(contents) is some(at) {
    line = line_of(contents, at)
    remedies.push("save it as UTF-8 (line {line} has a byte that may or may not be a backslash)")
  }

  if remedies.is_empty() { none } else { remedies.join(" and ") }
}

fn find_unclear_backslash(contents: [u8]) -> Int? {
  for at in 1..contents.size - 1 {
    if contents[at] == '\\' and contents[at - 1] >= 0x80 and escapable.has(contents[at + 1]) {
      return at
    }
  }

  none
}

fn line_of(contents: [u8], at: Int) -> Int { 1 + contents[..at].count(byte => byte == '\n') }

// GBK and Big5 begin a two-byte character with any of these. Shift-JIS has one-byte kana among
// them.
type Encoding = bytewise | shift_jis | gbk_or_big5

table begins_pair(encoding: Encoding, byte: u8) -> Bool {
  :shift_jis   | 0x81..=0x9f or 0xe0..=0xfc => true
  :gbk_or_big5 | 0x81..=0xfe                => true
  _            | _                          => false
}

// Returns what compilers may take the file for, each written so that every backslash is a real one.
pub fn readings_of(contents: [u8]) -> List<List<u8>> {
  var readings = List<List<u8>>()
  for encoding in Encoding.all {
    decoded = without_false_backslashes(contents, encoding)
    readings.push_unique(decoded.replace(trigraph, `\`))
    readings.push_unique(decoded)
  }

  readings
}

fn without_false_backslashes(contents: [u8], encoding: Encoding) -> List<u8> {
  var is_second = false
  contents.map(byte => {
    is_false = is_second and byte == '\\'
    is_second = not is_second and begins_pair(encoding, byte)
    if is_false { u8(0x80) } else { byte }
  })
}
