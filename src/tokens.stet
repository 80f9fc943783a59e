// Splits C or C++ source into tokens, as a compiler's preprocessor does. Comments and spacing leave
// no trace, except where they change the meaning, and there the tokens' kinds show it.

pub type Kind =
  | word
  | number
  | quoted  // a string, a character or a <header>
  | symbol
  | directive_start   // a # that begins its line
  | directive_end     // the end of that line
  | macro_parameters  // the ( in `#define F(x)`, but not the one in `#define F (x)`
  | open_comment      // a /* that is never closed

pub data Token { kind: Kind, text: List<u8> }

const byte_order_mark: [u8; 3] = [0xef, 0xbb, 0xbf]
const blank = ascii_set_where(c => c is ' ' | '\t' | 0x0b | 0x0c)

// The longer ones come first, since the first that matches is taken.
const long_symbols: List<Text> = [
  "%:%:", "<<=", ">>=", "<=>", "->*", "...", "::", "->", ".*", "++", "--", "<<", ">>", "<=", ">=",
  "==", "!=", "&&", "||", "+=", "-=", "*=", "/=", "%=", "&=", "|=", "^=", "##", "<:", ":>", "<%",
  "%>", "%:",
]

// Accepts any bytes. Finding mistakes in them is the compiler's job.
pub fn split(source: [u8]) -> List<Token> {
  text =
    (source.strip_prefix(byte_order_mark) else source).replace("\r\n", "\n").replace("\r", "\n")
  var lexer = Lexer { text, at: skip_splices(text, 0) }
  while lexer.peek() is some(first) { lexer.read_next(first) }
  lexer.end_line()
  take lexer.tokens
}

// A splice is a backslash that ends a line. It joins two lines, even in the middle of a token.
fn skip_splices(text: [u8], from: Int) -> Int {
  var at = from
  while text.get(at) == '\\' {
    line_end = text.skip(at + 1, blank)
    if text.get(line_end) != '\n' { break }
    at = line_end + 1
  }

  at
}

fn is_word_byte(byte: u8) -> Bool {
  byte.is_letter() or byte.is_digit() or byte is '_' | '$' or byte >= 0x80
}

type Lexer {
  text: [u8],
  at: Int,                 // This is never at a splice.
  partial: List<u8> = [],  // the token that's being read
  tokens: List<Token> = [],
  is_line_start: Bool = true,
  is_after_space: Bool = false,
  is_in_directive: Bool = false,
}

// Reads the token, comment or space that begins with `first`.
fn Lexer.read_next(edit self, first: u8) {
  if first == '\n' {
    @skip(1)
    @end_line()
  } else if blank.has(first) {
    @skip(1)
    @is_after_space = true
  } else if first.is_digit() or (first == '.' and @peek(1) is some('0'..='9')) {
    @read_number()
  } else if is_word_byte(first) or @escape_size() is not none {
    @read_word()
  } else if first is '"' | '\'' {
    @read_quoted(first)
  } else if @is_at("//") {
    while @peek() is some(byte) and byte != '\n' { @skip(1) }
  } else if @is_at("/*") {
    @skip_block_comment()
  } else if first == '<' and @expects_header() {
    @read_quoted('>')
  } else {
    @read_symbol(first)
  }
}

fn Lexer.end_line(edit self) {
  if @is_in_directive { @finish(:directive_end) }
  @is_in_directive = false
  @is_line_start = true
}

fn Lexer.skip_block_comment(edit self) {
  @skip(2)
  while not @is_at("*/") {
    if @peek() is none { return @finish(:open_comment) }
    @skip(1)
  }

  @skip(2)
  @is_after_space = true
}

// Reads what the standard calls a preprocessing number, which needn't be a valid one.
fn Lexer.read_number(edit self) {
  while @peek() is some(byte) {
    is_exponent_sign = byte is '+' | '-' and @partial.last() is some('e' | 'E' | 'p' | 'P')
    is_separator = byte == '\'' and @peek(1) is some(next) and is_word_byte(next)
    is_plain = is_word_byte(byte) or byte == '.' or is_exponent_sign or is_separator
    @keep(if is_plain { 1 } else { @escape_size() else break })
  }

  @finish(:number)
}

// Reads a name, or a literal that has a prefix, such as u8"a".
fn Lexer.read_word(edit self) {
  @keep_word()
  some(quote) = @peek() else return @finish(:word)
  if quote == '"' and is_one_of(@partial, ["R", "LR", "uR", "UR", "u8R"]) and @is_at_raw_tag() {
    @read_raw_string()
  } else if quote is '"' | '\'' and is_one_of(@partial, ["L", "u", "U", "u8"]) {
    @read_quoted(quote)
  } else {
    @finish(:word)
  }
}

fn is_one_of(text: [u8], choices: [Str]) -> Bool { choices.any(choice => text == choice.bytes) }

// A quote that isn't closed, as in `#error can't`, runs to the end of its line.
fn Lexer.read_quoted(edit self, closer: u8) {
  @keep(1)
  while @peek() is some(byte) and byte != '\n' {
    @keep(1)
    if byte == closer { break }
    if byte == '\\' and @peek() is some(escaped) and escaped != '\n' { @keep(1) }
  }

  @keep_word()  // A suffix is part of the literal, as in "a"sv.
  @finish(:quoted)
}

const tag_bytes = ascii_set_where(c => c is '!'..='~' and c is not '(' | ')' | '\\')
const max_tag_size = 16

// C has no raw strings, so R"error" may be a macro and an ordinary string.
fn Lexer.is_at_raw_tag(self) -> Bool {
  after_quote = @text[@at + 1..].first_items(max_tag_size + 1)
  after_quote.get(after_quote.skip(0, tag_bytes)) == '('
}

// Reads R"tag(…)tag" from its first quote. Splices and escapes mean nothing inside it.
fn Lexer.read_raw_string(edit self) {
  rest = @text[@at..]
  (tag, _) = rest[1..].cut('(')
  closer = concat([")", tag, "\""])
  size = if rest.find_bytes(closer) is some(found) { found + closer.size } else { rest.size }
  @partial.extend(rest[..size])
  @at = skip_splices(@text, @at + size)
  @keep_word()
  @finish(:quoted)
}

fn Lexer.read_symbol(edit self, first: u8) {
  @keep(@symbol_size(first))
  if @is_line_start and is_one_of(@partial, ["#", "%:"]) {
    @is_in_directive = true
    @finish(:directive_start)
  } else if first == '(' and not @is_after_space and @is_after_macro_name() {
    @finish(:macro_parameters)
  } else {
    @finish(:symbol)
  }
}

fn Lexer.symbol_size(self, first: u8) -> Int {
  // C++ makes this one exception to taking the longest symbol, for the sake of `list<::name>`.
  if @is_at("<::") and @peek(3) is not some(':' | '>') { return 1 }
  long_symbols.first_where(symbol => symbol[0] == first and @is_at(symbol))?.size else 1
}

fn Lexer.is_after_macro_name(self) -> Bool {
  [start, directive, _] = @tokens.last_items(3) else return false
  start.kind is :directive_start and directive.text == "define"
}

fn Lexer.expects_header(self) -> Bool {
  [before, last] = @tokens.last_items(2) else return false
  if before.kind is :directive_start {
    is_one_of(last.text, ["include", "include_next", "import", "embed"])
  } else {
    last.text == "("
      and is_one_of(before.text, ["__has_include", "__has_include_next", "__has_embed"])
  }
}

fn Lexer.peek(self, ahead: Int = 0) -> u8? { @text.get(@position(ahead)) }

fn Lexer.position(self, ahead: Int) -> Int {
  var at = @at
  for _ in 0..ahead { at = skip_splices(@text, at + 1) }
  at
}

fn Lexer.is_at(self, expected: Str) -> Bool {
  for ahead, byte in expected.bytes {
    if @peek(ahead) != byte { return false }
  }

  true
}

fn Lexer.skip(edit self, count: Int) {
  for _ in 0..count { @at = skip_splices(@text, @at + 1) }
}

// Adds the next `count` bytes to the token.
fn Lexer.keep(edit self, count: Int) {
  for _ in 0..count {
    @partial.push(@text[@at])
    @skip(1)
  }
}

fn Lexer.keep_word(edit self) {
  while @peek() is some(byte) {
    @keep(if is_word_byte(byte) { 1 } else { @escape_size() else break })
  }
}

const hex_digits = ascii_set_where(c => c is '0'..='9' | 'a'..='f' | 'A'..='F')
const unicode_name_bytes = ascii_set_where(c => c is 'A'..='Z' | '0'..='9' | ' ' | '-')

// A name's character can be written as \u00e9, \U000000e9, \u{e9} or \N{ITS NAME}. Returns the size
// of such an escape, if one is next.
fn Lexer.escape_size(self) -> Int? {
  if @peek() != '\\' { return none }
  (letter, is_braced) = (try @peek(1), @peek(2) == '{')
  if is_braced and letter is 'u' | 'N' {
    size = @run_size(3, if letter == 'u' { hex_digits } else { unicode_name_bytes })
    return if size > 0 and @peek(3 + size) == '}' { size + 4 } else { none }
  }

  digits = match letter {
    'u' => 4
    'U' => 8
    else => return none
  }

  if @run_size(2, hex_digits) >= digits { digits + 2 } else { none }
}

// Counts the bytes in a row that are in the set, starting this far ahead.
fn Lexer.run_size(self, ahead: Int, set: AsciiSet) -> Int {
  var at = @position(ahead), size = 0
  while @text.get(at) is some(byte) and set.has(byte) {
    at = skip_splices(@text, at + 1)
    size += 1
  }

  size
}

fn Lexer.finish(edit self, kind: Kind) {
  @tokens.push(Token { kind, text: replace(edit @partial, []) })
  @is_line_start = false
  @is_after_space = false
}
