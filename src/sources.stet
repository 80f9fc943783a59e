// Separates a file into its marked numbers and its code, which is everything else that matters.
import sha256
import ./doubts
import ./numbers { NumberType }
import ./tokens { Token }

pub type Digest = [u8; 32]

// A marked number, such as TUNE_FLOAT("player.jump", 4.5).
pub data Mark { name: Text, value: Text }

pub data Source {
  digest: Digest,  // This covers every token but the marked numbers and their signs.
  marks: List<Mark> = [],
  untunable: Set<Text> = Set(),  // the names of marks that hold something else, such as 2 * 3
  strings: Set<Text> = Set(),    // those that could be a name, apart from the names of `marks`
  has_wrapper: Bool = false,     // a #define that uses a marker without a plain name
  warnings: List<Text> = [],
  doubt: Text? = none,  // what to change, if compilers may read this C or C++ differently
}

const c_extensions: List<Text> = [
  "c", "h", "cc", "hh", "cpp", "hpp", "cxx", "hxx", "c++", "h++", "inl", "ipp", "tpp", "cppm",
  "ixx",
]

// These often hold C, or something close to it, but they may be in another language.
const c_like_extensions: List<Text> = ["inc", "def", "tcc", "txx", "cu", "cuh", "m", "mm"]

fn has_extension(file: Str, extensions: [Text]) -> Bool {
  (_, extension) = file.cut_last('.')
  extension is some(letters) and extensions.has(letters.lower_ascii())
}

pub fn is_c(file: Str) -> Bool { has_extension(file, c_extensions) }

pub fn is_searched(file: Str) -> Bool { is_c(file) or has_extension(file, c_like_extensions) }

pub fn parse(file: Str, contents: [u8]) -> Source {
  doubt = if is_c(file) { doubts.advice_for(contents) } else { none }
  if is_c(file) and doubt is none { return parse_c(contents) }

  // In a doubtful file or an unknown language, any byte might matter.
  var source = Source { ..opaque("file", contents), doubt }
  if source.doubt is not none {
    // One compiler may find a mark where another finds a comment, so the names of both are taken.
    for reading in doubts.readings_of(contents) { source.take_names(parse_c(reading)) }
  } else if is_searched(file) {
    found = parse_c(contents)
    reasons = found.marks.map(mark => "\"{mark.name}\" isn't tunable: this isn't a C or C++ file")
    source.warnings = found.warnings + reasons
    source.take_names(found)
  }

  source
}

// No mark can be tuned in a file that's compared byte for byte, but the game would still look each
// one up by its name. `found` comes of reading the file as C.
fn Source.take_names(edit self, take found: Source) {
  @untunable.add_all(found.untunable)
  for mark in found.marks { @untunable.add(mark.name) }
  if found.has_wrapper { @has_wrapper = true }

  // A generated table can have millions of strings, so they're moved and not copied.
  earlier = replace(edit @strings, take found.strings)
  @strings.add_all(earlier)
}

// Stands for something that has no marks. The label keeps different kinds of thing apart.
pub fn opaque(label: Str, contents: [u8]) -> Source { opaque_with(label, add => add(contents)) }

// The same, for contents that `feed` passes on a piece at a time.
pub fn opaque_with<E>(label: Str, feed: fn(fn([u8])) fails E) -> Source {
  var hash = sha256.Sha256.new()
  hash.add("{label}\n")
  feed(piece => hash.add(piece))
  Source { digest: hash.digest() }
}

// Stands for contents that couldn't be read. It differs from any that could.
pub fn unknown(reason: Str) -> Source { opaque(reason, []) }

fn parse_c(contents: [u8]) -> Source {
  all = tokens.split(contents)
  var code = List<u8>(), marks = List<Mark>(), untunable = Set<Text>()
  var strings = Set<Text>(), warnings = List<Text>(), at = 0
  while at < all.size {
    if opening_of(all[at..]) is some((kind, name)) {
      if not is_valid_name(name) {
        warnings.push(
          "\"{name}\" isn't tunable: a name can only have letters, digits and _ . / : -"
        )
      } else if number_of(all[at + opening_size..], kind) is some((value, size)) {
        marks.push(Mark { name, value })
        for token in all[at..at + opening_size] { add_token(edit code, token) }
        add_token(edit code, Token { kind: :number, text: [] })  // No real number is empty.
        at += opening_size + size
        continue
      } else {
        untunable.add(name)
        warnings.push("\"{name}\" isn't tunable: {kind.marker} needs {kind.description}")
      }
    } else if call_at(all, at) is some(start) {
      warnings.push_unique("{start} …) isn't tunable: its name has to be one plain string")
    }

    if unquoted(all[at]) is some(text) and is_valid_name(text) { strings.add(text) }
    add_token(edit code, all[at])
    at += 1
  }

  Source {
    digest: sha256.sha256(code),
    marks,
    untunable,
    strings,
    has_wrapper: has_wrapper(all),
    warnings,
  }
}

// Such a macro may make a mark of any string, as `#define KNOB TUNE_INT` does.
fn has_wrapper(all: [Token]) -> Bool {
  var body_start: Int? = none  // where the open #define goes on after its macro's name
  for at, token in all {
    if token.kind is :directive_start and all.get(at + 1) is some(next) and next.text == "define" {
      body_start = at + 3
    } else if token.kind is :directive_end {
      body_start = none
    } else if body_start is some(start) and at >= start {
      if type_marked_by(token) is not none and opening_of(all[at..]) is none { return true }
    }
  }

  false
}

// The size goes in too, so that different lists of tokens can't give the same bytes.
fn add_token(edit code: List<u8>, token: Token) {
  code.push(u8(Int(token.kind)))
  code.put_le64(u64(token.text.size))
  code.extend(token.text)
}

const opening_size = 4

// Returns the type and the name if the tokens begin like `TUNE_INT("name",`.
fn opening_of(rest: [Token]) -> (NumberType, Text)? {
  [marker, open, name, comma, ..] = rest else return none
  if open.text != "(" or comma.text != "," { return none }
  (try type_marked_by(marker), try unquoted(name))
}

// Returns what's in a string that has no prefix or suffix.
fn unquoted(token: Token) -> Text? {
  (try (try token.text.strip_prefix("\"")).strip_suffix("\"")).utf8_lossy()
}

// Returns how it begins if a marker is used at `at`, rather than defined or just named.
fn call_at(all: [Token], at: Int) -> Text? {
  [marker, open, first, ..] = all[at..] else return none
  if open.text != "(" or all.get(at - 1) is some(before) and before.text == "define" { return none }
  kind = try type_marked_by(marker)
  "{kind.marker}({first.text.utf8_lossy()}"
}

fn type_marked_by(marker: Token) -> NumberType? {
  NumberType.all.first_where(each => marker.text == each.marker.bytes)
}

// Returns the value and how many tokens it takes, if the tokens begin like `-4.5)`.
fn number_of(rest: [Token], kind: NumberType) -> (Text, Int)? {
  first = try rest.first()
  sign_size = if first.text == "-" or first.text == "+" { 1 } else { 0 }
  [number, close, ..] = rest[sign_size..] else return none
  if number.kind is not :number or close.text != ")" { return none }
  (try kind.value_of(number.text, first.text == "-"), sign_size + 1)
}

// A name goes down the pipe as it's written, so it can't have a space or an escape.
fn is_valid_name(name: Str) -> Bool {
  not name.is_empty()
    and name.bytes.all(c => c.is_letter() or c.is_digit() or c is '_' | '.' | '/' | ':' | '-')
}
