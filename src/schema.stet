// Parses the text of a FlatBuffers schema (.fbs). It keeps only what affects a message's bytes, and
// leaves the meaning of names to the names module.
import scan

pub data Schema { files: List<File> = [], declarations: List<Declaration> = [] }

// Its own name and those in its `include` lines are all without their folders.
pub data File {
  name: Text,
  included: List<Text> = [],
  root: Name? = none,
  identifier: List<u8>? = none,
}

pub type FileId = Size  // An index into Schema.files.

// A name as it's written, with the namespace and the file that it's written in, and a place such as
// "a.fbs:3".
pub data Name { text: Text, namespace: Text, file: FileId, place: Text }

pub data Declaration { name: Name, body: Body }

pub type Body =
  | table(List<Field>)
  | struct(List<Field>, force_align: Int?)
  | enum(base: Name)
  | union(List<Member>)

pub data Field { name: Name, type_name: Name, repeat: Repeat, attributes: Attributes }
pub type Repeat = once | vector | array(length: Int)
pub data Attributes { id: Int? = none, force_align: Int? = none, nested_root: Name? = none }
pub data Member { type_name: Name, tag: Int? }

pub data Mistake { place: Text, message: Text }

Mistake is Shown {
  fn text(self) -> Text { "{@place}: {@message}" }
}

pub fn Name.mistake(self, message: Str) -> Mistake { Mistake { place: @place, message } }

// Adds one file, and its declarations.
pub fn Schema.add_file(edit self, file_name: Str, text: Str) -> ignorable FileId {
  file = @files.size
  @files.push(File { name: without_folders(file_name) })
  comments = scan.Comments { line: "//", open: "/*", close: "*/" }
  source = text.trim_prefix("\u{feff}")
  var parser = Parser {
    scanner: scan.new(source, comments),
    lines: scan.LineIndex.new(source),
    file,
    file_name,
  }

  while parser.scanner.skip_to_token() is not none {
    parser.statement(edit self) catch e {
      fail Mistake { place: "{file_name}:{e.line}", message: e.message }
    }
  }

  file
}

// A schema that was written on Windows may have backslashes in its `include` lines.
fn without_folders(path: Str) -> Text {
  before = path.bytes.find_last_where(byte => byte is '/' | '\\') else return path
  path[before + 1..]
}

const name_bytes = ascii_set_where(c => c is 'a'..='z' | 'A'..='Z' | '0'..='9' | '_' | '.')
const value_bytes = ascii_set_where(c => name_bytes.has(c) or c is '+' | '-')

type Parser {
  scanner: scan.Scanner,
  lines: scan.LineIndex,
  file: FileId,
  file_name: Str,
  namespace: Text = "",
}

fn Parser.statement(edit self, edit schema: Schema) {
  keyword = @name("a declaration")
  match keyword.text {
    "table" | "struct" | "enum" | "union" => {
      schema.declarations.push(@declaration(keyword.text))
      return
    }
    "rpc_service" => {
      @skip_service()
      return
    }
    "namespace" => @namespace = @scanner.eat_word(name_bytes)
    "root_type" => schema.files[@file].root = @name("a table's name")
    "file_identifier" => {
      identifier = unescape(@value())
        else fail @scanner.error("a file_identifier has an escape that isn't valid")
      if identifier.size != 4 {
        fail @scanner.error("a file_identifier has to be 4 bytes long")
      }

      schema.files[@file].identifier = identifier
    }

    // An included file is named on the command line, so that a layout can't choose what's read.
    "include" => schema.files[@file].included.push(without_folders(@unescaped_value()))
    "native_include" | "attribute" | "file_extension" => _ = @value()
    else => fail @scanner.error("expected a declaration, but found {keyword.text}")
  }

  @scanner.expect_token(";")
}

fn Parser.declaration(edit self, keyword: Str) -> Declaration {
  name = @name("a name")
  base = if keyword == "enum" {
    @scanner.expect_token(":")
    some(@name("an integer type"))
  } else {
    none
  }

  attributes = @attributes()
  @scanner.expect_token("\{")
  if base is some(integer) {
    _ = @members(is_union: false)
    return Declaration { name, body: :enum(integer) }
  }

  if keyword == "union" {
    return Declaration { name, body: :union(@members(is_union: true)) }
  }

  var fields = List<Field>()
  while not @scanner.eat_token("}") { fields.push(@field()) }
  if keyword == "table" { return Declaration { name, body: :table(fields) } }
  Declaration { name, body: :struct(fields, attributes.force_align) }
}

fn Parser.field(edit self) -> Field {
  name = @name("a field or }")
  @scanner.expect_token(":")
  has_brackets = @scanner.eat_token("[")
  type_name = @name("a type")
  var repeat = Repeat.once
  if has_brackets {
    repeat = if @scanner.eat_token(":") { :array(@number()) } else { :vector }
    @scanner.expect_token("]")
  }

  if @scanner.eat_token("=") {
    if @scanner.eat_token("[") { @scanner.expect_token("]") } else { _ = @value() }
  }

  attributes = @attributes()
  @scanner.expect_token(";")
  Field { name, type_name, repeat, attributes }
}

// Reads the members of an enum or a union, and the closing brace.
fn Parser.members(edit self, is_union: Bool) -> List<Member> {
  var members = List<Member>()
  while not @scanner.eat_token("}") {
    var type_name = @name("a member or }")
    if @scanner.eat_token(":") { type_name = @name("a type") }  // The first name was an alias.

    // An enum's value may not fit in an Int, and isn't needed.
    var tag: Int? = none
    if @scanner.eat_token("=") {
      if is_union { tag = @number() } else { _ = @value() }
    }

    _ = @attributes()
    members.push(Member { type_name, tag })
    if not @scanner.eat_token(",") {
      @scanner.expect_token("}")
      break
    }
  }

  members
}

fn Parser.attributes(edit self) -> Attributes {
  var attributes = Attributes {}
  if not @scanner.eat_token("(") { return attributes }
  loop {
    key = @value()
    if key is "offset64" | "vector64" { fail @scanner.error("64-bit offsets aren't supported") }
    if key == "nested_flatbuffer" {
      @scanner.expect_token(":")
      written = @unescaped_value()
      attributes.nested_root = @placed(written)
    } else if @scanner.eat_token(":") {
      match key {
        "id" => attributes.id = @number()
        "force_align" => attributes.force_align = @number()
        else => _ = @value()
      }
    }

    if not @scanner.eat_token(",") { break }
  }

  @scanner.expect_token(")")
  attributes
}

fn Parser.skip_service(edit self) {
  _ = @name("a name")
  _ = @attributes()
  @scanner.expect_token("\{")
  while not @scanner.eat_token("}") {
    _ = @name("a method or }")
    @scanner.expect_token("(")
    _ = @name("a table's name")
    @scanner.expect_token(")")
    @scanner.expect_token(":")
    _ = @name("a table's name")
    _ = @attributes()
    @scanner.expect_token(";")
  }
}

fn Parser.name(edit self, expected: Str) -> Name {
  text = @scanner.eat_word(name_bytes)
  if text.is_empty() { fail @scanner.error("expected {expected}") }
  @placed(text)
}

fn Parser.placed(self, text: Str) -> Name {
  line = @lines.line_at(@scanner.offset())
  Name { text, namespace: @namespace, file: @file, place: "{@file_name}:{line}" }
}

// Reads a number, a name or a string. A string comes without its quotes, and with its escapes as
// they're written.
fn Parser.value(edit self) -> Text {
  if @scanner.skip_to_token() is not some('"' | '\'') {
    word = @scanner.eat_word(value_bytes)
    if word.is_empty() { fail @scanner.error("expected a value") }
    return word
  }

  start = @scanner.offset()
  opening = @scanner.next()
  var text = ""
  loop {
    char = @scanner.next() else fail @scanner.error_at(start, "a string isn't closed")
    if char == opening { return text }
    text.push_char(char)
    if char == '\\' and @scanner.next() is some(escaped) { text.push_char(escaped) }
  }
}

// A string that doesn't stand for any text is left as it's written.
fn Parser.unescaped_value(edit self) -> Text {
  written = @value()
  unescape(written)?.into_text() else written
}

// Returns the bytes that a string stands for.
fn unescape(text: [u8]) -> List<u8>? {
  var bytes = List<u8>(), rest = text
  while rest.find('\\') is some(at) {
    bytes.extend(rest[..at])
    rest = rest[at..]
    if scan.unicode_escape(rest) is some((char, size)) {
      bytes.extend("{char}")
      rest = rest[size..]
    } else if rest.starts_with(`\x`) {
      bytes.push(u8(try rest.slice(2, 4)?.parse_digits(16)))
      rest = rest[4..]
    } else {
      bytes.push(try escaped_byte(try rest.get(1)))
      rest = rest[2..]
    }
  }

  bytes + rest
}

table escaped_byte(letter: u8) -> u8? {
  'b'                        => 8
  't'                        => '\t'
  'n'                        => '\n'
  'f'                        => 12
  'r'                        => '\r'
  '"' or '\'' or '\\' or '/' => letter
  else                       => none
}

fn Parser.number(edit self) -> Int {
  text = @value()
  (digits, radix) = if text.strip_prefix("0x") is some(hex) { (hex, 16) } else { (text[..], 10) }
  digits.parse_digits(radix) else fail @scanner.error("expected a whole number, 0 or more")
}
