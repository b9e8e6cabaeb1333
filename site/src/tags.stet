// Splits XML into its tags and text. It knows nothing of SVG, or of which tags belong together.
import scan { Scanner }
import ./refusal { Refusal }

// `value` has no escapes left in it.
pub data Attribute { name: Str, value: Text }

// An empty one, such as `<g/>`, has no end tag.
pub data StartTag { name: Str, attributes: List<Attribute>, is_empty: Bool }

// An end tag has the place in the file where it begins.
pub type Tag = start(StartTag) | end(name: Str, offset: Size)

const blanks = ascii_set(" \t\r\n")
const name_ends = ascii_set(" \t\r\n/<>=\"'")

// Passes over all that may come before or after the root, and returns whether a tag is next. If so,
// its `<` has been eaten.
pub fn skip_to_outer_tag(edit s: Scanner) -> Bool {
  loop {
    s.skip_while(blanks)
    if s.is_at_end() { return false }
    if not s.eat("<") { fail Refusal.damaged_svg }
    if not is_at_aside(s) { return true }
    skip_aside(edit s)
  }
}

// The next tag within the root, where there has to be one.
pub fn read_inner_tag(edit s: Scanner) -> Tag {
  loop {
    _ = s.eat_until('<')
    offset = s.offset()
    if not s.eat("<") { fail Refusal.damaged_svg }
    if is_at_aside(s) {
      skip_aside(edit s)
    } else if s.eat("/") {
      return :end(eat_through(edit s, ">").trim_end(), offset)
    } else {
      name = read_name(edit s)
      return :start(read_rest_of_tag(edit s, name))
    }
  }
}

// A start tag's name, which comes straight after its `<`.
pub fn read_name(edit s: Scanner) -> Str {
  name = s.eat_until_one_of(name_ends)
  if name.is_empty() or s.is_at_end() { fail Refusal.damaged_svg }
  name
}

pub fn read_rest_of_tag(edit s: Scanner, name: Str) -> StartTag {
  attributes = read_attributes(edit s)
  is_empty = s.eat("/>")
  if not is_empty and not s.eat(">") { fail Refusal.damaged_svg }
  StartTag { name, attributes, is_empty }
}

fn read_attributes(edit s: Scanner) -> List<Attribute> {
  var attributes = List<Attribute>()
  loop {
    s.skip_while(blanks)
    name = s.eat_until_one_of(name_ends)
    if name.is_empty() { return attributes }
    s.skip_while(blanks)
    if not s.eat("=") { fail Refusal.damaged_svg }
    s.skip_while(blanks)
    value = eat_quoted(edit s) else fail Refusal.damaged_svg
    if value.has('<') { fail Refusal.damaged_svg }
    attributes.push(Attribute { name, value: unescaped(value) })
  }
}

// What's between two tags, without any comments or escapes, and with what's in CDATA as plain text.
pub fn text_in(content: Str) -> Text {
  var s = scan.new(content), text: Text = ""
  while not s.is_at_end() {
    text += unescaped(s.eat_until('<'))
    if s.eat("<![CDATA[") {
      text += eat_through(edit s, "]]>")
    } else if s.eat("<") {
      _ = eat_through(edit s, if s.eat("!--") { "-->" } else { ">" })
    }
  }

  text
}

fn is_at_aside(s: Scanner) -> Bool { s.peek_byte() is some('!' | '?') }

const declaration_stops = ascii_set("\"'[>")
const subset_stops = ascii_set("<]")

// Passes over a comment, CDATA, an instruction or a declaration. A DOCTYPE's own declarations are
// each passed over in turn, so an entity is never expanded.
fn skip_aside(edit s: Scanner) {
  if s.eat("!--") {
    _ = eat_through(edit s, "-->")
  } else if s.eat("![CDATA[") {
    _ = eat_through(edit s, "]]>")
  } else if s.eat("?") {
    _ = eat_through(edit s, "?>")
  } else if skip_declaration(edit s) {
    loop {
      _ = s.eat_until_one_of(subset_stops)
      if not s.eat("<") { break }
      if s.eat("!--") { _ = eat_through(edit s, "-->") } else { _ = skip_declaration(edit s) }
    }

    _ = eat_through(edit s, ">")
  }
}

// Returns true if it stopped at a list of more declarations.
fn skip_declaration(edit s: Scanner) -> Bool {
  loop {
    _ = s.eat_until_one_of(declaration_stops)
    if s.eat("[") { return true }
    if s.eat(">") { return false }
    _ = eat_quoted(edit s) else fail Refusal.damaged_svg
  }
}

fn eat_quoted(edit s: Scanner) -> Str? {
  if s.eat("\"") { return eat_through(edit s, "\"") }
  if s.eat("'") { eat_through(edit s, "'") } else { none }
}

// Returns what comes before `end`.
fn eat_through(edit s: Scanner, end: Str) -> Str {
  before = s.eat_until_text(end)
  if not s.eat(end) { fail Refusal.damaged_svg }
  before
}

const reference_bytes = ascii_set_where(c => c is '#' | '0'..='9' | 'a'..='z' | 'A'..='Z')

// Writes out each character that's given by name or by number. Any other entity stays as it is.
fn unescaped(written: Str) -> Text {
  var s = scan.new(written), text: Text = ""
  loop {
    text += s.eat_until('&')
    start = s.offset()
    if not s.eat("&") { return text }
    if character_for(s.eat_while(reference_bytes)) is some(character) and s.eat(";") {
      text.push_char(character)
    } else {
      text += s.text_since(start)
    }
  }
}

fn character_for(reference: Str) -> Char? {
  match reference {
    "lt" => '<'
    "gt" => '>'
    "amp" => '&'
    "quot" => '"'
    "apos" => '\''
    else => {
      number = try reference.strip_prefix("#")
      code = try number.trim_prefix("x").parse_digits(if number.starts_with("x") { 16 } else { 10 })
      Char.of(try u32.of(code))
    }
  }
}
