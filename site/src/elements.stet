// Splits an SVG file into its elements. It's only ever text here, and the browser never sees it as
// a document, so nothing in it can be run or fetched.
import scan { Scanner }
import ./namespaces { Namespaces }
import ./refusal { Refusal }

// `value` has no escapes left in it.
pub data Attribute { name: Str, value: Text }

// `name` has no prefix, and is empty if the element isn't SVG's. `depth` is how many elements it's
// in, and `content` is all that's between its two tags.
pub data Element { name: Str, attributes: List<Attribute>, depth: Size, content: Str = "" }

pub const blanks = ascii_set(" \t\r\n")
const name_ends = ascii_set(" \t\r\n/<>=\"'")

pub fn Element.get(self, name: Str) -> Str? {
  for attribute in @attributes {
    if attribute.name == name { return attribute.value }
  }

  none
}

// Its content, without any comments or escapes, and with what's in CDATA as plain text.
pub fn Element.text(self) -> Text {
  var s = scan.new(@content), text: Text = ""
  while not s.is_at_end() {
    text += unescaped(s.eat_until('<'))
    if s.eat("<![CDATA[") {
      text += eat_through(edit s, "]]>")
    } else if s.eat("<") {
      _ = eat_through(edit s, if s.eat("!--") { "-->" } else { ">" })
    }
  }

  text
}

// An element whose end tag is still to come, and where its content starts.
data Unclosed { tag: Str, index: Size, start: Size }

// They're in the file's order, so the root is first. It doesn't recurse, since any depth is valid.
pub fn read(file: Str) -> List<Element> {
  var s = scan.new(file), elements = List<Element>(), unclosed = List<Unclosed>()
  var scope = Namespaces()
  loop {
    if unclosed.is_empty() { s.skip_while(blanks) } else { _ = s.eat_until('<') }
    if s.is_at_end() { break }
    tag_start = s.offset()
    if not s.eat("<") { fail Refusal.damaged_svg }
    if s.peek_byte() is some('!' | '?') {
      skip_aside(edit s)
    } else if s.eat("/") {
      last = unclosed.pop() else fail Refusal.damaged_svg
      if eat_through(edit s, ">").trim_end() != last.tag { fail Refusal.damaged_svg }
      elements[last.index].content = file[last.start..tag_start]
      scope.leave(elements[last.index].attributes)
    } else {
      tag = s.eat_until_one_of(name_ends)
      if tag.is_empty() or s.is_at_end() { fail Refusal.damaged_svg }
      (_, name) = namespaces.split(tag)
      if elements.is_empty() and name != "svg" { fail Refusal.unknown_kind }
      depth = unclosed.size
      if depth == 0 and not elements.is_empty() { fail Refusal.damaged_svg }
      attributes = read_attributes(edit s)
      is_empty = s.eat("/>")
      if not is_empty and not s.eat(">") { fail Refusal.damaged_svg }
      is_svg = scope.enter(tag, attributes)
      if is_empty {
        scope.leave(attributes)
      } else {
        unclosed.push(Unclosed { tag, index: elements.size, start: s.offset() })
      }

      elements.push(Element { name: if is_svg { name } else { "" }, attributes, depth })
    }
  }

  if elements.is_empty() or not unclosed.is_empty() { fail Refusal.damaged_svg }
  elements
}

fn read_attributes(edit s: Scanner) -> List<Attribute> {
  var attributes = List<Attribute>()
  loop {
    s.skip_while(blanks)
    name = s.eat_until_one_of(name_ends)
    if name.is_empty() { return attributes }
    s.skip_while(blanks)
    if not s.eat("=") { fail Refusal.damaged_svg }
    s.skip_while(blanks)
    value = eat_quoted(edit s) else fail Refusal.damaged_svg
    if value.has('<') { fail Refusal.damaged_svg }
    attributes.push(Attribute { name, value: unescaped(value) })
  }
}

const declaration_stops = ascii_set("\"'[>")
const subset_stops = ascii_set("<]")

// Passes over a comment, CDATA, an instruction or a declaration. A DOCTYPE's own declarations are
// each passed over in turn, so an entity is never expanded.
fn skip_aside(edit s: Scanner) {
  if s.eat("!--") {
    _ = eat_through(edit s, "-->")
  } else if s.eat("![CDATA[") {
    _ = eat_through(edit s, "]]>")
  } else if s.eat("?") {
    _ = eat_through(edit s, "?>")
  } else if skip_declaration(edit s) {
    loop {
      _ = s.eat_until_one_of(subset_stops)
      if not s.eat("<") { break }
      if s.eat("!--") { _ = eat_through(edit s, "-->") } else { _ = skip_declaration(edit s) }
    }

    _ = eat_through(edit s, ">")
  }
}

// Returns true if it stopped at a list of more declarations.
fn skip_declaration(edit s: Scanner) -> Bool {
  loop {
    _ = s.eat_until_one_of(declaration_stops)
    if s.eat("[") { return true }
    if s.eat(">") { return false }
    _ = eat_quoted(edit s) else fail Refusal.damaged_svg
  }
}

fn eat_quoted(edit s: Scanner) -> Str? {
  if s.eat("\"") { return eat_through(edit s, "\"") }
  if s.eat("'") { eat_through(edit s, "'") } else { none }
}

// Returns what comes before `end`.
fn eat_through(edit s: Scanner, end: Str) -> Str {
  before = s.eat_until_text(end)
  if not s.eat(end) { fail Refusal.damaged_svg }
  before
}

const reference_bytes = ascii_set_where(c => c is '#' | '0'..='9' | 'a'..='z' | 'A'..='Z')

// Writes out each character that's given by name or by number. Any other entity stays as it is.
fn unescaped(written: Str) -> Text {
  var s = scan.new(written), text: Text = ""
  loop {
    text += s.eat_until('&')
    start = s.offset()
    if not s.eat("&") { return text }
    if character_for(s.eat_while(reference_bytes)) is some(character) and s.eat(";") {
      text.push_char(character)
    } else {
      text += s.text_since(start)
    }
  }
}

fn character_for(reference: Str) -> Char? {
  match reference {
    "lt" => '<'
    "gt" => '>'
    "amp" => '&'
    "quot" => '"'
    "apos" => '\''
    else => {
      number = try reference.strip_prefix("#")
      code = try number.trim_prefix("x").parse_digits(if number.starts_with("x") { 16 } else { 10 })
      Char.of(try u32.of(code))
    }
  }
}
