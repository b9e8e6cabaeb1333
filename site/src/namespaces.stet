// What each prefix stands for, at one place in a file. That's what tells whose a tag is, and not
// how the prefix is spelled.
import ./tags { Attribute }

pub const svg_address = "http://www.w3.org/2000/svg"

// `declared` has each prefix's addresses, with the innermost last. A tag with no prefix has "".
pub type Namespaces { declared: Map<Text, List<Text>> }

pub fn Namespaces.new() -> Namespaces { Namespaces { declared: Map() } }

// A tag's prefix and its own name.
pub fn split(tag: Str) -> (Str, Str) {
  if tag.cut(':') is (prefix, some(name)) { (prefix, name) } else { ("", tag) }
}

// These two take the attributes of the element that's entered or left.
pub fn Namespaces.enter(edit self, attributes: [Attribute]) {
  for attribute in attributes {
    prefix = declared_by(attribute) else continue
    @declared.get_or_insert(prefix, []).push(attribute.value)
  }
}

pub fn Namespaces.leave(edit self, attributes: [Attribute]) {
  for attribute in attributes {
    prefix = declared_by(attribute) else continue
    _ = @declared.get_or_insert(prefix, []).pop()
  }
}

fn declared_by(attribute: Attribute) -> Str? {
  if attribute.name == "xmlns" { "" } else { attribute.name.strip_prefix("xmlns:") }
}

// The usual prefix needn't be declared.
pub fn Namespaces.address_of(self, prefix: Str) -> Text? {
  if @declared.get(prefix) is some([.., innermost]) { return innermost }
  match prefix {
    "" => ""
    "svg" => svg_address
    else => none
  }
}
