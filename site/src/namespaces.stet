// Tells which of a file's tags are SVG's. That goes by what a prefix stands for where the tag is,
// and not by how it's spelled.
import ./elements { Attribute }
import ./refusal { Refusal }

const svg_address = "http://www.w3.org/2000/svg"

// `declared` has each prefix's addresses, with the innermost last. A tag with no prefix has "".
pub type Namespaces { declared: Map<Text, List<Text>>, of_root: Text? }

pub fn Namespaces.new() -> Namespaces { Namespaces { declared: Map(), of_root: none } }

// A tag's prefix and its own name.
pub fn split(tag: Str) -> (Str, Str) {
  if tag.cut(':') is (prefix, some(name)) { (prefix, name) } else { ("", tag) }
}

// Goes into an element, and returns whether it's SVG's.
pub fn Namespaces.enter(edit self, tag: Str, attributes: [Attribute]) -> Bool {
  for attribute in attributes {
    prefix = declared_by(attribute) else continue
    @declared.get_or_insert(prefix, []).push(attribute.value)
  }

  address = @address_of(split(tag).0)
  if @of_root is not none { return address == @of_root or address == some(svg_address) }

  // A file that's written by hand may name no namespace, and some programs give it as an entity.
  root = address else fail Refusal.unknown_kind
  if root != svg_address and root != "" and not root.starts_with("&") { fail Refusal.unknown_kind }
  @of_root = root
  true
}

pub fn Namespaces.leave(edit self, attributes: [Attribute]) {
  for attribute in attributes {
    prefix = declared_by(attribute) else continue
    _ = @declared.get_or_insert(prefix, []).pop()
  }
}

fn declared_by(attribute: Attribute) -> Str? {
  if attribute.name == "xmlns" { "" } else { attribute.name.strip_prefix("xmlns:") }
}

// The usual prefix needn't be declared.
fn Namespaces.address_of(self, prefix: Str) -> Text? {
  if @declared.get(prefix) is some([.., innermost]) { return innermost }
  match prefix {
    "" => ""
    "svg" => svg_address
    else => none
  }
}
