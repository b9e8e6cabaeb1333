// Matches up an SVG file's tags into elements. It's only ever text here, and the browser never sees
// it as a document, so nothing in it can be run or fetched.
import scan { Scanner }
import ./namespaces { Namespaces, svg_address }
import ./refusal { Refusal }
import ./tags { Attribute, StartTag }

// `name` has no prefix, and is none if the element isn't SVG's. `depth` is how many elements it's
// in, and `content` is all that's between its two tags.
pub data Element { name: Str?, attributes: List<Attribute>, depth: Size, content: Str = "" }

pub fn Element.get(self, name: Str) -> Str? {
  for attribute in @attributes {
    if attribute.name == name { return attribute.value }
  }

  none
}

pub fn Element.text(self) -> Text { tags.text_in(@content) }

// They're in the file's order, so the root is first. It doesn't recurse, since any depth is valid.
pub fn read(file: Str) -> List<Element> {
  var s = scan.new(file)
  (root, root_address) = read_root(edit s)
  var tree = Tree { file, root_address, scope: Namespaces() }
  tree.open(root, s.offset())
  while not tree.unclosed.is_empty() {
    match take tags.read_inner_tag(edit s) {
      :start(tag) => tree.open(tag, s.offset())
      :end(name, offset) => tree.close(name, offset)
    }
  }

  if tags.skip_to_outer_tag(edit s) { fail Refusal.damaged_svg }
  tree.elements
}

// The root and its namespace, which decide whether the file is an SVG at all.
fn read_root(edit s: Scanner) -> (StartTag, Text) {
  if not tags.skip_to_outer_tag(edit s) { fail Refusal.damaged_svg }

  // The name goes first, since another kind of file, such as HTML, needn't be sound after it.
  name = tags.read_name(edit s)
  (prefix, own_name) = namespaces.split(name)
  if own_name != "svg" { fail Refusal.unknown_kind }

  root = tags.read_rest_of_tag(edit s, name)
  var scope = Namespaces()
  scope.enter(root.attributes)
  address = scope.address_of(prefix) else fail Refusal.unknown_kind

  // A file that's written by hand may name no namespace, and some programs give it as an entity.
  is_svg = address == svg_address or address == "" or address.starts_with("&")
  if not is_svg { fail Refusal.unknown_kind }
  (root, address)
}

// The elements that have been read so far. Tags in the root's own namespace count as SVG's too.
data Tree {
  file: Str,
  root_address: Text,
  scope: Namespaces,
  elements: List<Element> = [],
  unclosed: List<Unclosed> = [],
}

// An element whose end tag is still to come.
data Unclosed { tag_name: Str, index: Size, content_start: Size }

fn Tree.open(edit self, take tag: StartTag, content_start: Size) {
  StartTag { name, attributes, is_empty } = take tag
  (prefix, own_name) = namespaces.split(name)
  @scope.enter(attributes)
  address = @scope.address_of(prefix)
  is_svg = address == some(@root_address) or address == some(svg_address)
  depth = @unclosed.size
  if is_empty {
    @scope.leave(attributes)
  } else {
    @unclosed.push(Unclosed { tag_name: name, index: @elements.size, content_start })
  }

  @elements.push(Element { name: if is_svg { own_name } else { none }, attributes, depth })
}

fn Tree.close(edit self, tag_name: Str, content_end: Size) {
  last = @unclosed.pop() else panic("reading stops once the root is closed")
  if tag_name != last.tag_name { fail Refusal.damaged_svg }
  @elements[last.index].content = @file[last.content_start..content_end]
  @scope.leave(@elements[last.index].attributes)
}
