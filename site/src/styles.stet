// What an element's attributes, its `style` and the file's style sheets say about whether it shows,
// and where.
import html/css_syntax
import ./elements { Element }
import ./numbers { Numbers, length_in }
import ./transform { Transform }
import ./vector { Vector }

// Hiding an element hides all that's in it, but `is_visible` is only inherited, so it can be
// undone.
pub type Style {
  is_displayed: Bool = true,
  is_opaque: Bool = true,
  pub readonly is_visible: Bool? = none,
  transform: Transform? = Transform {},
  origin: Origin? = Origin {},
  has_own_box: Bool = false,
}

// A place that's so many px on from a share of the viewport.
data Origin { px: Vector = Vector {}, share: Vector = Vector {} }

pub fn Style.is_hidden(self) -> Bool { not @is_displayed or not @is_opaque }

// This is none if it can't be read, or depends on a size that isn't known.
pub fn Style.transform_in(self, viewport: Vector?) -> Transform? {
  if @transform == some(Transform {}) { return @transform }
  if @has_own_box { return none }
  Origin { px, share } = try @origin
  size = if share == Vector {} { share } else { try viewport }
  (try @transform).around(px + Vector { x: share.x * size.x, y: share.y * size.y })
}

type Setting =
  | display(Bool)
  | opacity(Bool)
  | visibility(Bool?)
  | transform(Transform?)
  | origin(Origin?)
  | own_box(Bool)

fn setting_for(property: Str, value: Str) -> Setting? {
  match property {
    "display" => :display(word(value) != "none")
    "opacity" => :opacity((length_in(value, 1.0) else 1.0) > 0.0)
    "visibility" => match word(value) {
      "hidden" | "collapse" => :visibility(false)
      "visible" => :visibility(true)
      else => :visibility(none)
    }
    "transform" => :transform(Transform.read(value))
    "transform-origin" => :origin(origin_in(word(value)))
    "transform-box" => :own_box(word(value) != "view-box")
    else => none
  }
}

fn word(value: Str) -> Text { value.trim().lower_ascii() }

fn Style.apply(edit self, setting: Setting) {
  match setting {
    :display(is_displayed) => @is_displayed = is_displayed
    :opacity(is_opaque) => @is_opaque = is_opaque
    :visibility(is_visible) => @is_visible = is_visible
    :transform(transform) => @transform = transform
    :origin(origin) => @origin = origin
    :own_box(has_own_box) => @has_own_box = has_own_box
  }
}

fn origin_in(value: Str) -> Origin? {
  words = value.words_n(3)
  (first, second) = (try words.first(), words.get(1) else "center")
  is_swapped = first is "top" | "bottom" or second is "left" | "right"
  (across, down) = if is_swapped { (second, first) } else { (first, second) }
  (x, y) = (try offset_in(across), try offset_in(down))
  Origin { px: Vector { x: x.0, y: y.0 }, share: Vector { x: x.1, y: y.1 } }
}

// One half of an origin, as its px and its share.
fn offset_in(value: Str) -> (F64, F64)? {
  match value {
    "left" | "top" => (0.0, 0.0)
    "center" => (0.0, 0.5)
    "right" | "bottom" => (0.0, 1.0)
    _ if value.ends_with("%") => (0.0, try length_in(value, 1.0))
    else => (try length_in(value, none), 0.0)
  }
}

// Of two for the same property, the one with the higher rank wins.
data Declaration { property: Text, setting: Setting, rank: Rank }
data Rank { is_important: Bool, specificity: Int, order: Int }
Rank is Ordered

const inline_specificity = 1000
const selector_ends = ascii_set("\{")
const at_rule_ends = ascii_set("\{;")

// Each property's last word. A long block is thus no more work to apply than a short one.
fn declarations_in(block: Str, specificity: Int, order: Int) -> List<Declaration> {
  var found = List<Declaration>()
  for part in css_syntax.split_outside(block, ";") {
    (name, rest) = part.cut(':')
    (value, importance) = (rest else continue).cut('!')
    property = word(name)
    setting = setting_for(property, value) else continue
    rank = Rank { is_important: importance is not none, specificity, order }
    keep_winner(edit found, Declaration { property, setting, rank })
  }

  found
}

fn keep_winner(edit winners: List<Declaration>, rival: Declaration) {
  match winners.find_where(winner => winner.property == rival.property) {
    none => winners.push(rival)
    some(i) => if winners[i].rank <= rival.rank { winners[i] = rival }
  }
}

// The rules in a file's `<style>` elements, by their selectors.
pub type StyleSheet { rules: Map<Text, List<Declaration>> }

pub fn StyleSheet.new(elements: [Element]) -> StyleSheet {
  var css: Text = ""
  for i, element in elements {
    has_children = elements.get(i + 1) is some(next) and next.depth > element.depth
    if element.name == "style" and not has_children { css += element.text() }
  }

  plain = css_syntax.strip_comments(css)
  var rules = Map<Text, List<Declaration>>(), rest: Str = plain
  while css_syntax.cut_outside(rest, heading_ends(rest)) is (selectors, some(after)) {
    is_block = rest[selectors.size] == '{'
    (block, more) = if is_block { css_syntax.cut_outside(after, "}") } else { ("", some(after)) }
    rest = more else ""
    declarations = declarations_in(block, 0, plain.size - rest.size)
    if declarations.is_empty() or selectors.has('@') { continue }
    for selector in css_syntax.split_outside(selectors, ",") {
      specificity = 100 * selector.count("#")
        + 10 * selector.count(".")
        + if selector.get(0) is some('a'..='z') { 1 } else { 0 }
      for declaration in declarations {
        rank = Rank { ..declaration.rank, specificity }
        keep_winner(edit rules.get_or_insert(selector, []), Declaration { ..declaration, rank })
      }
    }
  }

  StyleSheet { rules }
}

// Only an `@` rule can end at a semicolon. In any other, that's part of a selector.
fn heading_ends(rule: Str) -> AsciiSet {
  if rule.trim_start().starts_with("@") { at_rule_ends } else { selector_ends }
}

pub fn StyleSheet.style_of(self, element: Element) -> Style {
  var style = Style {}, winners = List<Declaration>()
  for attribute in element.attributes {
    if attribute.name == "style" {
      winners = declarations_in(css_syntax.strip_comments(attribute.value), inline_specificity, 0)
    } else if setting_for(attribute.name, attribute.value) is some(setting) {
      style.apply(setting)
    }
  }

  if not @rules.is_empty() {
    for selector in selectors_for(element) {
      rivals = @rules.get(selector) else continue
      for rival in rivals { keep_winner(edit winners, rival) }
    }
  }

  for winner in winners { style.apply(winner.setting) }
  style
}

// Only these simple selectors are understood, so any other matches nothing.
fn selectors_for(element: Element) -> List<Text> {
  name = element.name else return []
  var selectors: List<Text> = ["*", name]
  if element.get("id") is some(id) { selectors += ["#{id}", "{name}#{id}"] }
  for class in (element.get("class") else "").words() {
    selectors += [".{class}", "{name}.{class}"]
  }

  selectors
}
