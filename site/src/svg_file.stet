// Finds the outlines that an SVG shows, and where they are on its page.
import ./elements { Element }
import ./outline { Role }
import ./styles { StyleSheet }
import ./svg_shapes { Shape }
import ./tracing { Bounds, Subpath, Tracing }
import ./transform { Transform }
import ./vector { Vector }
import ./viewports { Page, Viewport }

// An outline as the file has it.
pub data Figure { subpath: Subpath, is_in_lines_layer: Bool }

// `unread` counts the text, images and clones, and the shapes that have a mistake in them.
pub data Svg {
  page: Page,
  tracing: Tracing,
  figures: List<Figure> = [],
  unread: Size = 0,
  has_text: Bool = false,
}

// What an element hands down to those in it. `to_page` is none if a transform couldn't be read.
data Group {
  to_page: Transform? = Transform {},
  viewport: Vector?,
  is_visible: Bool = true,
  is_lines_layer: Bool = false,
  is_walls_layer: Bool = false,
  shows: Showing = :all,
}

// Which of the things that are still to come in a group can show. A `<switch>` shows just one.
type Showing = all | the_first | no_more

type Kind = shape(Shape) | group | words | borrowed

// Anything else shows nothing itself, and what's in it is only defined.
fn kind_of(element: Element) -> Kind? {
  name = try element.name
  match name {
    "svg" | "g" | "a" | "switch" => :group
    "text" | "flowRoot" | "foreignObject" => :words
    "image" | "use" => :borrowed
    else => :shape(try Shape.from_name(name))
  }
}

pub fn read(file: Str) -> Svg {
  all = elements.read(file)
  styles = StyleSheet(all)
  var svg = Svg { page: Page(all[0]), tracing: Tracing() }

  // There's one for each element round this one, unless one of those doesn't show.
  var groups: List<Group> = [Group { viewport: svg.page.size }]
  for element in all {
    if element.depth >= groups.size { continue }
    groups.truncate(element.depth + 1)
    kind = kind_of(element) else continue
    outer = groups[element.depth]
    if outer.shows == :no_more or element.get("requiredExtensions") is not none { continue }
    if outer.shows == :the_first { groups[element.depth].shows = :no_more }

    here = entered(element, outer, styles, svg.page) else continue
    match kind {
      :group => groups.push(here)
      _ if not here.is_visible => {}
      :shape(shape) => svg.add(shape, element, here)
      :words => (svg.unread, svg.has_text) = (svg.unread + 1, true)
      :borrowed => svg.unread += 1
    }
  }

  svg
}

// This is none if the element is hidden, with all that's in it.
fn entered(element: Element, outer: Group, styles: StyleSheet, page: Page) -> Group? {
  style = styles.style_of(element)
  if style.is_hidden() { return none }
  var own = style.transform_in(outer.viewport)
  var inside: Viewport? = Viewport { size: outer.viewport }
  if element.depth == 0 {
    // A browser turns the whole page about its middle.
    own = own.map(transform => transform.around((page.size else Vector {}) * 0.5))
    inside = page.viewport
  } else if element.name == "svg" {
    inside = Viewport.nested(element, outer.viewport)
  }

  to_page = match (outer.to_page, own, inside) {
    (some(outside), some(moved), some(viewport)) =>
      some(outside.after(moved).after(viewport.to_outside))
    else => none
  }

  if to_page is some(transform) and transform.is_flat() { return none }
  Group {
    to_page,
    viewport: inside?.size,
    is_visible: style.is_visible else outer.is_visible,
    is_lines_layer: outer.is_lines_layer or is_layer_for(:living, element),
    is_walls_layer: outer.is_walls_layer or is_layer_for(:wall, element),
    shows: if element.name == "switch" { :the_first } else { :all },
  }
}

// Inkscape gives a layer a label, and other programs a `data-name` or an `id`.
fn is_layer_for(role: Role, element: Element) -> Bool {
  element.name == "g" and element.attributes.any(it => {
    it.value.trim() == role.layer_name()
      and (it.name is "id" | "data-name" or it.name.ends_with(":label"))
  })
}

fn Svg.add(edit self, shape: Shape, element: Element, group: Group) {
  first = @tracing.subpaths.size
  is_read = group.to_page is some(to_page)
    and @tracing.add_shape(
      to_page,
      (edit it) => svg_shapes.trace(edit it, shape, element, group.viewport),
    )

  traced = @tracing.subpaths[first..]
  if @is_background(shape, element, group, traced) { return }
  if not is_read { @unread += 1 }
  for subpath in traced {
    @figures.push(Figure { subpath, is_in_lines_layer: group.is_lines_layer })
  }
}

// A background is a rectangle that covers the page.
fn Svg.is_background(
  self,
  shape: Shape,
  element: Element,
  group: Group,
  traced: [Subpath],
) -> Bool {
  match shape {
    // With no size to take a share of, this one couldn't be traced.
    :rect if group.viewport is none and is_full_size(element) => true
    :rect => traced is [only] and @covers_page(only)

    // A Plotter SVG has no background, and a wall round the edge of its sheet would pass for one.
    :path if group.is_lines_layer or group.is_walls_layer => false

    // Some programs write one as a path or a polygon.
    else => traced is [only] and @tracing.has_four_sides(only) and @covers_page(only)
  }
}

fn is_full_size(element: Element) -> Bool {
  element.get("width") == some("100%") and element.get("height") == some("100%")
}

// Most programs round their numbers, so it may fall a hair short.
fn Svg.covers_page(self, subpath: Subpath) -> Bool {
  Bounds { low, high } = @page.shown else return false
  (near, far) = (low + (high - low) * 0.0001, high - (high - low) * 0.0001)
  [near, Vector { x: far.x, y: near.y }, far, Vector { x: near.x, y: far.y }].all(
    corner => @tracing.surrounds(subpath, corner)
  )
}
