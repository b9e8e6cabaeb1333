import random

// Each outline's left, top, right and bottom on the page, with a Z if it's closed.
fn boxes(svg: Svg) -> List<Text> {
  svg.figures.map(figure => {
    Bounds { low, high } = svg.tracing.bounds(figure.subpath)
    sides = [low.x, low.y, high.x, high.y].map(side => "{side.round().to_int_clamped()}")
    sides.join(" ") + if figure.subpath.is_closed { "Z" } else { "" }
  })
}

fn on_page(contents: Str) -> Svg { read("<svg viewBox='0 0 200 100'>{contents}</svg>") }

test "each kind of shape" {
  (shape, box) = each(
    ("<rect x='1' y='2' width='30' height='40'/>", "1 2 31 42Z"),
    ("<rect width='50%' height='1in' ry='900'/>", "0 0 100 96Z"),
    ("<circle cx='50' cy='40' r='10'/>", "40 30 60 50Z"),
    ("<ellipse cx='50%' cy='50%' rx='20' ry='5'/>", "80 45 120 55Z"),
    ("<line x1='9' x2='3' y2='7'/>", "3 0 9 7"),
    ("<polyline points='1,2 9,4 5,8'/>", "1 2 9 8"),
    ("<polygon points='1,2&#10;9,4 5,8'/>", "1 2 9 8Z"),
    ("<a><path d='M1 2h5'/></a>", "1 2 6 2"),
    ("<g transform='translate(9)'><circle r='2' transform='scale(2 3)'/></g>", "5 -6 13 6Z"),
    ("<svg x='10' width='40' viewBox='0 0 4 4'><line x2='100%' y2='1'/></svg>", "10 30 50 40"),
    ("<switch><g requiredExtensions='x'/><line x2='5'/><text/></switch>", "0 0 5 0"),
    ("<g visibility='hidden'><text/><line x2='5' visibility='visible'/></g>", "0 0 5 0"),
  )

  svg = on_page(shape)
  expect boxes(svg) == [box] and svg.unread == 0
}

test "a rectangle's corners are rounded" {
  svg = on_page("<rect width='80' height='60' rx='20' transform='rotate(45)'/>")
  expect boxes(svg) == ["-34 8 48 91Z"]
}

test "what's hidden or only defined is ignored, and so is a background" {
  svg = on_page(
    each(
      "<defs><circle r='5'/><text/></defs>",
      "<symbol><g><circle r='5'/></g></symbol><clipPath><circle r='5'/></clipPath>",
      "<mask><image/></mask><marker><line x2='5'/></marker><pattern><use/></pattern>",
      "<script>alert(1)</script><metadata><rdf:path d='M0 0h5'/></metadata>",
      "<g display='none'><circle r='5' display='inline'/><image/></g>",
      "<circle r='5' class='off'/><style>.off \{ visibility: hidden }</style>",
      "<circle r='5' transform='scale(0)'/><circle/><rect width='5'/><path/><polygon/>",
      "<rect width='200' height='100'/><rect width='100%' height='100%'/>",
      "<rect x='-9' y='-9' width='900' height='900' rx='5'/><rect width='199.999' height='100'/>",
      "<rect width='1' height='2' transform='translate(200) rotate(90) scale(100)'/>",
      "<g id='2 walls'><rect width='200' height='100'/></g>",
      "<path d='M0 0h200v100H0z'/><polyline points='0,0 0,100 200,100 200,0 0,0'/>",
    )
  )

  expect svg.figures.is_empty() and svg.unread == 0
}

test "what doesn't cover the page is no background" {
  svg = on_page(
    each(
      "<rect width='199' height='100'/>",
      "<rect width='200' height='100' rx='20'/>",
      "<rect x='-80' y='-80' width='160' height='160' transform='translate(100 50) rotate(45)'/>",
      "<circle r='900'/>",
      "<path d='M0 0h200v100H0'/>",
    )
  )

  expect svg.figures.size == 1
}

expect on_page("<path d='M0 0h200v100H0zM5 5h5v5z'/>").figures.size == 2
expect read("<svg><rect width='100%' height='100%'/></svg>").unread == 0

test "text, images, clones and mistakes are each counted as unread" {
  (contents, has_text) = each(
    ("<text>Hi<tspan>there</tspan></text>", true),
    ("<foreignObject><svg><circle r='5'/></svg></foreignObject>", true),
    ("<image href='photo.png'/>", false),
    ("<use href='#it'/>", false),
    ("<path d='M0 0h5v5zM1 1L2'/>", false),
    ("<polygon points='1 2 3 4 5'/>", false),
    ("<circle r='-5'/>", false),
    ("<rect width='2em' height='5'/>", false),
    ("<g transform='spin(5)'><circle r='5'/></g>", false),
  )

  svg = on_page(contents)
  expect svg.figures.is_empty() and svg.unread == 1 and svg.has_text == has_text
}

test "the viewBox is fitted to the page's size" {
  (rule, box) = each(
    ("", "50 0 150 100"),
    ("xMinYMin", "0 0 100 100"),
    ("xMaxYMid meet", "100 0 200 100"),
    ("xMidYMax slice", "0 -100 200 100"),
    ("none", "0 0 200 100"),
  )

  root = "svg width='200' height='100' viewBox='5 5 10 10' preserveAspectRatio='{rule}'"
  expect boxes(read("<{root}><path d='M5 5l10 10'/></svg>")) == [box]
}

expect boxes(read("<svg viewBox='0 0 9 9' transform='scale(1 -1)'><line y2='2'/></svg>"))
  == ["0 7 0 9"]

fn is_true_size(width: Str, height: Str) -> Bool {
  read("<svg width='{width}' height='{height}'/>").page.is_true_size
}

expect is_true_size("200mm", "20cm") and is_true_size("7.874in", "1mm")

expect ["200.01mm", "8in", "100", "100px", "100pt", "50%", "0mm"].all(
  it => not is_true_size("9cm", it)
)

test "a layer named 1 lines takes in the groups within it" {
  name = each("inkscape:label", "data-name", "id")
  svg = on_page("<g {name}='1 lines'><g><circle r='5'/></g></g><circle r='5' id='1 lines'/>")
  expect svg.figures.map(figure => figure.is_in_lines_layer) == [true, false]
}

// All that's found in a file.
fn findings(file: Str) -> (List<Text>, List<Bool>, Size) {
  svg = read(file)
  (boxes(svg), svg.figures.map(figure => figure.is_in_lines_layer), svg.unread)
}

table Part | tag: Str | attributes: Str            | content: Str {
  group    | "g"      | "transform='translate(7)'" | ""
  circle   | "circle" | "r='5'"                    | ""
  square   | "rect"   | "width='9' height='9'"     | ""
  words    | "text"   | ""                         | "Hi"
  rule     | "style"  | ""                         | "rect \{ display: none }"
}

table Prefix | before_tag: Str | declared_by: Str {
  unprefixed | ""              | "xmlns"
  usual      | "svg:"          | "xmlns:svg"
  made_up    | "ns0:"          | "xmlns:ns0"
}

table Namespace | address: Str {
  svg           | "http://www.w3.org/2000/svg"
  other         | "urn:other"
}

// A group stays open until it's closed, and any other part closes at once.
type Markup = add(Part, Namespace, Prefix) | close

// An element that's open, and what each prefix stands for in it.
data Opening { tag: Text, is_svg: Bool, bound: Map<Prefix, Namespace> }

test "a file reads as it would with no prefixes, and without its tags from other namespaces" (
  root: Prefix,
  markup: List<Markup>,
) {
  var plain: Text = "<svg>"
  var spelled: Text = "<{root.before_tag}svg {root.declared_by}='{Namespace.svg.address}'>"
  bound = Map.of([root], prefix => (prefix, Namespace.svg))
  var open: List<Opening> = [Opening { tag: "{root.before_tag}svg", is_svg: true, bound }]
  for step in markup + List.filled(markup.size, Markup.close) {
    var inner = open[open.size - 1]
    if step is :add(part, namespace, prefix) {
      is_bound = inner.bound.get(prefix) == some(namespace)
      declaration = if is_bound { "" } else { "{prefix.declared_by}='{namespace.address}'" }
      inner.bound[prefix] = namespace
      inner.tag = prefix.before_tag + part.tag
      inner.is_svg = inner.is_svg and namespace == :svg
      spelled += "<{inner.tag} {part.attributes} {declaration}"
      if inner.is_svg { plain += "<{part.tag} {part.attributes}>{part.content}" }
      if part == :group {
        spelled += ">"
        open.push(inner)
      } else {
        spelled += if part.content.is_empty() { "/>" } else { ">{part.content}</{inner.tag}>" }
        if inner.is_svg { plain += "</{part.tag}>" }
      }

      // A browser follows a style sheet even in a tag that it doesn't know.
      if part == :rule and namespace == :svg and not inner.is_svg {
        plain += "<style>{part.content}</style>"
      }
    } else if open.size > 1 {
      spelled += "</{inner.tag}>"
      if inner.is_svg { plain += "</g>" }
      _ = open.pop()
    }
  }

  expect findings("{spelled}</{open[0].tag}>") == findings("{plain}</svg>")
}

// Writes each character in any way that XML allows, in an attribute or else between tags.
fn spelled(text: Str, edit rng: random.Rng, is_attribute: Bool = true) -> Text {
  var written: Text = ""
  for c in text.chars {
    named = match c {
      '<' => "&lt;"
      '>' => "&gt;"
      '&' => "&amp;"
      '"' => "&quot;"
      '\'' => "&apos;"
      else => "{c}"
    }

    written += match rng.below(5) {
      0 => "&#{Int(c)};"
      1 => "&#x{Int(c).hex(4)};"
      2 if not is_attribute => "<![CDATA[{c}]]>"
      3 if c is not '<' | '&' | '\'' => "{c}"
      else => named
    }
  }

  written
}

test "a file reads the same however its characters are escaped" (seed: u16) {
  var rng = random.new(Int(seed))
  css = `#guides > circle, .a&gt;circle { display: none } .été { transform: translate(50px) }`
    + ` rect { content: "<;display:none"; font-family: '&#39;;opacity:0' }`
  font = `font: "a;opacity:0;" ';display:none;'`
  file = "<svg xmlns='{spelled(Namespace.svg.address, edit rng)}'>"
    + "<style>{spelled(css, edit rng, is_attribute: false)}</style>"
    + "<g id='{spelled("1 lines", edit rng)}'><circle r='{spelled("5", edit rng)}'/></g>"
    + "<path class='{spelled("a été", edit rng)}' d='{spelled("M1 2\nh3", edit rng)}'/>"
    + "<rect width='9' height='9' style='{spelled(font, edit rng)}'/>"
    + "</svg>"
  expect findings(file) == (["-5 -5 5 5Z", "51 2 54 2", "0 0 9 9Z"], [true, false, false], 0)
}
