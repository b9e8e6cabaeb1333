// Each element's depth and name, with a ? for the name of one that isn't SVG's.
fn outline_of(file: Str) -> Text {
  read(file).map(it => "{it.depth}{it.name else "?"}").join(" ")
}

expect outline_of(`<svg><g><path/><g></g ></g> text <rect/></svg>`) == "0svg 1g 2path 2g 1rect"
expect outline_of(`<svg:svg><svg:g/><rdf:g/></svg:svg>`) == "0svg 1g 1?"
expect outline_of(`<svg xmlns="http://www.w3.org/2000/svg"><g xmlns=""/><g/></svg>`) == "0svg 1? 1g"
expect outline_of(`<svg xmlns="&ns_svg;"><g/><g xmlns="&ns_ai;"/></svg>`) == "0svg 1g 1?"

test "a root from another namespace is no SVG" {
  file = each(`<svg xmlns="urn:other"/>`, `<svg:svg xmlns:svg="urn:other"/>`, `<ns0:svg/>`)
  expect read(file) fails Refusal.unknown_kind
}

const busy = """
  <?xml version="1.0"?>
  <!-- <rect/> -->
  <!DOCTYPE svg PUBLIC "a > b" 'c' [ <!-- it's ] --> <!ENTITY shape "<rect/> ]>"> ]>
  <svg a = 'say "1 > 0"'
    b="">&shape;<style>one<!-- two --><![CDATA[ <three> ]]>four</style></svg>
  """

test "comments, declarations and CDATA hold no elements" {
  expect outline_of(busy) == "0svg 1style"
  [root, style] = read(busy) else panic("there are two")
  expect root.get("a") == some(`say "1 > 0"`)
    and root.get("b") == some("")
    and root.get("c") is none
  expect style.text() == "one <three> four"
}

test "a file that's cut off anywhere is refused" {
  for size in 1..busy.size { expect read(busy[..size]) fails Refusal.damaged_svg }
}

test "broken markup is damage" {
  file = each(
    `<svg><g></svg></g>`,
    `<svg></svg></svg>`,
    `<svg/><svg/>`,
    `<svg/>more`,
    `<svg><></svg>`,
    `<svg><g a/></svg>`,
    `<svg><g a=1/></svg>`,
    `<svg><g a="1/><g b="/></svg>`,
  )

  expect read(file) fails Refusal.damaged_svg
}

expect read(`<!DOCTYPE html><html><br><svg/></html>`) fails Refusal.unknown_kind
expect read(`<html lang=en>`) fails Refusal.unknown_kind

test "elements can be nested to any depth" {
  file = "<svg>{"<g>".repeat(100_000)}{"</g>".repeat(100_000)}</svg>"
  expect read(file).last()?.depth == some(100_000)
}
