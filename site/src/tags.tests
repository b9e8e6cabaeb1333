expect unescaped("1&#10;2&#x20;3 &#60; &#233; &#32 &amp;&#") == "1\n2 3 < é &#32 &&#"
expect unescaped("&amp;gt; &#38;#62;") == "&gt; &#62;"

test "what stands for no character stays as it is" {
  text = each("&shape;", "&;", "&#;", "&#x;", "&#xx20;", "&#xd800;", "&#99999999999999999999;")
  expect unescaped(text) == text
}
