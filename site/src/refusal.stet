// Why a file wasn't opened.

pub table Refusal | reason: Str {
  empty           | "It's empty."
  too_large       | "It's over 10 MB."
  unreadable      | "The browser couldn't read it."
  unknown_kind    | "It's neither an SVG nor a sheet file."
  damaged_svg     | "It's an SVG, but it's damaged or cut short."
  too_long        | "Its outlines come to over 20 m."
  too_intricate   | "Its detail is packed so finely that it would take too long."
  damaged_sheet   | "It's a sheet file, but it's damaged."
  tangled_sheet   | "It's a damaged sheet file, whose lines cross, touch or are broken."
}
