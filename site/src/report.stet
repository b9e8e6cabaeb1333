// What became of all that was in an SVG.

pub data Report {
  taken: Int,
  touching: Int,
  too_small: Int,
  off_sheet: Int,
  unread: Int,
  bare_regions: Int,
  has_text: Bool,
}

// The sentences that follow the count of what was taken.
pub fn Report.remarks(self) -> List<Text> {
  reasons = [
    (@touching, "touching"),
    (@too_small, "too small"),
    (@off_sheet, "off the sheet"),
    (@unread, "unread"),
  ].filter_map(((count, reason)) => if count > 0 { some("{count} {reason}") } else { none })

  var remarks: List<Text> = [
    if reasons.is_empty() { "None left out." } else { "Left out: {reasons.join(", ")}." },
  ]
  if @touching > 0 {
    remarks.push("Shapes that overlap or touch need to be merged or moved apart first.")
  }

  if @bare_regions > 0 {
    remarks.push(
      "{@bare_regions.with_noun("region", "regions")} went without a line, for lack of room."
    )
  }

  if @has_text {
    remarks.push("Text isn't read, so convert it to paths first.")
  }

  remarks
}

pub fn Report.headline(self) -> Text { "{@taken.with_noun("outline", "outlines")} taken." }
