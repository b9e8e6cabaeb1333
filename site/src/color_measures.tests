// Three ways to compare two colors, for three different questions.
import test_tabs { TestColor }

// Whether they're the same color, apart from rounding. It's at most 255.
pub fn largest_difference(a: TestColor, b: TestColor) -> Int {
  max(max((a.r - b.r).abs(), (a.g - b.g).abs()), max((a.b - b.b).abs(), (a.a - b.a).abs()))
}

// Whether one shows on the other, even if only by its hue. It's at most 765.
pub fn total_difference(a: TestColor, b: TestColor) -> Int {
  (a.r - b.r).abs() + (a.g - b.g).abs() + (a.b - b.b).abs()
}

// Whether one shows on the other by its lightness alone. This is WCAG's ratio, from 1 to 21.
pub fn contrast_ratio(a: TestColor, b: TestColor) -> F64 {
  (max(luminance(a), luminance(b)) + 0.05) / (min(luminance(a), luminance(b)) + 0.05)
}

fn luminance(shade: TestColor) -> F64 {
  [(shade.r, 0.2126), (shade.g, 0.7152), (shade.b, 0.0722)].sum(((level, weight)) => {
    share = F64(level) / 255.0
    weight * if share <= 0.04045 { share / 12.92 } else { ((share + 0.055) / 1.055).pow(2.4) }
  })
}
