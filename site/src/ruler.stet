// Measures along a line, with each segment's length rounded up.
import ./geometry { squared_length }
import ./outline { Outline }

// Parts of a line that are within 5 mm along it needn't keep clear of each other.
const longest_bend = 500

// `walked` is how far along the line each segment starts, and then its whole length.
pub type Ruler { walked: List<Int>, is_closed: Bool }

pub spec fn Ruler.measures(self, outline: Outline) -> Bool {
  @is_closed == outline.is_closed
    and @walked.size == outline.segment_count() + 1
    and every count, length in @walked { length == length_of_first(outline, count) }
}

spec fn length_of_first(outline: Outline, count: Int) -> Int {
  if count <= 0 or count > outline.segment_count() { return 0 }
  length_of_first(outline, count - 1) + squared_length(outline.segment(count - 1)).isqrt() + 1
}

// Whether at most 5 mm of the line lies between two of its segments, one way round or the other.
pub spec fn share_a_bend(outline: Outline, a: Size, b: Size) -> Bool {
  (first, last) = (min(a, b), max(a, b))
  length_of_first(outline, last) - length_of_first(outline, first + 1) <= 500
    or (outline.is_closed
      and length_of_first(outline, outline.segment_count())
          - length_of_first(outline, last + 1)
          + length_of_first(outline, first)
        <= 500)
}

pub fn Ruler.new(outline: Outline) -> Ruler {
  claim result.measures(outline)

  var walked: List<Int> = [0]
  for i in 0..outline.segment_count() {
    walked.push(walked[i] + squared_length(outline.segment(i)).isqrt() + 1)
  }

  Ruler { walked, is_closed: outline.is_closed }
}

// Whether two segments are wholly within 5 mm along the line.
pub fn Ruler.are_in_one_bend(self, a: Size, b: Size) -> Bool {
  (first, last) = (min(a, b), max(a, b))
  @is_near(@walked[last + 1] - @walked[first], @walked[last] - @walked[first + 1])
}

// Whether their nearest ends are.
pub fn Ruler.are_near_along(self, a: Size, b: Size) -> Bool {
  (first, last) = (min(a, b), max(a, b))
  @is_near(@walked[last] - @walked[first + 1], @walked[last + 1] - @walked[first])
}

// A loop can also be followed the other way round, which is all of it but `avoided`.
fn Ruler.is_near(self, direct: Int, avoided: Int) -> Bool {
  direct <= longest_bend or (@is_closed and @walked[@walked.size - 1] - avoided <= longest_bend)
}
