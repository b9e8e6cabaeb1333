// Reads an SVG's numbers, which may be packed as tightly as `1-2.5.5e1`, and its lengths.

pub const px_per_mm = 96.0 / 25.4

const separators = ascii_set(" \t\r\n,")
const unit_letters = ascii_set_where(c => c is 'a'..='z' | 'A'..='Z' | '%')

pub type Numbers { text: Str, at: Size }

pub fn Numbers.new(text: Str) -> Numbers { Numbers { text, at: 0 } }

fn Numbers.here(self) -> u8 { @text.get(@at) else 0 }

// The first character of what comes next, if anything does.
pub fn Numbers.peek(edit self) -> u8? {
  while separators.has(@here()) { @at += 1 }
  @text.get(@at)
}

pub fn Numbers.eat(edit self, character: u8) -> Bool {
  is_next = @peek() == some(character)
  if is_next { @at += 1 }
  is_next
}

pub fn Numbers.next(edit self) -> F64? {
  _ = try @peek()
  sign = @sign()
  start = @at
  var value = @digits()
  var count = @at - start
  if @here() == '.' {
    @at += 1
    var place = 1.0
    while @here().is_digit() {
      place *= 10.0
      value += F64(@here() - '0') / place
      (@at, count) = (@at + 1, count + 1)
    }
  }

  if count == 0 { return none }
  if @here() is 'e' | 'E' and @text.get(@at + 1) is some('0'..='9' | '-' | '+') {
    @at += 1
    value *= 10.0.pow(@sign() * @digits())
  }

  if value.is_finite() { sign * value } else { none }
}

fn Numbers.sign(edit self) -> F64 {
  first = @here()
  if first is '-' | '+' { @at += 1 }
  if first == '-' { -1.0 } else { 1.0 }
}

fn Numbers.digits(edit self) -> F64 {
  var value = 0.0
  while @here().is_digit() {
    value = value * 10.0 + F64(@here() - '0')
    @at += 1
  }

  value
}

// An arc's flags are one digit each, and need nothing between them.
pub fn Numbers.flag(edit self) -> Bool? {
  if @eat('1') { true } else if @eat('0') { false } else { none }
}

// The letters that follow a number, in lower case.
pub fn Numbers.unit(edit self) -> Text {
  start = @at
  while unit_letters.has(@here()) { @at += 1 }
  @text[start..@at].lower_ascii()
}

// The next length in px, where `whole` is what 100% comes to.
pub fn Numbers.length(edit self, whole: F64?) -> F64? {
  value = try @next()
  if not unit_letters.has(@here()) { return value }
  match @unit() {
    "px" => value
    "mm" => value * px_per_mm
    "cm" => value * px_per_mm * 10.0
    "in" => value * 96.0
    "pt" => value * 96.0 / 72.0
    "pc" => value * 16.0
    "%" => value / 100.0 * try whole
    else => none
  }
}

// The next angle in radians. A bare number is in degrees.
pub fn Numbers.angle(edit self) -> F64? {
  value = try @next()
  match @unit() {
    "" | "deg" => value.to_radians()
    "turn" => (value * 360.0).to_radians()
    "rad" => value
    else => none
  }
}

// The length that's all there is in some text.
pub fn length_in(text: Str, whole: F64?) -> F64? {
  var numbers = Numbers(text)
  length = try numbers.length(whole)
  if numbers.peek() is none { length } else { none }
}
