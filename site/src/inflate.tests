// Undoes zlib's compression (RFC 1950 and 1951), so that tests can look inside a PNG.
import codec

type Bits { bytes: [u8], position: Int }

fn Bits.next(edit self, count: Int) -> Int {
  var value = 0
  for i in 0..count {
    value |= ((Int(@bytes[@position >> 3]) >> (@position & 7)) & 1) << i
    @position += 1
  }

  value
}

// A Huffman code: how many symbols have each length, and the symbols in the order of their codes.
type Code { counts: List<Int>, symbols: List<Int> }

fn Code.new(lengths: [Int]) -> Code {
  used = List.filled_by(lengths.size, symbol => Int(symbol)).filter(symbol => lengths[symbol] > 0)
  Code {
    counts: List.filled_by(16, length => Int(lengths.count(other => other == length))),
    symbols: used.sorted_by(symbol => lengths[symbol]),
  }
}

fn Bits.symbol(edit self, code: Code) -> Int {
  var offset = 0, first = 0
  for length in 1..16 {
    offset = offset * 2 + @next(1)
    if offset < code.counts[length] { return code.symbols[first + offset] }
    offset -= code.counts[length]
    first += code.counts[length]
  }

  panic("no symbol has this code")
}

pub fn inflate(stream: [u8]) -> List<u8> {
  var bits = Bits { bytes: stream, position: 16 }, output = List<u8>()
  loop {
    is_last = bits.next(1) == 1
    match bits.next(2) {
      0 => copy_block(edit bits, edit output)
      1 => expand_block(edit bits, fixed_codes(), edit output)
      2 => {
        codes = read_codes(edit bits)
        expand_block(edit bits, codes, edit output)
      }
      else => panic("there's no such kind of block")
    }

    if is_last { return output }
  }
}

fn copy_block(edit bits: Bits, edit output: List<u8>) {
  bits.position = bits.position.ceil_div(8) * 8
  size = bits.next(32) & 0xffff
  for _ in 0..size { output.push(u8(bits.next(8))) }
}

// The first code is for bytes and the lengths of repeats, and the second is for their distances.
fn fixed_codes() -> (Code, Code) {
  lengths = List.filled(144, 8) + List.filled(112, 9) + List.filled(24, 7) + List.filled(8, 8)
  (Code(lengths), Code(List.filled(30, 5)))
}

const length_order = [16, 17, 18, 0, 8, 7, 9, 6, 10, 5, 11, 4, 12, 3, 13, 2, 14, 1, 15]

fn read_codes(edit bits: Bits) -> (Code, Code) {
  first_count = bits.next(5) + 257
  second_count = bits.next(5) + 1
  var short_lengths = List.filled(19, 0)
  for i in 0..bits.next(4) + 4 { short_lengths[length_order[i]] = bits.next(3) }

  code = Code(short_lengths)
  var lengths = List<Int>()
  while lengths.size < first_count + second_count {
    match bits.symbol(code) {
      16 => lengths.grow_by(3 + bits.next(2), lengths[lengths.size - 1])
      17 => lengths.grow_by(3 + bits.next(3), 0)
      18 => lengths.grow_by(11 + bits.next(7), 0)
      length => lengths.push(length)
    }
  }

  (Code(lengths[..first_count]), Code(lengths[first_count..]))
}

fn expand_block(edit bits: Bits, codes: (Code, Code), edit output: List<u8>) {
  loop {
    symbol = bits.symbol(codes.0)
    if symbol == 256 { return }
    if symbol < 256 {
      output.push(u8(symbol))
      continue
    }

    length = if symbol == 285 { 258 } else { 3 + bits.amount(symbol - 257, 4) }
    far = bits.symbol(codes.1)
    distance = 1 + bits.amount(far, 2)
    for _ in 0..length { output.push(output[output.size - distance]) }
  }
}

// After the first two groups of symbols, each group takes one more extra bit than the last.
fn Bits.amount(edit self, symbol: Int, group_size: Int) -> Int {
  if symbol < 2 * group_size { return symbol }
  extra = symbol / group_size - 1
  ((group_size + symbol % group_size) << extra) + @next(extra)
}

fn inflated(base64: Str) -> Text {
  inflate(codec.from_base64(base64) else panic("it's base64")).utf8_lossy()
}

// Python's zlib wrote these.
test "stored, fixed and dynamic blocks are all read" {
  text = "a line, a line, a long line that keeps growing"
  expect inflated("eAEBLgDR/2EgbGluZSwgYSBsaW5lLCBhIGxvbmcgbGluZSB0aGF0IGtlZXBzIGdyb3dpbmdlZhAK")
    == text
  expect inflated("eAFLVMjJzEvVUUhE0Pl56WCOQklGYolCdmpqQbFCelF+eWZeOgBlZhAK") == text

  dynamic = "eNrtjcENACAMAlc6wv67KbZ2Ap+GzwVyAYRkS4QON5EuQ7I7Fwdb4MqMnLF1PLJG/m8P3xYFZ1Tz"
  expect inflated(dynamic)
    == List.filled_by(400, i => if i % 9 == 0 { "00" } else { "{i * i % 11 % 4}" }).join("")
}
