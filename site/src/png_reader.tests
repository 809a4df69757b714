// Reads back a picture that the page has saved, since a test can't ask the browser to. It takes
// only what a canvas writes, which is four bytes a pixel and not interlaced, and skips the
// checksums.
import codec

pub data Picture { width: Int, height: Int, rows: List<u8> }

pub fn Picture.read(png: [u8]) -> Picture {
  expect png[1..4] == "PNG".bytes and png[24..29] == [8, 6, 0, 0, 0]
  (width, height) = (number_at(png, 16), number_at(png, 20))
  var packed = List<u8>(), at = 8
  while at < png.size {
    size = number_at(png, at)
    if png[at + 4..at + 8] == "IDAT".bytes { packed.extend(png[at + 8..at + 8 + size]) }
    at += size + 12
  }

  var rows = inflate(packed[2..])
  expect rows.size == height * (1 + 4 * width)
  unfilter(edit rows, 1 + 4 * width)
  Picture { width, height, rows }
}

// A pixel's color, as in "#c4452f".
pub fn Picture.color_at(self, x: Int, y: Int) -> Text {
  require 0 <= x < @width and 0 <= y < @height

  at = y * (1 + 4 * @width) + 1 + 4 * x
  expect @rows[at + 3] == 255
  "#{Int(@rows[at]).hex(2)}{Int(@rows[at + 1]).hex(2)}{Int(@rows[at + 2]).hex(2)}"
}

fn number_at(png: [u8], at: Int) -> Int { png.be32(at) else panic("the picture is cut short") }

// Each row's first byte says how its others were guessed from those to the left and above.
fn unfilter(edit rows: List<u8>, stride: Int) {
  for row in 0..rows.size / stride {
    start = row * stride
    for at in start + 1..start + stride {
      left: Int = if at > start + 4 { rows[at - 4] } else { 0 }
      above: Int = if row > 0 { rows[at - stride] } else { 0 }
      corner: Int = if at > start + 4 and row > 0 { rows[at - stride - 4] } else { 0 }
      guess = match rows[start] {
        0 => 0
        1 => left
        2 => above
        3 => (left + above) / 2
        else =>
          nearest_to(left + above - corner, nearest_to(left + above - corner, left, above), corner)
      }

      rows[at] = u8.wrap(Int(rows[at]) + guess)
    }
  }
}

fn nearest_to(goal: Int, first: Int, second: Int) -> Int {
  if (first - goal).abs() <= (second - goal).abs() { first } else { second }
}

// The rest of this file undoes DEFLATE, as RFC 1951 describes it.

type Bits { bytes: [u8], used: Int = 0 }

fn Bits.number(edit self, width: Int) -> Int {
  var number = 0
  for place in 0..width {
    number |= ((Int(@bytes[@used / 8]) >> (@used % 8)) & 1) << place
    @used += 1
  }

  number
}

// A Huffman code, as the symbols that take one bit, those that take two, and so on.
type Code { by_length: List<List<Int>> }

fn Code.new(lengths: [Int]) -> Code {
  symbols = List.filled_by(lengths.size, it => Int(it))
  Code { by_length: List.filled_by(15, i => symbols.filter(it => lengths[it] == i + 1)) }
}

fn Bits.symbol(edit self, code: Code) -> Int {
  var rank = 0
  for symbols in code.by_length {
    rank = 2 * rank + @number(1)
    if rank < symbols.size { return symbols[rank] }
    rank -= symbols.size
  }

  panic("no symbol has this code")
}

fn inflate(packed: [u8]) -> List<u8> {
  var bits = Bits { bytes: packed }, out = List<u8>()
  loop {
    is_last = bits.number(1) == 1
    match bits.number(2) {
      0 => bits.copy_block(edit out)
      1 => bits.unpack_block(fixed_codes(), edit out)
      else => {
        codes = bits.listed_codes()
        bits.unpack_block(codes, edit out)
      }
    }

    if is_last { return out }
  }
}

fn Bits.copy_block(edit self, edit out: List<u8>) {
  @used = @used.ceil_div(8) * 8
  size = @number(32) & 0xffff
  for _ in 0..size { out.push(u8(@number(8))) }
}

fn fixed_codes() -> (Code, Code) {
  lengths = List.filled(144, 8) + List.filled(112, 9) + List.filled(24, 7) + List.filled(8, 8)
  (Code(lengths), Code(List.filled(30, 5)))
}

fn Bits.listed_codes(edit self) -> (Code, Code) {
  literals = 257 + @number(5)
  distances = 1 + @number(5)
  listed = 4 + @number(4)
  order = [16, 17, 18, 0, 8, 7, 9, 6, 10, 5, 11, 4, 12, 3, 13, 2, 14, 1, 15]
  var widths = List.filled(19, 0), lengths = List<Int>()
  for symbol in order[..listed] { widths[symbol] = @number(3) }

  code = Code(widths)
  while lengths.size < literals + distances {
    match @symbol(code) {
      16 => lengths.grow_by(3 + @number(2), lengths[lengths.size - 1])
      17 => lengths.grow_by(3 + @number(3), 0)
      18 => lengths.grow_by(11 + @number(7), 0)
      length => lengths.push(length)
    }
  }

  (Code(lengths[..literals]), Code(lengths[literals..]))
}

fn Bits.unpack_block(edit self, codes: (Code, Code), edit out: List<u8>) {
  loop {
    match @symbol(codes.0) {
      256 => return
      byte if byte < 256 => out.push(u8(byte))
      symbol => {
        length = if symbol == 285 { 258 } else { 3 + @amount(symbol - 257, 4) }
        rung = @symbol(codes.1)
        distance = 1 + @amount(rung, 2)
        for _ in 0..length { out.push(out[out.size - distance]) }
      }
    }
  }
}

// Lengths and distances climb a ladder on which each `group` of rungs is twice as far apart as the
// last. Extra bits say how far past its rung an amount is.
fn Bits.amount(edit self, rung: Int, group: Int) -> Int {
  if rung < group { return rung }
  extra = rung / group - 1
  ((group + rung % group) << extra) + @number(extra)
}

test "a picture whose five rows each have a different filter reads back" {
  png = "iVBORw0KGgoAAAANSUhEUgAAAAIAAAAFCAYAAABvsz2cAAAAOElEQVR4nAEtANL/AMRFL/83cp7/Aduj"
    + "Nv9k7DwAArGsSgCe8MwAAymCcIAz7BEABBDojwDaJlAAzmcSalfUxcMAAAAASUVORK5CYII="
  picture = Picture.read(codec.from_base64(png) else panic("it should be base64"))
  expect [0, 1, 2, 3, 4].map(y => picture.color_at(1, y))
    == ["#37729e", "#3f8f72", "#dd7f3e", "#d98088", "#b3a68f"]
}
