// Reads a PNG as a browser writes it, with 8 bits each of red, green, blue and alpha.
import cursor/low_bits { Reader }

pub data Image { width: Int, height: Int, rows: List<u8> }

// The pixel as rrggbbaa.
pub fn Image.at(self, x: Int, y: Int) -> Text {
  start = y * (1 + 4 * @width) + 1 + 4 * x
  Int(@rows.be32(start) else panic("off the image")).hex(8)
}

pub fn decode(file: [u8]) -> Image {
  expect file[1..4] == "PNG" and file[24..29] == [8, 6, 0, 0, 0]
  var packed = List<u8>(), at = 8
  while file.be32(at) is some(size) {
    if file[at + 4..at + 8] == "IDAT" { packed.extend(file[at + 8..at + 8 + size]) }
    at += 12 + size
  }

  (width, height) = (Int(file.be32(16) else 0), Int(file.be32(20) else 0))
  var rows = inflate(packed[2..]) catch _ { panic("the PNG is cut short") }
  expect rows.size == height * (1 + 4 * width)
  unfilter(edit rows, 1 + 4 * width)
  Image { width, height, rows }
}

// Each row starts with a byte that says how its others were predicted from those beside and above.
fn unfilter(edit rows: [u8], stride: Int) {
  for start in 0..rows.size by stride {
    for i in start + 1..start + stride {
      left = if i - start > 4 { Int(rows[i - 4]) } else { 0 }
      up = if start > 0 { Int(rows[i - stride]) } else { 0 }
      corner = if start > 0 and i - start > 4 { Int(rows[i - stride - 4]) } else { 0 }
      rows[i] = rows[i] +% u8(predicted(rows[start], left, up, corner))
    }
  }
}

fn predicted(filter: u8, left: Int, up: Int, corner: Int) -> Int {
  match filter {
    0 => 0
    1 => left
    2 => up
    3 => (left + up) / 2
    else => [left, up, corner].min_by(near => (left + up - corner - near).abs()) else 0
  }
}

// A Huffman code, as how many symbols there are of each length, and those symbols in order.
data Code { counts: List<Int>, symbols: List<Int> }

fn Code.new(lengths: [Int]) -> Code {
  used = List.filled_by(lengths.size, symbol => symbol).filter(symbol => lengths[symbol] > 0)
  counts = List.filled_by(15, i => lengths.count(length => length == i + 1))
  Code { counts, symbols: used.sorted_by(symbol => lengths[symbol]) }
}

fn Code.next(self, edit bits: Reader) -> Int {
  var rank = 0, shorter = 0
  for count in @counts {
    rank = 2 * rank + bits.unsigned(1)
    if rank < count { return @symbols[shorter + rank] }
    rank -= count
    shorter += count
  }

  panic("that isn't a code")
}

// RFC 1951.
fn inflate(packed: [u8]) -> List<u8> {
  var bits = low_bits.reader(packed), out = List<u8>()
  loop {
    is_last = bits.unsigned(1) == 1
    match bits.unsigned(2) {
      0 => {
        _ = bits.align()
        for _ in 0..bits.unsigned(32) & 0xffff { out.push(u8(bits.unsigned(8))) }
      }
      1 => inflate_block(edit bits, edit out, fixed_codes())
      else => {
        codes = read_codes(edit bits)
        inflate_block(edit bits, edit out, codes)
      }
    }

    if is_last { return out }
  }
}

fn fixed_codes() -> (Code, Code) {
  lengths = List.filled(144, 8) + List.filled(112, 9) + List.filled(24, 7) + List.filled(8, 8)
  (Code(lengths), Code(List.filled(30, 5)))
}

fn read_codes(edit bits: Reader) -> (Code, Code) {
  literals = 257 + bits.unsigned(5)
  distances = 1 + bits.unsigned(5)
  order = [16, 17, 18, 0, 8, 7, 9, 6, 10, 5, 11, 4, 12, 3, 13, 2, 14, 1, 15]
  var lengths_of_lengths = [0; 19], lengths = List<Int>()
  for i in 0..4 + bits.unsigned(4) { lengths_of_lengths[order[i]] = bits.unsigned(3) }

  code = Code(lengths_of_lengths)
  while lengths.size < literals + distances {
    previous = lengths.last() else 0
    match code.next(edit bits) {
      16 => lengths.grow_by(3 + bits.unsigned(2), previous)
      17 => lengths.grow_by(3 + bits.unsigned(3), 0)
      18 => lengths.grow_by(11 + bits.unsigned(7), 0)
      length => lengths.push(length)
    }
  }

  (Code(lengths[..literals]), Code(lengths[literals..]))
}

fn inflate_block(edit bits: Reader, edit out: List<u8>, codes: (Code, Code)) {
  loop {
    symbol = codes.0.next(edit bits)
    if symbol == 256 { return }
    if symbol < 256 {
      out.push(u8(symbol))
      continue
    }

    length = if symbol == 285 { 258 } else { 3 + with_extra_bits(edit bits, symbol - 257, 4) }
    band = codes.1.next(edit bits)
    distance = 1 + with_extra_bits(edit bits, band, 2)
    for _ in 0..length { out.push(out[out.size - distance]) }
  }
}

// Lengths and distances come in bands, which double in width after every `group` of them.
fn with_extra_bits(edit bits: Reader, band: Int, group: Int) -> Int {
  if band < 2 * group { return band }
  extra = band / group - 1
  ((group + band % group) << extra) + bits.unsigned(extra)
}
