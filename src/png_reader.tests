// Reads back the kind of PNG file that this program writes, and checks its checksums.
import crc
import cursor/low_bits

// Returns the rows of 0xRRGGBB colors.
pub fn decode(file: [u8]) -> List<List<Int>> {
  var at = 8, stream = List<u8>()
  while file.be32(at) is some(size) {
    named = file[at + 4..at + 8 + size]
    expect file.be32(at + 8 + size) == crc.crc32(0, named)
    if named.starts_with("IDAT") { stream.extend(named[4..]) }
    at += 12 + size
  }

  bytes = inflate(stream[2..])
  var low = 1, high = 0
  for byte in bytes {
    low = (low + byte) % 65_521
    high = (high + low) % 65_521
  }

  expect stream.be32(stream.size - 4) == u32(high * 65_536 + low)

  width = Int(file.load_be32(16))
  var line = List.filled(3 * width, 0), rows = List<List<Int>>()
  for filtered in bytes.chunks(1 + 3 * width) {
    expect filtered[0] == 2
    for i, edit byte in line { byte = (byte + filtered[1 + i]) % 256 }
    rows.push(line.chunks(3).map(rgb => rgb[0] * 65_536 + rgb[1] * 256 + rgb[2]))
  }

  expect rows.size == file.load_be32(20)
  rows
}

const lengths = [
  3, 4, 5, 6, 7, 8, 9, 10, 11, 13, 15, 17, 19, 23, 27, 31, 35, 43, 51, 59, 67, 83, 99, 115, 131,
  163, 195, 227, 258,
]

fn inflate(stream: [u8]) -> List<u8> {
  var bits = low_bits.reader(stream), out = List<u8>()
  loop {
    is_last = bits.unsigned(1) == 1
    if bits.unsigned(2) == 0 {
      _ = bits.align()
      expect bits.unsigned(32) == 0xffff_0000
    } else {
      inflate_block(edit bits, edit out)
    }

    if is_last { return out }
  }
}

fn inflate_block(edit bits: low_bits.Reader, edit out: List<u8>) {
  loop {
    symbol = read_symbol(edit bits)
    if symbol == 256 { return }
    if symbol < 256 {
      out.push(u8(symbol))
    } else {
      length = lengths[symbol - 257]
        + bits.unsigned(if 265 <= symbol < 285 { (symbol - 261) / 4 } else { 0 })
      expect read_code(edit bits, 5) == 2
      for _ in 0..length { out.push(out[out.size - 3]) }
    }
  }
}

fn read_symbol(edit bits: low_bits.Reader) -> Int {
  seven = read_code(edit bits, 7)
  if seven < 24 { return 256 + seven }
  eight = 2 * seven + bits.unsigned(1)
  if eight < 192 { return eight - 48 }
  if eight < 200 { return 280 + eight - 192 }
  144 + 2 * eight + bits.unsigned(1) - 400
}

fn read_code(edit bits: low_bits.Reader, width: Int) -> Int {
  var code = 0
  for _ in 0..width { code = 2 * code + bits.unsigned(1) }
  code
}
