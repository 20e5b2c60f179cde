// Writes 24-bit PNG files, a band of rows on each core, without ever holding the whole picture.
//
// A plot's rows are much like the ones above them. So each row is stored as its difference from the
// last, and the only compression is of runs of equal differences, in DEFLATE's fixed codes.
import crc
import parallel
import cursor/low_bits
import ./color { Color }

pub type Side = Int where 1 <= it < 1 << 31

const band_height = 64

// `paint` has to set every pixel of the row that it's given.
pub fn encode(width: Side, height: Side, paint: pure fn(Int, edit [Color])) -> List<u8> {
  bands = parallel.filled_by(height.ceil_div(band_height), index => {
    top = index * band_height
    compress_band(width, top, min(top + band_height, height), paint)
  })

  var file: List<u8> = [0x89, 'P', 'N', 'G', '\r', '\n', 0x1a, '\n']
  layout: [u8; 5] = [8, 2, 0, 0, 0]  // 8 bits each of red, green and blue, and no interlacing
  add_chunk(edit file, "IHDR", concat([u32(width).be_bytes(), u32(height).be_bytes(), layout]))
  add_chunk(edit file, "IDAT", [0x78, 0x01])  // zlib's header

  var checksum = Adler { sum: 1 }
  for band in bands {
    add_chunk(edit file, "IDAT", band.bytes)
    checksum.append(band.checksum)
  }

  last_block: [u8; 2] = [0x03, 0x00]  // It's empty.
  add_chunk(edit file, "IDAT", concat([last_block, checksum.value().be_bytes()]))
  add_chunk(edit file, "IEND", [])
  file
}

fn add_chunk(edit file: List<u8>, name: Str, contents: [u8]) {
  file.put_be32(u32(contents.size))
  file.extend(name)
  file.extend(contents)
  file.put_be32(crc.crc32(crc.crc32(0, name), contents))
}

data Band { bytes: List<u8>, checksum: Adler }

fn compress_band(width: Side, top: Int, bottom: Int, paint: pure fn(Int, edit [Color])) -> Band {
  var above = List.filled(width, Color(0)), row = List.filled(width, Color(0))
  if top > 0 { paint(top - 1, edit above) }

  var deflater = Deflater { bits: low_bits.Writer.new() }
  deflater.bits.put(0b010, 3)  // a block with fixed codes, which isn't the last
  for y in top..bottom {
    paint(y, edit row)
    deflater.add_row(row, above)
    swap(edit row, edit above)
  }

  deflater.put_symbol(end_of_block)

  // An empty stored block pads the band to a whole byte, so that the next can follow it.
  deflater.bits.put(0b000, 3)
  deflater.bits.align()
  deflater.bits.put(0xffff_0000, 32)
  Band { checksum: deflater.checksum, bytes: (take deflater.bits).finish() }
}

type Deflater { bits: low_bits.Writer, checksum: Adler = Adler {} }

const filter_up = 2
const end_of_block = 256

// DEFLATE's longest match is 258 bytes.
const max_repeats = 86

fn Deflater.add_row(edit self, row: [Color], above: [Color]) {
  require row.size == above.size

  @put_symbol(filter_up)
  @checksum.append(Adler { sum: filter_up, weighted: filter_up, size: 1 })

  var start = 0
  while start < row.size {
    change = difference(row[start], above[start])
    var end = start + 1
    while end < row.size and difference(row[end], above[end]) == change { end += 1 }
    @add_run(change, end - start)
    start = end
  }
}

// Subtracts each byte by itself. The bits that are set in the gaps stop a borrow from spreading.
inline fn difference(a: Color, b: Color) -> Color {
  red_and_blue = ((a | 0x0100_0100) - (b & 0xff00ff)) & 0xff00ff
  green = ((a | 0x01_0000) - (b & 0xff00)) & 0xff00
  red_and_blue | green
}

fn Deflater.add_run(edit self, change: Color, count: Side) {
  (red, green, blue) = (Int(change >> 16), Int((change >> 8) & 0xff), Int(change & 0xff))
  for byte in [red, green, blue] { @put_symbol(byte) }
  for done in 1..count by max_repeats { @put_repeats(min(count - done, max_repeats)) }

  // Each pixel's bytes are also weighed by the 3 bytes of every pixel that follows it.
  sum = red + green + blue
  pairs = (count * (count - 1) / 2) % adler_modulus
  @checksum.append(Adler {
    sum: count * sum % adler_modulus,
    weighted: (count * (3 * red + 2 * green + blue) + 3 * sum * pairs) % adler_modulus,
    size: 3 * count % adler_modulus,
  })
}

// Repeats the last pixel, as a match that reaches back 3 bytes. RFC 1951, 3.2.5 has the symbols.
fn Deflater.put_repeats(edit self, count: Int) {
  require 1 <= count <= max_repeats

  if count == max_repeats {
    @put_symbol(285)
  } else {
    beyond_least = 3 * count - 3
    extra_bits = max(beyond_least.bit_width() - 3, 0)
    @put_symbol(257 + 4 * extra_bits + (beyond_least >> extra_bits))
    @bits.put(beyond_least, extra_bits)
  }

  @put_code(2, 5)
}

// These are the fixed codes of RFC 1951, 3.2.6.
fn Deflater.put_symbol(edit self, symbol: Int) {
  match symbol {
    0..=143 => @put_code(0x30 + symbol, 8)
    144..=255 => @put_code(0x190 + symbol - 144, 9)
    256..=279 => @put_code(symbol - 256, 7)
    else => @put_code(0xc0 + symbol - 280, 8)
  }
}

// A Huffman code goes highest bit first, unlike everything else.
inline fn Deflater.put_code(edit self, code: Int, width: Int) {
  @bits.put(Int(u16(code).reverse_bits() >> (16 - width)), width)
}

const adler_modulus = 65_521
type Residue = Int where 0 <= it < adler_modulus

// The Adler-32 checksum of some bytes, in a form that can be joined to that of the next bytes.
// `weighted` counts the last byte once, the one before it twice, and so on.
data Adler { sum: Residue = 0, weighted: Residue = 0, size: Residue = 0 }

fn Adler.append(edit self, next: Adler) {
  @weighted = (@weighted + @sum * next.size + next.weighted) % adler_modulus
  @sum = (@sum + next.sum) % adler_modulus
  @size = (@size + next.size) % adler_modulus
}

fn Adler.value(self) -> u32 { u32((@weighted << 16) | @sum) }
