// A small zlib compressor (RFC 1950 and 1951). It writes one block with the fixed Huffman codes,
// which is enough for rows of pixels that mostly repeat.
import cursor/low_bits

const max_distance = 32_768
const min_match = 4
const max_match = 258
const end_of_block = 256
const adler_modulus = 65_521
const hash_bits = 10

pub type Compressor { bits: low_bits.Writer, adler_low: Int, adler_high: Int }

pub fn Compressor.new() -> Compressor {
  var bits = low_bits.Writer.append_to([0x78, 0x01])
  bits.put(1, 1)  // This is the last block,
  bits.put(1, 2)  // and it uses the fixed codes.
  Compressor { bits, adler_low: 1, adler_high: 0 }
}

// Compresses the next chunk. Repeats are only looked for inside it.
pub fn Compressor.add(edit self, chunk: [u8]) {
  for part in chunk.chunks(4096) {
    for byte in part {
      @adler_low += byte
      @adler_high += @adler_low
    }

    @adler_low %= adler_modulus
    @adler_high %= adler_modulus
  }

  var last_seen = List.filled(1 << hash_bits, 0), at = 0
  while at < chunk.size {
    var distance = 0
    if chunk.le64(at) is some(ahead) {
      slot = Int((ahead *% 0x9e37_79b9_7f4a_7c15) >> (64 - hash_bits))
      distance = at - replace(edit last_seen[slot], at)
    }

    length = match_length(chunk, at, distance)
    if length >= min_match {
      put_match(edit @bits, length, distance)
      at += length
    } else {
      put_symbol(edit @bits, chunk[at])
      at += 1
    }
  }
}

pub fn Compressor.finish(take self) -> List<u8> {
  Compressor { bits, adler_low, adler_high } = take self
  var ending = bits
  put_symbol(edit ending, end_of_block)
  var stream = ending.finish()
  stream.put_be16(u16(adler_high))
  stream.put_be16(u16(adler_low))
  stream
}

// How many bytes at `at` can be copied from `distance` bytes earlier.
fn match_length(chunk: [u8], at: Size, distance: Int) -> Int {
  if not (1 <= distance <= max_distance) { return 0 }
  longest = min(max_match, chunk.size - at)
  var length = 0
  while length < longest and chunk[at + length] == chunk[at + length - distance] { length += 1 }
  length
}

// A length or a distance is written as a code for its highest bits, and then the rest as they are.
fn put_match(edit bits: low_bits.Writer, length: Int, distance: Int) {
  if length == max_match {
    put_symbol(edit bits, 285)
  } else {
    extra = bits_below_top(length - 3, 3)
    put_symbol(edit bits, 257 + 4 * extra + ((length - 3) >> extra))
    bits.put(length - 3, extra)
  }

  extra = bits_below_top(distance - 1, 2)
  put_code(edit bits, 2 * extra + ((distance - 1) >> extra), 5)
  bits.put(distance - 1, extra)
}

// How many bits of `value` are left after its `top` highest ones.
fn bits_below_top(value: Int, top: Int) -> Int {
  var count = 0
  while (value >> (count + top)) > 0 { count += 1 }
  count
}

fn put_symbol(edit bits: low_bits.Writer, symbol: Int) {
  match symbol {
    0..=143 => put_code(edit bits, 0x30 + symbol, 8)
    144..=255 => put_code(edit bits, 0x190 + symbol - 144, 9)
    256..=279 => put_code(edit bits, symbol - 256, 7)
    else => put_code(edit bits, 0xc0 + symbol - 280, 8)
  }
}

// Unlike other numbers, a Huffman code is written from its highest bit.
fn put_code(edit bits: low_bits.Writer, code: Int, size: Int) {
  for bit in reverse 0..size { bits.put(code >> bit, 1) }
}
