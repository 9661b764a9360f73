fn compress(chunks: [List<u8>]) -> List<u8> {
  var compressor = Compressor()
  for chunk in chunks { compressor.add(chunk) }
  compressor.finish()
}

// A decoder that's written from the tables in RFC 1951, and shares nothing with the compressor.
const length_bases: [Int] = [
  3, 4, 5, 6, 7, 8, 9, 10, 11, 13, 15, 17, 19, 23, 27, 31, 35, 43, 51, 59, 67, 83, 99, 115, 131,
  163, 195, 227, 258,
]

const distance_bases: [Int] = [
  1, 2, 3, 4, 5, 7, 9, 13, 17, 25, 33, 49, 65, 97, 129, 193, 257, 385, 513, 769, 1025, 1537, 2049,
  3073, 4097, 6145, 8193, 12289, 16385, 24577,
]

fn read_code(edit input: low_bits.Reader, size: Int) -> Int {
  var code = 0
  for _ in 0..size { code = code * 2 + input.unsigned(1) }
  code
}

fn read_symbol(edit input: low_bits.Reader) -> Int {
  seven = read_code(edit input, 7)
  if seven < 24 { return 256 + seven }
  eight = seven * 2 + input.unsigned(1)
  if eight < 192 { return eight - 48 }
  if eight < 200 { return 280 + eight - 192 }
  144 + eight * 2 + input.unsigned(1) - 400
}

fn decompress(stream: [u8]) -> List<u8> {
  var input = low_bits.reader(stream[2..]), bytes = List<u8>()
  input.skip(3)
  loop {
    symbol = read_symbol(edit input)
    if symbol == 256 { return bytes }
    if symbol < 256 {
      bytes.push(u8(symbol))
      continue
    }

    length = length_bases[symbol - 257]
      + input.unsigned(if 265 <= symbol < 285 { (symbol - 261) / 4 } else { 0 })
    code = read_code(edit input, 5)
    distance = distance_bases[code] + input.unsigned(max(code / 2 - 1, 0))
    for _ in 0..length { bytes.push(bytes[bytes.size - distance]) }
  }
}

test "a short stream is just what zlib writes" {
  expect compress([copy "a".bytes]) == [0x78, 0x01, 0x4b, 0x04, 0x00, 0x00, 0x62, 0x00, 0x62]
}

test "repeated chunks read back" (units: List<(List<u8>, u8)>) {
  chunks = units.map(((unit, times)) => List.filled(Int(times), unit).flat_map(each => each))
  expect decompress(compress(chunks)) == chunks.flat_map(chunk => chunk)
}

test "a repeat reads back from either side of the greatest distance" {
  marker = copy "a marker to repeat".bytes
  chunk = marker + List.filled(each(32_768, 32_769, 9_000) - marker.size, u8(0)) + marker
  stream = compress([chunk])
  expect decompress(stream) == chunk and stream.size < 400
}
