// Writes a picture as a PNG file, a row at a time, so that only the compressed file is in memory.
import crc
import ./loom { Color, Count }
import ./zlib

const signature: [u8] = [0x89, 'P', 'N', 'G', '\r', '\n', 0x1a, '\n']
const data_chunk_size = 1 << 20

// Each row begins with a filter: either it's written as it is, or as its change from the row above.
const no_filter: u8 = 0
const up_filter: u8 = 2

// `row` gives the `width` pixels of each row, from the top.
pub fn encode(width: Count, height: Count, row: fn(Size) -> List<Color>) -> List<u8> {
  var compressor = zlib.Compressor(), above = List<Color>()
  for y in 0..height {
    pixels = row(y)
    if pixels.size != width { panic("a row is as wide as its picture") }
    compressor.add(if pixels == above { unchanged_line(width) } else { plain_line(pixels) })
    above = pixels
  }

  var header = List<u8>()
  header.put_be32(u32(width))
  header.put_be32(u32(height))
  header.extend([8, 2, 0, 0, 0])  // 8 bits each of red, green and blue, and not interlaced

  var file = copy signature
  add_chunk(edit file, "IHDR", header)
  compressed = compressor.finish()
  for part in compressed.chunks(data_chunk_size) { add_chunk(edit file, "IDAT", part) }
  add_chunk(edit file, "IEND", [])
  file
}

fn plain_line(pixels: [Color]) -> List<u8> {
  var line: List<u8> = [no_filter]
  for pixel in pixels { line.extend([pixel.red, pixel.green, pixel.blue]) }
  line
}

fn unchanged_line(width: Count) -> List<u8> {
  var line: List<u8> = [up_filter]
  line.grow_by(3 * width, 0)
  line
}

fn add_chunk(edit file: List<u8>, kind: [u8], contents: [u8]) {
  file.put_be32(u32(contents.size))
  file.extend(kind)
  file.extend(contents)
  file.put_be32(crc.crc32(crc.crc32(0, kind), contents))
}
