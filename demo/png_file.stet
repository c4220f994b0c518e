// Writes the simplest PNG file, whose pixels aren't compressed.
import crc
import twoenergy { ColorImage, GrayImage }

pub fn of_gray(image: GrayImage) -> List<u8> { encode(image.width, image.height, 0, image.pixels) }

pub fn of_color(image: ColorImage) -> List<u8> {
  encode(image.width, image.height, 6, image.pixels)
}

fn encode(width: Size, height: Size, color_type: u8, pixels: [u8]) -> List<u8> {
  var header = List<u8>()
  header.put_be32(u32(width))
  header.put_be32(u32(height))
  header.extend([8, color_type, 0, 0, 0])

  // Each row starts with its filter, and 0 is none.
  var rows = List<u8>()
  for row in pixels.chunks(pixels.size / height) {
    rows.push(0)
    rows.extend(row)
  }

  var file: List<u8> = [0x89, 'P', 'N', 'G', '\r', '\n', 0x1a, '\n']
  add_chunk(edit file, "IHDR", header)
  add_chunk(edit file, "IDAT", stored_zlib(rows))
  add_chunk(edit file, "IEND", [])
  file
}

fn add_chunk(edit file: List<u8>, kind: [u8], contents: [u8]) {
  file.put_be32(u32(contents.size))
  file.extend(kind)
  file.extend(contents)
  file.put_be32(crc.crc32(crc.crc32(0, kind), contents))
}

fn stored_zlib(bytes: [u8]) -> List<u8> {
  var out: List<u8> = [0x78, 0x01]
  for block in bytes.chunks(65_535) {
    out.push(0)
    out.put_le16(u16(block.size))
    out.put_le16(~u16(block.size))
    out.extend(block)
  }

  out.extend([1, 0, 0, 0xff, 0xff])  // An empty block ends the stream.
  out.put_be32(adler32(bytes))
  out
}

fn adler32(bytes: [u8]) -> u32 {
  var low: u32 = 1, high: u32 = 0
  for byte in bytes {
    low = (low + byte) % 65_521
    high = (high + low) % 65_521
  }

  (high << 16) | low
}

expect adler32("Wikipedia") == 0x11e6_0398
