// Puts a text between brackets, with a checksum, so that damage to it shows.

import crc

const opening = "giant1["
const digit_count = 8
const hex_digits = "0123456789abcdef"

// The contents mustn't have a closing bracket of their own.
pub fn around(contents: Str) -> Text {
  var text = "{opening}{contents}="
  checksum = crc.crc32(0, text)
  for at in 0..digit_count { text.push(digit(checksum, at)) }
  text.push(']')
  text
}

// Returns none if the seal is broken.
pub fn contents(text: [u8]) -> [u8]? {
  end = text.size - digit_count - 1
  if end < 0 or text.find(']') != text.size - 1 { return none }

  checksum = crc.crc32(0, text[..end])
  for at in 0..digit_count {
    if text[end + at] != digit(checksum, at) { return none }
  }

  (try text[..end].strip_prefix(opening)).strip_suffix("=")
}

// Digits are numbered from the highest.
fn digit(checksum: u32, at: Int) -> u8 { hex_digits[Int((checksum >> (28 - 4 * at)) & 15)] }
