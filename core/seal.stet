// Puts a text between brackets, with a checksum, so that damage to it shows.

import crc
import ./syntax { white_space }

const opening = "giant1["
const digit_count = 8
const hex_digits = "0123456789abcdef"

// It has its opening, a right checksum, and just one closing bracket, which is at its end.
pub spec fn is_sealed(text: [u8]) -> Bool {
  end = text.size - digit_count - 1
  end >= opening.size
    and text[..opening.size] == opening.bytes
    and (every at, byte in text { (byte == ']') == (at == text.size - 1) })
    and every at in 0..digit_count { text[end + at] == digit(crc.crc32_of(0, text[..end]), at) }
}

// The same, once the white space around it is taken off.
pub spec fn is_intact(text: [u8]) -> Bool { is_sealed(text.trim_chars(white_space)) }

pub fn around(contents: Str) -> Text {
  proved require every byte in contents.bytes { byte != ']' }
  claim is_sealed(result.bytes)

  var text = "{opening}{contents}="
  checksum = crc.crc32(0, text)
  for at in 0..digit_count { text.push(digit(checksum, at)) }
  text.push(']')
  text
}

// Returns none if the seal is broken.
pub fn contents(padded: [u8]) -> [u8]? {
  claim result is none or is_intact(padded)

  text = padded.trim_chars(white_space)
  end = text.size - digit_count - 1
  if end < 0 or text.find(']') != text.size - 1 { return none }

  checksum = crc.crc32(0, text[..end])
  for at in 0..digit_count {
    if text[end + at] != digit(checksum, at) { return none }
  }

  (try text[..end].strip_prefix(opening)).strip_suffix("=")
}

// Digits are numbered from the highest.
fn digit(checksum: u32, at: Int) -> u8 { hex_digits[Int((checksum >> (28 - 4 * at)) & 15)] }

pub proof fn changing_breaks_it(text: [u8], at: Int, byte: u8) {
  spec changed = text.with_item_at(at, byte)
  spec end = text.size - digit_count - 1

  require is_sealed(text), 0 <= at < text.size, byte != text[at]

  claim not is_intact(changed)

  // Either the checksum changes and its digits don't, or it's the other way round.
  if at < end {
    crc.crc32_shows_change(0, text[..end], at, byte)
    prove changed[..end] == text[..end].with_item_at(at, byte)
    digits_give_the_checksum(crc.crc32_of(0, text[..end]), crc.crc32_of(0, changed[..end]))
  } else {
    prove changed[..end] == text[..end]
  }
}

proof fn digits_give_the_checksum(a: u32, b: u32) {
  claim a == b or any at in 0..digit_count { digit(a, at) != digit(b, at) }
}
