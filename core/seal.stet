// Ends a text with a checksum and a closing bracket, so that damage to it shows.

import crc

const digit_count = 8
const hex_digits = "0123456789abcdef"

// The contents mustn't have a closing bracket of their own.
pub fn add(edit text: Text) {
  checksum = crc.crc32(0, text)
  for at in 0..digit_count { text.push(digit(checksum, at)) }
  text.push(']')
}

// Digits are numbered from the highest.
fn digit(checksum: u32, at: Int) -> u8 { hex_digits[Int((checksum >> (28 - 4 * at)) & 15)] }
