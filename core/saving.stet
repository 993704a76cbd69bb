// Writes a listing as one line of text, and reads it back. README.md describes its form.

import ./listing { Listing }
import ./natural { Natural, in_slot, max_word, word, zero }
import ./seal
import ./signed { Signed }

// A text isn't one that was saved, or has been cut short or changed since.
pub data Damaged {}

Damaged is Shown {
  fn text(self) -> Text { "the saved text is damaged" }
}

pub fn text(listing: Listing) -> Text {
  claim seal.is_sealed(result.bytes)

  var out = ""
  for part in listing.parts {
    for at, length in part {
      if at > 0 { out.push(',') }
      write_natural(edit out, length)
    }

    out.push(';')
  }

  for at, n in listing.numbers {
    if at > 0 { out.push(',') }
    if n.is_negative { out.push('-') }
    write_natural(edit out, n.magnitude)
  }

  seal.around(out)
}

fn write_natural(edit out: Text, n: Natural) {
  if n.is_word() { out.add("{n.bits}") } else { out.add("#{n.slot()}") }
}

// A right checksum doesn't show that the text was saved, since anyone can work one out.
pub fn parse(saved: Str) -> Listing {
  var rest = seal.contents(saved) else fail Damaged {}
  var listing = Listing {}
  while rest.find(';') is some(end) {
    listing.parts.push(parse_part(rest[..end], listing.parts.size))
    rest = rest[end + 1..]
  }

  if rest.is_empty() { return listing }
  for item in rest.split(',') {
    magnitude = parse_natural(item.strip_prefix("-") else item, listing.parts.size)
    listing.numbers.push(Signed { is_negative: item.starts_with("-"), magnitude })
  }

  listing
}

fn parse_part(items: [u8], part_count: Size) -> List<Natural> {
  var lengths = List<Natural>()
  for item in items.split(',') {
    length = parse_natural(item, part_count)
    if length == zero { fail Damaged {} }
    lengths.push(length)
  }

  lengths
}

fn parse_natural(item: [u8], part_count: Size) -> Natural {
  if item.strip_prefix("#") is some(digits) {
    if digits.to_u64() is some(place) and place < part_count { return in_slot(Int(place)) }
  } else if item.to_u64() is some(bits) and bits <= max_word {
    return word(bits)
  }

  fail Damaged {}
}
