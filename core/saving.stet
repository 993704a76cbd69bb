// Writes a listing as one line of text. README.md describes its form.

import ./listing { Listing }
import ./natural { Natural }
import ./seal

const opening = "giant1["

pub fn text(listing: Listing) -> Text {
  var out: Text = opening
  for part in listing.parts {
    for at, length in part {
      if at > 0 { out.push(',') }
      write_natural(edit out, length)
    }

    out.push(';')
  }

  for at, n in listing.numbers {
    if at > 0 { out.push(',') }
    if n.is_negative { out.push('-') }
    write_natural(edit out, n.magnitude)
  }

  out.push('=')
  seal.add(edit out)
  out
}

fn write_natural(edit out: Text, n: Natural) {
  if n.is_word() { out.add("{n.bits}") } else { out.add("#{n.slot()}") }
}
