// Reads back what the package prints, by the usual rules of precedence.

import big
import giant { Giant, Pool }
import scan

const digits = ascii_set("0123456789")

pub fn evaluate(edit pool: Pool, text: Str) -> Giant {
  var input = scan.new(text)
  value = read_sum(edit pool, edit input)
  input.expect_end()
  value
}

fn read_sum(edit pool: Pool, edit input: scan.Scanner) -> Giant {
  var total = giant.of(0), is_negative = input.eat("-")
  loop {
    var term = read_power(edit pool, edit input)
    if input.eat("*") { term = pool.mul(term, read_power(edit pool, edit input)) }
    total = if is_negative { pool.sub(total, term) } else { pool.add(total, term) }
    is_negative = input.eat(" - ")
    if not is_negative and not input.eat(" + ") { return total }
  }
}

fn read_power(edit pool: Pool, edit input: scan.Scanner) -> Giant {
  if input.eat("2^") { return pool.power_of_two(read_power(edit pool, edit input)) }
  if input.eat("(") {
    inner = read_sum(edit pool, edit input)
    input.expect_token(")")
    return inner
  }

  pool.from_big(
    big.Integer.parse_decimal(input.eat_while(digits)) else fail input.error("no digits")
  )
}
