// The words in which failures are shown.

import giant { Pool }

fn message<E: Shown>(call: fn(edit Pool) fails E) -> Text {
  var pool = Pool(max_nodes: 1_000_000)
  call(edit pool) catch failure { return "{failure}" }
  panic("the call didn't fail")
}

test "a failure says what went wrong, and where" {
  expect message((edit pool) => _ = pool.read("1+")) == "the expression is malformed at byte 2"
  expect message((edit pool) => _ = pool.read("2^(0-1)"))
    == "the ^ at byte 1 has a negative exponent"
  expect message((edit pool) => _ = pool.load("giant1[")) == "the saved text is damaged"
  expect message((edit pool) => _ = pool.text(pool.read("2^2^100"), max_size: 6))
    == "the number is too long to print (max_size: 6)"
}
