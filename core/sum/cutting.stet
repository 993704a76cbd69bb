// Finds how many runs of a number fit in a huge length, without taking them off it one at a time.

part of sum

// Takes as many of a stored number's lowest runs off `bits` as fit. Returns their count, and the
// bits that are left.
pub fn runs_within(edit store: Store, n: Natural, bits: Natural) -> (Size, Natural) {
  spec value = (old store).value(n)

  proved require value >= 0 and store.holds(bits)
  claim store.follows(old store, succeeds)
  claim if succeeds {
    store.holds(result.1)
      and store.value(result.1) == store.value(bits) - low_runs(value, result.0).width
  }

  var adder = Adder(), left = Span { base: bits }
  outermost(() => {
    edge = adder.cut_runs(edit store, n, 0, edit left)
    (edge, adder.settle(edit store, left))
  })
}

// One of a stored number's edges.
data Edge { number: Natural, at: Size }

// Does what `cut_runs` does, for a length that's known to end at `end`. If that's above the top of
// `n`, all its runs fit, and none of them has to be added up.
fn Adder.cut_runs_below(
  edit self,
  edit store: Store,
  end: Edge,
  n: Natural,
  from: Size,
  edit left: Span,
) -> Size {
  spec value = (old store).value(n)
  spec goal = position_of((old store).value(end.number), end.at)

  proved require @is_right(store.values) and value >= 0 and from <= lengths_of(value).size
  proved require store.holds(end.number) and end.at <= lengths_of(store.value(end.number)).size
  proved require left.measures(store, goal - position_of(value, from))
  claim @is_right(store.values) and store.follows(old store, succeeds)
  claim if succeeds {
    from <= result and left.measures(store, goal - position_of(value, result))
  }

  top = Span { base: store.width(n) }
  if is_worth_finding(store, end, store.runs_of(n)[from..])
      and @is_less(edit store, top.base, store.width(end.number)) {
    position = @position(edit store, end.number, end.at)
    if not @is_shorter(edit store, position, top) {
      proof no_runs_or_all(value)
      left = @combine(edit store, :subtract, position, top)
      return store.runs_of(n).size
    }
  }

  @cut_runs(edit store, n, from, edit left)
}

// Finding an edge can take a step for each of its number's runs, so only the highest few are tried.
const max_runs_above = 12

// Says whether an edge's position is far quicker to find than the total of `lengths`.
fn is_worth_finding(store: Store, edge: Edge, lengths: [Natural]) -> Bool {
  run_count = store.runs_of(edge.number).size
  if run_count - edge.at > max_runs_above { return false }

  var huge_runs = 0
  for length in lengths {
    huge_runs += Int(not is_short(length))
    if huge_runs > steps_per_run * run_count { return true }
  }

  false
}

// Where runs differ greatly in length, this many cuts are usually enough.
const patience = 6

// Takes as many of a stored number's runs off `left` as fit, from edge `from` up. Returns the edge
// that it reached. Each cut copies `left`, so it takes all the slight runs that come next, and
// after a few cuts the rest are found by a search.
fn Adder.cut_runs(edit self, edit store: Store, n: Natural, from: Size, edit left: Span) -> Size {
  spec value = (old store).value(n)
  spec goal = position_of(value, from) + (old left).value(old store)

  proved require @is_right(store.values) and left.is_in(store)
  proved require value >= 0 and from <= lengths_of(value).size
  claim @is_right(store.values) and store.follows(old store, succeeds)
  claim if succeeds {
    from <= result and left.measures(store, goal - position_of(value, result))
  }

  var edge = from
  for _ in 0..patience {
    invariant @is_right(store.values) and store.follows(old store, true)
    invariant from <= edge <= lengths_of(value).size

    // What's left still ends at the same position.
    invariant left.measures(store, goal - position_of(value, edge))

    if edge == store.runs_of(n).size { return edge }
    if @is_shorter(edit store, left, run_at(store, n, edge)) { return edge }

    guess = max(@skip_slight(edit store, n, edge, left.base), edge + 1)
    (start, end) = @bounds(edit store, n, edge, guess)
    limit = @combine(edit store, :add, start, left)
    if @is_shorter(edit store, limit, end) { break }
    left = @combine(edit store, :subtract, limit, end)
    edge = guess
  }

  limit = Span { base: @settle(edit store, left) }
  (reached, taken) = @search(edit store, n, edge, limit)
  left = @combine(edit store, :subtract, limit, taken)
  reached
}

// Returns the highest edge that's within `limit` of edge `from`, and how far that is. The stride
// doubles until it goes too far, and is then halved.
fn Adder.search(edit self, edit store: Store, n: Natural, from: Size, limit: Span) -> (Size, Span) {
  spec value = (old store).value(n)

  proved require @is_right(store.values) and limit.is_in(store) and value >= 0
  claim @is_right(store.values) and store.follows(old store, succeeds)
  claim if succeeds {
    from <= result.0
      and result.1.measures(store, position_of(value, result.0) - position_of(value, from))
  }

  var edge = from, taken = no_span, highest = store.runs_of(n).size, stride = 1
  while edge < highest {
    invariant @is_right(store.values) and store.follows(old store, true)
    invariant from <= edge and stride > 0

    // `taken` is the length of the runs that are known to fit.
    invariant taken.measures(store, position_of(value, edge) - position_of(value, from))

    while stride > highest - edge { stride /= 2 }
    length = @distance(edit store, n, edge, edge + stride)
    total = @combine(edit store, :add, taken, length)
    if @is_shorter(edit store, limit, total) {
      highest = edge + stride - 1
    } else {
      taken = total
      edge += stride
      stride *= 2
    }
  }

  (edge, taken)
}

// Returns the edge where the runs that are slight beside `length` end. It only compares, since each
// wrong guess at a position could make new numbers at every level.
fn Adder.skip_slight(
  edit self,
  edit store: Store,
  n: Natural,
  from: Size,
  length: Natural,
) -> Size {
  spec run_count = lengths_of((old store).value(n)).size

  proved require @is_right(store.values) and store.holds(n) and store.holds(length)
  proved require from <= run_count
  claim @is_right(store.values) and store.follows(old store, succeeds)
  claim if succeeds { result <= run_count }

  if @is_less(edit store, store.width(n), length) { return store.runs_of(n).size }

  for edge in from..store.runs_of(n).size {
    if not @is_slight(edit store, run_at(store, n, edge).base, length) { return edge }
  }

  store.runs_of(n).size
}

// A slight length is narrower by at least this many bits.
const slight_bits = 24

// Guesses whether `part` is slight beside `whole`, from their widths, without subtracting them.
fn Adder.is_slight(edit self, edit store: Store, part: Natural, whole: Natural) -> Bool {
  proved require @is_right(store.values) and store.holds(part) and store.holds(whole)
  claim @is_right(store.values) and store.follows(old store, succeeds)

  narrow = store.width(part)
  wide = store.width(whole)
  not seem_close(store, narrow, wide) and @is_less(edit store, narrow, wide)
}

// Guesses whether `wide` is from 0 to under `slight_bits` more than `narrow`. Subtracting their
// lowest 64 bits, with wrapping, gives the difference exactly if it's that small, even across a
// borrow. Stored numbers that are far apart can look close that way, so their widths must match
// too.
fn seem_close(store: Store, narrow: Natural, wide: Natural) -> Bool {
  (wide.is_word() or store.width(narrow) == store.width(wide))
    and lowest_limb(store, wide) -% lowest_limb(store, narrow) < slight_bits
}

// Returns a number's lowest 64 bits.
fn lowest_limb(store: Store, n: Natural) -> u64 {
  if n.is_word() { return n.bits }

  lengths = store.runs_of(n)
  var limb = if lengths.size % 2 == 1 { u64.max_value() } else { 0 }, position: u64 = 0
  for length in lengths {
    if length.bits >= 64 - position { break }
    position += length.bits
    limb ^= u64.max_value() <<% position
  }

  limb
}
