// Adds up many lengths of one stored number, in an order that keeps the partial totals small.
//
// A number's edges are where its runs meet. They're counted from 0 at the bottom, and an edge's
// position is the total length of the runs below it.

part of sum

spec fn position_of(n: Int, edge: Int) -> Int { low_runs(n, edge).width }

fn run_at(store: Store, n: Natural, at: Size) -> Span {
  spec value = store.value(n)

  proved require value >= 0
  claim result.measures(store, position_of(value, at + 1) - position_of(value, at))

  length = store.runs_of(n)[at]
  proof one_more_run(value, at)
  Span { base: length }
}

// The runs of a stored number, in the order in which they're added up, as far as edge `last`.
data Route { number: Natural, is_upward: Bool, last: Size }

spec fn Route.distance(self, store: Store, from: Int, to: Int) -> Int {
  rise = position_of(store.value(@number), to) - position_of(store.value(@number), from)
  if @is_upward { rise } else { -rise }
}

// The total length of some runs on a route, which end at `edge`. `nodes` counts those of the huge
// lengths that went into it.
data Leg { edge: Size, length: Span = no_span, nodes: Size = 0 }

// A running total would be copied once for every run, so legs are paired off as in a binary
// counter. But where each length is made from those before it, the running totals are the numbers
// that it was made from, and other totals would need new numbers at every level. Such a length is
// greater than the total so far and about as heavy, so it's added at once.
fn Adder.should_join(edit self, edit store: Store, earlier: Leg, later: Leg) -> Bool {
  proved require @is_right(store.values)
  proved require earlier.length.is_in(store) and later.length.is_in(store)
  claim @is_right(store.values) and store.follows(old store, succeeds)

  if earlier.nodes < 2 * later.nodes { return true }
  not outweighs(earlier.length.weight(store), later.length.weight(store))
    and @is_less(edit store, earlier.length.base, later.length.base)
}

// Adds up runs from edge `from`, until the route ends or they should be joined to `earlier`.
// allow(may-not-terminate): a leg only waits for one that has at most half of its nodes.
fn Adder.leg(edit self, edit store: Store, route: Route, from: Size, earlier: Leg?) -> Leg {
  proved require @is_right(store.values) and store.holds(route.number)
  proved require if earlier is some(before) { before.length.is_in(store) }
  claim @is_right(store.values) and store.follows(old store, succeeds)
  claim if succeeds {
    result.length.measures(store, route.distance(old store, from, result.edge))
  }

  claim if succeeds and earlier is none { result.edge == route.last }

  var leg = @first_leg(edit store, route, from)
  while leg.edge != route.last {
    invariant @is_right(store.values) and store.follows(old store, true)

    if earlier is some(before) and @should_join(edit store, before, leg) { break }
    next = @leg(edit store, route, leg.edge, leg)
    leg = Leg {
      edge: next.edge,
      length: @combine(edit store, :add, leg.length, next.length),
      nodes: leg.nodes + next.nodes,
    }
  }

  leg
}

// Adds up one huge run, and the short ones on each side of it.
fn Adder.first_leg(edit self, edit store: Store, route: Route, from: Size) -> Leg {
  proved require @is_right(store.values) and store.holds(route.number)
  claim @is_right(store.values) and store.follows(old store, succeeds)
  claim if succeeds {
    result.length.measures(store, route.distance(old store, from, result.edge))
  }

  var leg = Leg { edge: from }
  while leg.edge != route.last {
    at = if route.is_upward { leg.edge } else { leg.edge - 1 }
    length = run_at(store, route.number, at)
    if leg.nodes > 0 and not length.is_short() { break }
    leg = Leg {
      edge: at + Int(route.is_upward),
      length: @combine(edit store, :add, leg.length, length),
      nodes: leg.nodes + max(node_count(store, length.base), Int(not length.is_short())),
    }
  }

  leg
}

// Returns the total length of the runs between two edges, which may be in either order.
fn Adder.distance(edit self, edit store: Store, n: Natural, from: Size, to: Size) -> Span {
  spec value = (old store).value(n)

  proved require @is_right(store.values) and value >= 0
  claim @is_right(store.values) and store.follows(old store, succeeds)
  claim if succeeds {
    result.measures(store, position_of(value, max(from, to)) - position_of(value, min(from, to)))
  }

  @leg(edit store, Route { number: n, is_upward: from <= to, last: to }, from, none).length
}

// Working down from the width makes more new numbers for each run than working up from 0 does. So
// the runs are cut into this many parts, and that's only done for an edge in the highest.
const parts_of_runs = 8

fn is_in_highest_part(edge: Size, run_count: Size) -> Bool {
  run_count - edge < run_count / parts_of_runs
}

// Returns an edge's position.
fn Adder.position(edit self, edit store: Store, n: Natural, edge: Size) -> Span {
  spec value = (old store).value(n)

  proved require @is_right(store.values) and value >= 0 and edge <= lengths_of(value).size
  claim @is_right(store.values) and store.follows(old store, succeeds)
  claim if succeeds { result.measures(store, position_of(value, edge)) }

  var above = store.runs_of(n).size, position = Span { base: store.width(n) }
  proof no_runs_or_all(value)
  if not is_in_highest_part(edge, above) { return @distance(edit store, n, 0, edge) }

  // A run that's most of a position leaves a simpler one, so such runs come off one at a time.
  while store.runs_of(n)[edge..above].find_last_where(run => not is_short(run)) is some(found) {
    invariant @is_right(store.values) and store.follows(old store, true)
    invariant edge <= above and position.measures(store, position_of(value, above))

    huge = run_at(store, n, edge + found)
    if outweighs(position.weight(store), huge.weight(store)) { break }
    if @is_slight(edit store, huge.base, position.base) { break }
    length = @distance(edit store, n, above, edge + found)
    position = @combine(edit store, :subtract, position, length)
    above = edge + found
    if @is_less(edit store, length.base, position.base) { break }
  }

  rest = @distance(edit store, n, above, edge)
  @combine(edit store, :subtract, position, rest)
}

// Returns how many runs lie between an edge and the nearer end.
fn steps_to(store: Store, n: Natural, edge: Size) -> Int { min(edge, store.runs_of(n).size - edge) }

// Fewer huge runs than this are quicker to add up than to find by their positions.
const few_runs = 4

// Adding a huge run makes a new number, where a step toward a position is often short or already
// known.
const steps_per_run = 16

// Returns where some runs start and end. Those are their positions if they're worth finding, since
// sums have those in common. Otherwise they're measured from the start.
fn Adder.bounds(edit self, edit store: Store, n: Natural, from: Size, to: Size) -> (Span, Span) {
  spec value = (old store).value(n)

  proved require @is_right(store.values) and value >= 0 and from <= to <= lengths_of(value).size
  claim @is_right(store.values) and store.follows(old store, succeeds)
  claim if succeeds {
    are_apart(store, result.0, result.1, position_of(value, to) - position_of(value, from))
  }

  huge_runs = store.runs_of(n)[from..to].count(run => not is_short(run))
  if huge_runs < few_runs or huge_runs <= steps_to(store, n, from) / steps_per_run {
    return (no_span, @distance(edit store, n, from, to))
  }

  start = @position(edit store, n, from)
  (start, @position(edit store, n, to))
}

spec fn are_apart(store: Store, start: Span, end: Span, distance: Int) -> Bool {
  start.is_in(store) and end.measures(store, start.value(store) + distance)
}
