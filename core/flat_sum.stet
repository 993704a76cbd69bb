// The inner loop of sums and differences, for flat numbers: those whose bit positions all fit in an
// Int. It does what sum.stet does, but in machine arithmetic and almost without branches.

import ./column { Operation, column }
import ./contents { Drafted }
import ./natural { Natural, word }
import ./runs { Runs }
import ./spelling { lengths_of, spelled, width_of }
import ./store { Store }

// This leaves room for a carry out of the top, and for `never_ends` above that.
const max_width = 1 << 62
const never_ends = Int.max_value()

pub fn is_flat(store: Store, n: Natural) -> Bool {
  claim if store.holds(n) { result == (width_of(store.value(n)) <= max_width) }

  store.width(n).bits <= max_width
}

// Both are flat, and there's room for as many runs as their sum or difference could have.
pub spec fn has_room(a: Int, b: Int, room: Int) -> Bool {
  max(width_of(a), width_of(b)) <= max_width and room >= most_runs(a, b)
}

spec fn most_runs(a: Int, b: Int) -> Int { 2 * (lengths_of(a).size + lengths_of(b).size + 1) }

// An operand, with the digit of its current run and the position where that ends.
type Operand { runs: Runs, digit: Bool = false, end: Int = 0 }

spec fn Operand.is_in(self, store: Store) -> Bool {
  @runs.is_in(store)
    and width_of(@runs.number.value) <= max_width
    and if @end == never_ends {
      @runs.remaining() == 0 and not @digit
    } else {
      @end == @runs.done().width
    }
}

// The value of its bits below a position in its current run.
spec fn Operand.below(self, position: Int) -> Int {
  @runs.done().value - if @digit { pow2(@end) - pow2(position) } else { 0 }
}

spec fn Operand.ends_left(self) -> Int { @runs.remaining() + Int(@end != never_ends) }

inline fn Operand.advance(edit self, store: Store) {
  proved require @is_in(store)
  claim @is_in(store) and @runs.number == old @runs.number
  claim @below(old @end) == (old self).below(old @end)
  claim if old @end == never_ends {
    @end == never_ends
  } else {
    @end > old @end and @ends_left() < (old self).ends_left()
  }

  @digit = @runs.next_is_ones()
  @end = if @runs.remaining() > 0 { @end + Int(@runs.next(store).bits) } else { never_ends }
}

// The result is known below `position`. Its highest run so far is of `digit`, from `run_start`.
type Sweep {
  operation: Operation,
  a: Operand,
  b: Operand,
  position: Int = 0,
  carry: Bool = false,
  digit: Bool,
  run_start: Int = 0,
  ended: ProofOnly<Drafted> = proof_only(Drafted {}),  // The runs below `run_start`.
}

// The value of the result's bits, if its highest run so far goes up to `top`.
spec fn Sweep.below(self, top: Int) -> Int {
  spelled(@ended.lengths, not @digit).value + if @digit { pow2(top) - pow2(@run_start) } else { 0 }
}

spec fn Sweep.has_its_start(self) -> Bool {
  spelled(@ended.lengths, not @digit).width == @run_start and 0 <= @run_start
}

// The result so far and its carry are the sum or difference of the operands' bits so far.
spec fn Sweep.is_right(self, store: Store) -> Bool {
  carried = if @carry { pow2(@position) } else { 0 }
  is_starting =
    @position == 0 and @run_start == 0 and not @carry and @digit == (@a.digit != @b.digit)
  @a.is_in(store)
    and @b.is_in(store)
    and @has_its_start()
    and (@run_start < @position or is_starting)
    and (if @position == never_ends {
      min(@a.end, @b.end) == never_ends and @digit == @carry
    } else {
      @position < min(@a.end, @b.end) and @position <= max_width
    })
    and @operation.of(@below(@position), carried)
      == @operation.of(@a.below(@position), @b.below(@position))
}

spec fn Sweep.answer(self) -> Int { @operation.of(@a.runs.number.value, @b.runs.number.value) }

// A limit on the result's runs. Each stretch that's left ends at most two.
spec fn Sweep.max_runs(self) -> Int {
  @ended.lengths.size + 2 * (@a.ends_left() + @b.ends_left() + Int(@position != never_ends))
}

// The runs that have ended since `earlier` are at the start of the batch.
spec fn Sweep.has_batch(self, earlier: [Int], batch: [Natural], count: Int) -> Bool {
  0 <= count <= batch.size
    and @ended.lengths.size == earlier.size + count
    and (every at, length in earlier { @ended.lengths[at] == length })
    and every at in 0..count {
      0 < batch[at].bits <= never_ends and @ended.lengths[earlier.size + at] == batch[at].bits
    }
}

const batch_size = 64

pub fn carry_across(edit store: Store, operation: Operation, a: Natural, b: Natural) -> Natural {
  spec x = (old store).value(a)
  spec y = (old store).value(b)
  spec max_runs = most_runs(x, y)

  require is_flat(store, a), is_flat(store, b)
  proved require x >= 0 and y >= 0
  claim store.follows(old store, succeeds)
  claim if succeeds {
    store.holds(result) and store.value(result) == operation.of(x, y)
  }

  claim if (old store).room() >= max_runs { succeeds }

  from = store.drafts.size
  var sweep = Sweep(store, operation, a, b), batch = [word(0); batch_size]
  while not sweep.is_done() {
    // The result so far is right, and its runs are the newest draft.
    invariant sweep.is_right(store) and sweep.answer() == operation.of(x, y)
    invariant store.drafted.lengths == old store.drafted.lengths + sweep.ended.lengths
    invariant sweep.max_runs() <= max_runs

    count = sweep.fill(store, edit batch)
    store.push_all(batch[..count])
  }

  // The last stretch was the endless zeros above both operands, which ended the last run of ones.
  if sweep.carry { panic("a greater number was subtracted from a lesser") }
  prove store.drafted.lengths[from..] == sweep.ended.lengths
  store.finish(from, word(u64(sweep.run_start)))
}

fn Sweep.new(store: Store, operation: Operation, x: Natural, y: Natural) -> Sweep {
  proved require store.holds(x) and store.holds(y) and is_flat(store, x) and is_flat(store, y)
  claim result.is_right(store) and result.ended.lengths.is_empty()
  claim result.answer() == operation.of(store.value(x), store.value(y))
  claim result.max_runs() <= most_runs(store.value(x), store.value(y))

  var a = Operand { runs: Runs(store, x) }, b = Operand { runs: Runs(store, y) }
  a.advance(store)
  b.advance(store)
  Sweep { operation, a, b, digit: a.digit != b.digit }
}

fn Sweep.is_done(self) -> Bool { @position == never_ends }

// Works out some more of the result's runs, and returns how many.
inline fn Sweep.fill(edit self, store: Store, edit batch: [Natural; batch_size]) -> Size {
  proved require @is_right(store)
  claim @is_right(store) and @answer() == (old self).answer()
  claim @has_batch(old @ended.lengths, batch, result) and @max_runs() <= (old self).max_runs()

  var count = 0
  while count <= batch_size - 2 and not @is_done() {
    @cross_stretch(store, edit batch, edit count, proof_only(old @ended))
  }

  count
}

// Goes up to where the next of the operands' runs ends.
inline fn Sweep.cross_stretch(
  edit self,
  store: Store,
  edit batch: [Natural; batch_size],
  edit count: Int,
  earlier: ProofOnly<Drafted>,
) {
  proved require @is_right(store) and not @is_done() and @has_batch(earlier.lengths, batch, count)
  claim @is_right(store) and @answer() == (old self).answer()
  claim @has_batch(earlier.lengths, batch, count) and @max_runs() <= (old self).max_runs()

  end = min(@a.end, @b.end)
  first = column(@operation, @a.digit, @b.digit, @carry)
  later = column(@operation, @a.digit, @b.digit, first.carry)
  @end_run_if(first.digit != @digit, @position, edit batch, edit count, earlier)
  changes_again = (later.digit != first.digit) & (@position + 1 < end)
  @end_run_if(changes_again, @position + 1, edit batch, edit count, earlier)
  @carry = later.carry
  @position = end
  if @a.end == end { @a.advance(store) }
  if @b.end == end { @b.advance(store) }
}

// Whether a run ends can't be predicted, so its length is always written, and only sometimes kept.
inline fn Sweep.end_run_if(
  edit self,
  ends: Bool,
  at: Int,
  edit batch: [Natural; batch_size],
  edit count: Int,
  earlier: ProofOnly<Drafted>,
) {
  proved require @has_its_start() and (@run_start < at or not ends)
  claim @has_its_start() and @below(at) == (old self).below(at)
  claim @digit == (old @digit != ends) and @run_start == if ends { at } else { old @run_start }
  claim @ended.lengths.size <= old @ended.lengths.size + 1
  claim if (old self).has_batch(earlier.lengths, old batch, old count) {
    @has_batch(earlier.lengths, batch, count)
  }

  length = at - @run_start
  batch[count] = Natural { bits: u64(length) }
  count += Int(ends)
  @run_start += length * Int(ends)
  @digit = @digit != ends
  @ended =
    proof_only(Drafted { lengths: if ends { @ended.lengths + [length] } else { @ended.lengths } })
}
