// The inner loop of sums and differences, for flat numbers: those whose bit positions all fit in an
// Int. It does what sum.stet does, but in machine arithmetic and almost without branches.

import ./column { Operation, column }
import ./natural { Natural, word }
import ./runs { Runs }
import ./store { Store }

// This leaves room for a carry out of the top, and for `never_ends` above that.
const max_width = 1 << 62
const never_ends = Int.max_value()

pub fn is_flat(store: Store, n: Natural) -> Bool { store.width(n).bits <= max_width }

// An operand, with the digit of its current run and the position where that ends.
type Operand { runs: Runs, digit: Bool = false, end: Int = 0 }

inline fn Operand.advance(edit self, store: Store) {
  @digit = @runs.next_is_ones()
  @end = if @runs.remaining() > 0 { @end + Int(@runs.next(store).bits) } else { never_ends }
}

// The result is known below `position`. Its highest run so far is of `digit`, from `run_start`.
type Sweep {
  operation: Operation,
  a: Operand,
  b: Operand,
  position: Int = 0,
  carry: Bool = false,
  digit: Bool,
  run_start: Int = 0,
}

const batch_size = 64

pub fn carry_across(edit store: Store, operation: Operation, a: Natural, b: Natural) -> Natural {
  require is_flat(store, a), is_flat(store, b)

  from = store.drafts.size
  var sweep = Sweep(store, operation, a, b), batch = [word(0); batch_size]
  while not sweep.is_done() {
    count = sweep.fill(store, edit batch)
    store.push_all(batch[..count])
  }

  // The last stretch was the endless zeros above both operands, which ended the last run of ones.
  if sweep.carry { panic("a greater number was subtracted from a lesser") }
  store.finish(from, word(u64(sweep.run_start)))
}

fn Sweep.new(store: Store, operation: Operation, x: Natural, y: Natural) -> Sweep {
  var a = Operand { runs: Runs(store, x) }, b = Operand { runs: Runs(store, y) }
  a.advance(store)
  b.advance(store)
  Sweep { operation, a, b, digit: a.digit != b.digit }
}

fn Sweep.is_done(self) -> Bool { @position == never_ends }

// Works out some more of the result's runs, and returns how many.
inline fn Sweep.fill(edit self, store: Store, edit batch: [Natural; batch_size]) -> Size {
  var count = 0
  while count <= batch_size - 2 and not @is_done() {
    end = min(@a.end, @b.end)
    first = column(@operation, @a.digit, @b.digit, @carry)
    later = column(@operation, @a.digit, @b.digit, first.carry)
    @end_run_if(first.digit != @digit, @position, edit batch, edit count)
    @end_run_if(
      (later.digit != first.digit) & (@position + 1 < end),
      @position + 1,
      edit batch,
      edit count,
    )
    @carry = later.carry
    @position = end
    if @a.end == end { @a.advance(store) }
    if @b.end == end { @b.advance(store) }
  }

  count
}

// Whether a run ends can't be predicted, so its length is always written, and only sometimes kept.
inline fn Sweep.end_run_if(
  edit self,
  ends: Bool,
  at: Int,
  edit batch: [Natural; batch_size],
  edit count: Int,
) {
  length = at - @run_start
  batch[count] = Natural { bits: u64(length) }
  count += Int(ends)
  @run_start += length * Int(ends)
  @digit = @digit != ends
}
