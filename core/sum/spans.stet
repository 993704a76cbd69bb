// Arithmetic on the lengths of runs.

part of sum

// A length of `base + offset`. When a huge run meets many short ones, only the offset changes, so
// no new number is made for each of them. A word has no offset.
data Span { base: Natural, offset: Int = 0 }

// A stored base is over twice this, so its span is longer than any short one, whatever its offset.
const max_offset = 1 << 61

const no_span = Span { base: zero }
const one_bit = Span { base: one }

spec fn Span.value(self, store: Store) -> Int { store.value(@base) + @offset }

spec fn Span.is_in(self, store: Store) -> Bool {
  store.holds(@base)
    and -max_offset <= @offset <= max_offset
    and (@offset == 0 or not @base.is_word())
}

spec fn Span.measures(self, store: Store, length: Int) -> Bool {
  @is_in(store) and @value(store) == length
}

// A short length can be kept in an offset. Any other is called huge, even if it's a plain word.
fn is_short(length: Natural) -> Bool { length.bits <= max_offset }

fn Span.is_short(self) -> Bool { is_short(@base) }

fn node_count(store: Store, n: Natural) -> Size {
  if n.is_word() { 0 } else { store.runs_of(n).size }
}

// Returns about how many nodes a sum with this span has to copy, for its runs and for its width.
fn Span.weight(self, store: Store) -> Int {
  node_count(store, @base) + node_count(store, store.width(@base))
}

// Weights are rough, so spans count as about as heavy until one has this many times the nodes.
const heavy_ratio = 2

// So few nodes are cheap to copy, however light the other span is.
const negligible_nodes = 8

// Says whether it would be a waste to copy `heavy` nodes for the sake of `light` ones.
fn outweighs(heavy: Int, light: Int) -> Bool { heavy > heavy_ratio * light + negligible_nodes }

inline fn Adder.is_shorter(edit self, edit store: Store, a: Span, b: Span) -> Bool {
  proved require @is_right(store.values) and a.is_in(store) and b.is_in(store)
  claim @is_right(store.values) and store.follows(old store, succeeds)
  claim if succeeds { result == (a.value(store) < b.value(store)) }

  if a.is_short() or b.is_short() { return a.base.bits < b.base.bits }
  if a.base == b.base { return a.offset < b.offset }

  a_length = @settle(edit store, a)
  b_length = @settle(edit store, b)
  @is_less(edit store, a_length, b_length)
}

inline fn Adder.combine(
  edit self,
  edit store: Store,
  operation: Operation,
  a: Span,
  b: Span,
) -> Span {
  proved require @is_right(store.values) and a.is_in(store) and b.is_in(store)
  claim @is_right(store.values) and store.follows(old store, succeeds)
  claim if succeeds {
    result.measures(store, operation.of(a.value(store), b.value(store)))
  }

  moved = match operation {
    :add if a.is_short() => b.moved_by(Int(a.base.bits))
    :add if b.is_short() => a.moved_by(Int(b.base.bits))
    :subtract if a.base == b.base => some(Span { base: word(u64(a.offset - b.offset)) })
    :subtract if b.is_short() => a.moved_by(-Int(b.base.bits))
    else => none
  }

  if moved is some(span) { return span }
  problem = Problem { operation, a: @settle(edit store, a), b: @settle(edit store, b) }
  Span { base: @answer(edit store, problem) }
}

// Returns none if the change can't be kept in the offset.
fn Span.moved_by(self, change: Int) -> Span? {
  offset = @offset + change
  if @base.is_word() or offset.abs() > max_offset { none } else { Span { base: @base, offset } }
}

// Returns a span's length as one number.
inline fn Adder.settle(edit self, edit store: Store, span: Span) -> Natural {
  proved require @is_right(store.values) and span.is_in(store)
  claim @is_right(store.values) and store.follows(old store, succeeds)
  claim if succeeds { store.value(result) == span.value(store) }

  if span.offset == 0 { return span.base }

  operation: Operation = if span.offset > 0 { :add } else { :subtract }
  @answer(edit store, Problem { operation, a: span.base, b: word(u64(span.offset.abs())) })
}
