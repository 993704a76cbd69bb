// Why a product's parts add up to the whole.

part of product

// Which of the multiplier's runs some blocks are. `first` is -1 for zeros that it lacks.
spec data Place { multiplier: Int, first: Int }

spec fn first_place(multiplier: Int) -> Place {
  Place { multiplier, first: -(lengths_of(multiplier).size % 2) }
}

spec fn Place.after(self, block_count: Int) -> Place {
  Place { ..self, first: @first + 2 * block_count }
}

fn place_after(place: ProofOnly<Place>, block_count: Int) -> ProofOnly<Place> {
  proof_only(place.after(block_count))
}

spec fn Place.below(self) -> Bits { low_runs(@multiplier, @first) }

spec fn Place.length(self, at: Int) -> Int { lengths_of(@multiplier).get(@first + at) else 0 }

spec fn Place.has(self, values: Values, blocks: [Block]) -> Bool {
  left = lengths_of(@multiplier).size - @first
  @first >= -1 and left % 2 == 0 and 2 * blocks.size <= left and @has_lengths(values, blocks)
}

spec fn Place.has_lengths(self, values: Values, blocks: [Block]) -> Bool {
  opaque

  every at, block in blocks {
    0 <= values.of(block.zeros)
      and values.of(block.zeros) == @length(2 * at)
      and 0 <= values.of(block.ones)
      and values.of(block.ones) == @length(2 * at + 1)
  }
}

proof fn halves_have_places(
  place: Place,
  values: Values,
  later: Values,
  blocks: [Block],
  half: Size,
) {
  require place.has(values, blocks), later.extends(values), half <= blocks.size
  claim place.has(later, blocks[..half]) and place.after(half).has(later, blocks[half..])
}

// `product` is `n` times the number that's spelled by the next `block_count` blocks.
spec fn Place.gives(self, block_count: Int, n: Int, product: Int) -> Bool {
  opaque

  product * pow2(@below().width) == n * (@after(block_count).below().value - @below().value)
}

spec fn Place.width(self, block_count: Int) -> Int {
  @after(block_count).below().width - @below().width
}

proof fn block_has_its_lengths(place: Place, values: Values, block: Block) {
  require place.has(values, [block])
  claim 0 <= place.length(0) and values.of(block.zeros) == place.length(0)
  claim 0 <= place.length(1) and values.of(block.ones) == place.length(1)
}

proof fn one_block(place: Place, n: Int) {
  spec left = lengths_of(place.multiplier).size - place.first

  require place.first >= -1, left >= 2, left % 2 == 0

  claim place.width(1) == place.length(0) + place.length(1)
  claim place.gives(1, n, (n * pow2(place.length(1)) - n) * pow2(place.length(0)))

  spelling.no_runs_or_all(place.multiplier)
  spelling.one_more_run(place.multiplier, place.first + 1)
  if place.first >= 0 {
    spelling.one_more_run(place.multiplier, place.first)
    spelling.low_runs_bounds(place.multiplier, place.first)
  }

  pow2_of_sum(place.below().width, place.length(0))
  pow2_of_sum(place.below().width + place.length(0), place.length(1))
}

proof fn halves_add_up(place: Place, half: Int, count: Int, n: Int, low: Int, high: Int) {
  require place.gives(half, n, low), place.after(half).gives(count - half, n, high)
  claim if place.width(half) >= 0 { place.gives(count, n, low + high * pow2(place.width(half))) }

  if 0 < place.first <= lengths_of(place.multiplier).size {
    spelling.low_runs_bounds(place.multiplier, place.first)
  }

  if place.width(half) >= 0 { pow2_of_sum(place.below().width, place.width(half)) }
}

// `n` times the next `count` blocks, worked out from their lengths alone.
spec fn Place.times(self, count: Int, n: Int) -> Int {
  decreases max(count, 0)

  if count <= 0 { return 0 }
  @times(count - 1, n) + @after(count - 1).times_first(n) * pow2(@width(count - 1))
}

spec fn Place.times_first(self, n: Int) -> Int { (n * pow2(@length(1)) - n) * pow2(@length(0)) }

proof fn halves_stay_level(
  place: Place,
  values: Values,
  blocks: [Block],
  half: Size,
  count: Size,
  n: Int,
) {
  spec upper = place.after(half)
  spec product = place.times(count, n)

  require place.has(values, blocks), count <= half <= blocks.size, blocks[..half] == blocks[half..]
  decreases count

  claim 0 <= place.width(count) and place.width(count) == upper.width(count)
  claim place.gives(count, n, product) and upper.gives(count, n, product)

  if count > 0 {
    lower = place.times(count - 1, n)
    last = place.after(count - 1)
    halves_stay_level(place, values, blocks, half, count - 1, n)
    prove blocks[..half][count - 1] == blocks[half..][count - 1]
    block_has_its_lengths(last, values, blocks[count - 1])
    block_has_its_lengths(upper.after(count - 1), values, blocks[half + count - 1])
    one_block(last, n)
    one_block(upper.after(count - 1), n)
    halves_add_up(place, count - 1, count, n, lower, last.times_first(n))
    halves_add_up(upper, count - 1, count, n, lower, last.times_first(n))
  }
}

proof fn equal_halves(
  place: Place,
  values: Values,
  blocks: [Block],
  half: Size,
  n: Int,
  product: Int,
) {
  require place.has(values, blocks), half <= blocks.size, blocks[..half] == blocks[half..]
  require place.gives(half, n, product)
  claim place.after(half).gives(half, n, product)

  halves_stay_level(place, values, blocks, half, half, n)
}
