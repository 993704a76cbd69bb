// A hash table of slots. Each bucket is a chain, with the slot that was added last at its head.

import ./natural { no_slot }

const absent = -2

// `next` is the next slot in the chain, `no_slot` at its end, or `absent` once this one is removed.
data Link { hash: u64, next: Int }

pub type Index {
  buckets: List<Int> = [no_slot],  // The first slot of each chain. The size is a power of two.
  links: List<Link> = [],
  order: ProofOnly<Order> = proof_only(Order { ranks: [], highest: 0 }),
}
  claim Chains { buckets: @buckets, links: @links, order: @order }.are_valid()

// A slot that was added later has a higher rank, and one that's absent has 0.
spec data Order { ranks: List<Int>, highest: Int }

spec fn Order.rank(self, slot: Int) -> Int { @ranks.get(slot) else 0 }

spec data Chains { buckets: List<Int>, links: List<Link>, order: Order }

// A chain goes down through the ranks, and skips no slot that belongs to its bucket.
spec fn Chains.are_valid(self) -> Bool {
  opaque

  @buckets.size > 0
    and @order.ranks.size == @links.size
    and @order.highest >= 0
    and (every rank in @order.ranks { 0 <= rank <= @order.highest })
    and (every slot, rank in @order.ranks {
      rank == 0 or every other in 0..slot { @order.ranks[other] != rank }
    })
    and (every bucket, first in @buckets { @is_highest(first, bucket, below: @order.highest + 1) })
    and every slot, link in @links {
      if @order.rank(slot) == 0 {
        link.next == absent
      } else {
        @is_highest(link.next, bucket_of(link.hash, @buckets.size), below: @order.rank(slot))
      }
    }
}

// Of this bucket's slots whose ranks are under `below`, `slot` is the highest.
spec fn Chains.is_highest(self, slot: Int, bucket: Int, below: Int) -> Bool {
  is_one = 0 <= slot < @links.size
    and 0 < @order.rank(slot) < below
    and bucket_of(@links[slot].hash, @buckets.size) == bucket
  (slot == no_slot or is_one) and every other, link in @links {
    if @order.rank(other) < below and bucket_of(link.hash, @buckets.size) == bucket {
      @order.rank(other) <= @order.rank(slot)
    }
  }
}

spec fn bucket_of(hash: u64, bucket_count: Int) -> Int {
  opaque

  claim 0 <= result < max(bucket_count, 1)

  if 0 < bucket_count <= 1 << 56 { Int(hash & u64(bucket_count - 1)) } else { 0 }
}

pub fn Index.new() -> Index {
  claim every slot: Int { result.hash_in(slot) is none }

  Index {}
}

pub fn Index.has(self, slot: Size) -> Bool { slot < @links.size and @links[slot].next != absent }

// The hash that a slot was added with, or none if it's absent.
pub spec fn Index.hash_in(self, slot: Int) -> u64? {
  opaque

  if 0 <= slot < @links.size and @has(slot) { @links[slot].hash } else { none }
}

// Following `next` from `from` comes to `slot`.
pub spec fn Index.leads_to(self, from: Int, slot: Int) -> Bool {
  opaque

  @hash_in(from) is some(from_hash)
    and @hash_in(slot) is some(hash)
    and bucket_of(from_hash, @buckets.size) == bucket_of(hash, @buckets.size)
    and (slot == from or @order.rank(slot) < @order.rank(from))
}

pub fn Index.hash(self, slot: Int) -> u64 {
  claim if @hash_in(slot) is some(hash) { result == hash }

  @links[slot].hash
}

// Returns the start of a chain that has every slot with this hash.
pub fn Index.first(self, hash: u64) -> Int {
  claim result == no_slot or @hash_in(result) is not none
  claim every slot: Int {
    if @hash_in(slot) == hash { result != no_slot and @leads_to(result, slot) }
  }

  @buckets[@bucket(hash)]
}

pub fn Index.next(self, from: Int) -> Int {
  proved require @hash_in(from) is not none
  claim result == no_slot or @hash_in(result) is not none
  claim every slot: Int {
    if @leads_to(from, slot) and slot != from { result != no_slot and @leads_to(result, slot) }
  }

  @links[from].next
}

// The slot has to be one that was removed, or else the lowest that has never been added.
pub fn Index.add(edit self, slot: Size, hash: u64) {
  require not @has(slot)
  claim @hash_in(slot) == hash
  claim every other: Int {
    other == slot or @hash_in(other) == (old self).hash_in(other)
  }

  if slot == @buckets.size { self = @doubled() }
  @link(slot, hash)
}

pub fn Index.remove(edit self, slot: Size) {
  require @has(slot)
  claim @hash_in(slot) is none
  claim every other: Int {
    other == slot or @hash_in(other) == (old self).hash_in(other)
  }

  bucket = @bucket(@links[slot].hash)
  next = @links[slot].next
  if @buckets[bucket] == slot {
    @buckets[bucket] = next
  } else {
    previous = @previous(slot, from: @buckets[bucket])
    @links[previous].next = next
  }

  @links[slot].next = absent
  @order = proof_only(Order { ..@order, ranks: @order.ranks.with_item_at(slot, 0) })
}

fn Index.previous(self, slot: Size, from: Int) -> Int {
  claim 0 <= result < @links.size and @links[result].next == slot

  var previous = from
  while @links[previous].next != slot { previous = @links[previous].next }
  previous
}

fn Index.bucket(self, hash: u64) -> Int {
  claim result == bucket_of(hash, @buckets.size)

  Int(hash & u64(@buckets.size - 1))
}

fn Index.link(edit self, slot: Size, hash: u64) {
  proved require @hash_in(slot) is none
  claim @hash_in(slot) == hash
  claim every other: Int {
    other == slot or @hash_in(other) == (old self).hash_in(other)
  }

  if slot == @links.size { @add_absent() }
  bucket = @bucket(hash)
  @links[slot] = Link { hash, next: replace(edit @buckets[bucket], slot) }

  spec highest = @order.highest + 1
  @order = proof_only(Order { ranks: @order.ranks.with_item_at(slot, highest), highest })
}

fn Index.add_absent(edit self) {
  claim every slot: Int { @hash_in(slot) == (old self).hash_in(slot) }

  @links.push(Link { hash: 0, next: absent })
  @order = proof_only(Order { ..@order, ranks: @order.ranks + [0] })
}

fn Index.doubled(self) -> Index {
  claim every slot: Int { result.hash_in(slot) == @hash_in(slot) }

  var larger = Index { buckets: List.filled(@buckets.size * 2, no_slot) }
  for slot, link in @links {
    invariant every other: Int {
      larger.hash_in(other) == if other < slot { @hash_in(other) } else { none }
    }

    if link.next == absent { larger.add_absent() } else { larger.link(slot, link.hash) }
  }

  larger
}
