// Frees scratch numbers partway through reading or loading, which have many steps. Freeing them
// after every step would take quadratic time, since it goes through all that's kept. It would also
// lose the recent sums that each level of a tower needs from the last.

import ./natural { Natural }
import ./store { Checkpoint, OverBudget, Store }

pub type Scratch {
  pub readonly start: Checkpoint,
  nodes_before: Size,
  nodes_kept: Size = 0,  // Of its own, when it last freed some.
}

pub fn Scratch.new(store: Store) -> Scratch {
  Scratch { start: store.checkpoint(), nodes_before: store.arena.runs.size }
}

// Says whether enough has been made to pay for going through `kept_count` numbers, and their nodes.
pub fn Scratch.is_due(self, store: Store, kept_count: Size) -> Bool {
  store.arena.runs.size - @nodes_before > 2 * @nodes_kept + kept_count
}

// Frees all that the operation has made, except what `kept` needs. Returns whether that made room.
pub fn Scratch.free(edit self, edit store: Store, kept: [Natural]) -> Bool {
  room = store.room()
  store.roll_back(@start, kept)
  @nodes_kept = store.arena.runs.size - @nodes_before
  store.room() > room
}

// Takes one step. If the nodes run out, it frees the scratch and tries once more, so a step only
// fails if it doesn't fit beside the numbers that `kept` returns.
pub inline fn Scratch.step<Made: Owned>(
  edit self,
  edit store: Store,
  kept: fn() -> List<Natural>,
  make: fn(edit Store) -> Made fails OverBudget,
) -> Made {
  make(edit store) catch failure {
    if not @free(edit store, kept()) { fail failure }
    make(edit store)
  }
}
