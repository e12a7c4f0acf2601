// The promises that compare two moments of a run.
import ./state { State, Uid, grew_into, has_no_gaps, has_rival, is_claimed }

// Each event grows a node's state, so any number of events does.
pub proof fn growth_adds_up(first: State, second: State, third: State) {
  require grew_into(first, second), grew_into(second, third)
  claim grew_into(first, third)
}

// A UID that's live later either named the same mail earlier, or is above all that were claimed
// then.
pub spec fn keeps_names(earlier: State, later: State) -> Bool {
  every uid: Uid {
    if later.resolve(uid) is :live(id) {
      uid > earlier.highest or earlier.resolve(uid) == :live(id)
    }
  }
}

// P5, between any two moments at one node.
pub proof fn growth_keeps_names(earlier: State, later: State) {
  require grew_into(earlier, later), has_no_gaps(earlier)
  claim keeps_names(earlier, later)

  prove every made in earlier.claims { later.claims.has(made) }
  prove every id in earlier.expunged { later.expunged.has(id) }
  prove every uid in 1..=earlier.highest {
    if later.resolve(uid) is :live(id) { earlier.resolve(uid) == :live(id) }
  } by {
    prove is_claimed(earlier, uid)
  }
}
