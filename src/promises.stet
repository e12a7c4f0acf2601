// The promises that compare two moments of a run, or two merges.
import ./events { Flag }
import ./flags { Flags, agree_on, are_in_step, is_union_of, knows_all_of, stands, turns }
import ./homeless { are_homeless_in_order, is_homeless }
import ./mailbox { is_merge_of, merges_to, overflows }
import ./state {
  Id, State, Uid, grew_into, has_no_gaps, has_rival, is_claimed, is_first_claimant, is_settled,
  knows,
}

part proofs/promises

// Each event grows a node's state, so any number of events does.
pub proof fn growth_adds_up(first: State, second: State, third: State) {
  require grew_into(first, second), grew_into(second, third)
  claim grew_into(first, third)
}

// A UID that's live later either named the same mail earlier, or wasn't claimed then. If there were
// no gaps (R12), that puts it above all that were claimed.
pub spec fn keeps_names(earlier: State, later: State) -> Bool {
  every uid: Uid {
    if later.resolve(uid) is :live(id) and earlier.resolve(uid) != :live(id) {
      not is_claimed(earlier, uid) and if has_no_gaps(earlier) { uid > earlier.highest }
    }
  }
}

// P5, between any two moments at one node.
pub proof fn growth_keeps_names(earlier: State, later: State) {
  require grew_into(earlier, later)
  claim keeps_names(earlier, later)

  prove every made in earlier.claims { later.claims.has(made) }
  prove every id in earlier.expunged { later.expunged.has(id) }
}

// R18, between any two moments at one node. The mail that was live at a UID is its first claimant
// from then on, and no other is.
pub proof fn live_mail_stays_first(earlier: State, later: State, uid: Uid, id: Id) {
  require grew_into(earlier, later), earlier.resolve(uid) == :live(id)
  claim every other: Id { is_first_claimant(later.claims, uid, other) == (other == id) }
}

// `larger` has every claim and every expunge of `smaller`.
pub spec fn includes(larger: State, smaller: State) -> Bool {
  (every made in smaller.claims { larger.claims.has(made) })
    and every id in smaller.expunged { larger.expunged.has(id) }
}

// Two states have only one merge, and it's either allowed or refused. So a claim that a node's
// state is what a sync `merges_to` leaves nothing open.
pub proof fn merge_has_one_outcome(
  first: State,
  second: State,
  ours: State,
  theirs: State,
  max_uid: Uid,
) {
  require merges_to(first, ours, theirs, max_uid)
  claim not overflows(ours, theirs, max_uid)
  claim if merges_to(second, ours, theirs, max_uid) {
    includes(first, second) and includes(second, first)
  }

  prove every left: List<Id> {
    every right: List<Id> {
      if are_homeless_in_order(ours, theirs, left) and are_homeless_in_order(ours, theirs, right) {
        left == right
      }
    }
  } by {
    order_is_unique(ours, theirs, left, right, left.size)
    order_is_unique(ours, theirs, right, left, right.size)
  }
}

// The heart of P7. If one state includes the other, a merge in either direction isn't refused, and
// gives the larger. The reply to a fresh sync is such a merge, and so is any older sync after
// it.
pub proof fn merge_gives_the_larger(merged: State, larger: State, smaller: State, max_uid: Uid) {
  require includes(larger, smaller), is_settled(larger), larger.highest <= max_uid
  claim not overflows(larger, smaller, max_uid) and not overflows(smaller, larger, max_uid)
  claim if merges_to(merged, larger, smaller, max_uid)
      or merges_to(merged, smaller, larger, max_uid) {
    includes(merged, larger) and includes(larger, merged)
  }

  prove smaller.highest <= larger.highest
  prove every id: Id {
    not is_homeless(larger, smaller, id) and not is_homeless(smaller, larger, id)
  } by {
    inclusion_leaves_a_home(larger, smaller, id)
  }

  prove every movers: List<Id> {
    if are_homeless_in_order(larger, smaller, movers)
        or are_homeless_in_order(smaller, larger, movers) {
      movers.is_empty()
    }
  } by {
    if movers.size > 0 { prove movers.has(movers[0]) }
  }
}

// Each event adds to the actions on flags that a node knows, so any number of events does.
pub proof fn knowledge_adds_up(first: Flags, second: Flags, third: Flags) {
  require knows_all_of(second, first), knows_all_of(third, second)
  claim knows_all_of(third, first)
}

// Between the two moments, the node made such a `flag` or `unflag`, or first merged one.
spec fn has_learned_of(earlier: Flags, later: Flags, id: Id, flag: Flag, on: Bool) -> Bool {
  (any at in earlier.own.size..later.own.size { turns(later.own[at], id, flag, on) })
    or any at in earlier.heard.size..later.heard.size { turns(later.heard[at], id, flag, on) }
}

// P8, between any two moments at one node. A flag only goes off by an `unflag` that's new to the
// node, and only comes on by a setting that is. So no late or repeated sync undoes either.
pub proof fn only_news_turns_a_flag(earlier: Flags, later: Flags, id: Id, flag: Flag) {
  require knows_all_of(later, earlier), later.is_on(id, flag) != earlier.is_on(id, flag)
  claim has_learned_of(earlier, later, id, flag, on: later.is_on(id, flag))
}

// P8: a setting keeps its flag on at the node that made it, until that node clears it or merges an
// `unflag` that was made after the other had heard of the setting.
pub proof fn setting_outlasts_unaware_clears(flags: Flags, at: Int, id: Id, flag: Flag) {
  require 0 <= at < flags.own.size, turns(flags.own[at], id, flag, on: true)
  claim flags.is_on(id, flag)
    or flags.own[at..].any(action => turns(action, id, flag, on: false))
    or flags.heard.any(action => turns(action, id, flag, on: false) and action.heard_count > at)
}

// P8: a setting that a node knows as cancelled never stands there again, whichever node made it.
pub proof fn cleared_setting_stays_cleared(
  earlier: Flags,
  later: Flags,
  at: Int,
  id: Id,
  flag: Flag,
) {
  require knows_all_of(later, earlier)
  claim if at < earlier.own.size and stands(later.own, later.heard, at, id, flag) {
    stands(earlier.own, earlier.heard, at, id, flag)
  }

  claim if at < earlier.heard.size and stands(later.heard, later.own, at, id, flag) {
    stands(earlier.heard, earlier.own, at, id, flag)
  }
}

// The heart of P9. If B merges A's fresh state, and then A merges B's, each message has the same
// flags at both.
pub proof fn exchange_evens_flags(a: Flags, b: Flags, a_after: Flags, b_after: Flags, id: Id) {
  require are_in_step(a, b), is_union_of(b_after, b, a), is_union_of(a_after, a, b_after)
  claim agree_on(a_after, b_after, id)
}
