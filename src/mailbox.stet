// One node's mailbox, and the changes that the rules allow to it.
import ./homeless {
  are_homeless_in_order, goes_before, has_rival_in_either, homeless_in_order, is_homeless,
}
import ./promises { growth_keeps_names, keeps_names }
import ./state {
  Claim, Id, Resolution, State, Uid, grew_into, has_home, has_no_doubles, has_no_gaps, has_rival,
  highest_possible_uid, home_is_live, is_claimed, is_numbered, is_settled, knows, meets_r12,
}

part proofs/mailbox

pub type Mailbox { pub readonly state: State, pub readonly max_uid: Uid }
  claim @state.highest <= @max_uid
  // No message is lost: every identifier that's known and isn't expunged has a live UID.
  claim is_settled(@state)
  claim every method { @max_uid == old @max_uid }
  // A UID that a client may have seen never comes to name other mail, and never comes back to life.
  claim every method { keeps_names(old @state, @state) }
  // The state only grows, so expunged mail stays expunged, and each earlier version can be read
  // back.
  claim every method { grew_into(old @state, @state) }

pub type Delivery = accepted(Uid) | already_live(Uid) | deleted | full

// A merge needs this many UIDs above the maximum.
pub data Overflow { shortfall: Int }

// `merged` is exactly the union, with one more claim for each of `movers` on the next UIDs (R6).
pub spec fn is_merge_of(merged: State, ours: State, theirs: State, movers: [Id]) -> Bool {
  (every id: Id {
    merged.expunged.has(id) == (ours.expunged.has(id) or theirs.expunged.has(id))
  })
    and every made: Claim {
      merged.claims.has(made)
        == (ours.claims.has(made)
          or theirs.claims.has(made)
          or is_numbered(made, movers, after: max(ours.highest, theirs.highest)))
    }
}

// R6 and R7 allow a merge of the two states, and it gives `merged`.
pub spec fn merges_to(merged: State, ours: State, theirs: State, max_uid: Uid) -> Bool {
  any movers: List<Id> {
    are_homeless_in_order(ours, theirs, movers)
      and max(ours.highest, theirs.highest) + movers.size <= max_uid
      and is_merge_of(merged, ours, theirs, movers)
  }
}

// R7 refuses a merge of the two states.
pub spec fn overflows(ours: State, theirs: State, max_uid: Uid) -> Bool {
  any movers: List<Id> {
    are_homeless_in_order(ours, theirs, movers)
      and max(ours.highest, theirs.highest) + movers.size > max_uid
  }
}

pub fn Mailbox.new(max_uid: Uid) -> Mailbox {
  claim result.state.claims.is_empty() and result.state.expunged.is_empty()
  claim result.max_uid == max_uid and meets_r12(result.state)

  Mailbox { state: State.new(), max_uid }
}

// R4
pub fn Mailbox.deliver(edit self, id: Id) -> Delivery {
  claim match result {
    :accepted(uid) => not knows(old @state, id) and uid == old @state.highest + 1
    :already_live(uid) => @state.resolve(uid) == :live(id)
    :deleted => knows(@state, id) and @state.expunged.has(id)
    :full => not knows(@state, id) and @state.highest == @max_uid
  }

  // Accepting a message adds its claim, and nothing else changes the mailbox.
  claim if result is :accepted(uid) {
    every made: Claim {
      @state.claims.has(made) == ((old @state.claims).has(made) or made == Claim { uid, id })
    }
  } else {
    identical(self, old self)
  }

  claim identical(@state.expunged, old @state.expunged)

  // R12 is kept, and mail that's accepted can be fetched at the UID that it was given.
  claim if meets_r12(old @state) { meets_r12(@state) }
  claim if meets_r12(old @state) and result is :accepted(uid) { @state.resolve(uid) == :live(id) }

  if @state.highest_of(id) > 0 {
    if @state.expunged.has(id) { return :deleted }
    return :already_live(@state.uncontested_uids(id)[0])
  }

  if @state.highest == @max_uid { return :full }
  uid = @state.highest + 1
  @state.add_claim(Claim { uid, id })
  prove not has_rival(@state.claims, uid, id) and has_home(@state, id)
  prove every made in old @state.claims {
    if not has_rival(old @state.claims, made.uid, made.id) {
      not has_rival(@state.claims, made.uid, made.id) and has_home(@state, made.id)
    }
  }

  prove if meets_r12(old @state) { meets_r12(@state) } by {
    delivery_keeps_r12(old @state, @state, Claim { uid, id })
  }

  :accepted(uid)
}

// R5. Returns what the UID resolved to beforehand.
pub fn Mailbox.expunge(edit self, uid: Uid) -> Resolution {
  claim result == (old @state).resolve(uid)
  claim identical(@state.claims, old @state.claims)
  claim every id: Id {
    @state.expunged.has(id) == ((old @state.expunged).has(id) or result == :live(id))
  }

  claim if meets_r12(old @state) { meets_r12(@state) }

  found = @state.resolve(uid)
  if found is :live(id) { @state.add_expunged(id) }
  found
}

// R6 and R7
pub fn Mailbox.merge(edit self, theirs: State) {
  spec ours = old @state
  spec union_highest = max(ours.highest, theirs.highest)
  spec movers = homeless_in_order(ours, theirs)

  // P2: a merge is refused exactly when it needs a UID above the maximum. It then changes nothing.
  claim succeeds == (union_highest + movers.size <= old @max_uid)
  claim if fails { identical(self, old self) }
  claim if fails Overflow { shortfall } { shortfall == union_highest + movers.size - @max_uid }

  // P3: the expunged are exactly the union's. So are the claims, with one more for each of the
  // homeless, in order, on the UIDs just above the union's highest.
  claim if succeeds { is_merge_of(@state, ours, theirs, movers) }

  // P4: an identifier that's claimed in either state and expunged in neither has a live UID.
  claim if succeeds {
    every id: Id {
      if (knows(ours, id) or knows(theirs, id))
          and not ours.expunged.has(id)
          and not theirs.expunged.has(id) {
        any uid: Uid { @state.resolve(uid) == :live(id) }
      }
    }
  }

  // R12 holds of the result, if it held of both states.
  claim if meets_r12(ours) and meets_r12(theirs) { meets_r12(@state) }

  claim terminates
  claim never panics

  homeless = homeless_in_order(@state, theirs)
  shortfall = max(@state.highest, theirs.highest) + homeless.size - @max_uid
  if shortfall > 0 { fail Overflow { shortfall } }
  @state.add_all(theirs)
  @state.add_on_next_uids(homeless)

  prove if meets_r12(ours) and meets_r12(theirs) { meets_r12(@state) } by {
    merge_keeps_r12(@state, ours, theirs, homeless)
  }

  proof growth_keeps_names(ours, @state)

  prove every id: Id {
    if knows(@state, id) and not @state.expunged.has(id) { has_home(@state, id) }
  } by {
    has_home_after_merge(ours, theirs, homeless, @state, id)
  }

  prove every id: Id {
    if knows(@state, id) and not @state.expunged.has(id) {
      any uid: Uid { @state.resolve(uid) == :live(id) }
    }
  } by {
    home_is_live(@state, id)
  }
}
