// What a merge changes for a node's clients (R8 and R16).
import ./flags { Action, Flags, agree_on, can_merge, has_merged, has_none }
import ./homeless { homeless_in_order }
import ./mailbox { Mailbox, Overflow, is_merge_of }
import ./replica { Replica }
import ./state { Claim, Id, State, grew_into, has_no_gaps, has_rival, is_ascending }

pub data Changes { vanished: List<Claim>, appeared: List<Claim>, reflagged: List<Claim> }

// These are exactly the changes between the two moments.
pub spec fn lists_changes(changes: Changes, before: Replica, after: Replica) -> Bool {
  lists_live_only_in(changes.vanished, before.mailbox.state, not_in: after.mailbox.state)
    and lists_live_only_in(changes.appeared, after.mailbox.state, not_in: before.mailbox.state)
    and lists_reflagged(changes.reflagged, before, after)
}

// The list ascends, and has exactly the UIDs that are live in one state and not in the other.
spec fn lists_live_only_in(list: [Claim], state: State, not_in: State) -> Bool {
  is_ascending(list) and every made: Claim {
    list.has(made)
      == (state.resolve(made.uid) == :live(made.id) and not_in.resolve(made.uid) is not :live(_))
  }
}

// R16: the list ascends, and has exactly the live UIDs whose flags differ from before.
spec fn lists_reflagged(list: [Claim], before: Replica, after: Replica) -> Bool {
  is_ascending(list) and every made: Claim {
    list.has(made)
      == (after.mailbox.state.resolve(made.uid) == :live(made.id)
        and if before.mailbox.state.resolve(made.uid) is :live(_) {
          not agree_on(before.flags, after.flags, made.id)
        } else {
          not has_none(after.flags, made.id)
        })
  }
}

// Merges the other node's mail and its actions on flags.
pub fn merge_and_report(
  edit replica: Replica,
  take theirs: State,
  their_actions: [Action],
) -> Changes {
  proved require can_merge(replica.flags, their_actions)
  spec ours = old replica.mailbox.state
  spec movers = homeless_in_order(ours, old theirs)

  // It's refused exactly when the merge is (P2), and then changes nothing. Otherwise it makes the
  // merge's change (P3 and R15) and no other.
  claim succeeds == (max(ours.highest, theirs.highest) + movers.size <= old replica.mailbox.max_uid)
  claim if fails { identical(replica, old replica) }
  claim if fails Overflow { shortfall } {
    shortfall == max(ours.highest, theirs.highest) + movers.size - replica.mailbox.max_uid
  }

  claim if succeeds { is_merge_of(replica.mailbox.state, ours, theirs, movers) }
  claim if succeeds { has_merged(replica.flags, old replica.flags, their_actions) }
  claim replica.mailbox.max_uid == old replica.mailbox.max_uid
    and grew_into(ours, replica.mailbox.state)

  // Whatever is announced is live, and is above every UID that the node had.
  claim if succeeds {
    every made in result.appeared {
      made.uid > ours.highest and replica.mailbox.state.resolve(made.uid) == :live(made.id)
    }
  }

  // Exactly the UIDs that stop being live are reported, with the identifiers that they named. So
  // are exactly the other changes, if the node's UIDs had no gaps (R12).
  claim if succeeds {
    lists_live_only_in(result.vanished, ours, not_in: replica.mailbox.state)
  }

  claim if succeeds and has_no_gaps(ours) { lists_changes(result, old replica, replica) }

  claim if succeeds { is_ascending(result.appeared) }

  claim terminates
  claim never panics

  highest_before = replica.mailbox.state.highest
  vanished = ended_by(replica.mailbox.state, theirs)
  replica.mailbox.merge(theirs)
  prove every kept in ours.claims { replica.mailbox.state.claims.has(kept) }
  prove every kept in theirs.claims { replica.mailbox.state.claims.has(kept) }
  prove every found in replica.mailbox.state.claims {
    found.uid > ours.highest or ours.claims.has(found) or theirs.claims.has(found)
  }

  prove every made in ours.claims {
    has_rival(replica.mailbox.state.claims, made.uid, made.id)
      == (has_rival(ours.claims, made.uid, made.id) or has_rival(theirs.claims, made.uid, made.id))
  }

  prove every made: Claim {
    if ours.resolve(made.uid) == :live(made.id) and not is_ended(ours, theirs, made) {
      replica.mailbox.state.resolve(made.uid) == :live(made.id)
    }
  }

  // Every UID up to the highest was claimed already (R12), so none of those can have become live.
  appeared = replica.mailbox.state.live_above(highest_before)

  // Their mail may be large, so it's freed before the flags need room.
  _ = take theirs

  // The flags come last, so that a refused merge takes none of them (R15).
  changed = replica.flags.merge(their_actions)
  reflagged = find_reflagged(replica.mailbox.state, replica.flags, appeared, changed)
  Changes { vanished, appeared, reflagged }
}

// The live UIDs whose flags differ from before a merge, ascending, given the UIDs that it made live
// and the messages whose flags it changed.
fn find_reflagged(state: State, flags: Flags, appeared: [Claim], changed: Set<Id>) -> List<Claim> {
  proved require every made in appeared { state.resolve(made.uid) == :live(made.id) }
  claim is_ascending(result)
  claim every made: Claim {
    result.has(made)
      == (state.resolve(made.uid) == :live(made.id)
        and if appeared.has(made) { not has_none(flags, made.id) } else { changed.has(made.id) })
  }

  var found = Set<Claim>()
  for id in changed {
    invariant every made: Claim {
      found.has(made)
        == (state.resolve(made.uid) == :live(made.id)
          and changed.has(made.id)
          and not _rest.has(made.id))
    }

    if state.expunged.has(id) { continue }
    spec before = found
    uids = state.uncontested_uids(id)
    for at, uid in uids {
      invariant every made: Claim {
        found.has(made) == (before.has(made) or (made.id == id and uids[..at].has(made.uid)))
      }

      found.add(Claim { uid, id })
    }
  }

  // A UID that wasn't live counts as having had no flags, whatever its message had.
  for at, made in appeared {
    invariant every other: Claim {
      found.has(other)
        == (state.resolve(other.uid) == :live(other.id)
          and if appeared[..at].has(other) {
            not has_none(flags, other.id)
          } else {
            changed.has(other.id)
          })
    }

    if flags.of(made.id).is_empty() { found.swap_remove(made) } else { found.add(made) }
  }

  found.keys().sorted_by(made => made.uid)
}

// The claim is live in ours, and they contest its UID or have expunged its identifier.
spec fn is_ended(ours: State, theirs: State, made: Claim) -> Bool {
  ours.resolve(made.uid) == :live(made.id)
    and (has_rival(theirs.claims, made.uid, made.id) or theirs.expunged.has(made.id))
}

fn ended_by(ours: State, theirs: State) -> List<Claim> {
  claim every made: Claim { result.has(made) == is_ended(ours, theirs, made) }
  claim every i in 1..result.size { result[i - 1].uid < result[i].uid }

  var ended = Set<Claim>()
  for made in theirs.claims {
    invariant every found in ended { is_ended(ours, theirs, found) }
    invariant every done in theirs.claims {
      if not _rest.has(done) and ours.resolve(done.uid) is :live(id) and id != done.id {
        ended.has(Claim { uid: done.uid, id })
      }
    }

    if ours.resolve(made.uid) is :live(id) and id != made.id {
      ended.add(Claim { uid: made.uid, id })
    }
  }

  for id in theirs.expunged {
    invariant every found in ended { is_ended(ours, theirs, found) }
    invariant every made: Claim {
      if ours.resolve(made.uid) == :live(made.id)
          and (has_rival(theirs.claims, made.uid, made.id)
            or (theirs.expunged.has(made.id) and not _rest.has(made.id))) {
        ended.has(made)
      }
    }

    if ours.expunged.has(id) { continue }
    spec before = ended
    uids = ours.uncontested_uids(id)
    for at, uid in uids {
      invariant every made: Claim {
        ended.has(made) == (before.has(made) or (made.id == id and uids[..at].has(made.uid)))
      }

      ended.add(Claim { uid, id })
    }
  }

  ended.keys().sorted_by(made => made.uid)
}
