// Why a refusal still stands.
part of refusals

pub proof fn ruled_out_overflows(
  refusals: Refusals,
  mailbox: Mailbox,
  sender: State,
  theirs: State,
) {
  require are_true_of(refusals, mailbox, sender), grew_into(theirs, sender)
  require refusals.rule_out(mailbox.state, theirs.version())
  claim overflows(mailbox.state, theirs, mailbox.max_uid)

  version = theirs.version()
  refused = if refusals.still_stands(version, mailbox.state, version) {
    version
  } else {
    refusals.latest
  }

  refusal = refusals.by_version[refused]
  prove grew_into(refusal.theirs, theirs)
  movers = homeless_among(mailbox.state, theirs, mailbox.state.claims.keys() + theirs.claims.keys())
  prove are_homeless_in_order(mailbox.state, theirs, movers)
  prove every earlier: List<Id> {
    if are_homeless_in_order(refusal.ours, refusal.theirs, earlier) {
      need_plus_expunges(refusal.ours, refusal.theirs, earlier)
        <= need_plus_expunges(mailbox.state, theirs, movers)
    }
  } by {
    need_falls_only_by_expunges(
      refusal.ours, refusal.theirs, earlier, mailbox.state, theirs, movers,
    )
  }
}

// `overflows` speaks of a list of the homeless, which no code makes for a merge that's ruled out.
spec fn homeless_among(a: State, b: State, claims: [Claim]) -> [Id] {
  require every made in claims { made.id.size <= Size.max_items() }
  claim result.size <= claims.size
  claim all_fit(result) and is_in_order(a, b, result)
  claim every id: Id {
    result.has(id) == (is_homeless(a, b, id) and any made in claims { made.id == id })
  }

  last = claims.last() else return []
  others = homeless_among(a, b, claims[..claims.size - 1])
  if not is_homeless(a, b, last.id) or others.has(last.id) { return others }
  inserted(a, b, others, last.id)
}

spec fn inserted(a: State, b: State, ids: [Id], id: Id) -> [Id] {
  require all_fit(ids), id.size <= Size.max_items()
  claim result.size == ids.size + 1 and all_fit(result)
  claim every other: Id { result.has(other) == (ids.has(other) or other == id) }
  claim if is_in_order(a, b, ids) and not ids.has(id) { is_in_order(a, b, result) }

  at = ids.find_where(other => goes_before(a, b, id, other)) else ids.size
  ids[..at] + [id] + ids[at..]
}

// A proof's texts have no limit on their size, but the code's do.
spec fn all_fit(ids: [Id]) -> Bool {
  every id in ids { id.size <= Size.max_items() }
}

// Each of the earlier homeless is still homeless, has been expunged since, or has a new UID to
// itself.
proof fn need_falls_only_by_expunges(
  ours: State,
  theirs: State,
  movers: [Id],
  our_later: State,
  their_later: State,
  later_movers: [Id],
) {
  require has_no_gaps(ours), has_no_gaps(theirs)
  require grew_into(ours, our_later), grew_into(theirs, their_later)
  require are_homeless_in_order(ours, theirs, movers)
  require are_homeless_in_order(our_later, their_later, later_movers)
  claim need_plus_expunges(ours, theirs, movers)
    <= need_plus_expunges(our_later, their_later, later_movers)

  prove every made in ours.claims { our_later.claims.has(made) }
  prove every made in theirs.claims { their_later.claims.has(made) }

  highest = max(ours.highest, theirs.highest)
  later_highest = max(our_later.highest, their_later.highest)
  prove highest <= later_highest
  our_expunges = our_later.expunged.keys()[ours.expunged.size..]
  their_expunges = their_later.expunged.keys()[theirs.expunged.size..]
  housed = claimants_above(our_later, their_later, highest)
  fates = later_movers + our_expunges + their_expunges + housed
  prove every id in movers { fates.has(id) } by {
    prove is_homeless(ours, theirs, id)
    if our_later.expunged.has(id) {
      prove our_expunges.has(id)
    } else if their_later.expunged.has(id) {
      prove their_expunges.has(id)
    } else if not is_homeless(our_later, their_later, id) {
      new_home_is_above(ours, theirs, our_later, their_later, id)
    } else {
      prove later_movers.has(id)
    }
  }

  prove movers.all_distinct(id => id)
  pigeonhole_in_range(movers, id => fates.find(id) else 0, 0, fates.size)
}

// One claimant of each UID in the union that's above `floor`.
spec fn claimants_above(a: State, b: State, floor: Int) -> [Id] {
  range_list(floor + 1, max(a.highest, b.highest) + 1).map(uid => claimant_of(a, b, uid))
}

spec fn claimant_of(a: State, b: State, uid: Int) -> Id {
  (a.claims.keys() + b.claims.keys()).first_where(made => made.uid == uid)?.id else ""
}

// With no gaps, every earlier UID had a claimant, so none of those can be a new home.
proof fn new_home_is_above(
  ours: State,
  theirs: State,
  our_later: State,
  their_later: State,
  id: Id,
) {
  require has_no_gaps(ours), has_no_gaps(theirs)
  require every made in ours.claims { our_later.claims.has(made) }
  require every made in theirs.claims { their_later.claims.has(made) }
  require is_homeless(ours, theirs, id), not is_homeless(our_later, their_later, id)
  require not our_later.expunged.has(id), not their_later.expunged.has(id)
  claim claimants_above(our_later, their_later, max(ours.highest, theirs.highest)).has(id)

  highest = max(ours.highest, theirs.highest)
  prove every uid in 1..=highest { has_rival_in_either(our_later, their_later, uid, id) } by {
    prove is_claimed(ours, uid) or is_claimed(theirs, uid)
    prove has_rival_in_either(ours, theirs, uid, id)
  }

  prove knows(our_later, id) or knows(their_later, id)
  prove every made: Claim {
    if (our_later.claims.has(made) or their_later.claims.has(made))
        and not has_rival_in_either(our_later, their_later, made.uid, id) {
      claimants_above(our_later, their_later, highest).has(id)
    }
  } by {
    prove claimant_of(our_later, their_later, made.uid) == id
    prove claimants_above(our_later, their_later, highest)[made.uid - highest - 1] == id
  }
}
