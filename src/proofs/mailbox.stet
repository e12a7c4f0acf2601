// The lemmas behind the claims on a delivery and a merge.
part of mailbox

proof fn delivery_keeps_r12(before: State, after: State, added: Claim) {
  require meets_r12(before), is_settled(after)
  require not knows(before, added.id), added.uid == before.highest + 1, after.highest == added.uid
  require every made: Claim {
    after.claims.has(made) == (before.claims.has(made) or made == added)
  }

  require identical(after.expunged, before.expunged)
  claim meets_r12(after)

  prove every made in before.claims { after.claims.has(made) }
  prove has_no_gaps(after)
  prove every made in before.claims {
    if has_rival(before.claims, made.uid, made.id) { has_rival(after.claims, made.uid, made.id) }
  }

  prove has_no_doubles(after)
}

pub proof fn merge_keeps_r12(merged: State, ours: State, theirs: State, movers: [Id]) {
  require meets_r12(ours), meets_r12(theirs)
  require are_homeless_in_order(ours, theirs, movers), is_merge_of(merged, ours, theirs, movers)
  require max(ours.highest, theirs.highest) + movers.size <= highest_possible_uid
  claim meets_r12(merged)

  prove every made in ours.claims { merged.claims.has(made) }
  prove every made in theirs.claims { merged.claims.has(made) }
  prove every uid in 1..=merged.highest { is_claimed(merged, uid) } by {
    is_claimed_after_merge(merged, ours, theirs, movers, uid)
  }

  prove every made in merged.claims {
    merged.expunged.has(made.id) or has_home(merged, made.id)
  } by {
    if not merged.expunged.has(made.id) {
      has_home_after_merge(ours, theirs, movers, merged, made.id)
    }
  }

  prove every first in merged.claims {
    every second in merged.claims {
      if first.id == second.id and first.uid < second.uid {
        has_rival(merged.claims, first.uid, first.id)
          or has_rival(merged.claims, second.uid, first.id)
      }
    }
  } by {
    no_double_after_merge(merged, ours, theirs, movers, first, second)
  }

  prove every id in merged.expunged { knows(merged, id) }
}

proof fn is_claimed_after_merge(merged: State, ours: State, theirs: State, movers: [Id], uid: Uid) {
  require has_no_gaps(ours), has_no_gaps(theirs), is_merge_of(merged, ours, theirs, movers)
  require uid <= merged.highest
  claim is_claimed(merged, uid)

  union_highest = max(ours.highest, theirs.highest)
  prove every made in merged.claims { made.uid <= union_highest + movers.size }
  if uid > union_highest {
    prove merged.claims.has(Claim { uid, id: movers[uid - union_highest - 1] })
  } else {
    prove is_claimed(ours, uid) or is_claimed(theirs, uid)
  }
}

proof fn no_double_after_merge(
  merged: State,
  ours: State,
  theirs: State,
  movers: [Id],
  first: Claim,
  second: Claim,
) {
  require has_no_gaps(ours), has_no_gaps(theirs), has_no_doubles(ours), has_no_doubles(theirs)
  require are_homeless_in_order(ours, theirs, movers), is_merge_of(merged, ours, theirs, movers)
  require merged.claims.has(first),
    merged.claims.has(second),
    first.id == second.id,
    first.uid < second.uid
  claim has_rival(merged.claims, first.uid, first.id)
    or has_rival(merged.claims, second.uid, first.id)

  prove every made in ours.claims { merged.claims.has(made) }
  prove every made in theirs.claims { merged.claims.has(made) }

  union_highest = max(ours.highest, theirs.highest)
  if ours.claims.has(second) {
    no_double_in_superset(ours, merged, first, second)
  } else if theirs.claims.has(second) {
    // The same holds from their side.
    no_double_in_superset(theirs, merged, first, second)
  } else if first.uid <= union_highest {
    // It was homeless, so every UID that it claimed in the union has a rival.
    prove movers.has(first.id) and has_rival_in_either(ours, theirs, first.uid, first.id)
  } else {
    // Nobody moves twice.
    prove goes_before(
      ours,
      theirs,
      movers[first.uid - union_highest - 1],
      movers[second.uid - union_highest - 1],
    )
  }
}

// The state that made the higher claim has no gaps, so it has a claim on the lower UID as well.
// That is either a rival, or the same identifier, which that state doesn't double.
proof fn no_double_in_superset(side: State, merged: State, first: Claim, second: Claim) {
  require has_no_gaps(side),
    has_no_doubles(side),
    every made in side.claims { merged.claims.has(made) }
  require side.claims.has(second), first.id == second.id, first.uid < second.uid
  claim has_rival(merged.claims, first.uid, first.id)
    or has_rival(merged.claims, second.uid, first.id)

  prove is_claimed(side, first.uid)
  prove side.claims.has(first) or has_rival(side.claims, first.uid, first.id)
}

proof fn has_home_after_merge(ours: State, theirs: State, homeless: [Id], merged: State, id: Id) {
  require is_merge_of(merged, ours, theirs, homeless)
  require max(ours.highest, theirs.highest) + homeless.size <= highest_possible_uid
  require homeless.has(id) == is_homeless(ours, theirs, id)
  require knows(merged, id), not ours.expunged.has(id), not theirs.expunged.has(id)
  claim has_home(merged, id)

  if homeless.find(id) is some(at) {
    // It's alone on its new UID.
    uid = max(ours.highest, theirs.highest) + at + 1
    prove merged.claims.has(Claim { uid, id }) and not has_rival(merged.claims, uid, id)
  } else {
    // It had a UID to itself in the union, and every new claim is above that.
    prove knows(ours, id) or knows(theirs, id)
    prove every made: Claim {
      if (ours.claims.has(made) or theirs.claims.has(made))
          and not has_rival_in_either(ours, theirs, made.uid, id) {
        merged.claims.has(made) and not has_rival(merged.claims, made.uid, id)
      }
    }
  }
}
