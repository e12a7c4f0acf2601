// The lemmas behind a merge's claims.
part of mailbox

proof fn has_home_after_merge(ours: State, theirs: State, homeless: [Id], merged: State, id: Id) {
  require every made: Claim {
    merged.claims.has(made)
      == (ours.claims.has(made)
        or theirs.claims.has(made)
        or is_numbered(made, homeless, after: max(ours.highest, theirs.highest)))
  }

  require max(ours.highest, theirs.highest) + homeless.size <= highest_possible_uid
  require homeless.has(id) == is_homeless(ours, theirs, id)
  require knows(merged, id), not ours.expunged.has(id), not theirs.expunged.has(id)
  claim has_home(merged, id)

  if homeless.find(id) is some(at) {
    // It's alone on its new UID.
    uid = max(ours.highest, theirs.highest) + at + 1
    prove merged.claims.has(Claim { uid, id }) and not has_rival(merged.claims, uid, id)
  } else {
    // It had a UID to itself in the union, and every new claim is above that.
    prove knows(ours, id) or knows(theirs, id)
    prove every made: Claim {
      if (ours.claims.has(made) or theirs.claims.has(made))
          and not has_rival_in_either(ours, theirs, made.uid, id) {
        merged.claims.has(made) and not has_rival(merged.claims, made.uid, id)
      }
    }
  }
}

proof fn home_is_live(state: State, id: Id) {
  require has_home(state, id), not state.expunged.has(id)
  claim any uid: Uid { state.resolve(uid) == :live(id) }
}

proof fn growth_renames_nothing(earlier: State, later: State, made: Claim) {
  require every kept in earlier.claims { later.claims.has(kept) }
  require every id in earlier.expunged { later.expunged.has(id) }
  require earlier.claims.has(made)
  claim if later.resolve(made.uid) is :live(id) { earlier.resolve(made.uid) == :live(id) }

  if later.resolve(made.uid) is :live(id) {
    prove not has_rival(later.claims, made.uid, id) and id == made.id
  }
}
