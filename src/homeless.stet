// Which identifiers the union of two states leaves with no UID, and in what order they get new ones
// (R6). The union is never built here, so that a merge can be refused before it changes anything.
import ./state { Id, State, has_rival, is_settled, knows }

// In the union, the identifier has a claim, isn't expunged, and shares every UID that it claims.
pub spec fn is_homeless(a: State, b: State, id: Id) -> Bool {
  (knows(a, id) or knows(b, id))
    and not a.expunged.has(id)
    and not b.expunged.has(id)
    and every made in a.claims { made.id != id or has_rival_in_either(a, b, made.uid, id) }
    and every made in b.claims { made.id != id or has_rival_in_either(a, b, made.uid, id) }
}

pub spec fn has_rival_in_either(a: State, b: State, uid: Int, id: Id) -> Bool {
  has_rival(a.claims, uid, id) or has_rival(b.claims, uid, id)
}

// By the highest UID that each claims in the union, and then by their bytes.
pub spec fn goes_before(a: State, b: State, first: Id, second: Id) -> Bool {
  first_uid = max(a.highest_of(first), b.highest_of(first))
  second_uid = max(a.highest_of(second), b.highest_of(second))
  first_uid < second_uid or (first_uid == second_uid and first.bytes < second.bytes)
}

// The list is in the order of R6, and so has no repeats.
pub spec fn is_in_order(a: State, b: State, ids: [Id]) -> Bool {
  every j in 0..ids.size {
    every i in 0..j { goes_before(a, b, ids[i], ids[j]) }
  }
}

// The list has the homeless and no others, once each, in the order of R6.
pub spec fn are_homeless_in_order(a: State, b: State, ids: [Id]) -> Bool {
  (every id: Id { ids.has(id) == is_homeless(a, b, id) }) and is_in_order(a, b, ids)
}

// This only looks at what `theirs` mentions, so its time doesn't depend on the size of `ours`.
pub fn homeless_in_order(ours: State, theirs: State) -> List<Id> {
  proved require is_settled(ours)
  claim are_homeless_in_order(ours, theirs, result)

  // One of ours can only lose its UID to one of their claims. An identifier may have many claims,
  // and checking it can read them all, so each is checked just once.
  var suspects = Set<Id>()
  for made in theirs.claims {
    invariant every id in suspects { knows(ours, id) or knows(theirs, id) }
    invariant every done in theirs.claims {
      if not _rest.has(done) { suspects.has(done.id) }
    }

    invariant every done in theirs.claims {
      if not _rest.has(done) and ours.resolve(done.uid) is :live(id) { suspects.has(id) }
    }

    suspects.add(made.id)
    if ours.resolve(made.uid) is :live(id) { suspects.add(id) }
  }

  prove every id: Id {
    if is_homeless(ours, theirs, id) { suspects.has(id) }
  }

  homeless = suspects.filter(id => needs_new_uid(ours, theirs, id))
  prove every id: Id { homeless.has(id) == is_homeless(ours, theirs, id) }
  homeless.keys().sorted_by(id => (max(ours.highest_of(id), theirs.highest_of(id)), id[..]))
}

fn needs_new_uid(ours: State, theirs: State, id: Id) -> Bool {
  proved require knows(ours, id) or knows(theirs, id)
  claim result == is_homeless(ours, theirs, id)

  not ours.expunged.has(id)
    and not theirs.expunged.has(id)
    and ours.uncontested_uids(id).all(uid => theirs.is_claimed_by_other(uid, id))
    and theirs.uncontested_uids(id).all(uid => ours.is_claimed_by_other(uid, id))
}
