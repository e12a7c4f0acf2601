// Why merging only the new part of a sync is the same as merging all of it.
part of host

// `news` and `theirs` have the same union with `ours`.
spec fn has_same_union(ours: State, news: State, theirs: State) -> Bool {
  (every made: Claim {
    (ours.claims.has(made) or news.claims.has(made))
      == (ours.claims.has(made) or theirs.claims.has(made))
  })
    and every id: Id {
      (ours.expunged.has(id) or news.expunged.has(id))
        == (ours.expunged.has(id) or theirs.expunged.has(id))
    }
}

proof fn news_completes_union(
  ours: State,
  news: State,
  theirs: State,
  sender: State,
  merged: MailVersion,
) {
  require grew_into(theirs, sender), holds_version(ours, sender, merged)
  require every made: Claim {
    news.claims.has(made)
      == any at in merged.claim_count..theirs.claims.size { sender.claims.key_at(at) == made }
  }

  require every id: Id {
    news.expunged.has(id)
      == any at in merged.expunged_count..theirs.expunged.size { sender.expunged.key_at(at) == id }
  }

  claim has_same_union(ours, news, theirs)
}

proof fn same_union_has_same_highest(ours: State, news: State, theirs: State) {
  require has_same_union(ours, news, theirs)
  claim max(ours.highest, news.highest) == max(ours.highest, theirs.highest)
}

proof fn same_union_has_same_movers(ours: State, news: State, theirs: State, movers: [Id]) {
  require has_same_union(ours, news, theirs), are_homeless_in_order(ours, news, movers)
  claim are_homeless_in_order(ours, theirs, movers)

  prove every id: Id { is_homeless(ours, news, id) == is_homeless(ours, theirs, id) } by {
    same_union_has_same_homeless(ours, news, theirs, id)
  }

  prove every id: Id {
    max(ours.highest_of(id), news.highest_of(id)) == max(ours.highest_of(id), theirs.highest_of(id))
  }
}

proof fn same_union_has_same_homeless(ours: State, news: State, theirs: State, id: Id) {
  require has_same_union(ours, news, theirs)
  claim is_homeless(ours, news, id) == is_homeless(ours, theirs, id)

  prove every uid: Int {
    has_rival_in_either(ours, news, uid, id) == has_rival_in_either(ours, theirs, uid, id)
  }

  prove (knows(ours, id) or knows(news, id)) == (knows(ours, id) or knows(theirs, id))
}
