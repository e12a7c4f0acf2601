// Why merging only the new part of a sync is the same as merging all of it.
part of host

// `news` and `whole` have the same union with `ours`.
spec fn has_same_union(ours: State, news: State, whole: State) -> Bool {
  (every made: Claim {
    (ours.claims.has(made) or news.claims.has(made))
      == (ours.claims.has(made) or whole.claims.has(made))
  })
    and every id: Id {
      (ours.expunged.has(id) or news.expunged.has(id))
        == (ours.expunged.has(id) or whole.expunged.has(id))
    }
}

proof fn news_completes_union(
  ours: State,
  news: State,
  sync: Sync,
  sender: State,
  merged: Version,
) {
  require was_sent_from(sync, sender), holds_version(ours, sender, merged)
  require every made: Claim {
    news.claims.has(made)
      == any at in merged.claim_count..sync.version.claim_count { sender.claims.key_at(at) == made }
  }

  require every id: Id {
    news.expunged.has(id) == any at in merged.expunged_count..sync.version.expunged_count {
      sender.expunged.key_at(at) == id
    }
  }

  claim has_same_union(ours, news, sync.whole)
}

proof fn same_union_has_same_highest(ours: State, news: State, whole: State) {
  require has_same_union(ours, news, whole)
  claim max(ours.highest, news.highest) == max(ours.highest, whole.highest)
}

proof fn same_union_has_same_movers(ours: State, news: State, whole: State, movers: [Id]) {
  require has_same_union(ours, news, whole), are_homeless_in_order(ours, news, movers)
  claim are_homeless_in_order(ours, whole, movers)

  prove every id: Id { is_homeless(ours, news, id) == is_homeless(ours, whole, id) } by {
    same_union_has_same_homeless(ours, news, whole, id)
  }

  prove every id: Id {
    max(ours.highest_of(id), news.highest_of(id)) == max(ours.highest_of(id), whole.highest_of(id))
  }
}

proof fn same_union_has_same_homeless(ours: State, news: State, whole: State, id: Id) {
  require has_same_union(ours, news, whole)
  claim is_homeless(ours, news, id) == is_homeless(ours, whole, id)

  prove every uid: Int {
    has_rival_in_either(ours, news, uid, id) == has_rival_in_either(ours, whole, uid, id)
  }

  prove (knows(ours, id) or knows(news, id)) == (knows(ours, id) or knows(whole, id))
}
