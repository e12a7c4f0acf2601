// One node, and the syncs that it sends and merges (R9).
import ./changes { Changes, find_reflagged, lists_live_only_in, lists_reflagged, merge_and_report }
import ./events { Node }
import ./flags { Flags, are_in_step, is_union_of, knows_all_of }
import ./homeless { are_homeless_in_order, has_rival_in_either, homeless_in_order, is_homeless }
import ./mailbox { Mailbox, Overflow, is_merge_of, merge_keeps_r12, merges_to, overflows }
import ./refusals { Refusal, Refusals, are_true_of, ruled_out_overflows }
import ./state { Claim, Id, State, Version, grew_into, knows, meets_r12 }

part proofs/host

// The mailbox, the flags and `merged` are the node's durable record. Each change is made to them
// whole, before the answer (R11). `refusals` only saves time.
pub data Host {
  mailbox: Mailbox,
  flags: Flags = Flags.new(),
  merged: Version = Version {},  // the latest of the other node's versions that it has merged
  refusals: Refusals = Refusals {},
  is_up: Bool = true,
}

// The version and the count of actions on flags stand for a copy of the sender's whole state at the
// sending, and take no room. `whole` and `whole_flags` are that copy, which only proofs have.
pub data Sync {
  sender: Node,
  version: Version,
  action_count: Size,
  whole: ProofOnly<State>,
  whole_flags: ProofOnly<Flags>,
}

// The sync's copy meets R12, and is what the sender's state was at the sync's version.
pub spec fn was_sent_from(sync: Sync, sender: State) -> Bool {
  meets_r12(sync.whole)
    and grew_into(sync.whole, sender)
    and sync.version.claim_count == sync.whole.claims.size
    and sync.version.expunged_count == sync.whole.expunged.size
}

// The sync's copy of the flags is what the sender knew after that many actions.
pub spec fn has_flags_from(sync: Sync, sender: Flags) -> Bool {
  knows_all_of(sender, sync.whole_flags) and sync.action_count == sync.whole_flags.own.size
}

// `holder` has all that `state` had at that version.
pub spec fn holds_version(holder: State, state: State, version: Version) -> Bool {
  version.claim_count <= state.claims.size
    and version.expunged_count <= state.expunged.size
    and every at in 0..version.claim_count { holder.claims.has(state.claims.keys()[at]) }
    and every at in 0..version.expunged_count { holder.expunged.has(state.expunged.keys()[at]) }
}

// Merges a sync, by reading from the sender's present state the part that's new here. Returns
// none if R7 refuses it.
pub fn Host.receive(edit self, sync: Sync, sender: State, sender_flags: Flags) -> Changes? {
  proved require meets_r12(@mailbox.state), was_sent_from(sync, sender)
  proved require holds_version(@mailbox.state, sender, @merged)
  proved require are_true_of(@refusals, @mailbox, sender)
  proved require has_flags_from(sync, sender_flags), are_in_step(@flags, sender_flags)
  spec ours = old @mailbox.state

  // R9: the refusal, the new state and the report are those of a merge with the whole copy.
  claim if result is none {
    overflows(ours, sync.whole, @mailbox.max_uid)
      and identical(self, Host { ..old self, refusals: @refusals })
  }

  claim if result is not none {
    merges_to(@mailbox.state, ours, sync.whole, @mailbox.max_uid)
      and is_union_of(@flags, old @flags, sync.whole_flags)
  }

  claim if result is some(changes) {
    lists_live_only_in(changes.vanished, ours, not_in: @mailbox.state)
      and lists_live_only_in(changes.appeared, @mailbox.state, not_in: ours)
      and lists_reflagged(changes.reflagged, ours, old @flags, @mailbox.state, @flags)
  }

  // What has been merged stays counted, so it's never read again.
  claim if result is not none {
    @merged.claim_count == max(old @merged.claim_count, sync.version.claim_count)
      and @merged.expunged_count == max(old @merged.expunged_count, sync.version.expunged_count)
  }

  claim meets_r12(@mailbox.state) and holds_version(@mailbox.state, sender, @merged)
  claim grew_into(ours, @mailbox.state) and are_true_of(@refusals, @mailbox, sender)
  claim are_in_step(@flags, sender_flags) and knows_all_of(@flags, old @flags)
  claim @mailbox.max_uid == old @mailbox.max_uid and @is_up == old @is_up

  if @refusals.rule_out(@mailbox.state, sync.version) {
    proof ruled_out_overflows(@refusals, @mailbox, sender, sync.whole)
    return none
  }

  // Leaving out what the receiver merged earlier doesn't change the union, so a merge takes time
  // only for what's new.
  news = sender.added_between(@merged, sync.version)
  proof news_completes_union(ours, news, sync, sender, @merged)
  proof same_union_has_same_highest(ours, news, sync.whole)
  spec movers = homeless_in_order(ours, news)
  proof same_union_has_same_movers(ours, news, sync.whole, movers)
  changes = merge_and_report(edit @mailbox, news) catch Overflow { shortfall } {
    @refusals.add(sync.version, Refusal {
      expunges_needed: @mailbox.state.expunged.size + sync.version.expunged_count + shortfall,
      ours: proof_only(@mailbox.state),
      theirs: sync.whole,
    })

    return none
  }

  prove is_merge_of(@mailbox.state, ours, sync.whole, movers)
  proof merge_keeps_r12(@mailbox.state, ours, sync.whole, movers)
  @merged = @merged.later_of(sync.version)

  // The flags come last, so that a refused merge takes none of them (R15).
  changed = @flags.merge(sender_flags.own[..sync.action_count])
  reflagged = find_reflagged(@mailbox.state, @flags, changes.appeared, changed)
  Changes { ..changes, reflagged }
}
