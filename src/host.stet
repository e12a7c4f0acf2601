// One node, and how it merges a sync (R9).
import ./changes { Changes, lists_changes, merge_and_report }
import ./flags { Flags, are_in_step, is_union_of, knows_all_of }
import ./homeless { are_homeless_in_order, has_rival_in_either, homeless_in_order, is_homeless }
import ./mailbox { Mailbox, Overflow, is_merge_of, merge_keeps_r12, merges_to, overflows }
import ./refusals { Refusal, Refusals, are_true_of, ruled_out_overflows }
import ./replica { Replica, Sync, was_sent_from }
import ./state { Claim, Id, State, MailVersion, grew_into, knows, meets_r12 }

part proofs/host

// The replica and `merged` are the node's durable record. Each change is made to them whole, before
// the answer (R11). `refusals` only saves time.
pub data Host {
  replica: Replica,
  merged: MailVersion = MailVersion {},  // how much of the other node's mail it has merged
  refusals: Refusals = Refusals {},
  is_up: Bool = true,
}

// All that the node remembers of the other one is true of that node's replica. It has the mail that
// it counts as merged, its refusals were of earlier states of the two nodes, and each has heard
// just the other's first actions on flags.
pub spec fn is_in_step_with(host: Host, other: Replica) -> Bool {
  holds_version(host.replica.mailbox.state, other.mailbox.state, host.merged)
    and are_true_of(host.refusals, host.replica.mailbox, other.mailbox.state)
    and are_in_step(host.replica.flags, other.flags)
}

// `holder` has all that `state` had at that version.
spec fn holds_version(holder: State, state: State, version: MailVersion) -> Bool {
  version.claim_count <= state.claims.size
    and version.expunged_count <= state.expunged.size
    and every at in 0..version.claim_count { holder.claims.has(state.claims.keys()[at]) }
    and every at in 0..version.expunged_count { holder.expunged.has(state.expunged.keys()[at]) }
}

// Merges a sync, by reading from the sender's present replica the part that's new here. Returns
// none if R7 refuses it.
pub fn Host.receive(edit self, sync: Sync, sender: Replica) -> Changes? {
  proved require meets_r12(@replica.mailbox.state), was_sent_from(sync, sender)
  proved require is_in_step_with(self, sender)
  spec before = old @replica
  spec ours = before.mailbox.state
  spec theirs = sync.whole.mailbox.state

  // R9: the refusal, the new replica and the report are those of a merge with the whole copy.
  claim if result is none {
    overflows(ours, theirs, before.mailbox.max_uid)
      and identical(self, Host { ..old self, refusals: @refusals })
  }

  claim if result is not none {
    merges_to(@replica.mailbox.state, ours, theirs, before.mailbox.max_uid)
      and is_union_of(@replica.flags, before.flags, sync.whole.flags)
  }

  claim if result is some(changes) { lists_changes(changes, before, @replica) }

  // What has been merged stays counted, so it's never read again.
  claim if result is not none {
    version = sync.version.mail
    @merged.claim_count == max(old @merged.claim_count, version.claim_count)
      and @merged.expunged_count == max(old @merged.expunged_count, version.expunged_count)
  }

  claim meets_r12(@replica.mailbox.state) and is_in_step_with(self, sender)
  claim grew_into(ours, @replica.mailbox.state) and knows_all_of(@replica.flags, before.flags)
  claim @replica.mailbox.max_uid == before.mailbox.max_uid and @is_up == old @is_up

  version = sync.version.mail
  if @refusals.rule_out(@replica.mailbox.state, version) {
    proof ruled_out_overflows(@refusals, @replica.mailbox, sender.mailbox.state, theirs)
    return none
  }

  // Leaving out what the receiver merged earlier doesn't change the union, so a merge takes time
  // only for what's new.
  news = sender.mailbox.state.added_between(@merged, version)
  proof news_completes_union(ours, news, theirs, sender.mailbox.state, @merged)
  proof same_union_has_same_highest(ours, news, theirs)
  spec movers = homeless_in_order(ours, news)
  proof same_union_has_same_movers(ours, news, theirs, movers)
  actions = sender.flags.own[..sync.version.action_count]
  changes = merge_and_report(edit @replica, news, actions) catch Overflow { shortfall } {
    @refusals.add(version, Refusal {
      expunges_needed: @replica.mailbox.state.expunged.size + version.expunged_count + shortfall,
      ours: proof_only(ours),
      theirs: proof_only(theirs),
    })

    return none
  }

  prove is_merge_of(@replica.mailbox.state, ours, theirs, movers)
  proof merge_keeps_r12(@replica.mailbox.state, ours, theirs, movers)
  @merged = @merged.later_of(version)
  changes
}
