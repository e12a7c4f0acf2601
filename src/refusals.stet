// The merges that R7 has refused at one node, so that it needn't work each one out again.
//
// New claims never lower the highest UID that a merge needs, and an expunge lowers it by one at
// most. So a merge that was n UIDs short stays refused until the two sides have n more expunges.
import ./homeless {
  are_homeless_in_order, goes_before, has_rival_in_either, is_homeless, is_in_order,
}
import ./mailbox { Mailbox, overflows }
import ./state { Claim, Id, State, Uid, MailVersion, grew_into, has_no_gaps, is_claimed, knows }

part proofs/refusals

// `expunges_needed` counts both sides' expunges from the start. Only proofs have the other fields.
pub data Refusal { expunges_needed: Int, ours: ProofOnly<State>, theirs: ProofOnly<State> }

// Each refusal is kept under the sender's version.
pub data Refusals {
  by_version: Map<MailVersion, Refusal> = Map(),
  latest: MailVersion = MailVersion {},
}

pub spec fn are_true_of(refusals: Refusals, mailbox: Mailbox, sender: State) -> Bool {
  every version, refusal in refusals.by_version {
    grew_into(refusal.ours, mailbox.state)
      and grew_into(refusal.theirs, sender)
      and refusal.theirs.version() == version
      and counts_right(refusal, mailbox.max_uid)
  }
}

spec fn counts_right(refusal: Refusal, max_uid: Uid) -> Bool {
  has_no_gaps(refusal.ours) and has_no_gaps(refusal.theirs) and any movers: List<Id> {
    are_homeless_in_order(refusal.ours, refusal.theirs, movers)
      and refusal.expunges_needed
        == need_plus_expunges(refusal.ours, refusal.theirs, movers) - max_uid
  }
}

// The highest UID that a merge needs, plus both sides' expunges. This never falls.
spec fn need_plus_expunges(ours: State, theirs: State, movers: [Id]) -> Int {
  max(ours.highest, theirs.highest) + movers.size + ours.expunged.size + theirs.expunged.size
}

pub fn Refusals.add(edit self, version: MailVersion, take refusal: Refusal) {
  @by_version[version] = refusal
  @latest = version
}

// Whether a sync is sure to be refused. A repeat is judged by its own refusal, and a fresh
// sync by the latest.
pub fn Refusals.rule_out(self, ours: State, version: MailVersion) -> Bool {
  @still_stands(version, ours, version) or @still_stands(@latest, ours, version)
}

fn Refusals.still_stands(self, refused: MailVersion, ours: State, version: MailVersion) -> Bool {
  refusal = @by_version.get(refused) else return false
  version.later_of(refused) == version
    and ours.expunged.size + version.expunged_count < refusal.expunges_needed
}
