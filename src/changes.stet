// What a merge changes for a node's clients (R8).
import ./mailbox { Mailbox }
import ./state { Claim, State }

// Both lists are in ascending order of UID.
pub data Changes { vanished: List<Claim>, appeared: List<Claim> }

pub fn merge_and_report(edit mailbox: Mailbox, theirs: State) -> Changes {
  spec ours = old mailbox.state

  // Whatever is announced is live, and is above every UID that the node had.
  claim if succeeds {
    every made in result.appeared {
      made.uid > ours.highest and mailbox.state.resolve(made.uid) == :live(made.id)
    }
  }

  highest_before = mailbox.state.highest
  vanished = ended_by(mailbox.state, theirs)
  mailbox.merge(theirs)

  // Every UID up to the highest was claimed already (R12), so none of those can have become live.
  Changes { vanished, appeared: mailbox.state.live_above(highest_before) }
}

// Our live claims whose UID they contest, or whose identifier they've expunged.
fn ended_by(ours: State, theirs: State) -> List<Claim> {
  var ended = Set<Claim>()
  for made in theirs.claims {
    if ours.resolve(made.uid) is :live(id) and id != made.id {
      ended.add(Claim { uid: made.uid, id })
    }
  }

  for id in theirs.expunged {
    if ours.expunged.has(id) { continue }
    for uid in ours.uncontested_uids(id) { ended.add(Claim { uid, id }) }
  }

  ended.keys().sorted_by(made => made.uid)
}
