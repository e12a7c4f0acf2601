// A node's whole state (R1), and the sync that carries it to the other node (R9).
//
// SPEC.md calls a sync a message too. In the code, a message is always a piece of mail.
import ./events { Node }
import ./flags { Flags, knows_all_of }
import ./mailbox { Mailbox }
import ./state { MailVersion, grew_into, meets_r12 }

pub data Replica { mailbox: Mailbox, flags: Flags = Flags.new() }

// A moment in a replica's life: how far its mail had grown, and how many actions on flags it had
// made.
pub data Version { mail: MailVersion, action_count: Size }

// A replica only grows, so the version stands for a copy of it at the sending, and takes no room.
// `whole` is that copy, which only proofs have.
pub data Sync { sender: Node, version: Version, whole: ProofOnly<Replica> }

// The sync's copy meets R12, and is what the sender's replica was at the sync's version.
pub spec fn was_sent_from(sync: Sync, sender: Replica) -> Bool {
  mail = sync.whole.mailbox.state
  meets_r12(mail)
    and grew_into(mail, sender.mailbox.state)
    and knows_all_of(sender.flags, sync.whole.flags)
    and sync.version.mail.claim_count == mail.claims.size
    and sync.version.mail.expunged_count == mail.expunged.size
    and sync.version.action_count == sync.whole.flags.own.size
}

pub fn Replica.version(self) -> Version {
  Version { mail: @mailbox.state.version(), action_count: @flags.own.size }
}
