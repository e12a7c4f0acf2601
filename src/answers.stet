// The wording of every answer. A claim about an answer spells it for itself, so as to check this
// code. The exception is a flags line: `spells` calls `flags_line`, so only tests check its text.
import ./changes { Changes }
import ./events { Node }
import ./flags { Flags }
import ./mailbox { Delivery }
import ./state { Claim, Id, Resolution, Uid }

// Mail

fn uid_line(node: Node, uid: Uid, id: Id) -> Text { "{node.label} uid {uid} {id}" }

pub fn delivery(node: Node, id: Id, outcome: Delivery) -> Text {
  claim if outcome is :accepted(uid) { result == "{node.label} uid {uid} {id}" }

  match outcome {
    :accepted(uid) => uid_line(node, uid, id)
    :already_live(uid) => "{node.label} has {uid} {id}"
    :deleted => "{node.label} deleted {id}"
    :full => "{node.label} full {id}"
  }
}

pub fn resolution(node: Node, uid: Uid, resolved: Resolution) -> Text {
  match resolved {
    :unclaimed => "{node.label} none {uid}"
    :retired => "{node.label} retired {uid}"
    :gone => "{node.label} gone {uid}"
    :live(id) => uid_line(node, uid, id)
  }
}

pub fn expunge(node: Node, uid: Uid, before: Resolution) -> Text {
  :live(id) = before else return resolution(node, uid, before)
  "{node.label} expunged {uid} {id}"
}

pub fn moved(node: Node, uid: Uid, home: Claim) -> Text {
  "{node.label} moved {uid} {home.uid} {home.id}"
}

pub fn summary(node: Node, next: Int, live: [Claim], retired: Int, gone: Int) -> List<Text> {
  var lines: List<Text> = [
    "{node.label} next {next} live {live.size} retired {retired} gone {gone}",
  ]
  for made in live { lines.push("{node.label} live {made.uid} {made.id}") }
  lines
}

// Flags

pub fn flags_line(node: Node, made: Claim, flags: Flags) -> Text {
  var line = "{node.label} flags {made.uid} {made.id}"
  for flag in flags.of(made.id) { line.add(" {flag}") }
  line
}

pub fn found(node: Node, live: [Claim], flags: Flags) -> List<Text> {
  var lines: List<Text> = ["{node.label} found {live.size}"]
  for made in live { lines.push(flags_line(node, made, flags)) }
  lines
}

// Nodes and the network

pub const split = "net split"
pub const healed = "net heal"

pub fn down(node: Node) -> Text { "{node.label} down" }
pub fn up(node: Node) -> Text { "{node.label} up" }
pub fn crashed(node: Node) -> Text { "{node.label} crashed" }
pub fn restarted(node: Node) -> Text { "{node.label} restarted" }

// Syncs

pub fn sent(node: Node, number: Int) -> Text { "{node.label} sent {number}" }
pub fn dropped(number: Int) -> Text { "net dropped {number}" }
pub fn no_such_sync(number: Int) -> Text { "net none {number}" }
pub fn cut(number: Int) -> Text { "net cut {number}" }
pub fn overflow(node: Node, number: Int) -> Text { "{node.label} overflow {number}" }

pub fn merged(node: Node, number: Int, changes: Changes, flags: Flags) -> List<Text> {
  claim spells(result, node, number, changes, flags)

  var lines: List<Text> = ["{node.label} merged {number}"]
  for made in changes.vanished { lines.push("{node.label} vanish {made.uid} {made.id}") }
  for made in changes.appeared { lines.push(uid_line(node, made.uid, made.id)) }
  for made in changes.reflagged { lines.push(flags_line(node, made, flags)) }
  lines
}

// The lines are the answer of R8 and R16 to a merge that made these changes.
pub spec fn spells(lines: [Text], node: Node, number: Int, changes: Changes, flags: Flags) -> Bool {
  flags_begin = 1 + changes.vanished.size + changes.appeared.size
  lines.size == flags_begin + changes.reflagged.size
    and lines[0] == "{node.label} merged {number}"
    and every at, made in changes.vanished {
      lines[1 + at] == "{node.label} vanish {made.uid} {made.id}"
    }
    and every at, made in changes.appeared {
      lines[1 + changes.vanished.size + at] == "{node.label} uid {made.uid} {made.id}"
    }
    and every at, made in changes.reflagged {
      lines[flags_begin + at] == flags_line(node, made, flags)
    }
}
