// The terms that the claims on `Cluster.handle` use. None of this runs.
part of cluster

spec fn state_at(cluster: Cluster, node: Node) -> State { cluster.replica(node).mailbox.state }

// The event is a `recv` that passes the checks of R10.
spec fn arrives(cluster: Cluster, number: Int) -> Bool {
  cluster.in_flight.get(number) is some(sync)
    and not cluster.is_split
    and cluster.host(peer_of(sync.sender)).is_up
}

spec fn may_change(cluster: Cluster, event: Event, node: Node) -> Bool {
  match event {
    :deliver(at, _) | :expunge(at, _) => at == node and cluster.host(node).is_up
    :recv(number) => arrives(cluster, number) and cluster.in_flight.get(number)?.sender != node
    else => false
  }
}

// The event changes flags at the node, if it does anything.
spec fn may_change_flags(cluster: Cluster, event: Event, node: Node) -> Bool {
  match event {
    :flag(at, _, _) | :unflag(at, _, _) => at == node and cluster.host(node).is_up
    :recv(_) => may_change(cluster, event, node)
    else => false
  }
}

// The node's mail is only expunged by an `expunge` of its UID there, or by a sync that holds it as
// expunged.
spec fn expunges_only_as_asked(before: Cluster, after: Cluster, event: Event, node: Node) -> Bool {
  every id in state_at(after, node).expunged {
    state_at(before, node).expunged.has(id) or match event {
      :expunge(at, uid) => at == node and state_at(before, node).resolve(uid) == :live(id)
      :recv(number) =>
        before.in_flight.get(number) is some(sync) and sync.whole.mailbox.state.expunged.has(id)
      else => false
    }
  }
}

// Syncs

// A `sync` at a node that's up sends its whole state, under the next number. No other event sends.
spec fn sends_only_on_sync(before: Cluster, after: Cluster, event: Event) -> Bool {
  if event is :sync(node) and before.host(node).is_up {
    after.sent_count == before.sent_count + 1
      and after.in_flight.get(after.sent_count) is some(sync)
      and sync.sender == node
      and identical(sync.whole, before.replica(node))
  } else {
    after.sent_count == before.sent_count
  }
}

// Each sync stays as it was sent, whatever happens later, until it's dropped for good.
spec fn keeps_syncs_until_dropped(before: Cluster, after: Cluster, event: Event) -> Bool {
  every number in 1..=before.sent_count {
    if event == :drop(number) {
      not after.in_flight.has(number)
    } else {
      identical(after.in_flight.get(number), before.in_flight.get(number))
    }
  }
}

// The receiver has merged all of the sync and the lines say what changed, or else R7 refuses it.
spec fn merges_or_overflows(before: Cluster, after: Cluster, number: Int, lines: [Text]) -> Bool {
  sync = before.in_flight.get(number) else return false
  node = peer_of(sync.sender)
  ours = before.replica(node)
  theirs = sync.whole
  now = after.replica(node)
  max_uid = ours.mailbox.max_uid
  (merges_to(now.mailbox.state, ours.mailbox.state, theirs.mailbox.state, max_uid)
      and is_union_of(now.flags, ours.flags, theirs.flags)
      and announces(lines, node, number, ours, now))
    or (overflows(ours.mailbox.state, theirs.mailbox.state, max_uid)
      and identical(now, ours)
      and lines == ["{node.label} overflow {number}"])
}

// The lines are the answer of R8 and R16 to a merge that took the node from `before` to `after`.
spec fn announces(lines: [Text], node: Node, number: Int, before: Replica, after: Replica) -> Bool {
  any changes: Changes {
    lists_changes(changes, before, after) and spells(lines, node, number, changes, after.flags)
  }
}

// R10: the lines give the first of these reasons that fits.
spec fn says_why_it_cannot_arrive(lines: [Text], cluster: Cluster, number: Int) -> Bool {
  match cluster.in_flight.get(number) {
    none => lines == ["net none {number}"]
    some(_) if cluster.is_split => lines == ["net cut {number}"]
    some(sync) => lines == ["{peer_of(sync.sender).label} down"]
  }
}

// Flags

spec fn selects(uids: Selection, uid: Uid) -> Bool {
  match uids {
    :one(only) => uid == only
    :range(low, high) => low <= uid <= high
  }
}

// The message is live at one of the UIDs.
spec fn is_selected(state: State, uids: Selection, id: Id) -> Bool {
  any uid: Uid { selects(uids, uid) and state.resolve(uid) == :live(id) }
}

spec fn is_off_for_all(replica: Replica, uids: Selection, flag: Flag) -> Bool {
  every id: Id {
    not (is_selected(replica.mailbox.state, uids, id) and replica.flags.is_on(id, flag))
  }
}

// R14: the node has made a new setting of the flag on each selected message, or cancelled all that
// it knew of, and has done nothing else. Where the flag was off, all were cancelled already.
spec fn has_turned(before: Replica, after: Flags, uids: Selection, flag: Flag, on: Bool) -> Bool {
  before.flags.own.is_prefix_of(after.own)
    and after.heard == before.flags.heard
    and (every at in before.flags.own.size..after.own.size {
      action = after.own[at]
      is_selected(before.mailbox.state, uids, action.id)
        and turns(action, action.id, flag, on)
        and action.heard_count == before.flags.heard.size
    })
    and every id: Id {
      if is_selected(before.mailbox.state, uids, id) and (on or before.flags.is_on(id, flag)) {
        any at in before.flags.own.size..after.own.size { after.own[at].id == id }
      }
    }
}

// What that means to a client: it takes effect, and touches no other flag and no other message.
spec fn shows_turned(before: Replica, after: Flags, uids: Selection, flag: Flag, on: Bool) -> Bool {
  every id: Id {
    every other: Flag {
      after.is_on(id, other)
        == if other == flag and is_selected(before.mailbox.state, uids, id) {
          on
        } else {
          before.flags.is_on(id, other)
        }
    }
  }
}

// Following a UID

// The line is the answer to `follow`, for a client that has seen this message at the UID.
spec fn leads_to(line: Str, node: Node, uid: Uid, id: Id, state: State) -> Bool {
  if state.expunged.has(id) {
    line
      == if state.resolve(uid) is :retired {
        "{node.label} retired {uid}"
      } else {
        "{node.label} gone {uid}"
      }
  } else {
    any now: Uid {
      state.resolve(now) == :live(id)
        and line
          == if now == uid {
            "{node.label} uid {uid} {id}"
          } else {
            "{node.label} moved {uid} {now} {id}"
          }
    }
  }
}

// That holds of whatever mail was live at the UID, at any moment up to now.
spec fn finds_seen_mail(line: Str, node: Node, uid: Uid, state: State) -> Bool {
  every earlier: State {
    if grew_into(earlier, state) and earlier.resolve(uid) is :live(id) {
      leads_to(line, node, uid, id, state)
    }
  }
}
