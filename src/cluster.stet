// The two nodes and the network between them, and what each event does to them. The terms that the
// claims use are defined in specs/cluster.stet.
import ./answers { spells }
import ./changes { Changes, lists_changes }
import ./events { Event, Flag, Node, Selection }
import ./flags { Flags, is_union_of, knows_all_of, records_no_idle_clear, turns }
import ./host { Host, is_in_step_with }
import ./mailbox { Mailbox, merges_to, overflows }
import ./promises { growth_keeps_names, keeps_names, live_mail_stays_first }
import ./replica { Replica, Sync, was_sent_from }
import ./state {
  Claim, Id, State, Uid, grew_into, has_no_gaps, is_first_claimant, is_settled, knows, meets_r12,
}

part specs/cluster

pub type Cluster {
  a: Host,
  b: Host,
  in_flight: Map<Int, Sync> = Map(),
  sent_count: Size = 0,
  is_split: Bool = false,
}
  // R12 holds at both nodes, after every event.
  claim meets_r12(@a.replica.mailbox.state) and meets_r12(@b.replica.mailbox.state)
  claim is_in_step_with(@a, @b.replica) and is_in_step_with(@b, @a.replica)
  // Each sync's version still stands for the replica that was sent.
  claim every _, sync in @in_flight {
    was_sent_from(sync, if sync.sender == :a { @a.replica } else { @b.replica })
  }
  // Syncs are numbered in order of sending, so a new one never replaces another.
  claim every number, _ in @in_flight { 1 <= number <= @sent_count }

pub fn Cluster.new(max_uid: Uid) -> Cluster {
  claim result.a.replica.mailbox.max_uid == max_uid and result.b.replica.mailbox.max_uid == max_uid

  empty = Host { replica: Replica { mailbox: Mailbox.new(max_uid) } }
  Cluster { a: empty, b: empty }
}

// Returns the lines of the answer.
pub fn Cluster.handle(edit self, event: Event) -> List<Text> {
  spec before = old self

  // R9: a sync holds its sender's whole state, and stays in flight until it's dropped.
  claim sends_only_on_sync(before, self, event)
  claim keeps_syncs_until_dropped(before, self, event)

  // R9, R10 and R15: a sync that gets through is merged whole, or else is refused by R7. Any other
  // `recv` changes nothing, and says why.
  claim if event is :recv(number) {
    if arrives(before, number) {
      merges_or_overflows(before, self, number, result)
    } else {
      identical(self, before) and says_why_it_cannot_arrive(result, before, number)
    }
  }

  // Only the events that are named for it split or heal the network, or stop or start a node.
  claim @is_split == (event is :split or (before.is_split and event is not :heal))
  claim every node: Node {
    @host(node).is_up
      == (event == :restart(node) or (before.host(node).is_up and event != :crash(node)))
  }

  // R1 and R11: only a node's own deliveries, expunges and merges change its mailbox, and only
  // while it's up. So a crash loses nothing, and no event about flags touches the mail (P10).
  claim every node: Node {
    may_change(before, event, node)
      or identical(@replica(node).mailbox, before.replica(node).mailbox)
  }

  // A node forgets nothing. With R12, that gives P5: no UID comes to name other mail, and any that
  // becomes live is above all that the node had.
  claim every node: Node { grew_into(state_at(before, node), state_at(self, node)) }
  claim every node: Node { keeps_names(state_at(before, node), state_at(self, node)) } by {
    growth_keeps_names(state_at(before, node), state_at(self, node))
  }

  // P6: by R12, mail that a node knows is live exactly once until it's expunged. That only happens
  // by an `expunge` of its UID there, or by a sync from a node that held it as expunged.
  claim every node: Node { expunges_only_as_asked(before, self, event, node) }

  // New mail is accepted while there's a UID for it, and is then live at the one in the answer.
  claim if event is :deliver(node, id)
      and before.host(node).is_up
      and not knows(state_at(before, node), id)
      and state_at(before, node).highest < before.replica(node).mailbox.max_uid {
    uid = state_at(before, node).highest + 1
    result == ["{node.label} uid {uid} {id}"] and state_at(self, node).resolve(uid) == :live(id)
  }

  // An `expunge` of a live UID takes effect, and says which mail it removed.
  claim if event is :expunge(node, uid)
      and before.host(node).is_up
      and state_at(before, node).resolve(uid) is :live(id) {
    result == ["{node.label} expunged {uid} {id}"] and state_at(self, node).expunged.has(id)
  }

  // P11 and R18: `follow` says where the mail that was once live at the UID is now, unless that's
  // expunged. So it never leads a client to other mail.
  claim if event is :follow(node, uid) and before.host(node).is_up {
    result.size == 1 and finds_seen_mail(result[0], node, uid, state_at(before, node))
  }

  // P12
  claim if event is :follow(_, _) { identical(self, before) }

  // R14: `flag` and `unflag` act on just the mail that's live at the UIDs that they select.
  claim if event is :flag(node, uids, flag) | :unflag(node, uids, flag)
      and before.host(node).is_up {
    turns_on = event is :flag(_, _, _)
    has_turned(before.replica(node), @replica(node).flags, uids, flag, on: turns_on)
      and shows_turned(before.replica(node), @replica(node).flags, uids, flag, on: turns_on)
  }

  // P14: clearing a flag that's off on all the selected mail changes nothing.
  claim if event is :unflag(node, uids, flag) and is_off_for_all(before.replica(node), uids, flag) {
    identical(self, before)
  }

  // P14: and no event keeps a record of clearing a flag for a message on which it was off.
  claim every node: Node {
    records_no_idle_clear(before.replica(node).flags, @replica(node).flags)
  }

  // R13 and R15: only those and its merges change a node's flags, and it forgets no action.
  claim every node: Node {
    may_change_flags(before, event, node)
      or identical(@replica(node).flags, before.replica(node).flags)
  }

  claim every node: Node {
    knows_all_of(@replica(node).flags, before.replica(node).flags)
  }

  // The maximum stays as it was given.
  claim every node: Node {
    @replica(node).mailbox.max_uid == before.replica(node).mailbox.max_uid
  }

  // A sync could only panic if it were the 2^56th.
  claim terminates
  claim never panics except [Cluster.sync]

  if node_needed_by(event) is some(node) and not @host(node).is_up { return [answers.down(node)] }

  match event {
    :deliver(node, id) => [answers.delivery(node, id, @replica(node).mailbox.deliver(id))]
    :expunge(node, uid) => [answers.expunge(node, uid, @replica(node).mailbox.expunge(uid))]
    :fetch(node, uid) => [answers.resolution(node, uid, @replica(node).mailbox.state.resolve(uid))]
    :follow(node, uid) => [follow(node, uid, @replica(node).mailbox.state)]
    :show(node) => show(node, @replica(node).mailbox.state)
    :flag(node, uids, flag) => @turn(node, uids, flag, turns_on: true)
    :unflag(node, uids, flag) => @turn(node, uids, flag, turns_on: false)
    :flags(node, uids) => @list_flags(node, uids, @selected(node, uids))
    :with(node, flag) => @search(node, flag, is_on: true)
    :without(node, flag) => @search(node, flag, is_on: false)
    :sync(node) => [@sync(node)]
    :recv(number) => @receive(number)
    :drop(number) => [@drop(number)]
    :split => {
      @is_split = true
      [answers.split]
    }
    :heal => {
      @is_split = false
      [answers.healed]
    }
    :crash(node) => {
      @host(node).is_up = false
      [answers.crashed(node)]
    }
    :restart(node) => [@restart(node)]
  }
}

// The node that has to be up for the event. `recv` has its own order of checks (R10).
fn node_needed_by(event: Event) -> Node? {
  match event {
    :deliver(node, _) | :expunge(node, _) | :fetch(node, _) | :follow(node, _) => node
    :flag(node, _, _) | :unflag(node, _, _) | :flags(node, _) => node
    :with(node, _) | :without(node, _) => node
    :show(node) | :sync(node) | :crash(node) => node
    :recv(_) | :drop(_) | :split | :heal | :restart(_) => none
  }
}

table peer_of(node: Node) -> Node {
  :a => :b
  :b => :a
}

// The claims on `handle` rely on this to say who receives a sync.
claim every node: Node { peer_of(node) != node }

fn Cluster.host(self, node: Node) -> edit Host {
  if node == :a { @a } else { @b }
}

fn Cluster.replica(self, node: Node) -> edit Replica { @host(node).replica }

fn Cluster.turn(edit self, node: Node, uids: Selection, flag: Flag, turns_on: Bool) -> List<Text> {
  claim has_turned((old self).replica(node), @replica(node).flags, uids, flag, on: turns_on)
  claim shows_turned((old self).replica(node), @replica(node).flags, uids, flag, on: turns_on)

  live = @selected(node, uids)
  prove every id: Id {
    is_selected(state_at(self, node), uids, id) == any made in live { made.id == id }
  }

  @replica(node).flags.turn_each(live, flag, turns_on)
  @list_flags(node, uids, live)
}

// Those of the UIDs that are live at the node, ascending.
fn Cluster.selected(self, node: Node, uids: Selection) -> List<Claim> {
  claim every made: Claim {
    result.has(made)
      == (selects(uids, made.uid) and state_at(self, node).resolve(made.uid) == :live(made.id))
  }

  state = @replica(node).mailbox.state
  match uids {
    :one(uid) => state.live_between(uid, uid)
    :range(low, high) => state.live_between(low, high)
  }
}

// The answer to `flag`, `unflag` and `flags`, given the selected UIDs that are live.
fn Cluster.list_flags(self, node: Node, uids: Selection, live: [Claim]) -> List<Text> {
  replica = @replica(node)
  :one(uid) = uids else return answers.found(node, live, replica.flags)
  made =
    live.first() else return [answers.resolution(node, uid, replica.mailbox.state.resolve(uid))]
  [answers.flags_line(node, made, replica.flags)]
}

fn Cluster.search(self, node: Node, flag: Flag, is_on: Bool) -> List<Text> {
  replica = @replica(node)
  found =
    replica.mailbox.state.all_live().filter(made => replica.flags.is_on(made.id, flag) == is_on)
  answers.found(node, found, replica.flags)
}

fn Cluster.sync(edit self, node: Node) -> Text {
  @sent_count += 1
  replica = @replica(node)
  @in_flight[@sent_count] = Sync {
    sender: node,
    version: replica.version(),
    whole: proof_only(replica),
  }

  answers.sent(node, @sent_count)
}

fn Cluster.receive(edit self, number: Int) -> List<Text> {
  sync = @in_flight.get(number) else return [answers.no_such_sync(number)]
  if @is_split { return [answers.cut(number)] }
  node = peer_of(sync.sender)
  if not @host(node).is_up { return [answers.down(node)] }

  changes = @merge(sync) else return [answers.overflow(node, number)]
  answers.merged(node, number, changes, @replica(node).flags)
}

fn Cluster.merge(edit self, sync: Sync) -> Changes? {
  proved require was_sent_from(sync, @replica(sync.sender))

  match sync.sender {
    :a => @b.receive(sync, sender: @a.replica)
    :b => @a.receive(sync, sender: @b.replica)
  }
}

fn Cluster.drop(edit self, number: Int) -> Text {
  if @in_flight.swap_remove(number) is none {
    answers.no_such_sync(number)
  } else {
    answers.dropped(number)
  }
}

fn Cluster.restart(edit self, node: Node) -> Text {
  was_up = replace(edit @host(node).is_up, true)
  if was_up { answers.up(node) } else { answers.restarted(node) }
}

fn follow(node: Node, uid: Uid, state: State) -> Text {
  proved require is_settled(state)
  claim finds_seen_mail(result, node, uid, state)

  prove every earlier: State {
    if grew_into(earlier, state) and earlier.resolve(uid) is :live(id) {
      every other: Id { is_first_claimant(state.claims, uid, other) == (other == id) }
    }
  } by {
    if grew_into(earlier, state) and earlier.resolve(uid) is :live(id) {
      live_mail_stays_first(earlier, state, uid, id)
    }
  }

  home = state.moved_to(uid) else return answers.resolution(node, uid, state.resolve(uid))
  answers.moved(node, uid, home)
}

fn show(node: Node, state: State) -> List<Text> {
  proved require has_no_gaps(state)
  claim never panics

  live = state.all_live()
  retired = state.retired_count

  // With no gaps, every other UID up to the highest is gone.
  gone = state.highest - live.size - retired
  answers.summary(node, next: state.highest + 1, live, retired, gone)
}
