// The two nodes and the network between them, and the answer to each event.
import ./changes { Changes }
import ./events { Event, Node }
import ./host { Host, Message, holds_version, was_sent_from }
import ./mailbox { Mailbox, Overflow }
import ./state { Id, Resolution, State, Uid, meets_r12 }

pub type Cluster {
  a: Host,
  b: Host,
  in_flight: Map<Int, Message> = Map(),
  sent_count: Size = 0,
  is_split: Bool = false,
}
  // R12 holds at both nodes, after every event.
  claim meets_r12(@a.mailbox.state) and meets_r12(@b.mailbox.state)
  // Each node has all that it counts as merged.
  claim holds_version(@a.mailbox.state, @b.mailbox.state, @a.merged)
  claim holds_version(@b.mailbox.state, @a.mailbox.state, @b.merged)
  // Each message's version still stands for the state that was sent.
  claim every _, message in @in_flight {
    was_sent_from(message, if message.sender == :a { @a.mailbox.state } else { @b.mailbox.state })
  }

pub fn Cluster.new(max_uid: Uid) -> Cluster {
  Cluster { a: Host { mailbox: Mailbox.new(max_uid) }, b: Host { mailbox: Mailbox.new(max_uid) } }
}

// Returns the lines of the answer.
pub fn Cluster.handle(edit self, event: Event) -> List<Text> {
  if node_needed_by(event) is some(node) and not @host(node).is_up { return ["{node.label} down"] }

  match event {
    :deliver(node, id) => [@deliver(node, id)]
    :expunge(node, uid) => [@expunge(node, uid)]
    :fetch(node, uid) => [describe(node, uid, @host(node).mailbox.state.resolve(uid))]
    :show(node) => show(node, @host(node).mailbox.state)
    :sync(node) => [@sync(node)]
    :recv(number) => @receive(number)
    :drop(number) => [@drop(number)]
    :split => {
      @is_split = true
      ["net split"]
    }
    :heal => {
      @is_split = false
      ["net heal"]
    }
    :crash(node) => {
      @host(node).is_up = false
      ["{node.label} crashed"]
    }
    :restart(node) => [@restart(node)]
  }
}

// The node that has to be up for the event. `recv` has its own order of checks (R10).
fn node_needed_by(event: Event) -> Node? {
  match event {
    :deliver(node, _) | :expunge(node, _) | :fetch(node, _) => node
    :show(node) | :sync(node) | :crash(node) => node
    :recv(_) | :drop(_) | :split | :heal | :restart(_) => none
  }
}

table peer_of(node: Node) -> Node {
  :a => :b
  :b => :a
}

fn Cluster.host(self, node: Node) -> edit Host {
  if node == :a { @a } else { @b }
}

fn Cluster.deliver(edit self, node: Node, id: Id) -> Text {
  match @host(node).mailbox.deliver(id) {
    :accepted(uid) => "{node.label} uid {uid} {id}"
    :already_live(uid) => "{node.label} has {uid} {id}"
    :deleted => "{node.label} deleted {id}"
    :full => "{node.label} full {id}"
  }
}

fn Cluster.expunge(edit self, node: Node, uid: Uid) -> Text {
  found = @host(node).mailbox.expunge(uid)
  if found is :live(id) { "{node.label} expunged {uid} {id}" } else { describe(node, uid, found) }
}

fn Cluster.sync(edit self, node: Node) -> Text {
  @sent_count += 1
  state = @host(node).mailbox.state
  @in_flight[@sent_count] = Message {
    sender: node,
    version: state.version(),
    whole: proof_only(state),
  }

  "{node.label} sent {@sent_count}"
}

fn Cluster.receive(edit self, number: Int) -> List<Text> {
  message = @in_flight.get(number) else return ["net none {number}"]
  if @is_split { return ["net cut {number}"] }
  node = peer_of(message.sender)
  label = node.label
  if not @host(node).is_up { return ["{label} down"] }

  changes = @merge(message) catch Overflow {} { return ["{label} overflow {number}"] }
  var lines: List<Text> = ["{label} merged {number}"]
  for made in changes.vanished { lines.push("{label} vanish {made.uid} {made.id}") }
  for made in changes.appeared { lines.push("{label} uid {made.uid} {made.id}") }
  lines
}

fn Cluster.merge(edit self, message: Message) -> Changes {
  proved require was_sent_from(message, @host(message.sender).mailbox.state)

  match message.sender {
    :a => @b.receive(message, sender: @a.mailbox.state)
    :b => @a.receive(message, sender: @b.mailbox.state)
  }
}

fn Cluster.drop(edit self, number: Int) -> Text {
  if @in_flight.swap_remove(number) is none { "net none {number}" } else { "net dropped {number}" }
}

fn Cluster.restart(edit self, node: Node) -> Text {
  was_up = replace(edit @host(node).is_up, true)
  if was_up { "{node.label} up" } else { "{node.label} restarted" }
}

fn describe(node: Node, uid: Uid, found: Resolution) -> Text {
  match found {
    :unclaimed => "{node.label} none {uid}"
    :retired => "{node.label} retired {uid}"
    :gone => "{node.label} gone {uid}"
    :live(id) => "{node.label} uid {uid} {id}"
  }
}

fn show(node: Node, state: State) -> List<Text> {
  var live = List<Text>(), retired = 0, gone = 0
  for uid in 1..=state.highest {
    match state.resolve(uid) {
      :unclaimed => panic("a node's claims cover every UID up to its highest (R12)")
      :retired => retired += 1
      :gone => gone += 1
      :live(id) => live.push("{node.label} live {uid} {id}")
    }
  }

  live.insert(
    0,
    "{node.label} next {state.highest + 1} live {live.size} retired {retired} gone {gone}",
  )
  live
}
