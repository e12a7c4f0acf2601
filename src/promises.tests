// P5 to P12, judged from the answers alone, as a client would see them.
import ./cluster { Cluster }
import ./events { Event, Node }
import ./runs { random_run }
import ./state { highest_possible_uid }

// What the node would answer now, after a restart if it's down, without its name.
fn asked(cluster: Cluster, node: Node, question: Event) -> List<Text> {
  var probe = copy cluster
  _ = probe.handle(:restart(node))
  probe.handle(question).map(line => copy line[2..])
}

fn shown(cluster: Cluster, node: Node) -> List<Text> { asked(cluster, node, :show(node)) }

fn all_flags(cluster: Cluster, node: Node) -> List<Text> {
  asked(cluster, node, :flags(node, :range(1, highest_possible_uid)))
}

fn number_in(line: Str, word_index: Int) -> Int {
  line.words().list()[word_index].to_int() else panic("that word is a number")
}

fn next_uid(cluster: Cluster, node: Node) -> Int { number_in(shown(cluster, node)[0], 1) }

test "P5: a UID never names two messages, and new ones are above all that were seen" (seed: u64) {
  run = random_run(seed)
  var cluster = Cluster.new(run.max_uid), named = Map<(Text, Text), Text>()
  for event in run.events {
    before = copy cluster
    for line in cluster.handle(event) {
      [label, "uid" | "has" | "live" | "expunged" | "vanish", uid, id] =
        line.words().list() else continue
      expect named.get_or_insert((label, uid), id) == id
      if line.starts_with("{label} uid") and event is not :fetch(_, _) | :follow(_, _) {
        expect number_in(line, 2) >= next_uid(before, if label == "A" { :a } else { :b })
      }
    }
  }
}

// The mail that a node has accepted or merged, and the expunges that it has done or merged.
type Heard { accepted: Set<Text> = Set(), expunged: Set<Text> = Set() }

test "P6: mail is live exactly once until it's expunged, and never after" (seed: u64) {
  run = random_run(seed)
  var cluster = Cluster.new(run.max_uid), sent = List<Heard>()
  var heard = Map<Text, Heard>.of_pairs([("A", Heard {}), ("B", Heard {})])
  for event in run.events {
    answer = cluster.handle(event)[0]
    match answer.words().list() {
      [label, "uid", _, id] if event is :deliver(_, _) => _ = heard[label].accepted.add(id)
      [label, "expunged", _, id] => _ = heard[label].expunged.add(id)
      [label, "sent", _] => sent.push(heard[label])
      [label, "merged", _] => {
        sync = sent[number_in(answer, 2) - 1]
        heard[label].accepted.add_all(sync.accepted)
        heard[label].expunged.add_all(sync.expunged)
      }
      else => {}
    }

    for node in Node.all {
      live: List<Text> = shown(cluster, node)[1..].map(line => copy line.words().list()[2])
      Heard { accepted, expunged } = heard[node.label]
      expect live.sorted() == accepted.difference(expunged).keys().sorted()
    }
  }
}

// Sends the node's state, and returns the sync's number if the other node merges it.
fn sync_across(edit cluster: Cluster, sender: Node) -> Int? {
  number = number_in(cluster.handle(:sync(sender))[0], 2)
  if cluster.handle(:recv(number))[0].contains("merged") { number } else { none }
}

test "P7 and P9: after a round trip both nodes agree, and older syncs change nothing" (
  seed: u64,
  starts_at_a: Bool,
) {
  run = random_run(seed)
  var cluster = Cluster.new(run.max_uid)
  for event in run.events + [:heal, :restart(:a), :restart(:b)] { _ = cluster.handle(event) }

  if sync_across(edit cluster, if starts_at_a { :a } else { :b }) is none {
    expect run.max_uid < 1000
    return
  }

  last = sync_across(edit cluster, if starts_at_a { :b } else { :a })
    else panic("the reply needs no new UID")
  agreed = shown(cluster, :a)
  expect shown(cluster, :b) == agreed
  agreed_flags = all_flags(cluster, :a)
  expect all_flags(cluster, :b) == agreed_flags

  for number in 1..=last {
    expect ["A merged {number}", "B merged {number}", "net none {number}"].has(
      cluster.handle(:recv(number)).join("\n")
    )
    expect shown(cluster, :a) == agreed and shown(cluster, :b) == agreed
    expect all_flags(cluster, :a) == agreed_flags and all_flags(cluster, :b) == agreed_flags
  }
}

// A setting is known by the step of the run that made it.
data Setting { id: Text, flag: Text, step: Int }

// The settings that a node has made or merged, and those that it knows were cleared.
type Told { settings: Set<Setting> = Set(), cleared: Set<Setting> = Set() }

// The message that each flags line names.
fn ids_in(lines: [Text]) -> List<Text> {
  lines.filter(line => line[1..].starts_with(" flags ")).map(line => copy line.words().list()[3])
}

test "P8: a flag stays on its message until a node that knew of the setting clears it" (seed: u64) {
  run = random_run(seed)
  var cluster = Cluster.new(run.max_uid), sent = List<Told>()
  var told = Map<Text, Told>.of_pairs([("A", Told {}), ("B", Told {})])
  for step, event in run.events {
    lines = cluster.handle(event)
    match (event, lines[0].words().list()) {
      (:flag(_, _, flag), [label, ..]) => {
        told[label].settings.extend(ids_in(lines).map(id => Setting { id, flag, step }))
      }
      (:unflag(_, _, flag), [label, ..]) => {
        known =
          told[label].settings.filter(made => made.flag == flag and ids_in(lines).has(made.id))
        told[label].cleared.add_all(known)
      }
      (_, [label, "sent", _]) => sent.push(told[label])
      (:recv(number), [label, "merged", _]) => {
        told[label].settings.add_all(sent[number - 1].settings)
        told[label].cleared.add_all(sent[number - 1].cleared)
      }
      else => {}
    }

    for node in Node.all {
      standing = told[node.label].settings.difference(told[node.label].cleared)
      for line in all_flags(cluster, node)[1..] {
        words = line.words().list()
        expect Set.of(words[3..].map(flag => "{flag}"))
          == Set.of(standing.filter(made => made.id == words[2]).map(made => copy made.flag))
      }
    }
  }
}

test "P10: without the events about flags, every other line is the same" (seed: u64) {
  run = random_run(seed)
  var flagged = Cluster.new(run.max_uid), plain = Cluster.new(run.max_uid)
  for event in run.events + [:restart(:a), :restart(:b), :show(:a), :show(:b)] {
    lines = flagged.handle(event)
    if event is :flag(_, _, _) | :unflag(_, _, _) | :flags(_, _) | :with(_, _) | :without(_, _) {
      continue
    }

    expect plain.handle(event) == lines.filter(line => not line[1..].starts_with(" flags "))
  }
}

// Each UID that the node shows as live, and the message that it names.
fn live_mail(cluster: Cluster, node: Node) -> List<(Int, Text)> {
  shown(cluster, node)[1..].map(line => (number_in(line, 1), copy line.words().list()[2]))
}

test "P11: follow finds my message from any UID at which I've seen it, and no other mail" (
  seed: u64,
) {
  run = random_run(seed)
  node = Node.all[Int(seed % 2)]
  var cluster = Cluster.new(run.max_uid), seen = Map<Int, Text>()
  for event in run.events {
    _ = cluster.handle(event)
    live = live_mail(cluster, node)
    for (uid, id) in live { seen[uid] = id }

    var probe = copy cluster
    _ = probe.handle(:restart(node))
    for uid in 1..=next_uid(cluster, node) {
      answer = probe.handle(:follow(node, uid))
      match live.first_where(pair => seen.get(uid) == pair.1) {
        some((now, id)) if now != uid => expect answer == ["{node.label} moved {uid} {now} {id}"]
        else => expect answer == probe.handle(:fetch(node, uid))
      }
    }
  }
}

test "P12: without follow, every other answer is the same" (seed: u64) {
  run = random_run(seed)
  var followed = Cluster.new(run.max_uid), plain = Cluster.new(run.max_uid)
  for event in run.events + [:restart(:a), :restart(:b), :show(:a), :show(:b)] {
    lines = followed.handle(event)
    if event is not :follow(_, _) { expect plain.handle(event) == lines }
  }
}
