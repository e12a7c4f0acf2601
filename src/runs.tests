// Random runs of events, for the tests that follow a whole run.
import random
import ./events { Event, Node, Selection }
import ./state { Uid, highest_possible_uid }

pub data Run { max_uid: Uid, events: List<Event> }

const ids: List<Text> = ["a", "A", "ab", "b", "-", ".", "_", "9", "10", "z", "m", "n", "o", "p"]

const flags: List<Text> = ["\\seen", "\\seen", "\\seen", "$seen", "seen", "\\deleted", "_"]

// Half of the runs have so few UIDs that they may run out. Identifiers repeat, as on a retry, and
// syncs are received late, twice or never. Events about flags and `follow` come on top of the 80
// others.
pub fn random_run(seed: u64) -> Run {
  var rng = random.new(seed), events = List<Event>(), sent = 0
  max_uid = if rng.below(2) == 0 { highest_possible_uid } else { 1 + rng.below(16) }
  for step in 0..80 {
    node = Node.all[rng.below(2)]
    uid = 1 + rng.below(2 + step / 4)
    number = 1 + rng.below(sent + 1)
    event: Event = match rng.below(40) {
      0..=8 => :deliver(node, ids[rng.below(ids.size)])
      9..=11 => :expunge(node, uid)
      12..=13 => :fetch(node, uid)
      14 => :show(node)
      15..=20 => :sync(node)
      21..=24 => :recv(number)
      25..=29 => :recv(max(sent - rng.below(2), 1))
      30 => :drop(number)
      31 => :split
      32..=34 => :heal
      35 => :crash(node)
      else => :restart(node)
    }

    if event is :sync(_) { sent += 1 }
    events.push(event)
    if rng.below(3) > 0 { events.push(flag_event(edit rng, uids: 2 + step / 4)) }
    if rng.below(4) == 0 { events.push(:follow(Node.all[rng.below(2)], uid)) }
  }

  Run { max_uid, events }
}

// Ranges are often wide and one flag is common, so that the nodes often disagree about a flag.
fn flag_event(edit rng: random.Rng, uids: Int) -> Event {
  node = Node.all[rng.below(2)]
  flag = flags[rng.below(flags.size)]
  uid = 1 + rng.below(uids)
  selection: Selection = match rng.below(4) {
    0 | 1 => :one(uid)
    2 => :range(uid, uid + rng.below(4))
    else => :range(1, highest_possible_uid)
  }

  match rng.below(9) {
    0..=2 => :flag(node, selection, flag)
    3..=5 => :unflag(node, selection, flag)
    6 => :with(node, flag)
    7 => :without(node, flag)
    else => :flags(node, selection)
  }
}
