// The settings and cancellations of flags that one node knows, and which flags they leave on (R14).
// They name a message by its identifier, and know nothing of UIDs, so they follow it (R13).
import ./events { Flag, Node }
import ./state { Id }

// Tells a setting from all others, by the node that made it and how many facts that node knew then.
pub data Stamp { maker: Node, serial: Size }

pub data Setting { id: Id, flag: Flag, stamp: Stamp }

pub type Fact = made(Setting) | cancelled(Setting)

// `facts` only grows. `standing` is an index of it, by message and then by flag.
pub type Flags {
  pub readonly facts: Set<Fact> = Set(),
  standing: Map<Id, Map<Flag, Set<Stamp>>> = Map(),
}

pub fn Fact.setting(self) -> read Setting {
  match self {
    :made(setting) | :cancelled(setting) => setting
  }
}

pub fn Flags.new() -> Flags { Flags {} }

pub fn Flags.is_on(self, id: Id, flag: Flag) -> Bool {
  @standing.get(id) is some(by_flag) and by_flag.has(flag)
}

// The message's flags that are on, in ascending order.
pub fn Flags.of(self, id: Id) -> List<Flag> {
  by_flag = @standing.get(id) else return []
  by_flag.keys().sorted()
}

// Makes a new setting, even if the flag is on already.
pub fn Flags.set(edit self, id: Id, flag: Flag, maker: Node) {
  @add(:made(Setting { id, flag, stamp: Stamp { maker, serial: @facts.size } }))
}

// Cancels every setting of the flag on the message that's known here.
pub fn Flags.clear(edit self, id: Id, flag: Flag) {
  stamps = @standing.get(id)?.get(flag)?.keys() else return
  for stamp in stamps { @add(:cancelled(Setting { id, flag, stamp })) }
}

// Adds the facts that the sender learned between knowing `since` of them and knowing `until` (R15).
// Returns the messages whose flags now differ.
pub fn Flags.merge(edit self, sender: Flags, since: Size, until: Size) -> Set<Id> {
  require until <= sender.facts.size

  var was_on = Map<(Id, Flag), Bool>()
  for at in since..until {
    fact = sender.facts.key_at(at)
    if @facts.has(fact) { continue }
    Setting { id, flag, .. } = fact.setting()
    _ = was_on.get_or_insert((id, flag), @is_on(id, flag))
    @add(fact)
  }

  var changed = Set<Id>()
  for (id, flag), before in was_on {
    if @is_on(id, flag) != before { changed.add(id) }
  }

  changed
}

fn Flags.add(edit self, fact: Fact) {
  if not @facts.add(fact) { return }

  match fact {
    :made(setting) => {
      if @facts.has(:cancelled(setting)) { return }
      edit by_flag = @standing.get_or_insert(setting.id, Map())
      by_flag.get_or_insert(setting.flag, Set()).add(setting.stamp)
    }
    :cancelled(setting) => {
      edit by_flag = @standing.get(setting.id) else return
      edit stamps = by_flag.get(setting.flag) else return
      stamps.swap_remove(setting.stamp)
      if stamps.is_empty() { by_flag.swap_remove(setting.flag) }
    }
  }
}
