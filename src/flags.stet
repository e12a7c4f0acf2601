// The settings and cancellations of flags that one node knows, and which flags they leave on (R14).
// They name a message by its identifier, and know nothing of UIDs, so they follow it (R13).
//
// A node knows all its own actions, and the first so many of the other node's. So one count says
// which of the other node's settings an `unflag` knew of, and cancels.
import ./events { Flag }
import ./state { Id }

// A `flag` or an `unflag` of one message, at a node that had merged `heard_count` of the other's.
pub data Action { id: Id, flag: Flag, turns_on: Bool, heard_count: Size }

pub type Flags {
  pub readonly own: List<Action> = [],
  pub readonly heard_count: Size = 0,
  // Each message's flags that are on. With each is how many of our actions the other node must have
  // heard for its `unflag` to turn it off, which is 0 if no setting of ours stands.
  on: Map<Id, Map<Flag, Size>> = Map(),
}

pub fn Flags.new() -> Flags { Flags {} }

pub fn Flags.is_on(self, id: Id, flag: Flag) -> Bool {
  @on.get(id) is some(flags) and flags.has(flag)
}

// The message's flags that are on, in ascending order.
pub fn Flags.of(self, id: Id) -> List<Flag> {
  flags = @on.get(id) else return []
  flags.keys().sorted()
}

// Makes a new setting, even if the flag is on already, or cancels all those that are known here.
pub fn Flags.turn(edit self, id: Id, flag: Flag, turns_on: Bool) {
  @own.push(Action { id, flag, turns_on, heard_count: @heard_count })
  if turns_on {
    @on.get_or_insert(id, Map()).set(flag, @own.size)
  } else if edit @on.get(id) is some(flags) {
    flags.swap_remove(flag)
  }
}

// Takes in the other node's first actions, skipping those that it has heard before (R15). Returns
// the messages whose flags now differ.
pub fn Flags.merge(edit self, theirs: [Action]) -> Set<Id> {
  var was_on = Map<(Id, Flag), Bool>()
  for at in @heard_count..theirs.size {
    action = theirs[at]
    _ = was_on.get_or_insert((action.id, action.flag), @is_on(action.id, action.flag))
    @hear(action)
  }

  var changed = Set<Id>()
  for (id, flag), before in was_on {
    if @is_on(id, flag) != before { changed.add(id) }
  }

  changed
}

// Takes in the other node's next action.
fn Flags.hear(edit self, action: Action) {
  @heard_count += 1
  if action.turns_on {
    _ = @on.get_or_insert(action.id, Map()).get_or_insert(action.flag, 0)
  } else if edit @on.get(action.id) is some(flags) {
    must_have_heard = flags.get(action.flag) else return
    if action.heard_count >= must_have_heard { flags.swap_remove(action.flag) }
  }
}
