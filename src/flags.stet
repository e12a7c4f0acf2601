// The settings and cancellations of flags that one node knows, and which flags they leave on (R14).
// They name a message by its identifier, and know nothing of UIDs, so they follow it (R13).
//
// A node knows all its own actions, and the first so many of the other node's. So one count says
// which of the other node's settings an `unflag` knew of, and cancels.
import ./events { Flag }
import ./state { Claim, Id }

// A `flag` or an `unflag` of one message, at a node that had merged `heard_count` of the other's.
pub data Action { id: Id, flag: Flag, turns_on: Bool, heard_count: Size }

pub type Flags {
  pub readonly own: List<Action> = [],
  pub readonly heard: ProofOnly<List<Action>> = proof_only([]),
  pub readonly heard_count: Size = 0,
  // Each message's flags that are on. With each is how many of our actions the other node must have
  // heard for its `unflag` to turn it off, which is 0 if no setting of ours stands.
  on: Map<Id, Map<Flag, Size>> = Map(),
}
  claim @heard_count == @heard.size
  // No action knew of one that came after it.
  claim knew_at_most(@own, @heard.size) and knew_at_most(@heard, @own.size)
  // `on` has just the flags with a setting that stands, and counts up to the last of ours.
  claim every id: Id {
    every flag: Flag { is_indexed(@own, @heard, id, flag, @on.get(id)?.get(flag)) }
  }

pub spec fn knew_at_most(actions: [Action], count: Int) -> Bool {
  every action in actions { action.heard_count <= count }
}

spec fn is_indexed(own: [Action], heard: [Action], id: Id, flag: Flag, entry: Size?) -> Bool {
  (every at in 0..own.size {
    if stands(own, heard, at, id, flag) { entry is some(count) and at < count }
  })
    and (if has_standing(heard, own, id, flag) { entry is not none })
    and match entry {
      none => true
      some(0) => has_standing(heard, own, id, flag)
      some(count) => stands(own, heard, count - 1, id, flag)
    }
}

// R14: one node's action at `at` sets the flag on the message, and no `unflag` that knew of it has
// cancelled it, at that node or the other.
pub spec fn stands(makers: [Action], others: [Action], at: Int, id: Id, flag: Flag) -> Bool {
  0 <= at < makers.size
    and turns(makers[at], id, flag, on: true)
    and (every later in at + 1..makers.size { not turns(makers[later], id, flag, on: false) })
    and every other in others {
      not turns(other, id, flag, on: false) or other.heard_count <= at
    }
}

pub spec fn turns(action: Action, id: Id, flag: Flag, on: Bool) -> Bool {
  action.id == id and action.flag == flag and action.turns_on == on
}

pub spec fn has_standing(makers: [Action], others: [Action], id: Id, flag: Flag) -> Bool {
  any at in 0..makers.size { stands(makers, others, at, id, flag) }
}

// `later` knows all that `earlier` does.
pub spec fn knows_all_of(later: Flags, earlier: Flags) -> Bool {
  earlier.own.is_prefix_of(later.own) and earlier.heard.is_prefix_of(later.heard)
}

// Each `unflag` that the node has recorded in between is of a flag that was on.
pub spec fn records_no_idle_clear(earlier: Flags, later: Flags) -> Bool {
  every at in earlier.own.size..later.own.size {
    action = later.own[at]
    action.turns_on or earlier.is_on(action.id, action.flag)
  }
}

// What each node has heard is the other's first actions.
pub spec fn are_in_step(ours: Flags, theirs: Flags) -> Bool {
  ours.heard.is_prefix_of(theirs.own) and theirs.heard.is_prefix_of(ours.own)
}

// `theirs` could be the other node's first actions: it agrees with those that we've heard, and
// knows of none that we haven't made.
pub spec fn can_merge(ours: Flags, theirs: [Action]) -> Bool {
  (ours.heard.is_prefix_of(theirs) or theirs.is_prefix_of(ours.heard))
    and knew_at_most(theirs, ours.own.size)
}

// `merged` is `ours`, once it has heard any of `theirs` that are new to it.
pub spec fn has_merged(merged: Flags, ours: Flags, theirs: [Action]) -> Bool {
  merged.own == ours.own
    and merged.heard == if theirs.size > ours.heard.size { theirs } else { ours.heard }
}

// R15: `merged` knows all that we and the other node did, and nothing else.
pub spec fn is_union_of(merged: Flags, ours: Flags, theirs: Flags) -> Bool {
  merged.own == ours.own
    and theirs.heard.is_prefix_of(merged.own)
    and ours.heard.is_prefix_of(merged.heard)
    and theirs.own.is_prefix_of(merged.heard)
    and merged.heard.size == max(ours.heard.size, theirs.own.size)
}

// The message has the same flags in both.
pub spec fn agree_on(first: Flags, second: Flags, id: Id) -> Bool {
  every flag: Flag { first.is_on(id, flag) == second.is_on(id, flag) }
}

pub spec fn has_none(flags: Flags, id: Id) -> Bool {
  every flag: Flag { not flags.is_on(id, flag) }
}

pub fn Flags.new() -> Flags {
  claim result.own.is_empty() and result.heard.is_empty()

  Flags {}
}

pub fn Flags.is_on(self, id: Id, flag: Flag) -> Bool {
  // R14: a flag is on while the node knows a setting of it that it doesn't know as cancelled.
  claim result == (has_standing(@own, @heard, id, flag) or has_standing(@heard, @own, id, flag))

  @on.get(id) is some(flags) and flags.has(flag)
}

// The message's flags that are on, in ascending order.
pub fn Flags.of(self, id: Id) -> List<Flag> {
  claim every flag: Flag { result.has(flag) == @is_on(id, flag) }
  claim result.is_empty() == has_none(self, id)
  claim every at in 1..result.size { result[at - 1].bytes < result[at].bytes }

  flags = @on.get(id) else return []
  flags.keys().sorted()
}

// Makes a new setting, even if the flag is on already, or cancels all those that are known here.
// If the flag is off there's none left to cancel, and nothing is kept (P14).
pub fn Flags.turn(edit self, id: Id, flag: Flag, turns_on: Bool) {
  claim if turns_on or (old self).is_on(id, flag) {
    @own == old @own + [Action { id, flag, turns_on, heard_count: old @heard_count }]
  } else {
    identical(self, old self)
  }

  claim @heard == old @heard

  // It takes effect, and touches no other flag and no other message.
  claim every other_id: Id {
    every other: Flag {
      @is_on(other_id, other)
        == if other_id == id and other == flag {
          turns_on
        } else {
          (old self).is_on(other_id, other)
        }
    }
  }

  if not turns_on and not @is_on(id, flag) { return }

  @own.push(Action { id, flag, turns_on, heard_count: @heard_count })
  if turns_on {
    @on.get_or_insert(id, Map()).set(flag, @own.size)
  } else if edit @on.get(id) is some(flags) {
    flags.swap_remove(flag)
  }
}

// One action for each of the messages, in order. An `unflag` leaves out those on which the flag is
// off by then, because it was off before or the message is a repeat.
spec fn actions_to_turn(flags: Flags, mail: [Claim], flag: Flag, turns_on: Bool) -> [Action] {
  claim every id: Id {
    result.any(action => action.id == id)
      == (mail.any(made => made.id == id) and (turns_on or flags.is_on(id, flag)))
  }

  last = mail.last() else return []
  earlier = mail[..mail.size - 1]
  is_on = flags.is_on(last.id, flag) and not earlier.any(made => made.id == last.id)
  action = Action { id: last.id, flag, turns_on, heard_count: flags.heard_count }
  actions_to_turn(flags, earlier, flag, turns_on) + if turns_on or is_on { [action] } else { [] }
}

// The same for each of the claims' messages.
pub fn Flags.turn_each(edit self, mail: [Claim], flag: Flag, turns_on: Bool) {
  spec before = old self

  // It records just those actions. Clearing a flag that's off on all the mail changes nothing
  // (P14).
  claim @own == before.own + actions_to_turn(before, mail, flag, turns_on)
    and @heard == before.heard
  claim if not turns_on and every made in mail { not before.is_on(made.id, flag) } {
    identical(self, before)
  }

  // It takes effect, and touches no other flag and no other message.
  claim every id: Id {
    every other: Flag {
      @is_on(id, other)
        == if other == flag and mail.any(made => made.id == id) {
          turns_on
        } else {
          before.is_on(id, other)
        }
    }
  }

  for made in mail { @turn(made.id, flag, turns_on) }
}

// Takes in the other node's first actions, skipping those that it has heard before (R15). Returns
// the messages whose flags now differ.
pub fn Flags.merge(edit self, theirs: [Action]) -> Set<Id> {
  proved require can_merge(self, theirs)
  claim has_merged(self, old self, theirs)
  claim every id: Id { result.has(id) == not agree_on(old self, self, id) }

  var was_on = Map<(Id, Flag), Bool>()
  for at in @heard_count..theirs.size {
    invariant @own == old @own
    invariant @heard == if at > old @heard.size { theirs[..at] } else { old @heard }
    invariant every id: Id {
      every flag: Flag {
        (old self).is_on(id, flag) == (was_on.get((id, flag)) else @is_on(id, flag))
      }
    }

    action = theirs[at]
    _ = was_on.get_or_insert((action.id, action.flag), @is_on(action.id, action.flag))
    @hear(action)
  }

  var changed = Set<Id>()
  for (id, flag), before in was_on {
    invariant every found in changed { not agree_on(old self, self, found) }
    invariant every key, was in was_on {
      if not _rest.has(key) and @is_on(key.0, key.1) != was { changed.has(key.0) }
    }

    prove before == (old self).is_on(id, flag)
    if @is_on(id, flag) != before { changed.add(id) }
  }

  changed
}

// Takes in the other node's next action.
fn Flags.hear(edit self, action: Action) {
  proved require action.heard_count <= @own.size
  claim @own == old @own and @heard == old @heard + [action]
  claim every id: Id {
    every flag: Flag {
      (id == action.id and flag == action.flag) or @is_on(id, flag) == (old self).is_on(id, flag)
    }
  }

  @heard = proof_only(@heard + [action])
  @heard_count += 1
  if action.turns_on {
    _ = @on.get_or_insert(action.id, Map()).get_or_insert(action.flag, 0)
  } else if edit @on.get(action.id) is some(flags) {
    must_have_heard = flags.get(action.flag) else return
    if action.heard_count >= must_have_heard { flags.swap_remove(action.flag) }
  }
}
