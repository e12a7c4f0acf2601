import ./helpers { state_of }
import ./mailbox { Overflow }
import ./state { Uid }

fn replica_of(claims: [(Uid, Str)], max_uid: Uid = 9) -> Replica {
  var mailbox = Mailbox.new(max_uid)
  mailbox.merge(state_of(claims))
  Replica { mailbox }
}

fn settings_on(ids: [Str]) -> List<Action> {
  ids.map(id => Action { id, flag: "x", turns_on: true, heard_count: 0 })
}

fn changes(
  vanished: [(Uid, Str)],
  appeared: [(Uid, Str)],
  reflagged: [(Uid, Str)] = [],
) -> Changes {
  Changes {
    vanished: vanished.map(((uid, id)) => Claim { uid, id }),
    appeared: appeared.map(((uid, id)) => Claim { uid, id }),
    reflagged: reflagged.map(((uid, id)) => Claim { uid, id }),
  }
}

test "collided and expunged UIDs vanish once each, in ascending order" {
  var replica = replica_of([(1, "a"), (2, "b"), (3, "c"), (4, "d")])
  theirs = state_of([(1, "a"), (2, "b"), (3, "x"), (4, "y")], expunged: ["d", "a"])
  expect merge_and_report(edit replica, theirs, [])
    == changes([(1, "a"), (3, "c"), (4, "d")], [(5, "c"), (6, "x"), (7, "y")])
  expect merge_and_report(edit replica, theirs, []) == changes([], [])
}

test "mail that arrives already expunged is never announced" {
  var replica = replica_of([])
  theirs = state_of([(1, "a"), (2, "b")], expunged: ["a"])
  expect merge_and_report(edit replica, theirs, []) == changes([], [(2, "b")])
}

test "new flags are reported at the UIDs that their mail has after the merge" {
  var replica = replica_of([(1, "a"), (2, "b")])
  theirs = state_of([(1, "a"), (2, "c")])
  expect merge_and_report(edit replica, theirs, settings_on(["c", "a"]))
    == changes([(2, "b")], [(3, "b"), (4, "c")], reflagged: [(1, "a"), (4, "c")])
}

test "a refused merge reports nothing and changes nothing" {
  var replica = replica_of([(1, "a"), (2, "b")], max_uid: 3)
  before = copy replica
  theirs = state_of([(1, "x"), (2, "b")], expunged: ["b"])
  expect merge_and_report(edit replica, theirs, settings_on(["b"])) fails Overflow { shortfall: 1 }
  expect replica.mailbox == before.mailbox and replica.flags.of("b").is_empty()
}
