import ./helpers { state_of }
import ./mailbox { Overflow }
import ./state { Uid }

fn changes(vanished: [(Uid, Str)], appeared: [(Uid, Str)]) -> Changes {
  Changes {
    vanished: vanished.map(((uid, id)) => Claim { uid, id }),
    appeared: appeared.map(((uid, id)) => Claim { uid, id }),
  }
}

test "collided and expunged UIDs vanish once each, in ascending order" {
  var mailbox = Mailbox.new(9)
  mailbox.merge(state_of([(1, "a"), (2, "b"), (3, "c"), (4, "d")]))
  theirs = state_of([(1, "a"), (2, "b"), (3, "x"), (4, "y")], expunged: ["d", "a"])
  expect merge_and_report(edit mailbox, theirs)
    == changes([(1, "a"), (3, "c"), (4, "d")], [(5, "c"), (6, "x"), (7, "y")])
  expect merge_and_report(edit mailbox, theirs) == changes([], [])
}

test "mail that arrives already expunged is never announced" {
  var mailbox = Mailbox.new(9)
  theirs = state_of([(1, "a"), (2, "b")], expunged: ["a"])
  expect merge_and_report(edit mailbox, theirs) == changes([], [(2, "b")])
}

test "a refused merge reports nothing and changes nothing" {
  var mailbox = Mailbox.new(3)
  mailbox.merge(state_of([(1, "a"), (2, "b")]))
  before = copy mailbox
  expect merge_and_report(edit mailbox, state_of([(1, "x"), (2, "b")], expunged: [
    "b",
  ])) fails Overflow { shortfall: 1 }
  expect mailbox == before
}
