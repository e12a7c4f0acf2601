import ./helpers { state_of }
import ./state { highest_possible_uid }

fn mailbox_of(ids: [Str], max_uid: Uid = highest_possible_uid) -> Mailbox {
  var mailbox = Mailbox.new(max_uid)
  for id in ids { expect mailbox.deliver(id) is :accepted(_) }
  mailbox
}

test "deliveries get ascending UIDs, and an expunged one isn't reused" {
  var mailbox = Mailbox.new(9)
  expect mailbox.deliver("a") == :accepted(1)
  expect mailbox.deliver("b") == :accepted(2)
  expect mailbox.expunge(2) == :live("b")
  expect mailbox.deliver("c") == :accepted(3)
}

test "a full mailbox still recognizes what it knows" {
  var mailbox = mailbox_of(["a", "b"], max_uid: 2)
  expect mailbox.expunge(1) == :live("a")
  expect mailbox.deliver("a") == :deleted
  expect mailbox.deliver("b") == :already_live(2)
  expect mailbox.deliver("c") == :full
}

test "only a live UID can be expunged" {
  var mailbox = mailbox_of(["a"])
  expect mailbox.expunge(2) == :unclaimed
  expect mailbox.expunge(1) == :live("a")
  expect mailbox.expunge(1) == :gone
}

test "both parties to a collision move above the union's highest UID" {
  var ours = mailbox_of(["n", "o"])
  ours.merge(mailbox_of(["m"]).state)
  expect ours.state.resolve(1) == :retired
  expect ours.state.resolve(2) == :live("o")
  expect ours.state.resolve(3) == :live("m")
  expect ours.state.resolve(4) == :live("n")
  expect ours.state.highest == 4
}

test "an expunge reaches the other side, and its UID still collides" {
  var ours = mailbox_of(["n"]), theirs = mailbox_of(["m"])
  expect theirs.expunge(1) == :live("m")
  ours.merge(theirs.state)
  expect ours.state.resolve(1) == :retired
  expect ours.deliver("n") == :already_live(2)
  expect ours.deliver("m") == :deleted
}

test "mail that both sides accepted under different UIDs ends up live at just one" {
  var ours = mailbox_of(["a", "b"])
  ours.merge(mailbox_of(["b", "a"]).state)
  expect ours.state.live_above(0) == [Claim { uid: 3, id: "a" }, Claim { uid: 4, id: "b" }]
}

test "a merge may use the maximum UID, and one that needs more changes nothing" {
  var fits = mailbox_of(["n"], max_uid: 3), too_small = mailbox_of(["n"], max_uid: 2)
  fits.merge(mailbox_of(["m"]).state)
  expect fits.state.resolve(3) == :live("n")
  expect too_small.merge(mailbox_of(["m"]).state) fails Overflow { shortfall: 1 }
  expect too_small.state == mailbox_of(["n"]).state
}

test "a merge doesn't wrap at 32 bits" {
  var ours = mailbox_of(["n"])
  expect ours.merge(state_of([(1, "m"), (highest_possible_uid - 1, "z")])) fails Overflow {
    shortfall: 1,
  }

  ours.merge(state_of([(1, "m"), (highest_possible_uid - 2, "z")]))
  expect ours.state.resolve(highest_possible_uid) == :live("n")
  expect ours.deliver("o") == :full
}
