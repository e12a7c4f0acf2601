import ./state { highest_possible_uid }

fn mailbox_of(ids: [Str], max_uid: Uid = highest_possible_uid) -> Mailbox {
  var mailbox = Mailbox.new(max_uid)
  for id in ids { expect mailbox.deliver(id) is :accepted(_) }
  mailbox
}

test "deliveries get ascending UIDs, and an expunged one isn't reused" {
  var mailbox = Mailbox.new(9)
  expect mailbox.deliver("a") == :accepted(1)
  expect mailbox.deliver("b") == :accepted(2)
  expect mailbox.expunge(2) == :live("b")
  expect mailbox.deliver("c") == :accepted(3)
}

test "a full mailbox still recognizes what it knows" {
  var mailbox = mailbox_of(["a", "b"], max_uid: 2)
  expect mailbox.expunge(1) == :live("a")
  expect mailbox.deliver("a") == :deleted
  expect mailbox.deliver("b") == :already_live(2)
  expect mailbox.deliver("c") == :full
}

test "only a live UID can be expunged" {
  var mailbox = mailbox_of(["a"])
  expect mailbox.expunge(2) == :unclaimed
  expect mailbox.expunge(1) == :live("a")
  expect mailbox.expunge(1) == :gone
}
