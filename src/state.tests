import ./helpers { state_of }

test "a UID resolves by the first condition that fits" {
  state = state_of([(1, "a"), (2, "b"), (3, "c"), (3, "d")], expunged: ["b", "c"])
  expect state.resolve(1) == :live("a")
  expect state.resolve(2) == :gone
  expect state.resolve(3) == :retired
  expect state.resolve(4) == :unclaimed
  expect state.highest == 3
}

test "the live UIDs are listed in order, whenever their claims and expunges came" {
  var state = state_of([(5, "e"), (2, "b"), (1, "a"), (3, "c"), (6, "b")], expunged: ["b", "d"])
  state.add_all(state_of([(4, "d"), (3, "x"), (3, "y"), (2, "z")]))
  expect state.all_live() == [Claim { uid: 1, id: "a" }, Claim { uid: 5, id: "e" }]
  expect state.retired_count == 2
}

test "a range has just the live UIDs in it, whether it's narrow or wide" {
  state = state_of(
    [(7, "g"), (1, "a"), (2, "b"), (3, "c"), (3, "x"), (4, "d"), (5, "e")],
    expunged: ["e"],
  )
  low = each(1, 2, 3, 4, 5, 7, 8, highest_possible_uid)
  high = each(1, 2, 3, 4, 6, 7, 8, highest_possible_uid)
  expect state.live_between(low, high).map(made => Int(made.uid))
    == [1, 2, 4, 7].filter(uid => low <= uid <= high)
}

test "a repeated claim is no collision, but one that differs in case is" {
  expect state_of([(1, "a"), (1, "a")]).resolve(1) == :live("a")
  expect state_of([(1, "a"), (1, "A")]).resolve(1) == :retired
}

test "an identifier's UIDs are found whatever order its claims came in" {
  state = state_of([(3, "a"), (1, "a"), (3, "b"), (2, "b"), (3, "c")])
  expect state.highest_of("a") == 3 and state.uncontested_uids("a") == [1]
  expect state.highest_of("c") == 3 and state.uncontested_uids("c").is_empty()
  expect state.highest_of("d") == 0 and state.uncontested_uids("d").is_empty()
}

test "a retired UID leads to its first claimant's live UID, whichever sorts or moves first" {
  (first, second) = each(("m", "n"), ("n", "m"))
  state = state_of([(1, first), (1, second), (1, "z"), (2, "m"), (3, "n")], expunged: ["z"])
  expect state.moved_to(1) == Claim { uid: if first == "m" { 2 } else { 3 }, id: first }
}

test "mail that has moved twice is found from both of its old UIDs" {
  state = state_of([(1, "m"), (1, "x"), (2, "m"), (2, "y"), (3, "m")], expunged: ["x", "y"])
  expect state.moved_to(each(1, 2)) == Claim { uid: 3, id: "m" }
}

test "only a retired UID whose own mail is live has moved" {
  state = state_of([(1, "m"), (1, "n"), (2, "m"), (3, "n")], expunged: ["m"])
  expect state.moved_to(each(1, 2, 3, 4)) is none
}

test "an earlier version can be read back, in whole or in part" {
  var state = state_of([(1, "a")])
  first = state.version()
  state.add_all(state_of([(1, "a"), (2, "b")], expunged: ["a"]))
  second = state.version()
  state.add_all(state_of([(1, "c")], expunged: ["b"]))

  expect state.added_between(MailVersion {}, first) == state_of([(1, "a")])
  expect state.added_between(first, second) == state_of([(2, "b")], expunged: ["a"])
  expect state.added_between(second, first) == State.new()
}

test "adding what a state already has doesn't move its version" {
  var state = state_of([(1, "a"), (2, "b")], expunged: ["b", "a"])
  before = state.version()
  state.add_all(state_of([(2, "b"), (1, "a")], expunged: ["a", "b"]))
  expect state.version() == before
  expect state.added_between(MailVersion {}, MailVersion { claim_count: 1, expunged_count: 1 })
    == state_of([(1, "a")], expunged: ["b"])
}
