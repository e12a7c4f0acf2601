fn state_of(claims: [(Uid, Str)], expunged: [Str] = []) -> State {
  var state = State.new()
  for (uid, id) in claims { state.add_claim(Claim { uid, id }) }
  for id in expunged { state.add_expunged(id) }
  state
}

test "a UID resolves by the first condition that fits" {
  state = state_of([(1, "a"), (2, "b"), (3, "c"), (3, "d")], expunged: ["b", "c"])
  expect state.resolve(1) == :live("a")
  expect state.resolve(2) == :gone
  expect state.resolve(3) == :retired
  expect state.resolve(4) == :unclaimed
  expect state.highest == 3
}

test "a repeated claim is no collision, but one that differs in case is" {
  expect state_of([(1, "a"), (1, "a")]).resolve(1) == :live("a")
  expect state_of([(1, "a"), (1, "A")]).resolve(1) == :retired
}
