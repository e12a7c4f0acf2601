import ./state { Claim, State, Uid }

pub fn state_of(claims: [(Uid, Str)], expunged: [Str] = []) -> State {
  var state = State.new()
  for (uid, id) in claims { state.add_claim(Claim { uid, id }) }
  for id in expunged { state.add_expunged(id) }
  state
}
