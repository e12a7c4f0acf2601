import ./helpers { state_of }

test "both parties to a collision are homeless, in ASCII order" {
  expect homeless_in_order(state_of([(1, "n"), (2, "o")]), state_of([(1, "m")])) == ["m", "n"]
  expect homeless_in_order(state_of([(1, "a")]), state_of([(1, "Z")])) == ["Z", "a"]
  expect homeless_in_order(state_of([(1, "m9")]), state_of([(1, "m10")])) == ["m10", "m9"]
  expect homeless_in_order(state_of([(1, "m-")]), state_of([(1, "m")])) == ["m", "m-"]
}

test "the homeless are sorted by the highest UID that each claims in either state" {
  ours = state_of([(1, "a"), (2, "z"), (3, "c")])
  theirs = state_of([(1, "y"), (2, "b"), (3, "a")])
  expect homeless_in_order(ours, theirs) == ["y", "b", "z", "a", "c"]
}

test "an expunged claimant displaces its rival, and needs no UID itself" {
  expunged = state_of([(1, "m")], expunged: ["m"])
  expect homeless_in_order(state_of([(1, "n")]), expunged) == ["n"]
  expect homeless_in_order(expunged, state_of([(1, "n")])) == ["n"]
}

test "an identifier with another UID to itself isn't homeless" {
  retried = state_of([(1, "h"), (2, "g")])
  expect homeless_in_order(retried, state_of([(1, "g")])) == ["h"]
  expect homeless_in_order(state_of([(1, "g")]), retried) == ["h"]
}

test "states that agree leave nobody homeless" {
  expect homeless_in_order(state_of([]), state_of([])).is_empty()
  expect homeless_in_order(state_of([(1, "a")]), state_of([(1, "a"), (2, "b")])).is_empty()
}
