fn Flags.set(edit self, id: Id, flag: Flag) { @turn(id, flag, turns_on: true) }
fn Flags.clear(edit self, id: Id, flag: Flag) { @turn(id, flag, turns_on: false) }

test "a message's flags are listed in byte order, and are no other message's" {
  var flags = Flags.new()
  for flag in ["work", "_", "\\seen", "2027", "$seen"] { flags.set("m", flag) }
  expect flags.of("m") == ["$seen", "2027", "\\seen", "_", "work"]
  expect flags.is_on("m", "work") and not flags.is_on("m", "seen")
  expect flags.of("M").is_empty() and not flags.is_on("M", "work")
}

test "clearing a flag cancels all its settings, and it can be set again" {
  var flags = Flags.new()
  for flag in ["x", "x", "y"] { flags.set("m", flag) }
  flags.set("n", "x")
  flags.clear("m", "x")
  expect flags.of("m") == ["y"] and flags.of("n") == ["x"]

  flags.set("m", "x")
  expect flags.of("m") == ["x", "y"]
}

test "clearing a flag that's off changes no flag, here or at the other node" {
  var ours = Flags.new(), theirs = Flags.new()
  for id in ["m", "n"] {
    for flag in ["x", "y"] { theirs.set(id, flag) }
  }

  ours.set("m", "x")
  ours.clear("m", "x")
  before = copy ours.on
  ours.clear(each("m", "n"), each("x", "y"))
  expect ours.on == before
  expect theirs.merge(ours.own).is_empty()
}

test "a setting that's known as cancelled stays so, whichever message comes first" {
  var ours = Flags.new(), theirs = Flags.new()
  theirs.set("m", "x")
  theirs.clear("m", "x")
  if each(false, true) { expect ours.merge(theirs.own[..1]).keys() == ["m"] }
  _ = ours.merge(theirs.own)
  expect ours.merge(theirs.own[..1]).is_empty()
  expect ours.of("m").is_empty()
}
