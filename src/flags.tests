fn Flags.set(edit self, id: Id, flag: Flag) { @turn(id, flag, turns_on: true) }
fn Flags.clear(edit self, id: Id, flag: Flag) { @turn(id, flag, turns_on: false) }

test "a message's flags are listed in byte order, and are no other message's" {
  var flags = Flags.new()
  for flag in ["work", "_", "\\seen", "2027", "$seen"] { flags.set("m", flag) }
  expect flags.of("m") == ["$seen", "2027", "\\seen", "_", "work"]
  expect flags.is_on("m", "work") and not flags.is_on("m", "seen")
  expect flags.of("M").is_empty() and not flags.is_on("M", "work")
}

test "clearing a flag cancels all its settings, and it can be set again" {
  var flags = Flags.new()
  for flag in ["x", "x", "y"] { flags.set("m", flag) }
  flags.set("n", "x")
  flags.clear("m", "x")
  expect flags.of("m") == ["y"] and flags.of("n") == ["x"]

  flags.set("m", "x")
  expect flags.of("m") == ["x", "y"]
}

test "clearing a flag that's off changes no flag, here or at the other node" {
  var ours = Flags.new(), theirs = Flags.new()
  for id in ["m", "n"] {
    for flag in ["x", "y"] { theirs.set(id, flag) }
  }

  ours.set("m", "x")
  ours.clear("m", "x")
  before = copy ours.on
  ours.clear(each("m", "n"), each("x", "y"))
  expect ours.on == before
  expect theirs.merge(ours.own).is_empty()
}

test "only a flag that's on is recorded as cleared, whichever node set or cleared it" {
  var ours = Flags.new(), theirs = Flags.new()
  for id in ["set there", "cleared here", "cleared there"] { theirs.set(id, "x") }
  theirs.clear("cleared there", "x")
  _ = ours.merge(theirs.own)
  ours.clear("cleared here", "x")
  ours.set("set here", "x")

  recorded = ours.own.size
  ids = ["never set", "set here", "cleared here", "set there", "cleared there"]
  mail = List.filled_by(ids.size, at => Claim { uid: at + 1, id: ids[at] })
  for _ in 0..2 { ours.turn_each(mail, "x", turns_on: false) }
  expect ours.own[recorded..].map(action => copy action.id) == ["set here", "set there"]
}

test "a setting that's known as cancelled stays so, whichever sync comes first" {
  var ours = Flags.new(), theirs = Flags.new()
  theirs.set("m", "x")
  theirs.clear("m", "x")
  if each(false, true) { expect ours.merge(theirs.own[..1]).keys() == ["m"] }
  _ = ours.merge(theirs.own)
  expect ours.merge(theirs.own[..1]).is_empty()
  expect ours.of("m").is_empty()
}
