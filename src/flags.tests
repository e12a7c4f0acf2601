test "a message's flags are listed in byte order, and are no other message's" {
  var flags = Flags.new()
  for flag in ["work", "_", "\\seen", "2027", "$seen"] { flags.set("m", flag, :a) }
  expect flags.of("m") == ["$seen", "2027", "\\seen", "_", "work"]
  expect flags.is_on("m", "work") and not flags.is_on("m", "seen")
  expect flags.of("M").is_empty() and not flags.is_on("M", "work")
}

test "clearing a flag cancels all its settings, and it can be set again" {
  var flags = Flags.new()
  for flag in ["x", "x", "y"] { flags.set("m", flag, :a) }
  flags.set("n", "x", :a)
  flags.clear("m", "x")
  expect flags.of("m") == ["y"] and flags.of("n") == ["x"]

  flags.set("m", "x", :a)
  expect flags.of("m") == ["x", "y"]
}

test "clearing a flag that's off changes nothing" {
  var flags = Flags.new()
  flags.set("m", "x", :a)
  flags.clear("m", "x")
  before = copy flags
  flags.clear(each("m", "n"), each("x", "y"))
  expect flags == before
}

test "a setting that's known as cancelled stays so, whichever fact comes first" {
  setting = Setting { id: "m", flag: "x", stamp: Stamp { maker: :b, serial: 0 } }
  var flags = Flags.new()
  if each(false, true) { flags.add(:made(setting)) }
  flags.add(:cancelled(setting))
  flags.add(:made(setting))
  expect flags.of("m").is_empty()
}
