test "each event is read" {
  expect parse_line("deliver A aZ09-._") == :deliver(:a, "aZ09-._")
  expect parse_line("expunge B 1") == :expunge(:b, 1)
  expect parse_line("fetch A 4294967295") == :fetch(:a, 4_294_967_295)
  expect parse_line("follow B 4294967295") == :follow(:b, 4_294_967_295)
  expect parse_line("show B") == :show(:b)
  expect parse_line("flag A 1 x") == :flag(:a, :one(1), "x")
  expect parse_line("unflag B 2:3 x") == :unflag(:b, :range(2, 3), "x")
  expect parse_line("flags A 4294967295") == :flags(:a, :one(4_294_967_295))
  expect parse_line("with A X") == :with(:a, "x")
  expect parse_line("without B x") == :without(:b, "x")
  expect parse_line("sync A") == :sync(:a)
  expect parse_line("recv 10") == :recv(10)
  expect parse_line("drop 4294967295") == :drop(4_294_967_295)
  expect parse_line("split") == :split
  expect parse_line("heal") == :heal
  expect parse_line("crash A") == :crash(:a)
  expect parse_line("restart B") == :restart(:b)
}

test "extra spaces are ignored" { expect parse_line("  deliver   A  m  ") == :deliver(:a, "m") }

test "blank lines and comments are skipped, whatever bytes they hold" {
  expect parse_line(each("", "   ", "#", "  #show A", "# a b c d e")) is none
  expect parse_line(['#', 0xff, 0, '\r']) is none
}

test "only a space is blank, and a comment has to start its line" {
  line = each("\t", "\r", "\t# note", "show\tA", "show A\r", "show A # note", "heal #")
  expect parse_line(line) fails :malformed
}

test "the name is checked first, then the number of words, then their form" {
  expect parse_line(each("frob", "Deliver", "SPLIT", "shows")) fails :malformed
  expect parse_line(each("deliver", "deliver C", "fetch 0", "show  ", "recv")) fails :missing_word
  expect parse_line(each("deliver A m n", "split A", "show C", "show a")) fails :malformed
}

test "a number is from 1 to 4294967295, with no sign or leading zero" {
  number =
    each("0", "01", "+1", "-1", "1.0", "1_0", "1e3", "x", "4294967296", "18446744073709551617")
  expect parse_line(
    "{each("fetch A", "follow A", "expunge A", "recv", "drop")} {number}"
  ) fails :malformed
}

test "an identifier has up to 64 ASCII letters, digits and marks" {
  longest = "x".repeat(64)
  expect parse_line("deliver A {longest}") == :deliver(:a, longest)
  expect parse_line("deliver A {longest}x") fails :malformed
  expect parse_line("deliver A {each("a@b", "é", "#a", "a/b", "a:")}") fails :malformed
  expect parse_line(concat(["deliver A a", [0xff]])) fails :malformed
}

test "a range is two UIDs, in either order" {
  expect parse_line("flags A {each("9:4294967295", "4294967295:9")}")
    == :flags(:a, :range(9, 4_294_967_295))
  expect parse_line("flags A 2:2") == :flags(:a, :range(2, 2))
  range = each(
    ":",
    "1:",
    ":1",
    "0:1",
    "1:0",
    "1:02",
    "1:+2",
    "1::2",
    "1:2:3",
    "1:*",
    "1,2",
    "1:4294967296",
  )
  expect parse_line("flags A {range}") fails :malformed
}

test "a flag has up to 64 of an identifier's characters after any mark, and loses its case" {
  mark = each("", `\`, "$")
  longest = mark + "x".repeat(64)
  expect parse_line("flag A 1 {mark}aZ09-._") == :flag(:a, :one(1), "{mark}az09-._")
  expect parse_line("flag A 1 {longest}") == :flag(:a, :one(1), longest)
  expect parse_line("flag A 1 {longest}x") fails :malformed
  expect parse_line(
    "flag A 1 {each(`\`, "$", `\\a`, "$$a", `\$a`, `$\a`, "a$", `a\`, `\*`, "É")}"
  ) fails :malformed
}

test "any bytes are an event, a skipped line or a problem" (line: List<u8>) {
  _ = parse_line(line) catch _ {}
}

test "of all 256 bytes, just the spec's 65 may be in an identifier" {
  allowed = "ABCDEFGHIJKLMNOPQRSTUVWXYZabcdefghijklmnopqrstuvwxyz0123456789-._"
  byte = u8(each(0..256))
  line = concat(["deliver A x", [byte], "y"])
  if allowed.bytes.has(byte) {
    expect parse_line(line) == :deliver(:a, "x{Char(byte)}y")
  } else {
    expect parse_line(line) fails :malformed
  }
}

test "of all 256 bytes, just the digits may be in a number" {
  byte = u8(each(0..256))
  line = concat(["recv 1", [byte], "5"])
  if '0' <= byte <= '9' {
    expect parse_line(line) == :recv(105 + 10 * Int(byte - '0'))
  } else {
    expect parse_line(line) fails :malformed
  }
}

test "every event is refused with a word too few or too many, or with any one of the wrong form" {
  line = each(
    "deliver A m",
    "expunge A 1",
    "fetch A 1",
    "follow A 1",
    "show A",
    "flag A 1 x",
    "unflag A 1:2 x",
    "flags A 1",
    "with A x",
    "without A x",
    "sync A",
    "recv 1",
    "drop 1",
    "split",
    "heal",
    "crash A",
    "restart A",
  )
  words = line.words().list()
  for count in 1..words.size {
    expect parse_line(words[..count].join(" ")) fails :missing_word
  }

  expect parse_line("{line} {each("A", "1", "1 1 1")}") fails :malformed
  for at in 0..words.size {
    var spoiled = copy words
    spoiled[at] = "?"
    expect parse_line(spoiled.join(" ")) fails :malformed
  }
}
