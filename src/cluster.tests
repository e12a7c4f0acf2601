import ./events { parse_line }

// Runs the events in turn on a new cluster, and expects each to get the answer beside it.
fn expect_answers(steps: [(Str, Str)], max_uid: Uid = 99) {
  var cluster = Cluster.new(max_uid)
  for (line, answer) in steps {
    event = parse_line(line) else panic("a step is an event")
    expect cluster.handle(event).join("; ") == answer
  }
}

test "syncs are still numbered past the highest number that recv can name" {
  var cluster = Cluster { ..Cluster.new(9), sent_count: 4_294_967_294 }
  expect cluster.handle(:sync(:a)) == ["A sent 4294967295"]
  expect cluster.handle(:sync(:b)) == ["B sent 4294967296"]
  expect cluster.handle(:recv(4_294_967_295)) == ["B merged 4294967295"]
}

test "each node follows its own mail from a retired UID, and never the other claimant" {
  expect_answers([
    ("deliver A m", "A uid 1 m"),
    ("deliver B n", "B uid 1 n"),
    ("sync A", "A sent 1"),
    ("recv 1", "B merged 1; B vanish 1 n; B uid 2 m; B uid 3 n"),
    ("sync B", "B sent 2"),
    ("recv 2", "A merged 2; A vanish 1 m; A uid 2 m; A uid 3 n"),
    ("follow A 1", "A moved 1 2 m"),
    ("follow B 1", "B moved 1 3 n"),
    ("expunge B 2", "B expunged 2 m"),
    ("sync B", "B sent 3"),
    ("recv 3", "A merged 3; A vanish 2 m"),
    ("follow A 1", "A retired 1"),
    ("follow B 1", "B moved 1 3 n"),
  ])
}

test "a UID that was gone before it collided doesn't lead to the other claimant" {
  expect_answers([
    ("deliver A m", "A uid 1 m"),
    ("expunge A 1", "A expunged 1 m"),
    ("deliver B n", "B uid 1 n"),
    ("sync B", "B sent 1"),
    ("recv 1", "A merged 1; A uid 2 n"),
    ("follow A 1", "A retired 1"),
  ])
}
