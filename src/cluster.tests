import ./events { parse_line }

// Runs the events in turn on a new cluster, and expects each to get the answer beside it.
fn expect_answers(steps: [(Str, Str)], max_uid: Uid = 99) {
  var cluster = Cluster.new(max_uid)
  for (line, answer) in steps {
    event = parse_line(line) else panic("a step is an event")
    expect cluster.handle(event).join("; ") == answer
  }
}

test "a sync holds the state at its sending, even once its sender is down" {
  expect_answers([
    ("deliver A m", "A uid 1 m"),
    ("sync A", "A sent 1"),
    ("expunge A 1", "A expunged 1 m"),
    ("deliver A n", "A uid 2 n"),
    ("sync A", "A sent 2"),
    ("crash A", "A crashed"),
    ("recv 1", "B merged 1; B uid 1 m"),
    ("recv 2", "B merged 2; B vanish 1 m; B uid 2 n"),
    ("recv 1", "B merged 1"),
    ("show B", "B next 3 live 1 retired 0 gone 1; B live 2 n"),
  ])
}

test "recv checks the sync, then the network, then the receiver" {
  expect_answers([
    ("split", "net split"),
    ("split", "net split"),
    ("sync B", "B sent 1"),
    ("crash A", "A crashed"),
    ("recv 2", "net none 2"),
    ("recv 1", "net cut 1"),
    ("heal", "net heal"),
    ("heal", "net heal"),
    ("recv 1", "A down"),
    ("restart A", "A restarted"),
    ("recv 1", "A merged 1"),
  ])
}

test "a sync can be dropped during a split, and its number isn't reused" {
  expect_answers([
    ("sync A", "A sent 1"),
    ("split", "net split"),
    ("drop 1", "net dropped 1"),
    ("drop 1", "net none 1"),
    ("drop 2", "net none 2"),
    ("sync B", "B sent 2"),
  ])
}

test "a node that's down does nothing, and restarts with all that it had" {
  expect_answers([
    ("deliver A m", "A uid 1 m"),
    ("restart A", "A up"),
    ("crash A", "A crashed"),
    (each("deliver A n", "expunge A 1", "fetch A 1", "show A", "sync A", "crash A"), "A down"),
    (each("flag A 1 x", "unflag A 1:2 x", "flags A 1", "with A x", "without A x"), "A down"),
    ("sync B", "B sent 1"),
    ("restart A", "A restarted"),
    ("flags A 1", "A flags 1 m"),
    ("show A", "A next 2 live 1 retired 0 gone 0; A live 1 m"),
  ])
}

test "a refused sync stays in flight, and merges once an expunge leaves room" {
  expect_answers(
    steps: [
      ("deliver A m", "A uid 1 m"),
      ("deliver B n", "B uid 1 n"),
      ("sync A", "A sent 1"),
      ("recv 1", "B overflow 1"),
      ("expunge B 1", "B expunged 1 n"),
      ("recv 1", "B merged 1; B uid 2 m"),
    ],
    max_uid: 2,
  )
}

test "a refused sync isn't counted as merged, so an older one still brings its mail" {
  expect_answers(
    steps: [
      ("deliver A m", "A uid 1 m"),
      ("sync A", "A sent 1"),
      ("deliver A o", "A uid 2 o"),
      ("sync A", "A sent 2"),
      ("deliver B n", "B uid 1 n"),
      ("recv 2", "B overflow 2"),
      ("recv 1", "B merged 1; B vanish 1 n; B uid 2 m; B uid 3 n"),
      ("recv 2", "B overflow 2"),
    ],
    max_uid: 3,
  )
}

test "a merge that was two UIDs short goes through after an expunge on each side" {
  expect_answers(
    steps: [
      ("deliver A m", "A uid 1 m"),
      ("deliver B n", "B uid 1 n"),
      ("sync A", "A sent 1"),
      ("recv 1", "B overflow 1"),
      ("expunge A 1", "A expunged 1 m"),
      ("sync A", "A sent 2"),
      ("recv 2", "B overflow 2"),
      ("expunge B 1", "B expunged 1 n"),
      ("recv 1", "B overflow 1"),
      ("recv 2", "B merged 2"),
      ("recv 1", "B merged 1"),
    ],
    max_uid: 1,
  )
}

test "syncs are still numbered past the highest number that recv can name" {
  var cluster = Cluster { ..Cluster.new(9), sent_count: 4_294_967_294 }
  expect cluster.handle(:sync(:a)) == ["A sent 4294967295"]
  expect cluster.handle(:sync(:b)) == ["B sent 4294967296"]
  expect cluster.handle(:recv(4_294_967_295)) == ["B merged 4294967295"]
}

test "a UID that isn't live takes no flag, and passes none on" {
  event = each("flag", "unflag")
  expect_answers([
    ("deliver A m", "A uid 1 m"),
    ("deliver B n", "B uid 1 n"),
    ("sync B", "B sent 1"),
    ("recv 1", "A merged 1; A vanish 1 m; A uid 2 m; A uid 3 n"),
    ("expunge A 3", "A expunged 3 n"),
    ("{event} A 1 x", "A retired 1"),
    ("{event} A 3 x", "A gone 3"),
    ("{event} A 4 x", "A none 4"),
    ("{event} A 3:9 x", "A found 0"),
    ("deliver A o", "A uid 4 o"),
    ("flags A 9:1", "A found 2; A flags 2 m; A flags 4 o"),
  ])
}

test "a merge prints no flags for mail that moves as its last flag is cleared" {
  expect_answers([
    ("deliver A m", "A uid 1 m"),
    ("flag A 1 x", "A flags 1 m x"),
    ("sync A", "A sent 1"),
    ("deliver B n", "B uid 1 n"),
    ("recv 1", "B merged 1; B vanish 1 n; B uid 2 m; B uid 3 n; B flags 2 m x"),
    ("unflag B 2 x", "B flags 2 m"),
    ("sync B", "B sent 2"),
    ("recv 2", "A merged 2; A vanish 1 m; A uid 2 m; A uid 3 n"),
  ])
}

test "a merge prints nothing for a flag that ends as it began" {
  expect_answers([
    ("deliver A m", "A uid 1 m"),
    ("flag A 1 x", "A flags 1 m x"),
    ("sync A", "A sent 1"),
    ("recv 1", "B merged 1; B uid 1 m; B flags 1 m x"),
    ("unflag A 1 x", "A flags 1 m"),
    ("flag A 1 y", "A flags 1 m y"),
    ("flag A 1 x", "A flags 1 m x y"),
    ("unflag A 1 y", "A flags 1 m x"),
    ("sync A", "A sent 2"),
    ("recv 2", "B merged 2"),
  ])
}

test "each node follows its own mail from a retired UID, and never the other claimant" {
  expect_answers([
    ("deliver A m", "A uid 1 m"),
    ("deliver B n", "B uid 1 n"),
    ("sync A", "A sent 1"),
    ("recv 1", "B merged 1; B vanish 1 n; B uid 2 m; B uid 3 n"),
    ("sync B", "B sent 2"),
    ("recv 2", "A merged 2; A vanish 1 m; A uid 2 m; A uid 3 n"),
    ("follow A 1", "A moved 1 2 m"),
    ("follow B 1", "B moved 1 3 n"),
    ("expunge B 2", "B expunged 2 m"),
    ("sync B", "B sent 3"),
    ("recv 3", "A merged 3; A vanish 2 m"),
    ("follow A 1", "A retired 1"),
    ("follow B 1", "B moved 1 3 n"),
  ])
}

test "a UID that was gone before it collided doesn't lead to the other claimant" {
  expect_answers([
    ("deliver A m", "A uid 1 m"),
    ("expunge A 1", "A expunged 1 m"),
    ("deliver B n", "B uid 1 n"),
    ("sync B", "B sent 1"),
    ("recv 1", "A merged 1; A uid 2 n"),
    ("follow A 1", "A retired 1"),
  ])
}
