// Worked cases of deliveries and merges, with and without room for them (R4 to R8).
import server/scenarios
import ../command { expect_answers }

test "the example in README.md goes from a split to two nodes that agree" with scenarios {
  expect_answers([
    ("split", "net split"),
    ("deliver A invoice", "A uid 1 invoice"),
    ("deliver B photo", "B uid 1 photo"),
    (`flag A 1 \Seen`, `A flags 1 invoice \seen`),
    ("heal", "net heal"),
    ("sync A", "A sent 1"),
    (
      "recv 1",
      `B merged 1; B vanish 1 photo; B uid 2 invoice; B uid 3 photo; B flags 2 invoice \seen`,
    ),
    ("sync B", "B sent 2"),
    (
      "recv 2",
      "A merged 2; A vanish 1 invoice; A uid 2 invoice; A uid 3 photo; "
        + `A flags 2 invoice \seen`,
    ),
    ("show A", "A next 4 live 2 retired 1 gone 0; A live 2 invoice; A live 3 photo"),
    ("show B", "B next 4 live 2 retired 1 gone 0; B live 2 invoice; B live 3 photo"),
    ("follow B 1", "B moved 1 3 photo"),
  ])
}

test "a sync carries mail to the other node" with scenarios {
  expect_answers([
    ("deliver A a", "A uid 1 a"),
    ("deliver A b", "A uid 2 b"),
    ("sync A", "A sent 1"),
    ("recv 1", "B merged 1; B uid 1 a; B uid 2 b"),
    ("show B", "B next 3 live 2 retired 0 gone 0; B live 1 a; B live 2 b"),
  ])
}

test "both parties to a collision move" with scenarios {
  expect_answers([
    ("deliver A m", "A uid 1 m"),
    ("deliver B n", "B uid 1 n"),
    ("deliver B o", "B uid 2 o"),
    ("sync A", "A sent 1"),
    ("recv 1", "B merged 1; B vanish 1 n; B uid 3 m; B uid 4 n"),
    ("sync B", "B sent 2"),
    ("recv 2", "A merged 2; A vanish 1 m; A uid 2 o; A uid 3 m; A uid 4 n"),
    ("fetch A 1", "A retired 1"),
    ("show A", "A next 5 live 3 retired 1 gone 0; A live 2 o; A live 3 m; A live 4 n"),
  ])
}

test "an expunged claim still collides" with scenarios {
  expect_answers([
    ("deliver A m", "A uid 1 m"),
    ("expunge A 1", "A expunged 1 m"),
    ("deliver B n", "B uid 1 n"),
    ("sync A", "A sent 1"),
    ("recv 1", "B merged 1; B vanish 1 n; B uid 2 n"),
    ("fetch B 1", "B retired 1"),
    ("fetch B 2", "B uid 2 n"),
    ("deliver B m", "B deleted m"),
    ("expunge B 1", "B retired 1"),
    ("expunge B 3", "B none 3"),
    ("fetch A 1", "A gone 1"),
  ])
}

test "the maximum refuses a delivery and a merge" with scenarios {
  expect_answers(
    steps: [
      ("deliver A m", "A uid 1 m"),
      ("deliver A m", "A has 1 m"),
      ("deliver B n", "B uid 1 n"),
      ("sync A", "A sent 1"),
      ("recv 1", "B overflow 1"),
      ("fetch B 1", "B uid 1 n"),
      ("deliver B o", "B uid 2 o"),
      ("deliver B p", "B full p"),
      ("deliver B n", "B has 1 n"),
    ],
    max_uid: 2,
  )
}

test "crossed syncs collide again" with scenarios {
  expect_answers([
    ("deliver A m", "A uid 1 m"),
    ("deliver B n", "B uid 1 n"),
    ("sync A", "A sent 1"),
    ("sync B", "B sent 2"),
    ("deliver A x", "A uid 2 x"),
    ("recv 1", "B merged 1; B vanish 1 n; B uid 2 m; B uid 3 n"),
    ("recv 2", "A merged 2; A vanish 1 m; A uid 3 m; A uid 4 n"),
    ("sync B", "B sent 3"),
    ("recv 3", "A merged 3; A vanish 2 x; A vanish 3 m; A uid 5 x; A uid 6 m"),
    ("show A", "A next 7 live 3 retired 3 gone 0; A live 4 n; A live 5 x; A live 6 m"),
  ])
}

test "a retried message keeps its other UID" with scenarios {
  expect_answers([
    ("deliver A g", "A uid 1 g"),
    ("deliver B h", "B uid 1 h"),
    ("deliver B g", "B uid 2 g"),
    ("sync A", "A sent 1"),
    ("recv 1", "B merged 1; B vanish 1 h; B uid 3 h"),
    ("fetch B 2", "B uid 2 g"),
  ])
}

test "a refused sync stays in flight, and merges once an expunge leaves room" with scenarios {
  expect_answers(
    steps: [
      ("deliver A m", "A uid 1 m"),
      ("deliver B n", "B uid 1 n"),
      ("sync A", "A sent 1"),
      ("recv 1", "B overflow 1"),
      ("expunge B 1", "B expunged 1 n"),
      ("recv 1", "B merged 1; B uid 2 m"),
    ],
    max_uid: 2,
  )
}

test "a refused sync isn't counted as merged, so an older one still brings its mail"
    with scenarios {
  expect_answers(
    steps: [
      ("deliver A m", "A uid 1 m"),
      ("sync A", "A sent 1"),
      ("deliver A o", "A uid 2 o"),
      ("sync A", "A sent 2"),
      ("deliver B n", "B uid 1 n"),
      ("recv 2", "B overflow 2"),
      ("recv 1", "B merged 1; B vanish 1 n; B uid 2 m; B uid 3 n"),
      ("recv 2", "B overflow 2"),
      ("show B", "B next 4 live 2 retired 1 gone 0; B live 2 m; B live 3 n"),
    ],
    max_uid: 3,
  )
}

test "a merge that was two UIDs short goes through after an expunge on each side" with scenarios {
  expect_answers(
    steps: [
      ("deliver A m", "A uid 1 m"),
      ("deliver B n", "B uid 1 n"),
      ("sync A", "A sent 1"),
      ("recv 1", "B overflow 1"),
      ("expunge A 1", "A expunged 1 m"),
      ("sync A", "A sent 2"),
      ("recv 2", "B overflow 2"),
      ("expunge B 1", "B expunged 1 n"),
      ("recv 1", "B overflow 1"),
      ("recv 2", "B merged 2"),
      ("recv 1", "B merged 1"),
    ],
    max_uid: 1,
  )
}

test "the homeless move in order of their highest UID, and then of their bytes" with scenarios {
  expect_answers([
    ("deliver A a", "A uid 1 a"),
    ("deliver A m9", "A uid 2 m9"),
    ("deliver A C", "A uid 3 C"),
    ("deliver B z", "B uid 1 z"),
    ("deliver B m10", "B uid 2 m10"),
    ("deliver B a", "B uid 3 a"),
    ("sync A", "A sent 1"),
    (
      "recv 1",
      "B merged 1; B vanish 1 z; B vanish 2 m10; B vanish 3 a; B uid 4 z; B uid 5 m10; "
        + "B uid 6 m9; B uid 7 C; B uid 8 a",
    ),
  ])
}
