// Worked cases of following mail that a merge has moved (R18).
import server/scenarios
import ../command { expect_answers }

test "follow finds moved mail, and no other event does" with scenarios {
  expect_answers([
    ("deliver A m", "A uid 1 m"),
    ("expunge A 1", "A expunged 1 m"),
    ("deliver B n", "B uid 1 n"),
    ("follow B 1", "B uid 1 n"),
    ("sync A", "A sent 1"),
    ("recv 1", "B merged 1; B vanish 1 n; B uid 2 n"),
    (`flag B 1 \Seen`, "B retired 1"),
    ("follow B 1", "B moved 1 2 n"),
    (`flag B 2 \Seen`, `B flags 2 n \seen`),
    ("fetch B 1", "B retired 1"),
    ("expunge B 1", "B retired 1"),
    ("follow B 2", "B uid 2 n"),
    ("show B", "B next 3 live 1 retired 1 gone 0; B live 2 n"),
  ])
}

test "one follow covers any number of moves" with scenarios {
  expect_answers([
    ("deliver B n", "B uid 1 n"),
    ("deliver A x", "A uid 1 x"),
    ("expunge A 1", "A expunged 1 x"),
    ("sync A", "A sent 1"),
    ("recv 1", "B merged 1; B vanish 1 n; B uid 2 n"),
    ("follow B 1", "B moved 1 2 n"),
    ("deliver A y", "A uid 2 y"),
    ("expunge A 2", "A expunged 2 y"),
    ("sync A", "A sent 2"),
    ("recv 2", "B merged 2; B vanish 2 n; B uid 3 n"),
    ("follow B 1", "B moved 1 3 n"),
    ("follow B 2", "B moved 2 3 n"),
    ("recv 1", "B merged 1"),
    ("follow B 1", "B moved 1 3 n"),
  ])
}

test "follow doesn't find mail that's expunged" with scenarios {
  expect_answers([
    ("follow A 1", "A none 1"),
    ("deliver A m", "A uid 1 m"),
    ("deliver B n", "B uid 1 n"),
    ("expunge B 1", "B expunged 1 n"),
    ("follow B 1", "B gone 1"),
    ("sync B", "B sent 1"),
    ("recv 1", "A merged 1; A vanish 1 m; A uid 2 m"),
    ("follow A 1", "A moved 1 2 m"),
    ("expunge A 2", "A expunged 2 m"),
    ("follow A 1", "A retired 1"),
    ("follow A 2", "A gone 2"),
    ("follow A 4294967295", "A none 4294967295"),
  ])
}

test "follow works during a split and after a restart" with scenarios {
  expect_answers([
    ("deliver A g", "A uid 1 g"),
    ("deliver B h", "B uid 1 h"),
    ("deliver B g", "B uid 2 g"),
    ("expunge B 1", "B expunged 1 h"),
    ("sync B", "B sent 1"),
    ("recv 1", "A merged 1; A vanish 1 g; A uid 2 g"),
    ("split", "net split"),
    ("follow A 1", "A moved 1 2 g"),
    ("crash A", "A crashed"),
    ("follow A 1", "A down"),
    ("follow B 2", "B uid 2 g"),
    ("restart A", "A restarted"),
    ("follow A 1", "A moved 1 2 g"),
  ])
}

test "follow works after a refused merge and in a full mailbox" with scenarios {
  expect_answers(
    steps: [
      ("deliver A m", "A uid 1 m"),
      ("deliver B n", "B uid 1 n"),
      ("sync A", "A sent 1"),
      ("recv 1", "B overflow 1"),
      ("follow B 1", "B uid 1 n"),
      ("follow B 2", "B none 2"),
      ("expunge A 1", "A expunged 1 m"),
      ("sync A", "A sent 2"),
      ("recv 2", "B merged 2; B vanish 1 n; B uid 2 n"),
      ("deliver B o", "B full o"),
      ("follow B 1", "B moved 1 2 n"),
      ("follow B 3", "B none 3"),
    ],
    max_uid: 2,
  )
}

test "each node follows its own mail from a retired UID, and never the other claimant"
    with scenarios {
  expect_answers([
    ("deliver A m", "A uid 1 m"),
    ("deliver B n", "B uid 1 n"),
    ("sync A", "A sent 1"),
    ("recv 1", "B merged 1; B vanish 1 n; B uid 2 m; B uid 3 n"),
    ("sync B", "B sent 2"),
    ("recv 2", "A merged 2; A vanish 1 m; A uid 2 m; A uid 3 n"),
    ("follow A 1", "A moved 1 2 m"),
    ("follow B 1", "B moved 1 3 n"),
    ("expunge B 2", "B expunged 2 m"),
    ("sync B", "B sent 3"),
    ("recv 3", "A merged 3; A vanish 2 m"),
    ("follow A 1", "A retired 1"),
    ("follow B 1", "B moved 1 3 n"),
  ])
}

test "a UID that was gone before it collided doesn't lead to the other claimant" with scenarios {
  expect_answers([
    ("deliver A m", "A uid 1 m"),
    ("expunge A 1", "A expunged 1 m"),
    ("deliver B n", "B uid 1 n"),
    ("sync B", "B sent 1"),
    ("recv 1", "A merged 1; A uid 2 n"),
    ("follow A 1", "A retired 1"),
  ])
}

test "follow stops at mail that the other node has expunged at its new UID" with scenarios {
  expect_answers([
    ("deliver A n", "A uid 1 n"),
    ("deliver B m", "B uid 1 m"),
    ("sync A", "A sent 1"),
    ("recv 1", "B merged 1; B vanish 1 m; B uid 2 m; B uid 3 n"),
    ("sync B", "B sent 2"),
    ("recv 2", "A merged 2; A vanish 1 n; A uid 2 m; A uid 3 n"),
    ("follow A 1", "A moved 1 3 n"),
    ("follow B 1", "B moved 1 2 m"),
    ("expunge B 3", "B expunged 3 n"),
    ("sync B", "B sent 3"),
    ("recv 3", "A merged 3; A vanish 3 n"),
    ("follow A 1", "A retired 1"),
    ("follow B 1", "B moved 1 2 m"),
  ])
}
