// Worked cases of splits, crashes, and syncs that are late or dropped (R9 to R11).
import server/scenarios
import ../command { expect_answers }

test "a sync waits out a split and a crash" with scenarios {
  expect_answers([
    ("deliver A a", "A uid 1 a"),
    ("sync A", "A sent 1"),
    ("split", "net split"),
    ("recv 1", "net cut 1"),
    ("heal", "net heal"),
    ("crash B", "B crashed"),
    ("recv 1", "B down"),
    ("show B", "B down"),
    ("restart B", "B restarted"),
    ("recv 1", "B merged 1; B uid 1 a"),
    ("recv 1", "B merged 1"),
    ("drop 1", "net dropped 1"),
    ("recv 1", "net none 1"),
  ])
}

test "a sync holds the state at its sending, even once its sender is down" with scenarios {
  expect_answers([
    ("deliver A m", "A uid 1 m"),
    ("sync A", "A sent 1"),
    ("expunge A 1", "A expunged 1 m"),
    ("deliver A n", "A uid 2 n"),
    ("sync A", "A sent 2"),
    ("crash A", "A crashed"),
    ("recv 1", "B merged 1; B uid 1 m"),
    ("recv 2", "B merged 2; B vanish 1 m; B uid 2 n"),
    ("recv 1", "B merged 1"),
    ("show B", "B next 3 live 1 retired 0 gone 1; B live 2 n"),
  ])
}

test "recv checks the sync, then the network, then the receiver" with scenarios {
  expect_answers([
    ("split", "net split"),
    ("split", "net split"),
    ("sync B", "B sent 1"),
    ("crash A", "A crashed"),
    ("recv 2", "net none 2"),
    ("recv 1", "net cut 1"),
    ("heal", "net heal"),
    ("heal", "net heal"),
    ("recv 1", "A down"),
    ("restart A", "A restarted"),
    ("recv 1", "A merged 1"),
  ])
}

test "a sync can be dropped during a split, and its number isn't reused" with scenarios {
  expect_answers([
    ("sync A", "A sent 1"),
    ("split", "net split"),
    ("drop 1", "net dropped 1"),
    ("drop 1", "net none 1"),
    ("drop 2", "net none 2"),
    ("sync B", "B sent 2"),
  ])
}

test "a node that's down does nothing, and restarts with all that it had" with scenarios {
  expect_answers([
    ("deliver A m", "A uid 1 m"),
    ("restart A", "A up"),
    ("crash A", "A crashed"),
    (each("deliver A n", "expunge A 1", "fetch A 1", "show A", "sync A", "crash A"), "A down"),
    (each("flag A 1 x", "unflag A 1:2 x", "flags A 1", "with A x", "without A x"), "A down"),
    ("sync B", "B sent 1"),
    ("restart A", "A restarted"),
    ("flags A 1", "A flags 1 m"),
    ("show A", "A next 2 live 1 retired 0 gone 0; A live 1 m"),
  ])
}

test "repeats are harmless, and a sync at a node that's down takes no number" with scenarios {
  expect_answers([
    ("restart A", "A up"),
    ("split", "net split"),
    ("split", "net split"),
    ("sync B", "B sent 1"),
    ("crash A", "A crashed"),
    ("crash A", "A down"),
    ("sync A", "A down"),
    ("deliver A m", "A down"),
    ("recv 2", "net none 2"),
    ("recv 1", "net cut 1"),
    ("heal", "net heal"),
    ("heal", "net heal"),
    ("recv 1", "A down"),
    ("drop 1", "net dropped 1"),
    ("drop 1", "net none 1"),
    ("restart A", "A restarted"),
    ("sync A", "A sent 2"),
    ("show A", "A next 1 live 0 retired 0 gone 0"),
  ])
}
