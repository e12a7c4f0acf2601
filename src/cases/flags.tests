// Worked cases of setting, clearing and merging flags (R13 to R17).
import server/scenarios
import ../command { expect_answers }

test "flags are set and cleared whatever their case, and survive a crash" with scenarios {
  expect_answers([
    ("deliver A m", "A uid 1 m"),
    ("flags A 1", "A flags 1 m"),
    (`flag A 1 \Seen`, `A flags 1 m \seen`),
    ("flag A 1 Work", `A flags 1 m \seen work`),
    ("flag A 1 $Seen", `A flags 1 m $seen \seen work`),
    ("flag A 1 2027", `A flags 1 m $seen 2027 \seen work`),
    (`flag A 1 \SEEN`, `A flags 1 m $seen 2027 \seen work`),
    ("unflag A 1 seen", `A flags 1 m $seen 2027 \seen work`),
    (`unflag A 1 \seen`, "A flags 1 m $seen 2027 work"),
    ("deliver A m", "A has 1 m"),
    ("flag A 2 work", "A none 2"),
    ("deliver A n", "A uid 2 n"),
    ("flags A 2", "A flags 2 n"),
    ("crash A", "A crashed"),
    ("unflag A 1 work", "A down"),
    ("with A work", "A down"),
    ("restart A", "A restarted"),
    ("flags A 1", "A flags 1 m $seen 2027 work"),
    ("fetch A 1", "A uid 1 m"),
    ("show A", "A next 3 live 2 retired 0 gone 0; A live 1 m; A live 2 n"),
  ])
}

test "a range and a search answer for just the live mail" with scenarios {
  expect_answers([
    ("deliver A a", "A uid 1 a"),
    ("deliver A b", "A uid 2 b"),
    ("deliver A c", "A uid 3 c"),
    ("deliver A d", "A uid 4 d"),
    ("expunge A 2", "A expunged 2 b"),
    (`flag A 3:1 \Seen`, `A found 2; A flags 1 a \seen; A flags 3 c \seen`),
    (`flag A 4 \Deleted`, `A flags 4 d \deleted`),
    (`unflag A 3:4294967295 \Seen`, `A found 2; A flags 3 c; A flags 4 d \deleted`),
    ("flags A 2", "A gone 2"),
    ("flags A 2:2", "A found 0"),
    (`without A \Seen`, `A found 2; A flags 3 c; A flags 4 d \deleted`),
    (`with A \SEEN`, `A found 1; A flags 1 a \seen`),
    (`with B \Seen`, "B found 0"),
  ])
}

test "flags follow their messages through a collision" with scenarios {
  expect_answers([
    ("split", "net split"),
    ("deliver A m", "A uid 1 m"),
    ("deliver B n", "B uid 1 n"),
    ("deliver B o", "B uid 2 o"),
    (`flag A 1 \Flagged`, `A flags 1 m \flagged`),
    (`flag B 1:2 \Seen`, `B found 2; B flags 1 n \seen; B flags 2 o \seen`),
    ("heal", "net heal"),
    ("sync A", "A sent 1"),
    (
      "recv 1",
      `B merged 1; B vanish 1 n; B uid 3 m; B uid 4 n; B flags 3 m \flagged; `
        + `B flags 4 n \seen`,
    ),
    (`unflag B 1 \Seen`, "B retired 1"),
    (`flag A 1 \Answered`, `A flags 1 m \answered \flagged`),
    ("sync B", "B sent 2"),
    (
      "recv 2",
      `A merged 2; A vanish 1 m; A uid 2 o; A uid 3 m; A uid 4 n; A flags 2 o \seen; `
        + `A flags 3 m \answered \flagged; A flags 4 n \seen`,
    ),
    ("sync A", "A sent 3"),
    ("recv 3", `B merged 3; B flags 3 m \answered \flagged`),
  ])
}

test "clearing a flag loses only to a setting that it hadn't seen" with scenarios {
  expect_answers([
    ("deliver A m", "A uid 1 m"),
    ("deliver A n", "A uid 2 n"),
    (`flag A 1:2 \Seen`, `A found 2; A flags 1 m \seen; A flags 2 n \seen`),
    ("sync A", "A sent 1"),
    ("recv 1", `B merged 1; B uid 1 m; B uid 2 n; B flags 1 m \seen; B flags 2 n \seen`),
    (`flag A 2 \Seen`, `A flags 2 n \seen`),
    (`unflag B 1:2 \Seen`, "B found 2; B flags 1 m; B flags 2 n"),
    ("recv 1", "B merged 1"),
    ("sync B", "B sent 2"),
    ("recv 2", "A merged 2; A flags 1 m"),
    ("sync A", "A sent 3"),
    ("recv 3", `B merged 3; B flags 2 n \seen`),
    ("recv 1", "B merged 1"),
    ("recv 2", "A merged 2"),
    ("flags B 1:2", `B found 2; B flags 1 m; B flags 2 n \seen`),
  ])
}

test "mail that both nodes accepted has one set of flags, until it's expunged" with scenarios {
  expect_answers([
    ("deliver A g", "A uid 1 g"),
    ("deliver B h", "B uid 1 h"),
    ("deliver B g", "B uid 2 g"),
    ("flag A 1 x", "A flags 1 g x"),
    ("sync A", "A sent 1"),
    ("unflag A 1 x", "A flags 1 g"),
    ("flag A 1 y", "A flags 1 g y"),
    ("flag B 2 y", "B flags 2 g y"),
    ("unflag B 2 y", "B flags 2 g"),
    ("sync A", "A sent 2"),
    ("recv 1", "B merged 1; B vanish 1 h; B uid 3 h; B flags 2 g x"),
    ("recv 2", "B merged 2; B flags 2 g y"),
    ("expunge A 1", "A expunged 1 g"),
    (`flag B 2 \Flagged`, `B flags 2 g \flagged y`),
    ("sync B", "B sent 3"),
    ("recv 3", "A merged 3; A uid 3 h"),
    ("sync A", "A sent 4"),
    ("recv 4", "B merged 4; B vanish 2 g"),
    ("flag B 2 y", "B gone 2"),
    ("with B y", "B found 0"),
  ])
}

test "a refused merge takes no flags, and a full mailbox does" with scenarios {
  expect_answers(
    steps: [
      ("deliver A s", "A uid 1 s"),
      ("sync A", "A sent 1"),
      ("recv 1", "B merged 1; B uid 1 s"),
      ("deliver A m", "A uid 2 m"),
      ("deliver B n", "B uid 2 n"),
      (`flag A 1:2 \Seen`, `A found 2; A flags 1 s \seen; A flags 2 m \seen`),
      ("sync A", "A sent 2"),
      ("recv 2", "B overflow 2"),
      ("flags B 1", "B flags 1 s"),
      ("expunge B 2", "B expunged 2 n"),
      ("recv 2", `B merged 2; B uid 3 m; B flags 1 s \seen; B flags 3 m \seen`),
      ("deliver B p", "B full p"),
      ("flag B 3 later", `B flags 3 m \seen later`),
    ],
    max_uid: 3,
  )
}

test "clearing a flag that's off doesn't cancel a setting that's unknown there" with scenarios {
  expect_answers([
    ("deliver A m", "A uid 1 m"),
    ("sync A", "A sent 1"),
    ("recv 1", "B merged 1; B uid 1 m"),
    (`flag B 1 \seen`, `B flags 1 m \seen`),
    (`unflag A 1 \seen`, "A flags 1 m"),
    ("sync A", "A sent 2"),
    ("recv 2", "B merged 2"),
    ("flags B 1", `B flags 1 m \seen`),
    ("sync B", "B sent 3"),
    ("recv 3", `A merged 3; A flags 1 m \seen`),
    (`unflag A 1 \seen`, "A flags 1 m"),
    ("sync A", "A sent 4"),
    ("recv 4", "B merged 4; B flags 1 m"),
  ])
}

test "a range clears the flag where it's on, and repeating it changes nothing" with scenarios {
  expect_answers([
    ("deliver A m", "A uid 1 m"),
    ("deliver A n", "A uid 2 n"),
    ("deliver A o", "A uid 3 o"),
    ("flag A 2 x", "A flags 2 n x"),
    ("flag A 3 y", "A flags 3 o y"),
    ("sync A", "A sent 1"),
    ("unflag A 1:4294967295 x", "A found 3; A flags 1 m; A flags 2 n; A flags 3 o y"),
    ("unflag A 1:4294967295 x", "A found 3; A flags 1 m; A flags 2 n; A flags 3 o y"),
    ("sync A", "A sent 2"),
    ("recv 1", "B merged 1; B uid 1 m; B uid 2 n; B uid 3 o; B flags 2 n x; B flags 3 o y"),
    ("recv 2", "B merged 2; B flags 2 n"),
    ("recv 1", "B merged 1"),
    ("with B x", "B found 0"),
  ])
}

test "clearing a flag that the other node has cleared doesn't cancel its later setting"
    with scenarios {
  expect_answers([
    ("deliver A m", "A uid 1 m"),
    ("flag A 1 x", "A flags 1 m x"),
    ("sync A", "A sent 1"),
    ("recv 1", "B merged 1; B uid 1 m; B flags 1 m x"),
    ("unflag B 1 x", "B flags 1 m"),
    ("sync B", "B sent 2"),
    ("flag B 1 x", "B flags 1 m x"),
    ("sync B", "B sent 3"),
    ("recv 2", "A merged 2; A flags 1 m"),
    ("unflag A 1 x", "A flags 1 m"),
    ("sync A", "A sent 4"),
    ("recv 4", "B merged 4"),
    ("recv 3", "A merged 3; A flags 1 m x"),
    ("flags B 1", "B flags 1 m x"),
  ])
}

test "clearing a flag twice still loses to a setting that it hadn't seen" with scenarios {
  expect_answers([
    ("deliver A m", "A uid 1 m"),
    ("flag A 1 x", "A flags 1 m x"),
    ("sync A", "A sent 1"),
    ("recv 1", "B merged 1; B uid 1 m; B flags 1 m x"),
    ("unflag B 1 x", "B flags 1 m"),
    ("unflag B 1 x", "B flags 1 m"),
    ("flag A 1 x", "A flags 1 m x"),
    ("sync B", "B sent 2"),
    ("recv 2", "A merged 2"),
    ("sync A", "A sent 3"),
    ("recv 3", "B merged 3; B flags 1 m x"),
    ("unflag B 1 x", "B flags 1 m"),
    ("sync B", "B sent 4"),
    ("recv 4", "A merged 4; A flags 1 m"),
  ])
}

test "a flag that arrives with a collision can be cleared, though it was cleared while off"
    with scenarios {
  expect_answers([
    ("deliver A m", "A uid 1 m"),
    ("deliver B n", "B uid 1 n"),
    ("flag B 1 x", "B flags 1 n x"),
    ("unflag A 1:2 x", "A found 1; A flags 1 m"),
    ("sync B", "B sent 1"),
    ("recv 1", "A merged 1; A vanish 1 m; A uid 2 m; A uid 3 n; A flags 3 n x"),
    ("unflag A 1 x", "A retired 1"),
    ("unflag A 3:1 x", "A found 2; A flags 2 m; A flags 3 n"),
    ("crash A", "A crashed"),
    ("restart A", "A restarted"),
    ("recv 1", "A merged 1"),
    ("sync A", "A sent 2"),
    ("recv 2", "B merged 2; B vanish 1 n; B uid 2 m; B uid 3 n"),
    ("with B x", "B found 0"),
  ])
}

test "a UID that isn't live takes no flag, and passes none on" with scenarios {
  event = each("flag", "unflag")
  expect_answers([
    ("deliver A m", "A uid 1 m"),
    ("deliver B n", "B uid 1 n"),
    ("sync B", "B sent 1"),
    ("recv 1", "A merged 1; A vanish 1 m; A uid 2 m; A uid 3 n"),
    ("expunge A 3", "A expunged 3 n"),
    ("{event} A 1 x", "A retired 1"),
    ("{event} A 3 x", "A gone 3"),
    ("{event} A 4 x", "A none 4"),
    ("{event} A 3:9 x", "A found 0"),
    ("deliver A o", "A uid 4 o"),
    ("flags A 9:1", "A found 2; A flags 2 m; A flags 4 o"),
  ])
}

test "a merge prints no flags for mail that moves as its last flag is cleared" with scenarios {
  expect_answers([
    ("deliver A m", "A uid 1 m"),
    ("flag A 1 x", "A flags 1 m x"),
    ("sync A", "A sent 1"),
    ("deliver B n", "B uid 1 n"),
    ("recv 1", "B merged 1; B vanish 1 n; B uid 2 m; B uid 3 n; B flags 2 m x"),
    ("unflag B 2 x", "B flags 2 m"),
    ("sync B", "B sent 2"),
    ("recv 2", "A merged 2; A vanish 1 m; A uid 2 m; A uid 3 n"),
  ])
}

test "a merge prints nothing for a flag that ends as it began" with scenarios {
  expect_answers([
    ("deliver A m", "A uid 1 m"),
    ("flag A 1 x", "A flags 1 m x"),
    ("sync A", "A sent 1"),
    ("recv 1", "B merged 1; B uid 1 m; B flags 1 m x"),
    ("unflag A 1 x", "A flags 1 m"),
    ("flag A 1 y", "A flags 1 m y"),
    ("flag A 1 x", "A flags 1 m x y"),
    ("unflag A 1 y", "A flags 1 m x"),
    ("sync A", "A sent 2"),
    ("recv 2", "B merged 2"),
  ])
}

test "a sync holds the flags at its sending, even once their mail is expunged" with scenarios {
  expect_answers([
    ("deliver A m", "A uid 1 m"),
    ("flag A 1 x", "A flags 1 m x"),
    ("sync A", "A sent 1"),
    ("expunge A 1", "A expunged 1 m"),
    ("deliver A n", "A uid 2 n"),
    ("sync A", "A sent 2"),
    ("crash A", "A crashed"),
    ("recv 1", "B merged 1; B uid 1 m; B flags 1 m x"),
    ("recv 2", "B merged 2; B vanish 1 m; B uid 2 n"),
    ("recv 1", "B merged 1"),
    ("show B", "B next 3 live 1 retired 0 gone 1; B live 2 n"),
  ])
}
