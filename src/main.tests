// These tests run the real main on a simulated machine.
import random
import tasks
import server/scenarios { CommandResult, becomes_true, run_command, start_command }
import ./command { with_tool }
import ./model { model_output }
import ./random_input { pieces_of, untidy_input }
import ./runs { random_run }

// The events and answers are parted by "; " here, in place of line feeds.
fn expect_run(events: Str, answers: Str, arguments: Str = "") {
  with_tool(() => {
    expect run_command(arguments, input: as_lines(events))
      == CommandResult { stdout: as_lines(answers) }
  })
}

fn as_lines(parted: Str) -> Text { parted.replace("; ", "\n") + "\n" }

fn refusal(message: Str, stdout: Str = "") -> CommandResult {
  CommandResult { exit_code: 2, stdout, stderr: "{message}\n" }
}

test "flags are set and cleared whatever their case, and survive a crash" with scenarios {
  expect_run(
    `deliver A m; flags A 1; flag A 1 \Seen; flag A 1 Work; flag A 1 $Seen; flag A 1 2027; `
      + `flag A 1 \SEEN; unflag A 1 seen; unflag A 1 \seen; deliver A m; flag A 2 work; `
      + `deliver A n; flags A 2; crash A; unflag A 1 work; with A work; restart A; flags A 1; `
      + `fetch A 1; show A`,
    `A uid 1 m; A flags 1 m; A flags 1 m \seen; A flags 1 m \seen work; `
      + `A flags 1 m $seen \seen work; A flags 1 m $seen 2027 \seen work; `
      + `A flags 1 m $seen 2027 \seen work; A flags 1 m $seen 2027 \seen work; `
      + `A flags 1 m $seen 2027 work; A has 1 m; A none 2; A uid 2 n; A flags 2 n; A crashed; `
      + `A down; A down; A restarted; A flags 1 m $seen 2027 work; A uid 1 m; `
      + `A next 3 live 2 retired 0 gone 0; A live 1 m; A live 2 n`,
  )
}

test "a range and a search answer for just the live mail" with scenarios {
  expect_run(
    `deliver A a; deliver A b; deliver A c; deliver A d; expunge A 2; flag A 3:1 \Seen; `
      + `flag A 4 \Deleted; unflag A 3:4294967295 \Seen; flags A 2; flags A 2:2; `
      + `without A \Seen; with A \SEEN; with B \Seen`,
    `A uid 1 a; A uid 2 b; A uid 3 c; A uid 4 d; A expunged 2 b; A found 2; `
      + `A flags 1 a \seen; A flags 3 c \seen; A flags 4 d \deleted; A found 2; A flags 3 c; `
      + `A flags 4 d \deleted; A gone 2; A found 0; A found 2; A flags 3 c; `
      + `A flags 4 d \deleted; A found 1; A flags 1 a \seen; B found 0`,
  )
}

test "flags follow their messages through a collision" with scenarios {
  expect_run(
    `split; deliver A m; deliver B n; deliver B o; flag A 1 \Flagged; flag B 1:2 \Seen; `
      + `heal; sync A; recv 1; unflag B 1 \Seen; flag A 1 \Answered; sync B; recv 2; sync A; `
      + `recv 3`,
    `net split; A uid 1 m; B uid 1 n; B uid 2 o; A flags 1 m \flagged; B found 2; `
      + `B flags 1 n \seen; B flags 2 o \seen; net heal; A sent 1; B merged 1; B vanish 1 n; `
      + `B uid 3 m; B uid 4 n; B flags 3 m \flagged; B flags 4 n \seen; B retired 1; `
      + `A flags 1 m \answered \flagged; B sent 2; A merged 2; A vanish 1 m; A uid 2 o; `
      + `A uid 3 m; A uid 4 n; A flags 2 o \seen; A flags 3 m \answered \flagged; `
      + `A flags 4 n \seen; A sent 3; B merged 3; B flags 3 m \answered \flagged`,
  )
}

test "clearing a flag loses only to a setting that it hadn't seen" with scenarios {
  expect_run(
    `deliver A m; deliver A n; flag A 1:2 \Seen; sync A; recv 1; flag A 2 \Seen; `
      + `unflag B 1:2 \Seen; recv 1; sync B; recv 2; sync A; recv 3; recv 1; recv 2; flags B 1:2`,
    `A uid 1 m; A uid 2 n; A found 2; A flags 1 m \seen; A flags 2 n \seen; A sent 1; `
      + `B merged 1; B uid 1 m; B uid 2 n; B flags 1 m \seen; B flags 2 n \seen; `
      + `A flags 2 n \seen; B found 2; B flags 1 m; B flags 2 n; B merged 1; B sent 2; `
      + `A merged 2; A flags 1 m; A sent 3; B merged 3; B flags 2 n \seen; B merged 1; `
      + `A merged 2; B found 2; B flags 1 m; B flags 2 n \seen`,
  )
}

test "mail that both nodes accepted has one set of flags, until it's expunged" with scenarios {
  expect_run(
    `deliver A g; deliver B h; deliver B g; flag A 1 x; sync A; unflag A 1 x; flag A 1 y; `
      + `flag B 2 y; unflag B 2 y; sync A; recv 1; recv 2; expunge A 1; flag B 2 \Flagged; `
      + `sync B; recv 3; sync A; recv 4; flag B 2 y; with B y`,
    `A uid 1 g; B uid 1 h; B uid 2 g; A flags 1 g x; A sent 1; A flags 1 g; A flags 1 g y; `
      + `B flags 2 g y; B flags 2 g; A sent 2; B merged 1; B vanish 1 h; B uid 3 h; `
      + `B flags 2 g x; B merged 2; B flags 2 g y; A expunged 1 g; B flags 2 g \flagged y; `
      + `B sent 3; A merged 3; A uid 3 h; A sent 4; B merged 4; B vanish 2 g; B gone 2; B found 0`,
  )
}

test "a refused merge takes no flags, and a full mailbox does" with scenarios {
  expect_run(
    `deliver A s; sync A; recv 1; deliver A m; deliver B n; flag A 1:2 \Seen; sync A; `
      + `recv 2; flags B 1; expunge B 2; recv 2; deliver B p; flag B 3 later`,
    `A uid 1 s; A sent 1; B merged 1; B uid 1 s; A uid 2 m; B uid 2 n; A found 2; `
      + `A flags 1 s \seen; A flags 2 m \seen; A sent 2; B overflow 2; B flags 1 s; `
      + `B expunged 2 n; B merged 2; B uid 3 m; B flags 1 s \seen; B flags 3 m \seen; B full p; `
      + `B flags 3 m \seen later`,
    arguments: "--max-uid 3",
  )
}

test "clearing a flag that's off doesn't cancel a setting that's unknown there" with scenarios {
  expect_run(
    `deliver A m; sync A; recv 1; flag B 1 \seen; unflag A 1 \seen; sync A; recv 2; `
      + `flags B 1; sync B; recv 3; unflag A 1 \seen; sync A; recv 4`,
    `A uid 1 m; A sent 1; B merged 1; B uid 1 m; B flags 1 m \seen; A flags 1 m; A sent 2; `
      + `B merged 2; B flags 1 m \seen; B sent 3; A merged 3; A flags 1 m \seen; A flags 1 m; `
      + `A sent 4; B merged 4; B flags 1 m`,
  )
}

test "a range clears the flag where it's on, and repeating it changes nothing" with scenarios {
  expect_run(
    "deliver A m; deliver A n; deliver A o; flag A 2 x; flag A 3 y; sync A; "
      + "unflag A 1:4294967295 x; unflag A 1:4294967295 x; sync A; recv 1; recv 2; recv 1; "
      + "with B x",
    "A uid 1 m; A uid 2 n; A uid 3 o; A flags 2 n x; A flags 3 o y; A sent 1; A found 3; "
      + "A flags 1 m; A flags 2 n; A flags 3 o y; A found 3; A flags 1 m; A flags 2 n; "
      + "A flags 3 o y; A sent 2; B merged 1; B uid 1 m; B uid 2 n; B uid 3 o; B flags 2 n x; "
      + "B flags 3 o y; B merged 2; B flags 2 n; B merged 1; B found 0",
  )
}

test "clearing a flag that the other node has cleared doesn't cancel its later setting"
    with scenarios {
  expect_run(
    "deliver A m; flag A 1 x; sync A; recv 1; unflag B 1 x; sync B; flag B 1 x; sync B; "
      + "recv 2; unflag A 1 x; sync A; recv 4; recv 3; flags B 1",
    "A uid 1 m; A flags 1 m x; A sent 1; B merged 1; B uid 1 m; B flags 1 m x; B flags 1 m; "
      + "B sent 2; B flags 1 m x; B sent 3; A merged 2; A flags 1 m; A flags 1 m; A sent 4; "
      + "B merged 4; A merged 3; A flags 1 m x; B flags 1 m x",
  )
}

test "clearing a flag twice still loses to a setting that it hadn't seen" with scenarios {
  expect_run(
    "deliver A m; flag A 1 x; sync A; recv 1; unflag B 1 x; unflag B 1 x; flag A 1 x; "
      + "sync B; recv 2; sync A; recv 3; unflag B 1 x; sync B; recv 4",
    "A uid 1 m; A flags 1 m x; A sent 1; B merged 1; B uid 1 m; B flags 1 m x; B flags 1 m; "
      + "B flags 1 m; A flags 1 m x; B sent 2; A merged 2; A sent 3; B merged 3; B flags 1 m x; "
      + "B flags 1 m; B sent 4; A merged 4; A flags 1 m",
  )
}

test "a flag that arrives with a collision can be cleared, though it was cleared while off"
    with scenarios {
  expect_run(
    "deliver A m; deliver B n; flag B 1 x; unflag A 1:2 x; sync B; recv 1; unflag A 1 x; "
      + "unflag A 3:1 x; crash A; restart A; recv 1; sync A; recv 2; with B x",
    "A uid 1 m; B uid 1 n; B flags 1 n x; A found 1; A flags 1 m; B sent 1; A merged 1; "
      + "A vanish 1 m; A uid 2 m; A uid 3 n; A flags 3 n x; A retired 1; A found 2; A flags 2 m; "
      + "A flags 3 n; A crashed; A restarted; A merged 1; A sent 2; B merged 2; B vanish 1 n; "
      + "B uid 2 m; B uid 3 n; B found 0",
  )
}

test "follow finds moved mail, and no other event does" with scenarios {
  expect_run(
    `deliver A m; expunge A 1; deliver B n; follow B 1; sync A; recv 1; flag B 1 \Seen; `
      + `follow B 1; flag B 2 \Seen; fetch B 1; expunge B 1; follow B 2; show B`,
    `A uid 1 m; A expunged 1 m; B uid 1 n; B uid 1 n; A sent 1; B merged 1; B vanish 1 n; `
      + `B uid 2 n; B retired 1; B moved 1 2 n; B flags 2 n \seen; B retired 1; B retired 1; `
      + `B uid 2 n; B next 3 live 1 retired 1 gone 0; B live 2 n`,
  )
}

test "one follow covers any number of moves" with scenarios {
  expect_run(
    "deliver B n; deliver A x; expunge A 1; sync A; recv 1; follow B 1; deliver A y; "
      + "expunge A 2; sync A; recv 2; follow B 1; follow B 2; recv 1; follow B 1",
    "B uid 1 n; A uid 1 x; A expunged 1 x; A sent 1; B merged 1; B vanish 1 n; B uid 2 n; "
      + "B moved 1 2 n; A uid 2 y; A expunged 2 y; A sent 2; B merged 2; B vanish 2 n; "
      + "B uid 3 n; B moved 1 3 n; B moved 2 3 n; B merged 1; B moved 1 3 n",
  )
}

test "follow doesn't find mail that's expunged" with scenarios {
  expect_run(
    "follow A 1; deliver A m; deliver B n; expunge B 1; follow B 1; sync B; recv 1; "
      + "follow A 1; expunge A 2; follow A 1; follow A 2; follow A 4294967295",
    "A none 1; A uid 1 m; B uid 1 n; B expunged 1 n; B gone 1; B sent 1; A merged 1; "
      + "A vanish 1 m; A uid 2 m; A moved 1 2 m; A expunged 2 m; A retired 1; A gone 2; "
      + "A none 4294967295",
  )
}

test "follow works during a split and after a restart" with scenarios {
  expect_run(
    "deliver A g; deliver B h; deliver B g; expunge B 1; sync B; recv 1; split; follow A 1; "
      + "crash A; follow A 1; follow B 2; restart A; follow A 1",
    "A uid 1 g; B uid 1 h; B uid 2 g; B expunged 1 h; B sent 1; A merged 1; A vanish 1 g; "
      + "A uid 2 g; net split; A moved 1 2 g; A crashed; A down; B uid 2 g; A restarted; "
      + "A moved 1 2 g",
  )
}

test "follow works after a refused merge and in a full mailbox" with scenarios {
  expect_run(
    "deliver A m; deliver B n; sync A; recv 1; follow B 1; follow B 2; expunge A 1; sync A; "
      + "recv 2; deliver B o; follow B 1; follow B 3",
    "A uid 1 m; B uid 1 n; A sent 1; B overflow 1; B uid 1 n; B none 2; A expunged 1 m; "
      + "A sent 2; B merged 2; B vanish 1 n; B uid 2 n; B full o; B moved 1 2 n; B none 3",
    arguments: "--max-uid 2",
  )
}

test "a random run prints the model's answers, up to a bad line" (seed: u64) with scenarios {
  run = random_run(seed)
  input = untidy_input(run.events, seed)
  arguments = "--max-uid {run.max_uid}"
  stdout = model_output(run)
  bad_line = input.count(byte => byte == '\n') + 1
  with_tool(() => {
    expect run_command(arguments, input) == CommandResult { stdout }
    expect run_command(arguments, input: concat([input, "fetch A 0\nheal\n"]))
      == refusal("line {bad_line}: malformed", stdout)
  })
}

test "a pipe gets the model's answers, however its bytes are divided" (seed: u64) with scenarios {
  run = random_run(seed)
  with_tool(() => {
    process = start_command("--max-uid {run.max_uid}")
    var rng = random.new(seed)
    for piece in pieces_of(run, seed) {
      for part in piece.chunks(1 + rng.below(piece.size + 1)) {
        process.type_bytes(part)
        _ = tasks.sleep(1ms)
      }
    }

    process.close_input()
    expect process.wait_for_exit(1m) == 0
    expect process.stdout() == model_output(run)
  })
}

test "a last line that stops short is an event like any other" with scenarios {
  with_tool(() => {
    expect run_command("", input: "deliver A m\ndeliver A n\n\n# still being written\nexpunge A 2")
      == CommandResult { stdout: as_lines("A uid 1 m; A uid 2 n; A expunged 2 n") }
    expect run_command("", input: "deliver A m\n\n# still being written\nexpunge A")
      == refusal("line 4: missing word", stdout: "A uid 1 m\n")
  })
}

test "the input may be empty, or lack its last line feed" with scenarios {
  with_tool(() => {
    expect run_command("") == CommandResult {}
    expect run_command("", input: "\n # note\nsplit") == CommandResult { stdout: "net split\n" }
  })
}

test "a bad line ends the run, and every line counts toward its number" with scenarios {
  with_tool(() => {
    expect run_command("", input: "deliver A a\ndeliver C b\nshow A\n")
      == refusal("line 2: malformed", stdout: "A uid 1 a\n")
    expect run_command("", input: "deliver A\n") == refusal("line 1: missing word")
    expect run_command("", input: "\n# note\n  \nshow") == refusal("line 4: missing word")
    expect run_command("", input: "split\r\n") == refusal("line 1: malformed")
    expect run_command("", input: concat([[0xef, 0xbb, 0xbf], "split\n"]))
      == refusal("line 1: malformed")
  })
}

test "a bad range or flag ends the run, even at a node that's down" with scenarios {
  with_tool(() => {
    input = as_lines(`deliver A m; flag A 1:1 \Seen; flag A 0:1 \Seen; flags A 1`)
    expect run_command("", input)
      == refusal("line 3: malformed", stdout: as_lines(`A uid 1 m; A found 1; A flags 1 m \seen`))
    expect run_command("", input: as_lines(`deliver A m; crash A; flag A 1 \`))
      == refusal("line 3: malformed", stdout: as_lines("A uid 1 m; A crashed"))
  })
}

test "follow takes exactly one UID" with scenarios {
  with_tool(() => {
    expect run_command("", input: as_lines("deliver A m; follow A 1; follow A 1:1; follow A 1"))
      == refusal("line 3: malformed", stdout: as_lines("A uid 1 m; A uid 1 m"))
    expect run_command("", input: as_lines("follow B 1; follow B"))
      == refusal("line 2: missing word", stdout: "B none 1\n")
  })
}

test "arguments are checked before any input is read" with scenarios {
  with_tool(() => {
    expect run_command("--max-uid", input: "split\n") == refusal("missing value")
    expect run_command("--max-uid 0") == refusal("malformed argument")
    expect run_command("--max-uid 4294967295") == CommandResult {}
    for arguments in [
      "--max-uid 01",
      "--max-uid 4294967296",
      "--max-uid ''",
      "--max-uid 1 x",
      "--max-uid=1",
      "--max-uid 1 --max-uid",
      "x --max-uid",
      "--help",
      "''",
    ] {
      expect run_command(arguments, input: "split\n") == refusal("malformed argument")
    }
  })
}

test "a reader that goes away ends the tool with 141" with scenarios {
  with_tool(() => {
    process = start_command("")
    process.close_output()
    process.type_text("split\n")
    process.close_input()
    expect process.wait_for_exit(1m) == 141
  })
}

test "an event is answered before the next one is read" with scenarios {
  with_tool(() => {
    process = start_command("")
    process.type_text("deliver A m\n")
    expect becomes_true(1s, () => process.stdout() == "A uid 1 m\n")
    process.close_input()
    expect process.wait_for_exit(1m) == 0
  })
}
