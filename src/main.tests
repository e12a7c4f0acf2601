// These tests run the real main on a simulated machine.
import random
import tasks
import server/scenarios { CommandResult, becomes_true, run_command, start_command }
import ./command { with_tool }
import ./model { model_output }
import ./random_input { pieces_of, untidy_input }
import ./runs { random_run }

// The events and answers are parted by "; " here, in place of line feeds.
fn expect_run(events: Str, answers: Str, arguments: Str = "") {
  with_tool(() => {
    expect run_command(arguments, input: as_lines(events))
      == CommandResult { stdout: as_lines(answers) }
  })
}

fn as_lines(parted: Str) -> Text { parted.replace("; ", "\n") + "\n" }

fn refusal(message: Str, stdout: Str = "") -> CommandResult {
  CommandResult { exit_code: 2, stdout, stderr: "{message}\n" }
}

test "follow finds moved mail, and no other event does" with scenarios {
  expect_run(
    `deliver A m; expunge A 1; deliver B n; follow B 1; sync A; recv 1; flag B 1 \Seen; `
      + `follow B 1; flag B 2 \Seen; fetch B 1; expunge B 1; follow B 2; show B`,
    `A uid 1 m; A expunged 1 m; B uid 1 n; B uid 1 n; A sent 1; B merged 1; B vanish 1 n; `
      + `B uid 2 n; B retired 1; B moved 1 2 n; B flags 2 n \seen; B retired 1; B retired 1; `
      + `B uid 2 n; B next 3 live 1 retired 1 gone 0; B live 2 n`,
  )
}

test "one follow covers any number of moves" with scenarios {
  expect_run(
    "deliver B n; deliver A x; expunge A 1; sync A; recv 1; follow B 1; deliver A y; "
      + "expunge A 2; sync A; recv 2; follow B 1; follow B 2; recv 1; follow B 1",
    "B uid 1 n; A uid 1 x; A expunged 1 x; A sent 1; B merged 1; B vanish 1 n; B uid 2 n; "
      + "B moved 1 2 n; A uid 2 y; A expunged 2 y; A sent 2; B merged 2; B vanish 2 n; "
      + "B uid 3 n; B moved 1 3 n; B moved 2 3 n; B merged 1; B moved 1 3 n",
  )
}

test "follow doesn't find mail that's expunged" with scenarios {
  expect_run(
    "follow A 1; deliver A m; deliver B n; expunge B 1; follow B 1; sync B; recv 1; "
      + "follow A 1; expunge A 2; follow A 1; follow A 2; follow A 4294967295",
    "A none 1; A uid 1 m; B uid 1 n; B expunged 1 n; B gone 1; B sent 1; A merged 1; "
      + "A vanish 1 m; A uid 2 m; A moved 1 2 m; A expunged 2 m; A retired 1; A gone 2; "
      + "A none 4294967295",
  )
}

test "follow works during a split and after a restart" with scenarios {
  expect_run(
    "deliver A g; deliver B h; deliver B g; expunge B 1; sync B; recv 1; split; follow A 1; "
      + "crash A; follow A 1; follow B 2; restart A; follow A 1",
    "A uid 1 g; B uid 1 h; B uid 2 g; B expunged 1 h; B sent 1; A merged 1; A vanish 1 g; "
      + "A uid 2 g; net split; A moved 1 2 g; A crashed; A down; B uid 2 g; A restarted; "
      + "A moved 1 2 g",
  )
}

test "follow works after a refused merge and in a full mailbox" with scenarios {
  expect_run(
    "deliver A m; deliver B n; sync A; recv 1; follow B 1; follow B 2; expunge A 1; sync A; "
      + "recv 2; deliver B o; follow B 1; follow B 3",
    "A uid 1 m; B uid 1 n; A sent 1; B overflow 1; B uid 1 n; B none 2; A expunged 1 m; "
      + "A sent 2; B merged 2; B vanish 1 n; B uid 2 n; B full o; B moved 1 2 n; B none 3",
    arguments: "--max-uid 2",
  )
}

test "a random run prints the model's answers, up to a bad line" (seed: u64) with scenarios {
  run = random_run(seed)
  input = untidy_input(run.events, seed)
  arguments = "--max-uid {run.max_uid}"
  stdout = model_output(run)
  bad_line = input.count(byte => byte == '\n') + 1
  with_tool(() => {
    expect run_command(arguments, input) == CommandResult { stdout }
    expect run_command(arguments, input: concat([input, "fetch A 0\nheal\n"]))
      == refusal("line {bad_line}: malformed", stdout)
  })
}

test "a pipe gets the model's answers, however its bytes are divided" (seed: u64) with scenarios {
  run = random_run(seed)
  with_tool(() => {
    process = start_command("--max-uid {run.max_uid}")
    var rng = random.new(seed)
    for piece in pieces_of(run, seed) {
      for part in piece.chunks(1 + rng.below(piece.size + 1)) {
        process.type_bytes(part)
        _ = tasks.sleep(1ms)
      }
    }

    process.close_input()
    expect process.wait_for_exit(1m) == 0
    expect process.stdout() == model_output(run)
  })
}

test "a last line that stops short is an event like any other" with scenarios {
  with_tool(() => {
    expect run_command("", input: "deliver A m\ndeliver A n\n\n# still being written\nexpunge A 2")
      == CommandResult { stdout: as_lines("A uid 1 m; A uid 2 n; A expunged 2 n") }
    expect run_command("", input: "deliver A m\n\n# still being written\nexpunge A")
      == refusal("line 4: missing word", stdout: "A uid 1 m\n")
  })
}

test "the input may be empty, or lack its last line feed" with scenarios {
  with_tool(() => {
    expect run_command("") == CommandResult {}
    expect run_command("", input: "\n # note\nsplit") == CommandResult { stdout: "net split\n" }
  })
}

test "a bad line ends the run, and every line counts toward its number" with scenarios {
  with_tool(() => {
    expect run_command("", input: "deliver A a\ndeliver C b\nshow A\n")
      == refusal("line 2: malformed", stdout: "A uid 1 a\n")
    expect run_command("", input: "deliver A\n") == refusal("line 1: missing word")
    expect run_command("", input: "\n# note\n  \nshow") == refusal("line 4: missing word")
    expect run_command("", input: "split\r\n") == refusal("line 1: malformed")
    expect run_command("", input: concat([[0xef, 0xbb, 0xbf], "split\n"]))
      == refusal("line 1: malformed")
  })
}

test "a bad range or flag ends the run, even at a node that's down" with scenarios {
  with_tool(() => {
    input = as_lines(`deliver A m; flag A 1:1 \Seen; flag A 0:1 \Seen; flags A 1`)
    expect run_command("", input)
      == refusal("line 3: malformed", stdout: as_lines(`A uid 1 m; A found 1; A flags 1 m \seen`))
    expect run_command("", input: as_lines(`deliver A m; crash A; flag A 1 \`))
      == refusal("line 3: malformed", stdout: as_lines("A uid 1 m; A crashed"))
  })
}

test "follow takes exactly one UID" with scenarios {
  with_tool(() => {
    expect run_command("", input: as_lines("deliver A m; follow A 1; follow A 1:1; follow A 1"))
      == refusal("line 3: malformed", stdout: as_lines("A uid 1 m; A uid 1 m"))
    expect run_command("", input: as_lines("follow B 1; follow B"))
      == refusal("line 2: missing word", stdout: "B none 1\n")
  })
}

test "arguments are checked before any input is read" with scenarios {
  with_tool(() => {
    expect run_command("--max-uid", input: "split\n") == refusal("missing value")
    expect run_command("--max-uid 0") == refusal("malformed argument")
    expect run_command("--max-uid 4294967295") == CommandResult {}
    for arguments in [
      "--max-uid 01",
      "--max-uid 4294967296",
      "--max-uid ''",
      "--max-uid 1 x",
      "--max-uid=1",
      "--max-uid 1 --max-uid",
      "x --max-uid",
      "--help",
      "''",
    ] {
      expect run_command(arguments, input: "split\n") == refusal("malformed argument")
    }
  })
}

test "a reader that goes away ends the tool with 141" with scenarios {
  with_tool(() => {
    process = start_command("")
    process.close_output()
    process.type_text("split\n")
    process.close_input()
    expect process.wait_for_exit(1m) == 141
  })
}

test "an event is answered before the next one is read" with scenarios {
  with_tool(() => {
    process = start_command("")
    process.type_text("deliver A m\n")
    expect becomes_true(1s, () => process.stdout() == "A uid 1 m\n")
    process.close_input()
    expect process.wait_for_exit(1m) == 0
  })
}
