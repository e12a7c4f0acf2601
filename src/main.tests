// These tests run the real main on a simulated machine.
import random
import tasks
import server/scenarios { CommandResult, becomes_true, run_command, start_command }
import ./command { with_tool }
import ./model { model_output }
import ./random_input { pieces_of, untidy_input }
import ./runs { random_run }

// The lines are parted by "; " here, in place of line feeds.
fn as_lines(parted: Str) -> Text { parted.replace("; ", "\n") + "\n" }

fn refusal(message: Str, stdout: Str = "") -> CommandResult {
  CommandResult { exit_code: 2, stdout, stderr: "{message}\n" }
}

test "a random run prints the model's answers, up to a bad line" (seed: u64) with scenarios {
  run = random_run(seed)
  input = untidy_input(run.events, seed)
  arguments = "--max-uid {run.max_uid}"
  stdout = model_output(run)
  bad_line = input.count(byte => byte == '\n') + 1
  with_tool(() => {
    expect run_command(arguments, input) == CommandResult { stdout }
    expect run_command(arguments, input: concat([input, "fetch A 0\nheal\n"]))
      == refusal("line {bad_line}: malformed", stdout)
  })
}

test "a pipe gets the model's answers, however its bytes are divided" (seed: u64) with scenarios {
  run = random_run(seed)
  with_tool(() => {
    process = start_command("--max-uid {run.max_uid}")
    var rng = random.new(seed)
    for piece in pieces_of(run, seed) {
      for part in piece.chunks(1 + rng.below(piece.size + 1)) {
        process.type_bytes(part)
        _ = tasks.sleep(1ms)
      }
    }

    process.close_input()
    expect process.wait_for_exit(1m) == 0
    expect process.stdout() == model_output(run)
  })
}

test "a last line that stops short is an event like any other" with scenarios {
  with_tool(() => {
    expect run_command("", input: "deliver A m\ndeliver A n\n\n# still being written\nexpunge A 2")
      == CommandResult { stdout: as_lines("A uid 1 m; A uid 2 n; A expunged 2 n") }
    expect run_command("", input: "deliver A m\n\n# still being written\nexpunge A")
      == refusal("line 4: missing word", stdout: "A uid 1 m\n")
  })
}

test "the input may be empty, or lack its last line feed" with scenarios {
  with_tool(() => {
    expect run_command("") == CommandResult {}
    expect run_command("", input: "\n # note\nsplit") == CommandResult { stdout: "net split\n" }
  })
}

test "a bad line ends the run, and every line counts toward its number" with scenarios {
  with_tool(() => {
    expect run_command("", input: "deliver A a\ndeliver C b\nshow A\n")
      == refusal("line 2: malformed", stdout: "A uid 1 a\n")
    expect run_command("", input: "deliver A\n") == refusal("line 1: missing word")
    expect run_command("", input: "\n# note\n  \nshow") == refusal("line 4: missing word")
    expect run_command("", input: "split\r\n") == refusal("line 1: malformed")
    expect run_command("", input: concat([[0xef, 0xbb, 0xbf], "split\n"]))
      == refusal("line 1: malformed")
  })
}

test "a carriage return may end a comment, but not an event" with scenarios {
  with_tool(() => {
    expect run_command("", input: "  deliver   A  m  \n   \n  # note\r\nfetch A 1\r\nshow A\n")
      == refusal("line 4: malformed", stdout: "A uid 1 m\n")
  })
}

test "the longest identifier and flag are accepted, and a longer identifier ends the run"
    with scenarios {
  name = "aZ09-._x".repeat(8)
  input = as_lines("deliver A {name}; flag A 1 ${name}; deliver A {name}x; show A")
  stdout = as_lines("A uid 1 {name}; A flags 1 {name} ${"az09-._x".repeat(8)}")
  with_tool(() => {
    expect run_command("", input) == refusal("line 3: malformed", stdout)
  })
}

test "a bad range or flag ends the run, even at a node that's down" with scenarios {
  with_tool(() => {
    input = as_lines(`deliver A m; flag A 1:1 \Seen; flag A 0:1 \Seen; flags A 1`)
    expect run_command("", input)
      == refusal("line 3: malformed", stdout: as_lines(`A uid 1 m; A found 1; A flags 1 m \seen`))
    expect run_command("", input: as_lines(`deliver A m; crash A; flag A 1 \`))
      == refusal("line 3: malformed", stdout: as_lines("A uid 1 m; A crashed"))
  })
}

test "follow takes exactly one UID" with scenarios {
  with_tool(() => {
    expect run_command("", input: as_lines("deliver A m; follow A 1; follow A 1:1; follow A 1"))
      == refusal("line 3: malformed", stdout: as_lines("A uid 1 m; A uid 1 m"))
    expect run_command("", input: as_lines("follow B 1; follow B"))
      == refusal("line 2: missing word", stdout: "B none 1\n")
  })
}

test "arguments are checked before any input is read" with scenarios {
  with_tool(() => {
    expect run_command("--max-uid", input: "split\n") == refusal("missing value")
    expect run_command("--max-uid 0") == refusal("malformed argument")
    expect run_command("--max-uid 4294967295") == CommandResult {}
    for arguments in [
      "--max-uid 01",
      "--max-uid 4294967296",
      "--max-uid ''",
      "--max-uid 1 x",
      "--max-uid=1",
      "--max-uid 1 --max-uid",
      "x --max-uid",
      "--help",
      "''",
    ] {
      expect run_command(arguments, input: "split\n") == refusal("malformed argument")
    }
  })
}

test "a reader that goes away ends the tool with 141" with scenarios {
  with_tool(() => {
    process = start_command("")
    process.close_output()
    process.type_text("split\n")
    process.close_input()
    expect process.wait_for_exit(1m) == 141
  })
}

test "an event is answered before the next one is read" with scenarios {
  with_tool(() => {
    process = start_command("")
    process.type_text("deliver A m\n")
    expect becomes_true(1s, () => process.stdout() == "A uid 1 m\n")
    process.close_input()
    expect process.wait_for_exit(1m) == 0
  })
}
