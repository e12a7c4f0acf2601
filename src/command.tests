// Helpers that run the real main on a simulated machine.
import server/scenarios { CommandResult, run_command }
import ./cluster { Cluster }
import ./events { parse_line }
import ./main as tool
import ./state { Uid, highest_possible_uid }

pub fn with_tool(scene: fn()) { scenarios.run(tool.main, autostart: false, scene) }

// Expects each event in turn to get the answer beside it, whose lines are parted by "; ". Then it
// gives main all the events as one input, and expects it to print the same.
pub fn expect_answers(steps: [(Str, Str)], max_uid: Uid? = none) {
  var cluster = Cluster.new(max_uid else highest_possible_uid), input = "", stdout = ""
  for (line, answer) in steps {
    event = parse_line(line) else panic("a step is an event")
    expect cluster.handle(event).join("; ") == answer
    input.add("{line}\n")
    stdout.add(answer.replace("; ", "\n") + "\n")
  }

  arguments = if max_uid is some(uid) { "--max-uid {uid}" } else { "" }
  with_tool(() => {
    expect run_command(arguments, input) == CommandResult { stdout }
  })
}
