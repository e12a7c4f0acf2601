// main [--max-uid N]
//
// Reads events from standard input, one a line, and answers each on standard output.
import io
import ./cluster { Cluster }
import ./events { Problem, parse_line, parse_number }
import ./state { Uid, highest_possible_uid }

table BadArguments | message: Str {
  missing_value    | "missing value"
  malformed        | "malformed argument"
}

type BadLine { number: Int, problem: Problem }

fn read_max_uid() -> Uid {
  match Env.args() {
    [] => highest_possible_uid
    ["--max-uid"] => fail BadArguments.missing_value
    ["--max-uid", value] => parse_number(value) else fail BadArguments.malformed
    else => fail BadArguments.malformed
  }
}

fn answer_events(max_uid: Uid) {
  var cluster = Cluster.new(max_uid), input = io.stdin(), number = 0

  // `read_line` would drop a carriage return or a byte-order mark, and both are malformed.
  while input.read_until('\n') is some(line) {
    number += 1
    event = parse_line(line) catch problem { fail BadLine { number, problem } }
    for answer in cluster.handle(event else continue) { Console.print(answer) }
  }
}

fn stop(message: Str) -> u8 {
  io.print_error(message)
  2
}

fn main() -> u8 {
  max_uid = read_max_uid() catch bad { return stop(bad.message) }
  answer_events(max_uid) catch failure {
    return match failure {
      BadLine(bad) => stop("line {bad.number}: {bad.problem.message}")
      io.Error(reason) => stop("can't read the input: {reason}")
    }
  }

  0
}
