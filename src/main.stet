// main [--max-uid N]
//
// Reads events from standard input, one a line, and answers each on standard output.
import io
import ./cluster { Cluster }
import ./events { parse_line, parse_number }
import ./input { Input }
import ./state { Uid, highest_possible_uid }

table BadArguments | message: Str {
  missing_value    | "missing value"
  malformed        | "malformed argument"
}

fn read_max_uid() -> Uid {
  match Env.args() {
    [] => highest_possible_uid
    ["--max-uid"] => fail BadArguments.missing_value
    ["--max-uid", value] => parse_number(value) else fail BadArguments.malformed
    else => fail BadArguments.malformed
  }
}

// Returns why it stopped before the end of the input, if it did. It only fails if `write` does.
pub fn answer_events(max_uid: Uid, write: fn([u8]) fails io.Error) -> Text? {
  var cluster = Cluster.new(max_uid), number = 0
  var input = Input.open() catch reason { return "can't read the input: {reason}" }
  loop {
    line = input.next_line() catch reason { return "can't read the input: {reason}" }
    number += 1
    event = parse_line(try line) catch problem { return "line {number}: {problem.message}" }
    for answer in cluster.handle(event else continue) { write("{answer}\n") }
  }
}

fn stop(code: u8, message: Str) -> u8 {
  io.print_error(message)
  code
}

pub fn main() -> u8 {
  max_uid = read_max_uid() catch bad { return stop(2, bad.message) }

  // Lost answers come first, since exit code 2 says that the earlier ones were printed.
  var complaint: Text? = none
  io.with_stdout(write => { complaint = answer_events(max_uid, write) }) catch reason {
    return stop(101, "can't write the output: {reason}")
  }

  if complaint is some(message) { stop(2, message) } else { 0 }
}
