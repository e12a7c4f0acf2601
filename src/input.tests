// A file that changes while it's read. These tests call `answer_events` in place of main, so that
// they can change the file between one answer and the next.
import system { FakeDisk }
import ./main { answer_events }
import ./model { model_output }
import ./random_input { pieces_of }
import ./runs { random_run }
import ./state { Uid }

// Standard input after `< events`, whether it's read in order or opened as a file.
type Redirected { at: Size = 0 }

fn events_file() -> io.File {
  io.open("events") catch _ { panic("the test has made the file") }
}

Redirected is Stdin {
  fn read_into(edit self, edit into: [u8]) -> Stdin.read_into {
    count = events_file().read_at(@at, edit into) catch e { return :failed(e.reason) }
    @at += count
    if count == 0 { :closed } else { :ok(count) }
  }

  fn read(edit self, max_bytes: Int) -> Stdin.read {
    var chunk = List.filled(max_bytes, u8(0))
    match @read_into(edit chunk) {
      :ok(count) => :ok(copy chunk[..count])
      :failed(reason) => :failed(reason)
      else => :closed
    }
  }

  fn open_file(self) -> Stdin.open_file { :ok(events_file().into_handle()) }

  fn stat_file(self) -> Stdin.stat_file {
    :ok(events_file().stat() catch _ { return :stream })
  }
}

with Fs, Disk, FileInfo, FileControl = FakeDisk.new(), Stdin = Redirected {}

data Outcome { output: Text, complaint: Text? = none }

// Answers the events in a file that begins as `contents`, and calls `change` after each answer.
fn run_on_file(contents: [u8], max_uid: Uid, change: fn(io.File, [u8]) fails io.Error) -> Outcome {
  var output = List<u8>()
  file = io.open_to_write("events")
  file.add(contents)
  complaint = answer_events(max_uid, answer => {
    output.extend(answer)
    change(file, answer)
  })

  Outcome { output: output.into_text() else panic("answers are text"), complaint }
}

test "a file whose writer stays ahead gets the model's answers, however it grows" (seed: u64) {
  run = random_run(seed)
  var pieces = pieces_of(run, seed)
  first = pieces.pop_front() else panic("a run has events")
  outcome = run_on_file(first, run.max_uid, (file, _) => {
    if pieces.pop_front() is some(piece) { file.add(piece) }
  })

  expect outcome == Outcome { output: model_output(run) }
}

test "a file has ended for good once a read finds no more, even within a line" {
  expect run_on_file("fetch A 1", max_uid: 9, (file, _) => file.add("23\nsplit\n"))
    == Outcome { output: "A none 1\n" }
}

test "a file that grows and is then cut short is an error, unless all of it was read" {
  is_all_read = each(false, true)
  outcome = run_on_file("split\n", max_uid: 9, (file, answer) => {
    if answer == "net split\n".bytes {
      file.add(if is_all_read { "heal\n" } else { "heal\nfetch A 1{" ".repeat(1 << 20)}x\n" })
    } else {
      file.resize(0)
    }
  })

  expect outcome.output == "net split\nnet heal\n"
  expect outcome.complaint
    == if is_all_read { none } else { `can't read the input: "standard input": it's busy` }
}
