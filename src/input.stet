// The lines of standard input, which ends when all that was read is used and a read finds no more.
//
// `io.stdin` won't do, since it stops at the size that a file had at the start, even within a line.
import io
import streams { LineReader }
import system

pub type Input { source: Source, lines: LineReader = LineReader.new(system.no_limit) }

type Source = stream | file(InputFile)

// The file of `< file`, which may change during the run.
type InputFile { file: io.File, at: Size = 0, largest_size: Size }

pub fn Input.open() -> Input {
  file = io.open_stdin() else return Input { source: :stream }
  largest_size = file.size()
  Input { source: :file(InputFile { file, largest_size }) }
}

// Drops only the line feed, since a carriage return or a byte-order mark is malformed.
pub fn Input.next_line(edit self) -> List<u8>? {
  if not @lines.next(() => @source.next_chunk()) { return none }
  line = @lines.line_with_ending()
  copy (line.strip_suffix("\n") else line)
}

fn Source.next_chunk(edit self) -> List<u8>? {
  if edit self is :file(file) { file.next_chunk() } else { io.read_stdin_chunk() }
}

// Fails if the file ends sooner than it once did, since it may have been cut within a line.
fn InputFile.next_chunk(edit self) -> List<u8>? {
  chunk = @file.next_at(edit @at)
  if chunk is not none {
    @largest_size = max(@largest_size, @file.size())
  } else if @at < @largest_size {
    // `:changed` might look the better fit, but `:busy` is what `io.stdin` gives for a file that's
    // cut short, and means that something else is using it. The user sees it, as "it's busy".
    fail @file.error(:busy)
  }

  chunk
}
